// Inserts, moves, lengthens or delays one span in an agenda, and pushes its neighbors aside. A push
// uses up free time first, and then cuts flexible spans by priority. Shortening or cancelling a
// span gives time back, toward the plans that the spans carry.

pub module

must not panic

import ./change { highest_index, target_index }
import ./common_rules
import ./direction
import ./give_back
import ./give_back_rules { freed, gives_back, scope_of }
import ./outcome
import ./push
import ./push_rules
import ./row { first_out_of_order }
import ./span

pub type Time = span.Time
pub type Span = span.Span
pub type Plan = span.Plan
pub type Direction = direction.Direction
pub type Change = change.Change
pub type Outcome = outcome.Outcome
pub type Revision = outcome.Revision
pub type Effect = outcome.Effect
pub type Invalid = outcome.Invalid

// Makes every span's present start and length its plan.
pub fn with_plans(spans: [Span]) -> List<Span> {
  claim result.size == spans.size
  claim every i, span in result {
    common_rules.is_on_plan(span) and span == Span { ..spans[i], plan: span.plan }
  }

  spans.map(span => Span { ..span, plan: Plan { start: span.start, length: span.length } })
}

// Works out the agenda after a change, or else the largest change that would have fit.
pub fn apply(spans: [Span], change: Change, direction: Direction = :later) -> Outcome
    fails Invalid {
  spec was = common_rules.lined_up(spans, change)
  spec at = common_rules.index_of(change)
  spec is_push = common_rules.is_push(change)

  // Every call ends. It fails just for an invalid request, and says what was wrong.
  claim terminates
  claim fails == not common_rules.is_valid_request(spans, change)
  claim if fails :out_of_order(culprit) { common_rules.is_first_to_overlap(spans, culprit) }
  claim if fails :bad_index(given) { given == at and common_rules.has_no_overlap(spans) }

  // A change that fits says what it did to each span, and an offer is less than what was asked for.
  claim if succeeds and result is :fits(now) {
    common_rules.tells(now.effects, was, now.spans, change)
  }

  claim if succeeds and result is :no_room(offer) { common_rules.is_smaller_offer(offer, change) }

  // A push that fits gives the one agenda that follows the rules, and cuts no span needlessly.
  claim if succeeds and is_push and result is :fits(now) {
    push_rules.is_the_only_answer(was, now.spans, change, direction)
      and push_rules.cuts_nothing_needlessly(was, now.spans, change, direction)
  } by {
    if result is :fits(now) {
      push_rules.only_one_answer(was, now.spans, change, direction)
      push_rules.no_arrangement_is_kinder(was, now.spans, change, direction)
    }
  }

  // A push is refused only if no arrangement of the spans could make it, and its offer is the
  // largest that could be made.
  claim if succeeds and is_push and result is :no_room(offer) {
    push_rules.cannot_be_made(was, change, direction)
      and push_rules.is_largest_offer(offer, was, change, direction)
      and push_rules.no_insert_is_longer(offer, was, change, direction)
  }

  // A delay sends nothing earlier, and one by 0 changes nothing.
  claim if succeeds and change is :delay(_, _) and result is :fits(now) {
    push_rules.delay_only_goes_later(spans, now.spans, at)
  }

  claim if succeeds and change is :delay(_, 0) { result is :fits(now) and now.spans == spans }

  // A cancellation always fits, and a shortening fits unless it asks more than the span can lose.
  claim if succeeds and change is :cancel(_) { result is :fits(_) }
  claim if succeeds and change is :shorten(_, by) {
    most = spans[at].length - (spans[at].min_length else 0)
    if by <= most { result is :fits(_) } else { result == :no_room(:shorten(at, most)) }
  }

  // Both then give time back.
  claim if succeeds and not is_push and result is :fits(now) {
    gives_back(freed(spans, change), now.spans, scope_of(change, direction))
  }

  if first_out_of_order(spans) is some(index) { fail :out_of_order(index) }
  index = target_index(change)
  if not (0 <= index <= highest_index(change, spans.size)) { fail :bad_index(index) }

  match change {
    :insert(_, span) => push.insert(spans, index, span, direction)
    :move(_, by) => push.move(spans, index, by, direction)
    :lengthen(_, by) => push.lengthen(spans, index, by, direction)
    :delay(_, by) => push.delay(spans, index, by, direction)
    :shorten(_, by) => give_back.shorten(spans, index, by, direction)
    :cancel(_) => give_back.cancel(spans, index, direction)
  }
}
