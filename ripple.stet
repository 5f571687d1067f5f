// Inserts, moves, lengthens or delays one span in an agenda, and pushes its neighbors aside. A push
// uses up free time first, and then cuts flexible spans by priority. Shortening or cancelling a
// span gives time back, toward the plans that the spans carry.

pub module

must not panic

import ./change { highest_index, target_index }
import ./common_rules
import ./direction
import ./give_back
import ./give_back_rules { freed, gives_back, scope_of }
import ./outcome
import ./push
import ./push_rules
import ./row { first_out_of_order }
import ./span

pub type Time = span.Time
pub type Span = span.Span
pub type Plan = span.Plan
pub type Direction = direction.Direction
pub type Change = change.Change
pub type Outcome = outcome.Outcome
pub type Revision = outcome.Revision
pub type Effect = outcome.Effect
pub type Invalid = outcome.Invalid

// Makes every span's present start and length its plan.
pub fn with_plans(spans: [Span]) -> List<Span> {
  claim result.size == spans.size
  claim every i, span in result {
    common_rules.is_on_plan(span) and span == Span { ..spans[i], plan: span.plan }
  }

  spans.map(span => Span { ..span, plan: Plan { start: span.start, length: span.length } })
}

// Works out the agenda after a change, or else the largest change that would have fit.
pub fn apply(spans: [Span], change: Change, direction: Direction = :later) -> Outcome
    fails Invalid {
  spec was = common_rules.lined_up(spans, change)
  spec at = common_rules.index_of(change)
  spec is_push = common_rules.is_push(change)

  claim terminates
  claim fails == not common_rules.is_valid_request(spans, change)
  claim if fails :out_of_order(culprit) { common_rules.is_first_to_overlap(spans, culprit) }
  claim if fails :bad_index(given) { given == at and common_rules.has_no_overlap(spans) }
  claim if succeeds and result is :fits(now) {
    common_rules.tells(now.effects, was, now.spans, change)
  }

  claim if succeeds and is_push and result is :fits(now) {
    push_rules.makes(now.spans, was, change, direction)
      and push_rules.uses_free_time_first(was, now.spans, at)
      and push_rules.follows_priority(was, now.spans, at)
      and push_rules.nearest_gives_first(was, now.spans, at)
      and push_rules.stops_when_absorbed(was, now.spans, at)
  }

  claim if succeeds and result is :fits(now) and change is :lengthen(_, _) and direction is :both {
    was[at].is_pinned
      or (push_rules.uses_later_time_first(was, now.spans, at)
        and push_rules.uses_both_sides_first(was, now.spans, at)
        and push_rules.follows_priority_across(was, now.spans, at))
  }

  claim if succeeds and result is :fits(now) and change is :delay(_, _) {
    push_rules.delayed_gives_in_turn(was, now.spans, at, direction)
  }

  // A delay leaves the spans before it alone, and never has a span start or end earlier.
  claim if succeeds and result is :fits(now) and change is :delay(_, _) {
    every i, span in now.spans {
      (i >= at or span == spans[i])
        and span.start >= spans[i].start
        and span.start + span.length >= spans[i].start + spans[i].length
    }
  }

  claim if succeeds and change is :delay(_, 0) { result is :fits(now) and now.spans == spans }

  // Those rules leave nothing open, so no other answer could meet them.
  claim if succeeds and is_push and result is :fits(now) {
    every other: List<Span> {
      push_rules.is_by_the_rules(was, other, change, direction) == (other == now.spans)
    }
  } by {
    if result is :fits(now) {
      push_rules.only_one_answer(was, now.spans, change, direction)
    }
  }

  // No span loses time if the change could have been made at the cost of less important ones alone,
  // or at no cost. This doesn't depend on what the rules above count as usable.
  claim if succeeds and is_push and result is :fits(now) {
    every other: List<Span> {
      if push_rules.makes(other, was, change, direction) {
        push_rules.is_no_kinder(other, was, now.spans)
      }
    }
  } by {
    if result is :fits(now) {
      push_rules.no_arrangement_is_kinder(was, now.spans, change, direction)
    }
  }

  // A push is refused only if no arrangement of the spans could make it.
  claim if succeeds and is_push and result is :no_room(_) {
    every other: List<Span> { not push_rules.makes(other, was, change, direction) }
  }

  // An offer is a smaller change, but never a span that lasts no time.
  claim if succeeds and result is :no_room(offer) {
    if offer is some(smaller) {
      common_rules.is_part_of(smaller, change)
        and smaller != change
        and not common_rules.is_empty_insert(smaller)
    } else {
      change is :insert(_, _)
    }
  }

  // Any other part of the change that could be made gets an offer that's at least as large.
  claim if succeeds and is_push and result is :no_room(offer) {
    every part: Change {
      every other: List<Span> {
        if common_rules.is_part_of(part, change)
            and not common_rules.is_empty_insert(part)
            and push_rules.makes(other, was, part, direction) {
          offer is some(smaller) and common_rules.is_part_of(part, smaller)
        }
      }
    }
  }

  // Nor could a refused insert be any longer than its offer, or last any time if it has none. This
  // covers every length at that start, even beyond the one that was asked for.
  claim if succeeds and result is :no_room(offer) and change is :insert(_, asked) {
    every other: List<Span> {
      if push_rules.is_lawful_push(was, other, at, direction) and other[at].start == asked.start {
        other[at].length <= if offer is some(:insert(_, offered)) { offered.length } else { 0 }
      }
    }
  }

  // A cancellation always fits, and a shortening fits unless it asks more than the span can lose.
  claim if succeeds and change is :cancel(_) { result is :fits(_) }
  claim if succeeds and change is :shorten(_, by) {
    most = spans[at].length - (spans[at].min_length else 0)
    if by <= most { result is :fits(_) } else { result == :no_room(:shorten(at, most)) }
  }

  // Both then give time back.
  claim if succeeds and not is_push and result is :fits(now) {
    gives_back(freed(spans, change), now.spans, scope_of(change, direction))
  }

  if first_out_of_order(spans) is some(index) { fail :out_of_order(index) }
  index = target_index(change)
  if not (0 <= index <= highest_index(change, spans.size)) { fail :bad_index(index) }

  match change {
    :insert(_, span) => push.insert(spans, index, span, direction)
    :move(_, by) => push.move(spans, index, by, direction)
    :lengthen(_, by) => push.lengthen(spans, index, by, direction)
    :delay(_, by) => push.delay(spans, index, by, direction)
    :shorten(_, by) => give_back.shorten(spans, index, by, direction)
    :cancel(_) => give_back.cancel(spans, index, direction)
  }
}
