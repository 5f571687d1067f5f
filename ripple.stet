// Inserts, moves, lengthens or delays one span in an agenda, and pushes its neighbors aside. A push
// uses up free time first, and then cuts flexible spans by priority. Shortening or cancelling a
// span gives time back, toward the plans that the spans carry.

pub module

must not panic

import ./change { target_index }
import ./common_rules
import ./direction
import ./give_back { give_back }
import ./give_back_rules { freed, gives_back, scope_of }
import ./outcome { effect }
import ./push_rules
import ./regain { Site }
import ./row { first_out_of_order, in_order }
import ./slot { Slot, no_arrangement_has_more_room, others_in_order }
import ./span

pub type Time = span.Time
pub type Span = span.Span
pub type Plan = span.Plan
pub type Direction = direction.Direction
pub type Change = change.Change
pub type Outcome = outcome.Outcome
pub type Revision = outcome.Revision
pub type Effect = outcome.Effect
pub type Invalid = outcome.Invalid

// Makes every span's present start and length its plan.
pub fn with_plans(spans: [Span]) -> List<Span> {
  claim result.size == spans.size
  claim every i, span in result {
    common_rules.is_on_plan(span) and span == Span { ..spans[i], plan: span.plan }
  }

  spans.map(span => Span { ..span, plan: Plan { start: span.start, length: span.length } })
}

// Works out the agenda after a change, or else the largest change that would have fit.
pub fn apply(spans: [Span], change: Change, direction: Direction = :later) -> Outcome
    fails Invalid {
  spec was = common_rules.lined_up(spans, change)
  spec at = common_rules.index_of(change)
  spec is_push = common_rules.is_push(change)

  claim terminates
  claim fails == not common_rules.is_valid_request(spans, change)
  claim if fails :out_of_order(culprit) { common_rules.is_first_to_overlap(spans, culprit) }
  claim if fails :bad_index(given) { given == at and common_rules.has_no_overlap(spans) }
  claim if succeeds and result is :fits(now) {
    common_rules.tells(now.effects, was, now.spans, change)
  }

  claim if succeeds and is_push and result is :fits(now) {
    push_rules.makes(now.spans, was, change, direction)
      and push_rules.uses_free_time_first(was, now.spans, at)
      and push_rules.follows_priority(was, now.spans, at)
      and push_rules.nearest_gives_first(was, now.spans, at)
      and push_rules.stops_when_absorbed(was, now.spans, at)
  }

  claim if succeeds and result is :fits(now) and change is :lengthen(_, _) and direction is :both {
    was[at].is_pinned
      or (push_rules.uses_later_time_first(was, now.spans, at)
        and push_rules.uses_both_sides_first(was, now.spans, at)
        and push_rules.follows_priority_across(was, now.spans, at))
  }

  claim if succeeds and result is :fits(now) and change is :delay(_, _) {
    push_rules.delayed_gives_in_turn(was, now.spans, at, direction)
  }

  // A delay leaves the spans before it alone, and never has a span start or end earlier.
  claim if succeeds and result is :fits(now) and change is :delay(_, _) {
    every i, span in now.spans {
      (i >= at or span == spans[i])
        and span.start >= spans[i].start
        and span.start + span.length >= spans[i].start + spans[i].length
    }
  }

  claim if succeeds and change is :delay(_, 0) { result is :fits(now) and now.spans == spans }

  // Those rules leave nothing open, so no other answer could meet them.
  claim if succeeds and is_push and result is :fits(now) {
    every other: List<Span> {
      push_rules.is_by_the_rules(was, other, change, direction) == (other == now.spans)
    }
  }

  // No span loses time if the change could have been made at the cost of less important ones alone,
  // or at no cost. This doesn't depend on what the rules above count as usable.
  claim if succeeds and is_push and result is :fits(now) {
    every other: List<Span> {
      if push_rules.makes(other, was, change, direction) {
        push_rules.is_no_kinder(other, was, now.spans)
      }
    }
  }

  // A push is refused only if no arrangement of the spans could make it.
  claim if succeeds and is_push and result is :no_room(_) {
    every other: List<Span> { not push_rules.makes(other, was, change, direction) }
  }

  // An offer is a smaller change, but never a span that lasts no time.
  claim if succeeds and result is :no_room(offer) {
    if offer is some(smaller) {
      common_rules.is_part_of(smaller, change)
        and smaller != change
        and not common_rules.is_empty_insert(smaller)
    } else {
      change is :insert(_, _)
    }
  }

  // Any other part of the change that could be made gets an offer that's at least as large.
  claim if succeeds and is_push and result is :no_room(offer) {
    every part: Change {
      every other: List<Span> {
        if common_rules.is_part_of(part, change)
            and not common_rules.is_empty_insert(part)
            and push_rules.makes(other, was, part, direction) {
          offer is some(smaller) and common_rules.is_part_of(part, smaller)
        }
      }
    }
  }

  // Nor could a refused insert be any longer than its offer, or last any time if it has none. This
  // covers every length at that start, even beyond the one that was asked for.
  claim if succeeds and result is :no_room(offer) and change is :insert(_, asked) {
    every other: List<Span> {
      if push_rules.is_lawful_push(was, other, at, direction) and other[at].start == asked.start {
        other[at].length <= if offer is some(:insert(_, offered)) { offered.length } else { 0 }
      }
    }
  }

  // A cancellation always fits, and a shortening fits unless it asks more than the span can lose.
  claim if succeeds and change is :cancel(_) { result is :fits(_) }
  claim if succeeds and change is :shorten(_, by) {
    most = spans[at].length - (spans[at].min_length else 0)
    if by <= most { result is :fits(_) } else { result == :no_room(:shorten(at, most)) }
  }

  // Both then give time back.
  claim if succeeds and not is_push and result is :fits(now) {
    gives_back(freed(spans, change), now.spans, scope_of(change, direction))
  }

  if first_out_of_order(spans) is some(index) { fail :out_of_order(index) }
  index = target_index(change)
  is_insert = change is :insert(_, _)
  if not (0 <= index < spans.size + if is_insert { 1 } else { 0 }) { fail :bad_index(index) }

  match change {
    :insert(_, span) => push(with_inserted(spans, index, span), change, direction)
    :move(_, _) | :lengthen(_, _) | :delay(_, _) => push(spans, change, direction)
    :shorten(_, by) => shorten(spans, index, by, direction)
    :cancel(_) => :fits(cancel(spans, index, direction))
  }
}

fn with_inserted(spans: [Span], index: Size, span: Span) -> List<Span> {
  proved require index <= spans.size
  claim result == spans[..index] + [span] + spans[index..]

  var all = List<Span>()
  all.reserve(spans.size + 1)
  all.extend(spans[..index])
  all.push(span)
  all.extend(spans[index..])
  all
}

// Any inserted span is already in its place in `before`.
inline fn push(before: [Span], change: Change, direction: Direction) -> Outcome {
  proved require common_rules.is_push(change)
    and others_in_order(before, common_rules.index_of(change))
  proved require change is :insert(_, _) or in_order(before)

  index = target_index(change)
  slot = Slot.new(before, index, direction)
  proof no_arrangement_has_more_room(slot)
  largest = largest_that_fits(slot, change)
  if largest != change { return :no_room(largest) }

  after = slot.filled_with(changed_span(slot, change))
  proof push_rules.only_one_answer(before, after, change, direction)
  proof push_rules.no_arrangement_is_kinder(before, after, change, direction)
  var effects = List.filled_by(after.size, i => effect(before[i], after[i]))
  if change is :insert(_, _) { effects[index] = :inserted }
  :fits(Revision { spans: after, effects })
}

fn shorten(spans: [Span], index: Size, by: Time, direction: Direction) -> Outcome {
  proved require index < spans.size and in_order(spans)

  most = spans[index].length - (spans[index].min_length else 0)
  if by > most { return :no_room(:shorten(index, most)) }

  var after = copy spans
  after[index] = shortened(spans[index], by)
  give_back(edit after, Site { split: index + 1, has_shortened: true }, direction)
  effects = List.filled_by(after.size, i => effect(spans[i], after[i]))
  :fits(Revision { spans: after, effects })
}

fn cancel(spans: [Span], index: Size, direction: Direction) -> Revision {
  proved require index < spans.size and in_order(spans)

  var after = copy spans
  _ = after.remove(index)
  give_back(edit after, Site { split: index, has_shortened: false }, direction)
  effects =
    List.filled_by(after.size, i => effect(spans[if i < index { i } else { i + 1 }], after[i]))
  Revision { spans: after, effects }
}

// Returns the change itself if all of it fits.
inline fn largest_that_fits(slot: Slot, change: Change) -> Change? {
  match change {
    :insert(index, _) => :insert(index, try slot.largest_insert())
    :move(index, by) => :move(index, slot.largest_move(by))
    :lengthen(index, by) => :lengthen(index, min(by, slot.largest_growth()))
    :delay(index, by) => :delay(index, min(by, slot.largest_delay()))
    :shorten(_, _) | :cancel(_) => panic("only a push has a slot")
  }
}

inline fn changed_span(slot: Slot, change: Change) -> Span {
  match change {
    :insert(_, span) => span
    :move(_, by) => moved(slot.span(), by)
    :lengthen(_, by) => slot.grown(by)
    :delay(_, by) => moved(slot.cut_for_delay(by), by)
    :shorten(_, _) | :cancel(_) => panic("only a push has a slot")
  }
}

// The plan goes along with the span, or else giving time back would undo the move.
inline fn moved(span: Span, by: Int) -> Span {
  if by == 0 { return span }
  start = span.start + by
  Span { ..span, start, plan: span.plan.map(plan => Plan { ..plan, start }) }
}

// The plan comes down too, or else the span would later regain time that it doesn't need.
inline fn shortened(span: Span, by: Time) -> Span {
  if by == 0 { return span }
  length = span.length - by
  plan = span.plan.map(plan => Plan { ..plan, length: min(plan.length, length) })
  Span { ..span, length, plan }
}
