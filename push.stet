// The four changes that push neighbors aside. Each asks a Slot how much of the change fits, and
// then either offers that much or fills the slot with the changed span.

import ./direction { Direction }
import ./outcome { Outcome, Revision, effect }
import ./row { in_order }
import ./slot { Slot }
import ./span { Plan, Span, Time }

pub fn insert(spans: [Span], index: Size, span: Span, direction: Direction) -> Outcome {
  proved require index <= spans.size and in_order(spans)

  crowded = with_inserted(spans, index, span)
  slot = Slot.new(crowded, index, direction)
  largest = slot.largest_insert() else return :no_room(none)
  if largest != span { return :no_room(:insert(index, largest)) }

  var revision = fill(slot, span)
  revision.effects[index] = :inserted
  :fits(revision)
}

pub fn move(spans: [Span], index: Size, by: Int, direction: Direction) -> Outcome {
  proved require index < spans.size and in_order(spans)

  slot = Slot.new(spans, index, direction)
  furthest = slot.largest_move(by)
  if furthest != by { return :no_room(:move(index, furthest)) }
  :fits(fill(slot, moved(slot.span(), by)))
}

pub fn lengthen(spans: [Span], index: Size, by: Time, direction: Direction) -> Outcome {
  proved require index < spans.size and in_order(spans)

  slot = Slot.new(spans, index, direction)
  most = slot.largest_growth()
  if by > most { return :no_room(:lengthen(index, most)) }
  :fits(fill(slot, slot.grown(by)))
}

pub fn delay(spans: [Span], index: Size, by: Time, direction: Direction) -> Outcome {
  proved require index < spans.size and in_order(spans)

  slot = Slot.new(spans, index, direction)
  most = slot.largest_delay()
  if by > most { return :no_room(:delay(index, most)) }
  :fits(fill(slot, moved(slot.cut_for_delay(by), by)))
}

inline fn fill(slot: Slot, span: Span) -> Revision {
  after = slot.filled_with(span)
  effects = List.filled_by(after.size, i => effect(slot.spans[i], after[i]))
  Revision { spans: after, effects }
}

fn with_inserted(spans: [Span], index: Size, span: Span) -> List<Span> {
  proved require index <= spans.size
  claim result == spans[..index] + [span] + spans[index..]

  var all = List<Span>()
  all.reserve(spans.size + 1)
  all.extend(spans[..index])
  all.push(span)
  all.extend(spans[index..])
  all
}

// The plan goes along with the span, or else giving time back would undo the move.
inline fn moved(span: Span, by: Int) -> Span {
  if by == 0 { return span }
  start = span.start + by
  Span { ..span, start, plan: span.plan.map(plan => Plan { ..plan, start }) }
}
