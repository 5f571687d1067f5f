// One position in an agenda, and the room that can be made around it.

import ./shorten { cut_from_second }
import ./span { Span, Time, end_of_time }
import ./stretch { Stretch }

// Which way neighbors may be pushed.
pub table Direction | allows_earlier: Bool | allows_later: Bool {
  later             | false                | true
  earlier           | true                 | false
  both              | true                 | true
}

// The span at `index` may be anywhere, but the others are in order. A stretch is only ever pushed
// toward later times, so `earlier` holds its spans as they look in a mirror.
pub type Slot { spans: [Span], index: Size, direction: Direction, earlier: Stretch, later: Stretch }

pub fn Slot.new(spans: [Span], index: Size, direction: Direction) -> Slot {
  Slot {
    spans,
    index,
    direction,
    earlier: earlier_stretch(spans[..index], direction.allows_earlier),
    later: later_stretch(spans[index + 1..], direction.allows_later),
  }
}

// A pin is the wall, since it can't start any later.
fn later_stretch(spans: [Span], may_push: Bool) -> Stretch {
  reach = if may_push { spans.find_where(span => span.is_pinned) else spans.size } else { 0 }
  Stretch.new(copy spans[..reach], spans.get(reach)?.start else end_of_time)
}

// Here a pin's start is the wall. The pin itself is in the stretch, since its end may be trimmed.
fn earlier_stretch(spans: [Span], may_push: Bool) -> Stretch {
  if not may_push {
    return Stretch.new([], mirror(spans.last()?.gap_end() else 0))
  }

  pin = spans.find_last_where(span => span.is_pinned)
    else return Stretch.new(mirrored(spans), mirror(0))

  Stretch.new(mirrored(spans[pin..]), mirror(spans[pin].start))
}

fn mirror(time: Time) -> Time { end_of_time - time }

// Reflects each span together with its gap, so that it takes as much time as before.
fn mirrored(spans: [Span]) -> List<Span> {
  spans.reversed().map(span => Span { ..span, start: mirror(span.gap_end()) })
}

// The span as it is before the change.
pub fn Slot.span(self) -> Span { @spans[@index] }

// The earliest that the slot's span can start.
fn Slot.earliest(self) -> Time { mirror(@earlier.limit()) }

// The latest that the gap after the slot's span can end.
fn Slot.latest(self) -> Time { @later.limit() }

// As much of a move as fits.
pub fn Slot.largest_move(self, by: Int) -> Int {
  span = @span()
  if span.is_pinned { return 0 }
  by.clamp(@earliest() - span.start, @latest() - span.gap_end())
}

fn Slot.may_grow_earlier(self) -> Bool { @direction.allows_earlier and not @span().is_pinned }

// The most that the span can be lengthened by.
pub fn Slot.largest_growth(self) -> Time {
  span = @span()
  at_start = if @may_grow_earlier() { span.start - @earliest() } else { 0 }
  at_end = if @direction.allows_later { @latest() - span.gap_end() } else { 0 }
  at_start + at_end
}

// The span once it has been lengthened.
pub fn Slot.grown(self, by: Time) -> Span {
  span = @span()
  Span { ..span, start: span.start - @growth_at_start(by), length: span.length + by }
}

// A span that may grow at both ends takes the free time after it, then the free time before it, and
// only then what its neighbors on both sides can spare.
fn Slot.growth_at_start(self, by: Time) -> Time {
  if not @may_grow_earlier() { return 0 }
  if not @direction.allows_later { return by }

  free_after = @later.free_limit() - @span().gap_end()
  free_before = @earlier.free_limit() - mirror(@span().start)
  if by <= free_after + free_before { return max(by - free_after, 0) }
  free_before + cut_from_second(@later.spans, @earlier.spans, by - free_after - free_before)
}

// The span at its own start and as long as fits, or none if its minimum doesn't fit there.
pub fn Slot.largest_insert(self) -> Span? {
  span = @span()
  room = @latest() - span.start
  if span.start < @earliest() or room < (span.min_length else 0) + span.gap_after { return none }
  Span { ..span, length: min(span.length, room - span.gap_after) }
}

// Returns the agenda with `span` in this slot, and its neighbors pushed out of the way.
pub fn Slot.filled_with(self, span: Span) -> List<Span> {
  earlier = mirrored(@earlier.pushed_to(mirror(span.start)))
  later = @later.pushed_to(span.gap_end())

  var spans = copy @spans
  for i, pushed in earlier { spans[@index - earlier.size + i] = pushed }
  spans[@index] = span
  for i, pushed in later { spans[@index + 1 + i] = pushed }
  spans
}
