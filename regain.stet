// Decides which spans regain their planned lengths when there isn't time for all of them.

import ./free_time { FreeTime }
import ./span { Span, Time }

// Where a change was made. The spans before `split` are its earlier side, and the rest its later
// side. If a span was shortened, it's the last on the earlier side.
pub data Site { split: Int, has_shortened: Bool }

// Grows each span toward its planned length, as far as the spans after it could be pushed before
// they meet the wall. The highest priority goes first. Among equals the earlier side does, and on a
// side the furthest from the change. No start changes, so the spans may overlap afterward.
pub fn regain(edit spans: [Span], wall: Time, site: Site) {
  var free = FreeTime.new(spans, wall)
  for i in turns(spans, site) {
    spans[i].length += free.take_after(i, missing(spans[i], i, site))
  }
}

// The spans' indexes, in the order that they regain time.
fn turns(spans: [Span], site: Site) -> List<Int> {
  var order = List.filled_by(spans.size, i => place_in_line(i, spans.size, site))
  order.sort_by_int(i => -1 - spans[i].priority)  // A plain minus would overflow at the least Int.
  order
}

// The order among equals, which reverses the later side.
fn place_in_line(index: Int, count: Int, site: Site) -> Int {
  if index < site.split { index } else { site.split + (count - 1 - index) }
}

// How much the span has to regain. One that was just shortened keeps the length that was asked for.
fn missing(span: Span, index: Int, site: Site) -> Time {
  if site.has_shortened and index == site.split - 1 { return 0 }
  max((span.plan?.length else span.length) - span.length, 0)
}
