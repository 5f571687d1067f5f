// One position in an agenda, and the room that can be made around it.

import ./span { Span, Time, end_of_time }
import ./stretch { Stretch }

// The span at `index` may be anywhere, but the others are in order.
pub type Slot { spans: [Span], index: Size, later: Stretch }

pub fn Slot.new(spans: [Span], index: Size) -> Slot {
  Slot { spans, index, later: later_stretch(spans[index + 1..]) }
}

// A pin ends the stretch, since it can't start any later.
fn later_stretch(spans: [Span]) -> Stretch {
  reach = spans.find_where(span => span.is_pinned) else spans.size
  Stretch.new(copy spans[..reach], spans.get(reach)?.start else end_of_time)
}

// The latest that the gap after the slot's span can end.
pub fn Slot.latest(self) -> Time { @later.limit() }

// Returns the agenda with `span` in this slot, and its neighbors pushed out of the way.
pub fn Slot.filled_with(self, span: Span) -> List<Span> {
  var spans = copy @spans[..@index]
  spans.push(span)
  spans.append(@later.pushed_to(span.gap_end()))
  spans.extend(@spans[spans.size..])
  spans
}
