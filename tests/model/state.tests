// The agenda that both halves of the model work on.

import ripple { Span }

pub table Side | step: Int {
  later        | 1
  earlier      | -1
}

pub data Model { spans: List<Span>, index: Int, sides: List<Side> }

// The free time on one side of a span, which is negative if it overlaps its neighbor.
pub fn Model.free_beside(self, at: Int, side: Side) -> Int {
  first = if side is :later { at } else { at - 1 }
  from = @spans.get(first).map(span => span.start + span.length + span.gap_after) else 0
  (@spans.get(first + 1)?.start else Int.max_value()) - from
}
