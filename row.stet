// A row of spans: what it takes for them to be in order, and how much time they need. Pushing and
// giving back both build on this.

import ./span { Span }

// Each span starts after the one before it has ended, and its gap has passed.
pub spec fn in_order(spans: [Span]) -> Bool {
  every i in 1..spans.size { spans[i - 1].gap_end() <= spans[i].start }
}

// Returns the index of the first span that starts too early for the one before it.
pub fn first_out_of_order(spans: [Span]) -> Int? {
  claim (result is none) == in_order(spans)
  claim if result is some(at) {
    0 < at < spans.size and spans[at].start < spans[at - 1].gap_end() and in_order(spans[..at])
  }

  for i in 1..spans.size {
    if spans[i].start < spans[i - 1].gap_end() { return i }
  }

  none
}

// The time that spans and their gaps take when there's no free time between them.
pub spec fn time_taken(spans: [Span]) -> Int { spans.sum(span => span.length + span.gap_after) }

// The earliest that the span at `index` may start, if the first may start at `edge`.
pub spec fn frontier_at(spans: [Span], index: Int, edge: Int) -> Int {
  if 0 < index <= spans.size { spans[index - 1].gap_end() } else { edge }
}

// Where the span after the one at `index` starts. The wall follows the last.
pub spec fn next_start(spans: [Span], index: Int, wall: Int) -> Int {
  spans.get(index + 1)?.start else wall
}

// The spans are in order, and end by the wall.
pub spec fn lies_before(spans: [Span], wall: Int) -> Bool {
  in_order(spans) and every span in spans { span.gap_end() <= wall }
}

// They also start no earlier than the edge.
pub spec fn lies_between(spans: [Span], edge: Int, wall: Int) -> Bool {
  lies_before(spans, wall) and if spans.size > 0 { edge <= spans[0].start }
}

// From each span's start, there's time before the wall for it and all those after it. The spans
// may overlap as they stand.
pub spec fn could_end_by(spans: [Span], wall: Int) -> Bool {
  every i, span in spans { span.start + time_taken(spans[i..]) <= wall }
}

pub proof fn fits_before(spans: [Span], wall: Int) {
  require lies_before(spans, wall)
  claim could_end_by(spans, wall)
}
