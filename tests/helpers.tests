// Helpers for the tests that go through a morning, one change at a time.

import ripple { Change, Direction, Revision, Span, apply }

pub fn revised(spans: [Span], change: Change, direction: Direction = :later) -> Revision {
  :fits(revision) = apply(spans, change, direction) else panic("the change should have fit")
  revision
}

// Writes each span as its start and length, as in "630/30".
pub fn times(spans: [Span]) -> Text { spans.map(span => "{span.start}/{span.length}").join(" ") }

pub fn plans(spans: [Span]) -> Text {
  spans.map(span => span.plan.map(plan => "{plan.start}/{plan.length}") else "none").join(" ")
}
