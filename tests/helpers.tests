// Helpers for the tests that spell out an agenda and what a change does to it.

import ripple { Change, Direction, Effect, Revision, Span, apply }

pub fn revised(spans: [Span], change: Change, direction: Direction = :later) -> Revision {
  :fits(revision) = apply(spans, change, direction) else panic("the change should have fit")
  revision
}

// The revision that leaves every one of these spans as it is.
pub fn untouched(spans: [Span]) -> Revision {
  Revision { spans, effects: List.filled(spans.size, Effect.untouched) }
}

// Writes each span as its start and length, as in "630/30".
pub fn times(spans: [Span]) -> Text { spans.map(span => "{span.start}/{span.length}").join(" ") }

pub fn plans(spans: [Span]) -> Text {
  spans.map(span => span.plan.map(plan => "{plan.start}/{plan.length}") else "none").join(" ")
}
