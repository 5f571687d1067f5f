// Small agendas for the tests that take generated input.

import ripple { Plan, Span }

// Small numbers make ties, exact fits and spans of no length common.
pub type Few = Int where 0 <= it <= 3
pub type Amount = Int where 0 <= it <= 14

// How far a plan is from its span: up to 7 either way, in both its start and its length.
pub data Drift { start: Amount, length: Amount }

pub data Shape {
  free: Few,
  core: Few,
  spare: Few?,
  gap: Few,
  pin: Few,
  priority: Few,
  drift: Drift?,
}

pub fn Shape.at(self, start: Int) -> Span {
  length = @core + (@spare else 0)
  Span {
    start,
    length,
    min_length: if @spare is none { none } else { @core },
    gap_after: @gap,
    is_pinned: @pin == 3,
    priority: @priority,
    plan: @drift.map(drift => Plan {
      start: drifted(start, drift.start),
      length: drifted(length, drift.length),
    }),
  }
}

fn drifted(time: Int, drift: Amount) -> Int { max(time.saturating_add(drift - 7), 0) }

pub fn laid_out(shapes: [Shape]) -> List<Span> {
  var spans = List<Span>(), time = 0
  for shape in shapes {
    span = shape.at(time + shape.free)
    time = span.start + span.length + span.gap_after
    spans.push(span)
  }

  spans
}
