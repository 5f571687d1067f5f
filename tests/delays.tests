// Delays, which a span can make up by being shortened.

import ripple { Direction, Effect, Revision, Span, apply, with_plans }
import ./helpers { plans, revised, times }

const unplanned_morning: List<Span> = [
  Span { start: 600, length: 30 },                   // A
  Span { start: 630, length: 30, min_length: 20 },   // B
  Span { start: 660, length: 30, min_length: 25 },   // C
  Span { start: 690, length: 30 },                   // D
  Span { start: 720, length: 60, is_pinned: true },  // lunch
]

fn morning() -> List<Span> { with_plans(unplanned_morning) }

fn untouched(spans: [Span]) -> Revision {
  Revision { spans, effects: List.filled(spans.size, Effect.untouched) }
}

test "a late talk with time to spare ends on time, in any direction" {
  revision = revised(morning(), :delay(1, by: 10), each(Direction.all))
  expect times(revision.spans) == "600/30 640/20 660/30 690/30 720/60"
  expect plans(revision.spans) == "600/30 640/30 660/30 690/30 720/60"
  expect revision.effects == [:untouched, :adjusted(10, -10), :untouched, :untouched, :untouched]
}

test "what a late talk can't make up is pushed onto the next, which keeps its plan" {
  revision = revised(morning(), :delay(1, by: 13))
  expect times(revision.spans) == "600/30 643/20 663/27 690/30 720/60"
  expect plans(revision.spans) == "600/30 643/30 660/30 690/30 720/60"
  expect revision.effects
    == [:untouched, :adjusted(13, -10), :adjusted(3, -3), :untouched, :untouched]
}

test "a delay that's too long is answered with the longest that fits, which is more than a move" {
  expect apply(morning(), :delay(1, by: each(16, 20, Int.max_value())))
    == :no_room(:delay(1, by: 15))

  expect times(revised(morning(), :delay(1, by: 15)).spans) == "600/30 645/20 665/25 690/30 720/60"
  expect apply(morning(), :move(1, by: 20)) == :no_room(:move(1, by: 5))
}

test "a delay against the direction pushes no neighbor" {
  expect apply(morning(), :delay(1, by: 13), :earlier) == :no_room(:delay(1, by: 10))
}

test "a span with no minimum is delayed just as it's moved" {
  revision = revised(morning(), :delay(0, by: 12))
  expect times(revision.spans) == "612/30 642/20 662/28 690/30 720/60"
  expect revision == revised(morning(), :move(0, by: 12))
}

test "a delay with no room at all is offered by 0, which touches nothing" {
  expect apply(morning(), :delay(3, by: 1)) == :no_room(:delay(3, by: 0))
  expect revised(morning(), :delay(3, by: 0)) == untouched(morning())
}

test "a delayed span regains what it lost when time is given back, and keeps its new start" {
  late = revised(morning(), :delay(1, by: 10)).spans
  expect times(revised(late, :cancel(2), :earlier).spans) == "600/30 640/30 690/30 720/60"
}

test "a delay gives no span a plan" {
  late = revised(unplanned_morning, :delay(1, by: 4)).spans
  expect times(late) == "600/30 634/26 660/30 690/30 720/60"
  expect plans(late) == "none none none none none"
}
