// Plans, and the changes that give time back.

import ripple { Change, Direction, Plan, Revision, Span, apply, with_plans }
import sim
import tasks

const unplanned_morning: List<Span> = [
  Span { start: 600, length: 30 },                               // A
  Span { start: 630, length: 30, min_length: 20, priority: 2 },  // B
  Span { start: 660, length: 20, min_length: 10, priority: 1 },  // coffee
  Span { start: 680, length: 30 },                               // C
  Span { start: 720, length: 60, is_pinned: true },              // lunch
]

fn printed_morning() -> List<Span> { with_plans(unplanned_morning) }

fn late_morning() -> List<Span> { revised(printed_morning(), :lengthen(0, by: 25)).spans }

fn revised(spans: [Span], change: Change, direction: Direction = :later) -> Revision {
  :fits(revision) = apply(spans, change, direction) else panic("the change should have fit")
  revision
}

// Writes each span as its start and length, as in "630/30".
fn times(spans: [Span]) -> Text { spans.map(span => "{span.start}/{span.length}").join(" ") }

fn plans(spans: [Span]) -> Text {
  spans.map(span => span.plan.map(plan => "{plan.start}/{plan.length}") else "none").join(" ")
}

test "one call makes every span's times its plan, in place of any that it had" {
  expect plans(printed_morning()) == "600/30 630/30 660/20 680/30 720/60"
  expect times(printed_morning()) == times(unplanned_morning)
  expect plans(with_plans(late_morning())) == times(late_morning())
  expect with_plans([]).is_empty()
}

test "a lengthening leaves plans alone" {
  expect times(late_morning()) == "600/55 655/25 680/10 690/30 720/60"
  expect plans(late_morning()) == plans(printed_morning())
}

test "an insert leaves plans alone, and keeps its own" {
  span = Span { start: 660, length: 20, plan: Plan { start: 5, length: 7 } }
  expect plans(revised(printed_morning(), :insert(2, span)).spans)
    == "600/30 630/30 5/7 660/20 680/30 720/60"
}

test "a move takes the planned start along, for the moved span alone" {
  moved = revised(printed_morning(), :move(2, by: 10)).spans
  expect times(moved) == "600/30 630/30 670/20 690/30 720/60"
  expect plans(moved) == "600/30 630/30 670/20 680/30 720/60"
  expect revised(late_morning(), :move(1, by: -5), :earlier).spans[1].plan
    == Plan { start: 650, length: 30 }
}

test "a move by 0 leaves the plan alone" {
  expect revised(late_morning(), :move(1, by: 0)).spans == late_morning()
}

test "a move gives no span a plan" {
  expect plans(revised(unplanned_morning, :move(2, by: 10)).spans) == "none none none none none"
}

test "with no plans, a shortening changes only its own span" {
  late = revised(unplanned_morning, :lengthen(0, by: 25)).spans
  revision = revised(late, :shorten(0, by: 10), each(Direction.all))
  expect times(revision.spans) == "600/45 655/25 680/10 690/30 720/60"
  expect revision.effects == [:adjusted(0, -10), :untouched, :untouched, :untouched, :untouched]
  expect plans(revision.spans) == "none none none none none"
}

test "a span can be shortened to its minimum, or to 0 if it has none, and no further" {
  (index, most) = each((0, 55), (1, 5), (2, 0), (4, 60))
  direction = each(Direction.all)
  expect apply(late_morning(), :shorten(index, by: most), direction) is :fits(_)
  expect apply(late_morning(), :shorten(index, by: each(most + 1, Int.max_value())), direction)
    == :no_room(:shorten(index, by: most))
}

test "a shortening brings down a planned length that's above the new one, unless it's by 0" {
  (index, by, length) = each((0, 10, 30), (0, 35, 20), (1, 1, 24), (1, 0, 30))
  expect revised(late_morning(), :shorten(index, by)).spans[index].plan
    == Plan { start: printed_morning()[index].start, length }
}

fn ending_early(by: Int) -> Change { :shorten(0, by) }

test "building a change panics if it shortens by less than 0" {
  sim.allow_panics(1)
  expect apply(late_morning(), ending_early(0)) is :fits(_)
  by = each(-1, Int.min_value())
  expect tasks.isolated(() => ending_early(by)) fails tasks.StopReport { .. }
}

test "any span can be cancelled, even a pin or the only one" {
  index = each(0..5)
  rest = printed_morning()[..index] + printed_morning()[index + 1..]
  expect revised(printed_morning(), :cancel(index), each(Direction.all))
    == Revision { spans: rest, effects: [:untouched, :untouched, :untouched, :untouched] }

  expect revised([printed_morning()[index]], :cancel(0)) == Revision { spans: [], effects: [] }
}
