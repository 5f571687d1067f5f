// Plans, and the changes that give time back.

import ripple { Change, Direction, Plan, Revision, Span, apply, with_plans }

const unplanned_morning: List<Span> = [
  Span { start: 600, length: 30 },                               // A
  Span { start: 630, length: 30, min_length: 20, priority: 2 },  // B
  Span { start: 660, length: 20, min_length: 10, priority: 1 },  // coffee
  Span { start: 680, length: 30 },                               // C
  Span { start: 720, length: 60, is_pinned: true },              // lunch
]

fn printed_morning() -> List<Span> { with_plans(unplanned_morning) }

fn late_morning() -> List<Span> { revised(printed_morning(), :lengthen(0, by: 25)).spans }

fn revised(spans: [Span], change: Change, direction: Direction = :later) -> Revision {
  :fits(revision) = apply(spans, change, direction) else panic("the change should have fit")
  revision
}

// Writes each span as its start and length, as in "630/30".
fn times(spans: [Span]) -> Text { spans.map(span => "{span.start}/{span.length}").join(" ") }

fn plans(spans: [Span]) -> Text {
  spans.map(span => span.plan.map(plan => "{plan.start}/{plan.length}") else "none").join(" ")
}

test "one call makes every span's times its plan, in place of any that it had" {
  expect plans(printed_morning()) == "600/30 630/30 660/20 680/30 720/60"
  expect times(printed_morning()) == times(unplanned_morning)
  expect plans(with_plans(late_morning())) == times(late_morning())
  expect with_plans([]).is_empty()
}

test "a lengthening leaves plans alone" {
  expect times(late_morning()) == "600/55 655/25 680/10 690/30 720/60"
  expect plans(late_morning()) == plans(printed_morning())
}

test "an insert leaves plans alone, and keeps its own" {
  span = Span { start: 660, length: 20, plan: Plan { start: 5, length: 7 } }
  expect plans(revised(printed_morning(), :insert(2, span)).spans)
    == "600/30 630/30 5/7 660/20 680/30 720/60"
}

test "a move takes the planned start along, for the moved span alone" {
  moved = revised(printed_morning(), :move(2, by: 10)).spans
  expect times(moved) == "600/30 630/30 670/20 690/30 720/60"
  expect plans(moved) == "600/30 630/30 670/20 680/30 720/60"
  expect revised(late_morning(), :move(1, by: -5), :earlier).spans[1].plan
    == Plan { start: 650, length: 30 }
}

test "a move by 0 leaves the plan alone" {
  expect revised(late_morning(), :move(1, by: 0)).spans == late_morning()
}

test "a move gives no span a plan" {
  expect plans(revised(unplanned_morning, :move(2, by: 10)).spans) == "none none none none none"
}
