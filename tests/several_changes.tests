// Changes that are made one after another, and how much of them giving time back undoes.

import ripple { Change, Direction, Plan, Span, apply, with_plans }
import ./generators { Amount, Shape, laid_out }
import ./helpers { plans, revised, times }

// Makes a change, and then one that should undo it.
fn expect_undone(spans: [Span], change: Change, undo: Change) {
  for direction in Direction.all {
    :fits(changed) = apply(spans, change, direction) else continue
    expect apply(changed.spans, undo, direction) is :fits(undone) and undone.spans == spans
  }
}

test "an agenda that's on its plan comes back exactly" (
  shapes: List<Shape>,
  added: Shape,
  by: Amount,
) {
  spans = with_plans(laid_out(shapes))
  for index in 0..=spans.size {
    near = spans.get(index)?.start else spans.last()?.start else 0
    expect_undone(spans, :insert(index, added.at(max(near + by - 7, 0))), :cancel(index))
    if index < spans.size {
      expect_undone(spans, :lengthen(index, by), :shorten(index, by))
    }
  }
}

fn after_each(spans: [Span], changes: [Change], direction: Direction = :later) -> List<Span> {
  var agenda = copy spans
  for change in changes { agenda = revised(agenda, change, direction).spans }
  agenda
}

fn two_talks() -> List<Span> {
  with_plans([Span { start: 600, length: 30 }, Span { start: 630, length: 30 }])
}

test "giving time back can make an important talk late, so that a delayed one regains its length" {
  printed = with_plans([
    Span { start: 600, length: 30 },
    Span { start: 630, length: 30, min_length: 20 },
    Span { start: 660, length: 30, priority: 9 },
  ])

  delayed = revised(printed, :delay(1, by: 10), :earlier)
  expect times(delayed.spans) == "600/30 640/20 660/30"
  expect delayed.effects[2] == :untouched
  expect times(revised(delayed.spans, :shorten(0, by: 5)).spans) == "600/25 640/30 670/30"
}

test "undoing two overruns can bring a talk's planned length down for good" {
  printed = with_plans([
    Span { start: 600, length: 30 },
    Span { start: 630, length: 30, min_length: 15 },
    Span { start: 660, length: 30, min_length: 10, priority: 1 },
    Span { start: 690, length: 30, is_pinned: true },
  ])

  late = after_each(printed, [:lengthen(1, by: 10), :lengthen(0, by: 10)])
  expect times(late) == "600/40 640/30 670/20 690/30"
  one_undone = revised(late, :shorten(0, by: 10)).spans
  expect one_undone == printed
  both_undone = revised(one_undone, :shorten(1, by: 10)).spans
  expect times(both_undone) == "600/30 630/20 660/30 690/30"
  expect plans(both_undone) == times(both_undone)
}

test "undoing two pushes toward earlier can leave talks late, until both sides take part" {
  printed = with_plans([
    Span { start: 600, length: 30, min_length: 10, is_pinned: true },
    Span { start: 630, length: 30 },
    Span { start: 660, length: 30, min_length: 10, priority: -1 },
    Span { start: 690, length: 30 },
  ])

  pushed = after_each(printed, [:lengthen(1, by: 10), :lengthen(3, by: 10)], :earlier)
  undone = after_each(pushed, [:shorten(3, by: 10), :shorten(1, by: 10)], :earlier)
  expect times(undone) == "600/30 630/30 670/30 700/30"
  expect revised(undone, :shorten(1, by: 0), :both).spans == printed
}

test "a move makes an earlier push of its span permanent" {
  spans = after_each(two_talks(), [:lengthen(0, by: 20), :move(1, by: 1), :shorten(0, by: 20)])
  expect times(spans) == "600/30 651/30"
  expect plans(spans) == "600/30 651/30"
}

test "a delay makes an earlier push of its span permanent" {
  pushed = revised(two_talks(), :lengthen(1, by: 20), :earlier).spans
  delayed = revised(pushed, :delay(0, by: 5)).spans
  expect times(delayed) == "585/30 615/50"
  expect plans(delayed) == "585/30 630/30"
  cancelled = revised(delayed, :cancel(1), :both)
  expect cancelled.spans == delayed[..1] and cancelled.effects == [:untouched]
}

test "extra time that a push takes from a lengthened span isn't regained" {
  printed = with_plans([
    Span { start: 600, length: 30 },
    Span { start: 630, length: 30, min_length: 15 },
    Span { start: 660, length: 30 },
    Span { start: 705, length: 30, is_pinned: true },
  ])

  spans = after_each(printed, [:lengthen(1, by: 15), :lengthen(0, by: 10), :shorten(0, by: 10)])
  expect times(spans) == "600/30 630/35 665/30 705/30"
}

test "an inserted span holds up the planned ones after it, unless it has a plan too" {
  (plan, expected) = each(
    (none, "600/30 645/10 655/30"),
    (some(Plan { start: 630, length: 10 }), "600/30 630/10 640/30"),
  )

  spans = revised(two_talks(), :insert(1, Span { start: 630, length: 10, plan })).spans
  expect times(after_each(spans, [:lengthen(0, by: 15), :shorten(0, by: 15)])) == expected
}
