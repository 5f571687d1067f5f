// Compares the package with the slow model, for every kind of change and in every direction.

import random
import ripple { Change, Direction, Plan, Span, apply }
import ../generators { Amount, Few, Shape, laid_out }
import ./model { modeled }

fn expect_as_modeled(spans: [Span], index: Int, change: Change) {
  for direction in Direction.all {
    outcome = apply(spans, change, direction)
    expect outcome == modeled(spans, index, change, direction)
    if outcome is :no_room(some(largest)) { expect apply(spans, largest, direction) is :fits(_) }
  }
}

test "moves and overruns agree with the model" (shapes: List<Shape>, by: Amount) {
  spans = laid_out(shapes)
  for index in 0..spans.size {
    expect_as_modeled(spans, index, :move(index, by))
    expect_as_modeled(spans, index, :move(index, -by))
    expect_as_modeled(spans, index, :lengthen(index, by))
  }
}

test "delays agree with the model" (shapes: List<Shape>, by: Amount) {
  spans = laid_out(shapes)
  for index in 0..spans.size { expect_as_modeled(spans, index, :delay(index, by)) }
}

test "inserts agree with the model" (shapes: List<Shape>, added: Shape, offset: Amount) {
  spans = laid_out(shapes)
  for index in 0..=spans.size {
    near = spans.get(index)?.start else spans.last()?.start else 0
    expect_as_modeled(spans, index, :insert(index, added.at(max(near + offset - 7, 0))))
  }
}

test "shortenings and cancellations agree with the model" (shapes: List<Shape>, by: Few) {
  spans = laid_out(shapes)
  for index in 0..spans.size {
    expect_as_modeled(spans, index, :shorten(index, by))
    expect_as_modeled(spans, index, :cancel(index))
  }
}

// The agenda ends near the largest Int, where any slip would overflow.
test "changes at the end of time agree with the model" (
  shapes: List<Shape>,
  by: Amount,
  free: Few,
  added: Shape,
) {
  var spans = laid_out(shapes)
  last = spans.last() else return
  shift = Int.max_value() - free - (last.start + last.length + last.gap_after)
  for edit span in spans {
    span.start += shift
    if edit span.plan is some(plan) { plan.start = plan.start.saturating_add(shift) }
  }

  for index in 0..spans.size {
    expect_as_modeled(spans, index, :move(index, by))
    expect_as_modeled(spans, index, :move(index, -by))
    expect_as_modeled(spans, index, :lengthen(index, by))
    expect_as_modeled(spans, index, :delay(index, by))
    expect_as_modeled(spans, index, :shorten(index, by))
    expect_as_modeled(spans, index, :cancel(index))
  }

  span = added.at(Int.max_value() - by - added.at(0).gap_end())
  for index in 0..=spans.size { expect_as_modeled(spans, index, :insert(index, span)) }
}

// Generated agendas are short and full of pins. Here one push reaches hundreds of spans, whose
// priorities tie often and lie far apart, so the sort has real work to do.
test "a long push agrees with the model" {
  var rng = random.new(each(1..4)), spans = List<Span>()
  priorities = [Int.min_value(), -70_000, -1, 0, 1, 300, Int.max_value()]
  for i in 0..300 {
    priority = priorities[rng.below(priorities.size)]
    spans.push(Span { start: i * 3, length: 3, min_length: 1 + rng.below(3), priority })
  }

  spans.push(Span { start: 900, length: 0, is_pinned: true })
  index = rng.between(100, 200)
  by = each(20, 70, 200)
  expect_as_modeled(spans, index, each(:lengthen(index, by), :delay(index, by)))
}

// Here the floors trap free time all along the row, and there's too little for every span.
test "a long giving back agrees with the model" {
  var rng = random.new(each(1..4)), spans = List<Span>()
  priorities = [Int.min_value(), -70_000, -1, 0, 1, 300, Int.max_value()]
  for i in 0..200 {
    priority = priorities[rng.below(priorities.size)]
    plan = Plan { start: max(i * 4 + 5 - rng.below(40), 0), length: rng.below(10) }
    spans.push(Span { start: i * 4, length: 1 + rng.below(4), priority, plan })
  }

  spans.push(Span { start: 800, length: 0, is_pinned: true })
  index = rng.between(70, 130)
  expect_as_modeled(spans, index, each(:shorten(index, by: 1), :cancel(index)))
}
