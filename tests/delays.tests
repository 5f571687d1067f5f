// Delays, which a span can make up by being cut.

import ripple { Direction, Span, apply, with_plans }
import ./generators { Amount, Shape, laid_out }
import ./helpers { plans, revised, times, untouched }

const unplanned_talks: List<Span> = [
  Span { start: 600, length: 30 },                   // A
  Span { start: 630, length: 30, min_length: 20 },   // B
  Span { start: 660, length: 30, min_length: 25 },   // C
  Span { start: 690, length: 30 },                   // D
  Span { start: 720, length: 60, is_pinned: true },  // lunch
]

fn printed_talks() -> List<Span> { with_plans(unplanned_talks) }

test "a late talk with time to spare ends on time, in any direction" {
  revision = revised(printed_talks(), :delay(1, by: 10), each(Direction.all))
  expect times(revision.spans) == "600/30 640/20 660/30 690/30 720/60"
  expect plans(revision.spans) == "600/30 640/30 660/30 690/30 720/60"
  expect revision.effects == [:untouched, :adjusted(10, -10), :untouched, :untouched, :untouched]
}

test "what a late talk can't make up is pushed onto the next, which keeps its plan" {
  revision = revised(printed_talks(), :delay(1, by: 13))
  expect times(revision.spans) == "600/30 643/20 663/27 690/30 720/60"
  expect plans(revision.spans) == "600/30 643/30 660/30 690/30 720/60"
  expect revision.effects
    == [:untouched, :adjusted(13, -10), :adjusted(3, -3), :untouched, :untouched]
}

test "a delay that's too long is answered with the longest that fits, which is more than a move" {
  expect apply(printed_talks(), :delay(1, by: each(16, 20, Int.max_value())))
    == :no_room(:delay(1, by: 15))

  expect times(revised(printed_talks(), :delay(1, by: 15)).spans)
    == "600/30 645/20 665/25 690/30 720/60"
  expect apply(printed_talks(), :move(1, by: 20)) == :no_room(:move(1, by: 5))
}

test "a delay against the direction pushes no neighbor" {
  expect apply(printed_talks(), :delay(1, by: 13), :earlier) == :no_room(:delay(1, by: 10))
}

test "a span with no minimum is delayed just as it's moved" {
  revision = revised(printed_talks(), :delay(0, by: 12))
  expect times(revision.spans) == "612/30 642/20 662/28 690/30 720/60"
  expect revision == revised(printed_talks(), :move(0, by: 12))
}

test "a delay with no room at all is offered by 0, which touches nothing" {
  expect apply(printed_talks(), :delay(3, by: 1)) == :no_room(:delay(3, by: 0))
  expect revised(printed_talks(), :delay(3, by: 0)) == untouched(printed_talks())
}

test "a delayed span regains what it lost when time is given back, and keeps its new start" {
  late = revised(printed_talks(), :delay(1, by: 10)).spans
  expect times(revised(late, :cancel(2), :earlier).spans) == "600/30 640/30 690/30 720/60"
}

test "a delay gives no span a plan" {
  late = revised(unplanned_talks, :delay(1, by: 4)).spans
  expect times(late) == "600/30 634/26 660/30 690/30 720/60"
  expect plans(late) == "none none none none none"
}

// There are 4 free before the pin, and each of the three spans can spare 5.
fn row(priorities: [Int]) -> List<Span> {
  spans = List.filled_by(3, i => {
    Span { start: i * 20, length: 20, min_length: 15, priority: priorities[i] }
  })

  spans + [Span { start: 64, length: 0, is_pinned: true }]
}

test "a delayed span keeps its length while there's free time to use, whatever its priority" {
  spans = row([-1, 0, 0])
  expect times(revised(spans, :delay(0, by: 4)).spans) == "4/20 24/20 44/20 64/0"
  expect times(revised(spans, :delay(0, by: 5)).spans) == "5/19 24/20 44/20 64/0"
  expect times(revised(spans[..3], :delay(0, by: 500)).spans) == "500/20 520/20 540/20"
}

test "a delayed span gives after a less important neighbor, and before an equal" {
  (by, expected) = each(
    (7, "7/20 27/20 47/17 64/0"),
    (12, "12/17 29/20 49/15 64/0"),
    (17, "17/15 32/17 49/15 64/0"),
  )

  expect times(revised(row([1, 1, 0]), :delay(0, by)).spans) == expected
}

test "against the direction, a delayed span gives even if its neighbors are less important" {
  expect times(revised(row([1, 0, 0]), :delay(0, by: 3), :earlier).spans) == "3/17 20/20 40/20 64/0"
}

test "a delay takes nothing from the spans before it, even with both" {
  expect times(revised(row([0, 0, 1]), :delay(2, by: 9), :both).spans) == "0/20 20/20 49/15 64/0"
  expect apply(row([0, 0, 1]), :delay(2, by: 10), :both) == :no_room(:delay(2, by: 9))
}

test "a delay gives no time back, and by 0 it leaves the plan alone" {
  late = revised(printed_talks(), :lengthen(0, by: 12)).spans
  direction = each(Direction.all)
  expect revised(late, :delay(each(1, 2), by: 0), direction) == untouched(late)

  later = revised(late, :delay(2, by: 3), direction).spans
  expect times(later) == "600/42 642/20 665/25 690/30 720/60"
  expect plans(later) == "600/30 630/30 665/30 690/30 720/60"
}

test "a pinned span can't be delayed, even if it has time to spare" {
  spans = [Span { start: 600, length: 30, min_length: 10, is_pinned: true }]
  expect apply(spans, :delay(0, by: 5), each(Direction.all)) == :no_room(:delay(0, by: 0))
}

test "a span whose minimum is 0 can be delayed until nothing is left, even at the end of time" {
  all = Int.max_value()
  spans = [Span { start: 0, length: all - 2, min_length: 0, gap_after: 2 }]
  expect apply(spans, :delay(0, by: all)) == :no_room(:delay(0, by: all - 2))
  expect times(revised(spans, :delay(0, by: all - 2)).spans) == "{all - 2}/0"
}

test "a delay fits whenever a move does, and costs no neighbor more" (
  shapes: List<Shape>,
  by: Amount,
) {
  spans = laid_out(shapes)
  direction = each(Direction.all)
  for index in 0..spans.size {
    :fits(moved) = apply(spans, :move(index, by), direction) else continue
    :fits(delayed) = apply(spans, :delay(index, by), direction) else panic("the delay should fit")
    for at, span in delayed.spans {
      expect span.start <= moved.spans[at].start
      expect at == index or span.length >= moved.spans[at].length
    }
  }
}
