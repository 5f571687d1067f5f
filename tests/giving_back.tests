// Shortenings and cancellations, and the time that they give back.

import ripple { Change, Direction, Plan, Span, apply, with_plans }
import ./agendas { late_morning, printed_morning, unplanned_morning }
import ./helpers { plans, revised, times, untouched }

test "with no plans, a shortening changes only its own span" {
  late = revised(unplanned_morning, :lengthen(0, by: 25)).spans
  revision = revised(late, :shorten(0, by: 10), each(Direction.all))
  expect times(revision.spans) == "600/45 655/25 680/10 690/30 720/60"
  expect revision.effects == [:adjusted(0, -10), :untouched, :untouched, :untouched, :untouched]
  expect plans(revision.spans) == "none none none none none"
}

test "a span can be shortened to its minimum, or to 0 if it has none, and no further" {
  (index, most) = each((0, 55), (1, 5), (2, 0), (4, 60))
  direction = each(Direction.all)
  expect apply(late_morning(), :shorten(index, by: most), direction) is :fits(_)
  expect apply(late_morning(), :shorten(index, by: each(most + 1, Int.max_value())), direction)
    == :no_room(:shorten(index, by: most))
}

test "any span can be cancelled, even a pin or the only one" {
  index = each(0..5)
  rest = printed_morning()[..index] + printed_morning()[index + 1..]
  expect revised(printed_morning(), :cancel(index), each(Direction.all)) == untouched(rest)

  expect revised([printed_morning()[index]], :cancel(0)) == untouched([])
}

test "when a talk ends early, the most important neighbor regains its length first" {
  revision = revised(late_morning(), :shorten(0, by: 10))
  expect times(revision.spans) == "600/45 645/30 675/15 690/30 720/60"
  expect revision.effects
    == [:adjusted(0, -10), :adjusted(-10, 5), :adjusted(-5, 5), :untouched, :untouched]
}

test "time that's left over once all are on their plans stays free" {
  spans = revised(late_morning(), :shorten(0, by: 35)).spans
  expect times(spans) == "600/20 630/30 660/20 680/30 720/60"
  expect plans(spans) == times(spans)
}

test "a cancellation gives time back only on the side that takes part" {
  expect revised(late_morning(), :cancel(3), :later).effects
    == [:untouched, :untouched, :untouched, :untouched]

  revision = revised(late_morning(), :cancel(3), each(Direction.earlier, Direction.both))
  expect times(revision.spans) == "600/55 655/30 685/20 720/60"
  expect revision.effects == [:untouched, :adjusted(0, 5), :adjusted(5, 10), :untouched]
}

test "a cancelled span's gap goes with it" {
  printed = with_plans([
    Span { start: 600, length: 30 },
    Span { start: 630, length: 10, gap_after: 5 },
    Span { start: 645, length: 30, min_length: 15 },
    Span { start: 675, length: 60, is_pinned: true },
  ])

  late = revised(printed, :lengthen(0, by: 15)).spans
  expect times(late) == "600/45 645/10 660/15 675/60"
  revision = revised(late, :cancel(1))
  expect times(revision.spans) == "600/45 645/30 675/60"
  expect revision.effects == [:untouched, :adjusted(-15, 15), :untouched]
}

test "a shortening that's offered gives time back when it's passed back" {
  offer: Change = :shorten(1, by: 5)
  expect apply(late_morning(), :shorten(1, by: 10)) == :no_room(offer)
  revision = revised(late_morning(), offer)
  expect times(revision.spans) == "600/55 655/20 675/15 690/30 720/60"
  expect plans(revision.spans) == "600/30 630/20 660/20 680/30 720/60"
  expect revision.effects
    == [:untouched, :adjusted(0, -5), :adjusted(-5, 5), :untouched, :untouched]
}

fn morning_with_extra_talk() -> List<Span> {
  revised(printed_morning(), :insert(2, Span { start: 660, length: 20 })).spans
}

test "cancelling an inserted span brings the printed morning back" {
  expect times(morning_with_extra_talk()) == "600/30 630/30 660/20 680/10 690/30 720/60"
  expect revised(morning_with_extra_talk(), :cancel(2)).spans == printed_morning()
}

test "no span starts before its printed time, even if coffee stays cut" {
  expect revised(morning_with_extra_talk(), :shorten(0, by: 10)).effects
    == [:adjusted(0, -10), :untouched, :untouched, :untouched, :untouched, :untouched]
}

test "giving back doesn't undo a move" {
  moved = revised(printed_morning(), :move(3, by: 10)).spans
  expect times(moved[3..4]) == "690/30" and plans(moved[3..4]) == "690/30"
  expect revised(moved, :shorten(0, by: 0)) == untouched(moved)
}

test "spans that were pushed earlier slide back to their plans" {
  early = revised(printed_morning(), :lengthen(3, by: 15), :earlier).spans
  expect times(early) == "585/30 615/30 645/20 665/45 720/60"
  expect times(revised(early, :shorten(3, by: 10), :earlier).spans)
    == "600/30 630/30 660/20 680/35 720/60"
}

test "with both sides taking part, a pin regains its end and the shortened span slides" {
  printed = with_plans([
    Span { start: 600, length: 30, min_length: 20, is_pinned: true },  // P
    Span { start: 630, length: 30 },                                   // Q
    Span { start: 660, length: 30, min_length: 20 },                   // R
    Span { start: 690, length: 30, min_length: 20 },                   // S
    Span { start: 720, length: 60, is_pinned: true },                  // lunch
  ])

  late = revised(printed, :lengthen(1, by: 30), :both).spans
  expect times(late) == "600/20 620/60 680/20 700/20 720/60"
  expect times(revised(late, :shorten(1, by: 15), :both).spans)
    == "600/30 630/45 675/20 695/25 720/60"
}

fn off_plan(start: Int, length: Int, planned_start: Int, planned_length: Int) -> Span {
  Span { start, length, plan: Plan { start: planned_start, length: planned_length } }
}

test "a shortening by 0 gives time back, but not to its own span" {
  spans = [off_plan(10, 5, 0, 8), off_plan(30, 5, 20, 8)]
  expect times(revised(spans, :shorten(0, by: 0), :later).spans) == "10/5 20/8"
  expect times(revised(spans, :shorten(0, by: 0), :earlier).spans) == "0/5 30/5"
  expect times(revised(spans, :shorten(0, by: 0), :both).spans) == "0/5 20/8"
}

test "a pin keeps its start whatever its plan says, and hides what's beyond it" {
  pin = Span { ..off_plan(30, 5, each(20, 40), 8), is_pinned: true }
  spans = [off_plan(10, 5, 0, 8), pin, off_plan(60, 5, 50, 8)]
  expect times(revised(spans, :shorten(0, by: 1), :both).spans) == "0/4 30/5 60/5"
  expect times(revised(spans, :shorten(1, by: 1), :both).spans) == "10/5 30/4 50/8"
  expect times(revised(spans, :shorten(2, by: 1), :both).spans) == "10/5 30/8 50/4"
  expect times(revised(spans, :cancel(1), :both).spans) == "0/8 50/8"
}

test "a span with no plan slides later so that another can regain, but never earlier" {
  spans = [Span { start: 0, length: 10 }, off_plan(10, 5, 0, 20), Span { start: 20, length: 5 }]
  expect times(revised(spans, :shorten(0, by: 2)).spans) == "0/8 8/20 28/5"
  expect times(revised(spans, :cancel(1), :both).spans) == "0/10 20/5"
}

test "plans may reach the largest Int, and needn't agree" {
  all = Int.max_value()
  greedy = Span { ..off_plan(10, 5, all, all), gap_after: 2 }
  spans = [Span { start: 0, length: 1 }, greedy, off_plan(20, 5, 0, 5)]
  expect times(revised(spans, :cancel(0)).spans) == "10/{all - 17} {all - 5}/5"
  expect times(revised([spans[0], off_plan(10, 5, all, 0)], :cancel(0)).spans) == "{all - 5}/5"
}
