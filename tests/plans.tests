// How spans get their plans, and which changes alter them.

import ripple { Plan, Span, with_plans }
import ./agendas { late_morning, printed_morning, unplanned_morning }
import ./helpers { plans, revised, times }

test "one call makes every span's times its plan, in place of any that it had" {
  expect plans(printed_morning()) == "600/30 630/30 660/20 680/30 720/60"
  expect times(printed_morning()) == times(unplanned_morning)
  expect plans(with_plans(late_morning())) == times(late_morning())
  expect with_plans([]).is_empty()
}

test "a lengthening leaves plans alone" {
  expect times(late_morning()) == "600/55 655/25 680/10 690/30 720/60"
  expect plans(late_morning()) == plans(printed_morning())
}

test "an insert leaves plans alone, and keeps its own" {
  span = Span { start: 660, length: 20, plan: Plan { start: 5, length: 7 } }
  expect plans(revised(printed_morning(), :insert(2, span)).spans)
    == "600/30 630/30 5/7 660/20 680/30 720/60"
}

test "a move takes the planned start along, for the moved span alone" {
  moved = revised(printed_morning(), :move(2, by: 10)).spans
  expect times(moved) == "600/30 630/30 670/20 690/30 720/60"
  expect plans(moved) == "600/30 630/30 670/20 680/30 720/60"
  expect revised(late_morning(), :move(1, by: -5), :earlier).spans[1].plan
    == Plan { start: 650, length: 30 }
}

test "a move by 0 leaves the plan alone" {
  expect revised(late_morning(), :move(1, by: 0)).spans == late_morning()
}

test "a move gives no span a plan" {
  expect plans(revised(unplanned_morning, :move(2, by: 10)).spans) == "none none none none none"
}

test "a shortening brings down a planned length that's above the new one, unless it's by 0" {
  (index, by, length) = each((0, 10, 30), (0, 35, 20), (1, 1, 24), (1, 0, 30))
  expect revised(late_morning(), :shorten(index, by)).spans[index].plan
    == Plan { start: printed_morning()[index].start, length }
}
