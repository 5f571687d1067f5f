// What the kinds of change have in common, and the requests that are rejected. Each kind has its
// own tests in tests/.

import sim
import tasks
import ./tests/agendas { conference, full_morning }
import ./tests/helpers { untouched }

test "a change of nothing touches nothing" {
  index = each(0..6)
  change: Change = each(:move(index, by: 0), :lengthen(index, by: 0), :delay(index, by: 0))
  expect apply(conference, change, each(Direction.all)) == :fits(untouched(conference))
}

test "a lengthening or a move in a full morning is offered by 0" {
  expect apply(full_morning, :lengthen(0, by: 10)) == :no_room(:lengthen(0, by: 0))
  expect apply(full_morning, :move(0, by: 10)) == :no_room(:move(0, by: 0))
}

type ChangeByTime = lengthen | shorten | delay

fn ChangeByTime.built(self, by: Int) -> Change {
  match self {
    :lengthen => :lengthen(1, by)
    :shorten => :shorten(1, by)
    :delay => :delay(1, by)
  }
}

// The claims cover just the changes that can be built, so they don't reach this one.
test "building a change panics if it lengthens, shortens or delays by less than 0" {
  sim.allow_panics(1)
  kind = each(ChangeByTime.all)
  expect apply(conference, kind.built(0)) is :fits(_)
  by = each(-1, Int.min_value())
  expect tasks.isolated(() => kind.built(by)) fails tasks.StopReport { .. }
}

test "an agenda that's out of order is rejected" {
  spans = [conference[0], conference[2], conference[1]]
  expect apply(spans, :lengthen(0, by: 1)) fails :out_of_order(2)
}

test "the first span at fault is named, even if the index is bad too" {
  spans = [conference[0], conference[2], conference[1], conference[0]]
  index = each(-1, 0, 3, 9)
  change: Change = each(
    :lengthen(index, by: 1),
    :move(index, by: 1),
    :insert(index, conference[5]),
    :shorten(index, by: 1),
    :cancel(index),
    :delay(index, by: 1),
  )

  expect apply(spans, change) fails :out_of_order(2)
}

test "an index outside the agenda is rejected" {
  index = each(-1, 6, Int.min_value(), Int.max_value())
  expect apply(conference, :lengthen(index, by: 1)) fails :bad_index(index)
  expect apply(conference, :move(index, by: 1)) fails :bad_index(index)
  expect apply(conference, :shorten(index, by: 1)) fails :bad_index(index)
  expect apply(conference, :cancel(index)) fails :bad_index(index)
  expect apply(conference, :delay(index, by: 1)) fails :bad_index(index)
}

test "an insert can't be beyond the end" {
  index = each(-1, 7)
  expect apply(conference, :insert(index, conference[0])) fails :bad_index(index)
}

test "a rejection says what was wrong" {
  expect "{Invalid.out_of_order(2)}" == "span 2 starts too early for the one before it"
  expect "{Invalid.bad_index(-1)}" == "the agenda has no position -1"
}
