// Moves, which keep a span's length.

import ripple { Direction, apply }
import ./agendas { conference }
import ./helpers { revised, times }

test "a span that moves keeps its length, and pushes what's ahead of it" {
  expect times(revised(conference, :move(2, by: 15)).spans[..4]) == "540/50 600/40 660/40 700/20"

  expect times(revised(conference, :move(2, by: -10), :earlier).spans[..4])
    == "540/50 590/40 635/40 685/30"
}

test "a move that's too far is answered with the furthest that fits" {
  expect apply(conference, :move(2, by: each(21, Int.max_value()))) == :no_room(:move(2, by: 20))
  expect apply(conference, :move(2, by: each(-11, Int.min_value())), :earlier)
    == :no_room(:move(2, by: -10))
}

test "a move against the direction gets only the free time beside the span" {
  expect apply(conference, :move(5, by: -10), :later) is :fits(_)
  expect apply(conference, :move(5, by: -11), :later) == :no_room(:move(5, by: -10))
  expect apply(conference, :move(1, by: 1), :earlier) == :no_room(:move(1, by: 0))
}

test "a pinned span can't be moved" {
  expect apply(conference, :move(4, by: each(-1, 1)), each(Direction.all))
    == :no_room(:move(4, by: 0))
}
