import sim
import tasks
import ./tests/helpers { revised, times, untouched }

// The times are minutes since midnight. There are 10 free after the keynote and 5 before lunch, and
// the two flexible spans have 25 to spare.
const conference: List<Span> = [
  Span { start: 540, length: 50, is_pinned: true },                  // keynote
  Span { start: 600, length: 40, gap_after: 5 },                     // talk
  Span { start: 645, length: 40, min_length: 30, priority: 2 },      // panel
  Span { start: 685, length: 30, min_length: 15, priority: 1 },      // coffee
  Span { start: 720, length: 60, min_length: 30, is_pinned: true },  // lunch
  Span { start: 790, length: 30, min_length: 0 },                    // posters
]

test "an overrun is absorbed by the nearest free time" {
  expect revised(conference, :lengthen(0, by: 10)).effects
    == [:adjusted(0, 10), :untouched, :untouched, :untouched, :untouched, :untouched]

  expect times(revised(conference, :lengthen(0, by: 15)).spans)
    == "540/65 605/40 650/40 690/30 720/60 790/30"
}

test "an overrun that meets a pin cuts spans by priority, and stops there" {
  expect revised(conference, :lengthen(1, by: 25)).effects
    == [:untouched, :adjusted(0, 25), :adjusted(25, -5), :adjusted(20, -15), :untouched, :untouched]
}

test "an overrun that's too long is answered with the longest that fits" {
  expect apply(conference, :lengthen(1, by: 31)) == :no_room(:lengthen(1, by: 30))
  expect apply(conference, :lengthen(1, by: 30)) is :fits(_)
}

type ChangeByTime = lengthen | shorten | delay

fn ChangeByTime.built(self, by: Int) -> Change {
  match self {
    :lengthen => :lengthen(1, by)
    :shorten => :shorten(1, by)
    :delay => :delay(1, by)
  }
}

// The claims cover just the changes that can be built, so they don't reach this one.
test "building a change panics if it lengthens, shortens or delays by less than 0" {
  sim.allow_panics(1)
  kind = each(ChangeByTime.all)
  expect apply(conference, kind.built(0)) is :fits(_)
  by = each(-1, Int.min_value())
  expect tasks.isolated(() => kind.built(by)) fails tasks.StopReport { .. }
}

test "with no pin ahead, nothing is cut" {
  expect times(revised(conference, :lengthen(4, by: 1000)).spans[4..]) == "720/1060 1780/30"
}

test "a span grows at its start when neighbors may only be pushed earlier" {
  expect times(revised(conference, :lengthen(3, by: 15), :earlier).spans[..4])
    == "540/50 590/40 635/35 670/45"

  expect apply(conference, :lengthen(3, by: 21), :earlier) == :no_room(:lengthen(3, by: 20))
}

test "a push from later in the day trims a flexible pin, and leaves its start alone" {
  expect revised(conference, :lengthen(5, by: 25), :earlier).effects[3..]
    == [:untouched, :adjusted(0, -15), :adjusted(-25, 25)]
}

test "a pinned span can't grow at its start" {
  expect apply(conference, :lengthen(4, by: 1), :earlier) == :no_room(:lengthen(4, by: 0))
}

test "time 0 stops a push as a pin does" {
  spans = [Span { start: 5, length: 10, min_length: 8 }, Span { start: 15, length: 10 }]
  expect times(revised(spans, :lengthen(1, by: 7), :earlier).spans) == "0/8 8/17"
  expect apply(spans, :lengthen(1, by: 8), :earlier) == :no_room(:lengthen(1, by: 7))
}

test "a span that moves keeps its length, and pushes what's ahead of it" {
  expect times(revised(conference, :move(2, by: 15)).spans[..4]) == "540/50 600/40 660/40 700/20"

  expect times(revised(conference, :move(2, by: -10), :earlier).spans[..4])
    == "540/50 590/40 635/40 685/30"
}

test "a move that's too far is answered with the furthest that fits" {
  expect apply(conference, :move(2, by: each(21, Int.max_value()))) == :no_room(:move(2, by: 20))
  expect apply(conference, :move(2, by: each(-11, Int.min_value())), :earlier)
    == :no_room(:move(2, by: -10))
}

test "a move against the direction gets only the free time beside the span" {
  expect apply(conference, :move(5, by: -10), :later) is :fits(_)
  expect apply(conference, :move(5, by: -11), :later) == :no_room(:move(5, by: -10))
  expect apply(conference, :move(1, by: 1), :earlier) == :no_room(:move(1, by: 0))
}

test "a pinned span can't be moved" {
  expect apply(conference, :move(4, by: each(-1, 1)), each(Direction.all))
    == :no_room(:move(4, by: 0))
}

test "a change of nothing touches nothing" {
  index = each(0..6)
  change: Change = each(:move(index, by: 0), :lengthen(index, by: 0), :delay(index, by: 0))
  expect apply(conference, change, each(Direction.all)) == :fits(untouched(conference))
}

test "an inserted span pushes the ones after it, and brings its own gap" {
  revision = revised(conference, :insert(2, Span { start: 645, length: 10, gap_after: 2 }))
  expect times(revision.spans[1..5]) == "600/40 645/10 657/40 697/23"
  expect revision.effects[..4] == [:untouched, :untouched, :inserted, :adjusted(12, 0)]
}

test "an inserted span can push the ones before it instead" {
  expect times(
    revised(conference, :insert(2, Span { start: 635, length: 10 }), :earlier).spans[1..4]
  ) == "590/40 635/10 645/40"
}

test "a span can be inserted first, last or into an empty agenda" {
  span = Span { start: 500, length: 40 }
  expect revised([], :insert(0, span)) == Revision { spans: [span], effects: [:inserted] }
  expect revised(conference, :insert(0, span)).spans == [span] + conference
  last = Span { start: 820, length: 5 }
  expect revised(conference, :insert(6, last)).spans == conference + [last]
}

test "an insert that's too long is answered with the longest that fits" {
  span = Span { start: 645, length: 60, min_length: each(none, some(30)) }
  expect apply(conference, :insert(2, span)) == :no_room(:insert(2, Span { ..span, length: 30 }))
}

test "no insert is offered below its minimum, or at a start that can't be cleared" {
  expect apply(conference, :insert(2, Span { start: 645, length: 60, min_length: 31 }))
    == :no_room(none)

  expect apply(conference, :insert(2, Span { start: each(644, 676), length: 1 })) == :no_room(none)
}

// Coffee can spare 20, so nothing ahead of it can run past 650.
const coffee_then_lunch: List<Span> = [
  Span { start: 630, length: 30, min_length: 10 },
  Span { start: 660, length: 60, is_pinned: true },
]

test "an insert isn't offered at length 0, whatever its minimum or its gap" {
  span = each(
    Span { start: 650, length: 45 },
    Span { start: 650, length: 45, min_length: 0 },
    Span { start: 645, length: 45, gap_after: 5 },
  )

  expect apply(coffee_then_lunch, :insert(0, span)) == :no_room(none)
}

test "an insert is offered at length 1, and that fits" {
  offered = Span { start: 649, length: 1 }
  expect apply(coffee_then_lunch, :insert(0, Span { start: 649, length: 45 }))
    == :no_room(:insert(0, offered))

  revision = revised(coffee_then_lunch, :insert(0, offered))
  expect times(revision.spans) == "649/1 650/10 660/60"
  expect revision.effects == [:inserted, :adjusted(20, -20), :untouched]
}

test "an insert that's asked for at length 0 is made if it fits" {
  revision = revised(coffee_then_lunch, :insert(0, Span { start: 650, length: 0 }))
  expect times(revision.spans) == "650/0 650/10 660/60"
  expect revision.effects == [:inserted, :adjusted(20, -20), :untouched]
  expect apply(coffee_then_lunch, :insert(0, Span { start: 651, length: 0 })) == :no_room(none)
}

const full_morning: List<Span> = [
  Span { start: 600, length: 30 },
  Span { start: 630, length: 30 },
  Span { start: 660, length: 60, is_pinned: true },
]

test "an insert into a full morning has no offer, in any direction" {
  expect apply(full_morning, :insert(1, Span { start: 630, length: 20 }), each(Direction.all))
    == :no_room(none)
}

test "a lengthening or a move in a full morning is offered by 0" {
  expect apply(full_morning, :lengthen(0, by: 10)) == :no_room(:lengthen(0, by: 0))
  expect apply(full_morning, :move(0, by: 10)) == :no_room(:move(0, by: 0))
}

// The middle span has 5 free on each side. Its neighbors can each spare 10.
fn between(first_priority: Int, last_priority: Int) -> List<Span> {
  [
    Span { start: 0, length: 20, min_length: 10, priority: first_priority },
    Span { start: 25, length: 20 },
    Span { start: 50, length: 20, min_length: 10, priority: last_priority },
    Span { start: 70, length: 0, is_pinned: true },
  ]
}

test "a span that may grow both ways takes the free time after it, and then before it" {
  expect times(revised(between(0, 0), :lengthen(1, by: 4), :both).spans[..3]) == "0/20 25/24 50/20"

  expect times(revised(between(0, 0), :lengthen(1, by: 9), :both).spans[..3]) == "0/20 21/29 50/20"
}

test "a span that may grow both ways cuts by priority across both sides" {
  change: Change = :lengthen(1, by: 23)
  expect times(revised(between(1, 2), change, :both).spans[..3]) == "0/10 10/43 53/17"
  expect times(revised(between(each(2, 1), 1), change, :both).spans[..3]) == "0/17 17/43 60/10"
  expect apply(between(1, 2), :lengthen(1, by: 31), :both) == :no_room(:lengthen(1, by: 30))
}

test "among equal priorities the nearest span gives first, on either side" {
  var spans = List.filled_by(5, i => Span { start: i * 20, length: 20, min_length: 10 })
  spans.push(Span { start: 100, length: 0, is_pinned: true })
  expect times(revised(spans, :lengthen(2, by: 13), :later).spans[2..5]) == "40/33 73/10 83/17"
  expect times(revised(spans, :lengthen(2, by: 13), :earlier).spans[..3]) == "0/17 17/10 27/33"
}

test "priorities take turns across the sides, and in a tie even the furthest later span goes first" {
  priorities = [Int.min_value(), 0, 0, Int.max_value(), 0]
  var spans = List.filled_by(5, i => {
    Span { start: i * 20, length: 20, min_length: 10, priority: priorities[i] }
  })

  spans.push(Span { start: 100, length: 0, is_pinned: true })
  (by, lengths) = each(
    (3, [17, 20, 23, 20, 20]),
    (13, [10, 20, 33, 20, 17]),
    (23, [10, 17, 43, 20, 10]),
    (33, [10, 10, 53, 17, 10]),
  )

  expect revised(spans, :lengthen(2, by), :both).spans[..5].map(span => Int(span.length)) == lengths
}

test "a pinned span grows only at its end" {
  expect times(revised(conference, :lengthen(0, by: 40), :both).spans[..1]) == "540/90"
  expect apply(conference, :lengthen(0, by: 41), :both) == :no_room(:lengthen(0, by: 40))
}

test "an inserted span can push both sides apart" {
  expect times(revised(between(0, 0), :insert(1, Span { start: 15, length: 17 }), :both).spans[..4])
    == "0/15 15/17 32/20 52/18"
}

test "an insert that overlaps on both sides makes each find its own room" {
  spans = [
    Span { start: 0, length: 20, min_length: 10, priority: 9 },
    Span { start: 20, length: 20 },
  ]
  expect times(revised(spans, :insert(1, Span { start: 15, length: 10 }), :both).spans)
    == "0/15 15/10 25/20"
}

test "a flexible span that's inserted keeps its length, whatever its priority" {
  filler = Span { start: 630, length: 15, min_length: 0, priority: -1 }
  expect times(revised(coffee_then_lunch, :insert(0, filler)).spans) == "630/15 645/15 660/60"
}

test "an insert goes by its index, even if that pushes the morning past midnight" {
  expect times(revised(full_morning[..2], :insert(0, Span { start: 1380, length: 45 })).spans)
    == "1380/45 1425/30 1455/30"
}

test "a span's gap applies before a closing pin" {
  spans = [
    Span { start: 600, length: 30, gap_after: 5 },
    Span { start: 660, length: 0, is_pinned: true },
  ]

  expect apply(spans, :lengthen(0, by: 30)) == :no_room(:lengthen(0, by: 25))
}

test "an agenda that's out of order is rejected" {
  expect apply(
    [conference[0], conference[2], conference[1]],
    :lengthen(0, by: 1),
  ) fails :out_of_order(2)
}

test "the first span at fault is named, even if the index is bad too" {
  spans = [conference[0], conference[2], conference[1], conference[0]]
  index = each(-1, 0, 3, 9)
  change: Change = each(
    :lengthen(index, by: 1),
    :move(index, by: 1),
    :insert(index, conference[5]),
    :shorten(index, by: 1),
    :cancel(index),
    :delay(index, by: 1),
  )

  expect apply(spans, change) fails :out_of_order(2)
}

test "an index outside the agenda is rejected" {
  index = each(-1, 6, Int.min_value(), Int.max_value())
  expect apply(conference, :lengthen(index, by: 1)) fails :bad_index(index)
  expect apply(conference, :move(index, by: 1)) fails :bad_index(index)
  expect apply(conference, :shorten(index, by: 1)) fails :bad_index(index)
  expect apply(conference, :cancel(index)) fails :bad_index(index)
  expect apply(conference, :delay(index, by: 1)) fails :bad_index(index)
}

test "an insert can't be beyond the end" {
  index = each(-1, 7)
  expect apply(conference, :insert(index, conference[0])) fails :bad_index(index)
}

test "a rejection says what was wrong" {
  expect "{Invalid.out_of_order(2)}" == "span 2 starts too early for the one before it"
  expect "{Invalid.bad_index(-1)}" == "the agenda has no position -1"
}

test "a span can grow to fill all of time" {
  all = Int.max_value()
  spans = [
    Span { start: 5, length: 10, min_length: 0, priority: Int.max_value() },
    Span { start: 20, length: 0 },
    Span { start: 30, length: all - 30, min_length: 0, priority: Int.min_value() },
  ]

  expect times(revised(spans, :lengthen(1, by: all), :both).spans) == "0/0 0/{all} {all}/0"
  expect apply(spans, :lengthen(1, by: all)) == :no_room(:lengthen(1, by: all - 20))
}
