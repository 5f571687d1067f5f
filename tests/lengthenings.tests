// Lengthenings, and through them the order in which neighbors give way to a push.

import ripple { Change, Span, apply }
import ./agendas { between, conference }
import ./helpers { revised, times }

test "an overrun is absorbed by the nearest free time" {
  expect revised(conference, :lengthen(0, by: 10)).effects
    == [:adjusted(0, 10), :untouched, :untouched, :untouched, :untouched, :untouched]

  expect times(revised(conference, :lengthen(0, by: 15)).spans)
    == "540/65 605/40 650/40 690/30 720/60 790/30"
}

test "an overrun that meets a pin cuts spans by priority, and stops there" {
  expect revised(conference, :lengthen(1, by: 25)).effects
    == [:untouched, :adjusted(0, 25), :adjusted(25, -5), :adjusted(20, -15), :untouched, :untouched]
}

test "an overrun that's too long is answered with the longest that fits" {
  expect apply(conference, :lengthen(1, by: 31)) == :no_room(:lengthen(1, by: 30))
  expect apply(conference, :lengthen(1, by: 30)) is :fits(_)
}

test "with no pin ahead, nothing is cut" {
  expect times(revised(conference, :lengthen(4, by: 1000)).spans[4..]) == "720/1060 1780/30"
}

test "a span grows at its start when neighbors may only be pushed earlier" {
  expect times(revised(conference, :lengthen(3, by: 15), :earlier).spans[..4])
    == "540/50 590/40 635/35 670/45"

  expect apply(conference, :lengthen(3, by: 21), :earlier) == :no_room(:lengthen(3, by: 20))
}

test "a push from later in the day cuts a flexible pin, and leaves its start alone" {
  expect revised(conference, :lengthen(5, by: 25), :earlier).effects[3..]
    == [:untouched, :adjusted(0, -15), :adjusted(-25, 25)]
}

test "a pinned span can't grow at its start" {
  expect apply(conference, :lengthen(4, by: 1), :earlier) == :no_room(:lengthen(4, by: 0))
}

test "time 0 stops a push as a pin does" {
  spans = [Span { start: 5, length: 10, min_length: 8 }, Span { start: 15, length: 10 }]
  expect times(revised(spans, :lengthen(1, by: 7), :earlier).spans) == "0/8 8/17"
  expect apply(spans, :lengthen(1, by: 8), :earlier) == :no_room(:lengthen(1, by: 7))
}

test "a span that may grow both ways takes the free time after it, and then before it" {
  expect times(revised(between(0, 0), :lengthen(1, by: 4), :both).spans[..3]) == "0/20 25/24 50/20"

  expect times(revised(between(0, 0), :lengthen(1, by: 9), :both).spans[..3]) == "0/20 21/29 50/20"
}

test "a span that may grow both ways cuts by priority across both sides" {
  change: Change = :lengthen(1, by: 23)
  expect times(revised(between(1, 2), change, :both).spans[..3]) == "0/10 10/43 53/17"
  expect times(revised(between(each(2, 1), 1), change, :both).spans[..3]) == "0/17 17/43 60/10"
  expect apply(between(1, 2), :lengthen(1, by: 31), :both) == :no_room(:lengthen(1, by: 30))
}

test "among equal priorities the nearest span gives first, on either side" {
  var spans = List.filled_by(5, i => Span { start: i * 20, length: 20, min_length: 10 })
  spans.push(Span { start: 100, length: 0, is_pinned: true })
  expect times(revised(spans, :lengthen(2, by: 13), :later).spans[2..5]) == "40/33 73/10 83/17"
  expect times(revised(spans, :lengthen(2, by: 13), :earlier).spans[..3]) == "0/17 17/10 27/33"
}

test "priorities take turns across the sides, and in a tie even the furthest later span goes first" {
  priorities = [Int.min_value(), 0, 0, Int.max_value(), 0]
  var spans = List.filled_by(5, i => {
    Span { start: i * 20, length: 20, min_length: 10, priority: priorities[i] }
  })

  spans.push(Span { start: 100, length: 0, is_pinned: true })
  (by, lengths) = each(
    (3, [17, 20, 23, 20, 20]),
    (13, [10, 20, 33, 20, 17]),
    (23, [10, 17, 43, 20, 10]),
    (33, [10, 10, 53, 17, 10]),
  )

  expect revised(spans, :lengthen(2, by), :both).spans[..5].map(span => Int(span.length)) == lengths
}

test "a pinned span grows only at its end" {
  expect times(revised(conference, :lengthen(0, by: 40), :both).spans[..1]) == "540/90"
  expect apply(conference, :lengthen(0, by: 41), :both) == :no_room(:lengthen(0, by: 40))
}

test "a span's gap applies before a closing pin" {
  spans = [
    Span { start: 600, length: 30, gap_after: 5 },
    Span { start: 660, length: 0, is_pinned: true },
  ]

  expect apply(spans, :lengthen(0, by: 30)) == :no_room(:lengthen(0, by: 25))
}

test "a span can grow to fill all of time" {
  all = Int.max_value()
  spans = [
    Span { start: 5, length: 10, min_length: 0, priority: Int.max_value() },
    Span { start: 20, length: 0 },
    Span { start: 30, length: all - 30, min_length: 0, priority: Int.min_value() },
  ]

  expect times(revised(spans, :lengthen(1, by: all), :both).spans) == "0/0 0/{all} {all}/0"
  expect apply(spans, :lengthen(1, by: all)) == :no_room(:lengthen(1, by: all - 20))
}
