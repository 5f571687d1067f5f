// Inserts, which add a span at an exact start.

import ripple { Direction, Revision, Span, apply }
import ./agendas { between, conference, full_morning }
import ./helpers { revised, times }

test "an inserted span pushes the ones after it, and brings its own gap" {
  revision = revised(conference, :insert(2, Span { start: 645, length: 10, gap_after: 2 }))
  expect times(revision.spans[1..5]) == "600/40 645/10 657/40 697/23"
  expect revision.effects[..4] == [:untouched, :untouched, :inserted, :adjusted(12, 0)]
}

test "an inserted span can push the ones before it instead" {
  expect times(
    revised(conference, :insert(2, Span { start: 635, length: 10 }), :earlier).spans[1..4]
  ) == "590/40 635/10 645/40"
}

test "a span can be inserted first, last or into an empty agenda" {
  span = Span { start: 500, length: 40 }
  expect revised([], :insert(0, span)) == Revision { spans: [span], effects: [:inserted] }
  expect revised(conference, :insert(0, span)).spans == [span] + conference
  last = Span { start: 820, length: 5 }
  expect revised(conference, :insert(6, last)).spans == conference + [last]
}

test "an insert that's too long is answered with the longest that fits" {
  span = Span { start: 645, length: 60, min_length: each(none, some(30)) }
  expect apply(conference, :insert(2, span)) == :no_room(:insert(2, Span { ..span, length: 30 }))
}

test "no insert is offered below its minimum, or at a start that can't be cleared" {
  expect apply(conference, :insert(2, Span { start: 645, length: 60, min_length: 31 }))
    == :no_room(none)

  expect apply(conference, :insert(2, Span { start: each(644, 676), length: 1 })) == :no_room(none)
}

// Coffee can spare 20, so nothing ahead of it can run past 650.
const coffee_then_lunch: List<Span> = [
  Span { start: 630, length: 30, min_length: 10 },
  Span { start: 660, length: 60, is_pinned: true },
]

test "an insert isn't offered at length 0, whatever its minimum or its gap" {
  span = each(
    Span { start: 650, length: 45 },
    Span { start: 650, length: 45, min_length: 0 },
    Span { start: 645, length: 45, gap_after: 5 },
  )

  expect apply(coffee_then_lunch, :insert(0, span)) == :no_room(none)
}

test "an insert is offered at length 1, and that fits" {
  offered = Span { start: 649, length: 1 }
  expect apply(coffee_then_lunch, :insert(0, Span { start: 649, length: 45 }))
    == :no_room(:insert(0, offered))

  revision = revised(coffee_then_lunch, :insert(0, offered))
  expect times(revision.spans) == "649/1 650/10 660/60"
  expect revision.effects == [:inserted, :adjusted(20, -20), :untouched]
}

test "an insert that's asked for at length 0 is made if it fits" {
  revision = revised(coffee_then_lunch, :insert(0, Span { start: 650, length: 0 }))
  expect times(revision.spans) == "650/0 650/10 660/60"
  expect revision.effects == [:inserted, :adjusted(20, -20), :untouched]
  expect apply(coffee_then_lunch, :insert(0, Span { start: 651, length: 0 })) == :no_room(none)
}

test "an insert into a full morning has no offer, in any direction" {
  expect apply(full_morning, :insert(1, Span { start: 630, length: 20 }), each(Direction.all))
    == :no_room(none)
}

test "an inserted span can push both sides apart" {
  expect times(revised(between(0, 0), :insert(1, Span { start: 15, length: 17 }), :both).spans[..4])
    == "0/15 15/17 32/20 52/18"
}

test "an insert that overlaps on both sides makes each find its own room" {
  spans = [
    Span { start: 0, length: 20, min_length: 10, priority: 9 },
    Span { start: 20, length: 20 },
  ]
  expect times(revised(spans, :insert(1, Span { start: 15, length: 10 }), :both).spans)
    == "0/15 15/10 25/20"
}

test "a flexible span that's inserted keeps its length, whatever its priority" {
  filler = Span { start: 630, length: 15, min_length: 0, priority: -1 }
  expect times(revised(coffee_then_lunch, :insert(0, filler)).spans) == "630/15 645/15 660/60"
}

test "an insert goes by its index, even if that pushes the morning past midnight" {
  expect times(revised(full_morning[..2], :insert(0, Span { start: 1380, length: 45 })).spans)
    == "1380/45 1425/30 1455/30"
}
