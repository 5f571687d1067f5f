import sim
import tasks

test "a span's gap follows its end" {
  talk = Span { start: 540, length: 45, gap_after: 5 }
  expect talk.end() == 585 and talk.gap_end() == 590
}

test "a span is rigid, unpinned and of priority 0, with no gap, unless it says otherwise" {
  expect Span { start: 1, length: 2 }.plan is none
  expect Span { start: 1, length: 2 }
    == Span { start: 1, length: 2, min_length: none, gap_after: 0, is_pinned: false, priority: 0 }
}

fn built(start: Int, length: Int, min_length: Int, gap_after: Int) -> Span {
  Span { start, length, min_length, gap_after }
}

// The claims cover just the spans that can be built, so they wouldn't notice these limits moving.
test "a span may be at its minimum, and may reach the largest Int" {
  expect built(0, 10, 10, 0).spare() == 0
  expect built(end_of_time, 0, 0, 0).end() == end_of_time
  expect built(0, end_of_time, end_of_time, 0).end() == end_of_time
  expect built(0, 0, 0, end_of_time).gap_end() == end_of_time
  expect built(end_of_time - 3, 2, 0, 1).gap_end() == end_of_time
}

fn built_plan(start: Int, length: Int) -> Plan { Plan { start, length } }

test "a plan may hold any times from 0 up, and building one panics if either is negative" {
  sim.allow_panics(1)
  time = each(0, end_of_time)
  expect built_plan(time, time).length == time
  (start, length) = each((-1, 0), (0, -1))
  expect tasks.isolated(() => built_plan(start, length)) fails tasks.StopReport { .. }
}

test "building a span panics if it's negative, below its minimum or past the largest Int" {
  sim.allow_panics(1)
  (start, length, min_length, gap_after) = each(
    (-1, 0, 0, 0),
    (0, -1, 0, 0),
    (0, 0, -1, 0),
    (0, 0, 0, -1),
    (0, 10, 11, 0),
    (end_of_time - 3, 2, 0, 2),
    (end_of_time, end_of_time, 0, end_of_time),
  )

  expect tasks.isolated(() => built(start, length, min_length, gap_after)) fails tasks.StopReport {
    ..,
  }
}
