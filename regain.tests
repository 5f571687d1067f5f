import ./span { Plan }

// Spans of 20 that are each planned at 30, with the given free time after each.
fn lengths_after(priorities: [Int], free: [Int], site: Site) -> List<Int> {
  var spans = List<Span>(), start = 0
  for i, priority in priorities {
    spans.push(Span { start, length: 20, priority, plan: Plan { start, length: 30 } })
    start += 20 + free[i]
  }

  regain(edit spans, start, site)
  spans.map(span => Int(span.length))
}

const first = Site { split: 0, has_shortened: false }

test "the highest priority regains all that it can before the next regains any" {
  priorities = [Int.min_value(), Int.max_value(), 0]
  expect lengths_after(priorities, [0, 0, 4], first) == [20, 24, 20]
  expect lengths_after(priorities, [0, 0, 14], first) == [20, 30, 24]
  expect lengths_after(priorities, [0, 0, 99], first) == [30, 30, 30]
}

test "a less important span gets the time that a more important one can't reach" {
  expect lengths_after([0, 9], [7, 3], first) == [27, 23]
}

test "an important span leaves the later time to those that can use no other" {
  expect lengths_after([9, 0], [10, 10], first) == [30, 30]
}

test "among equals the earlier side goes first, and on a side the furthest" {
  (free, lengths) = each(
    (5, [25, 20, 20, 20]),
    (15, [30, 25, 20, 20]),
    (25, [30, 30, 20, 25]),
    (35, [30, 30, 25, 30]),
  )

  expect lengths_after([0, 0, 0, 0], [0, 0, 0, free], Site { split: 2, has_shortened: false })
    == lengths
}

test "the shortened span regains nothing" {
  expect lengths_after([0, 9, 0], [0, 0, 99], Site { split: 2, has_shortened: true })
    == [30, 20, 30]
}
