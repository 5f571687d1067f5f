// Cuts spans of 30 that can each go down to 20, and returns their lengths.
fn lengths_after(priorities: [Int], amount: Time) -> List<Int> {
  var spans = priorities.map(priority => Span { start: 0, length: 30, min_length: 20, priority })
  cut_lengths(edit spans, amount)
  spans.map(span => Int(span.length))
}

test "the lowest priority gives all that it can before the next gives any" {
  expect lengths_after([2, -1, 1], 0) == [30, 30, 30]
  expect lengths_after([2, -1, 1], 4) == [30, 26, 30]
  expect lengths_after([2, -1, 1], 14) == [30, 20, 26]
  expect lengths_after([2, -1, 1], 30) == [20, 20, 20]
}

test "among equal priorities the first gives first" {
  expect lengths_after([1, 1, 0, 1], 25) == [20, 25, 20, 30]
}

test "a span with no minimum is never cut" {
  var spans = [
    Span { start: 0, length: 30 },
    Span { start: 30, length: 30, min_length: 0, priority: 9 },
  ]

  cut_lengths(edit spans, 30)
  expect spans[0].length == 30 and spans[1].length == 0
}
