// There are 3 free after the first span, none after the second, 4 after the third's gap and 5
// before the wall.
fn sample() -> FreeTime {
  spans: List<Span> = [
    Span { start: 100, length: 10 },
    Span { start: 113, length: 10 },
    Span { start: 123, length: 10, gap_after: 2 },
    Span { start: 139, length: 10 },
  ]

  FreeTime.new(spans, 154)
}

test "a span takes the nearest free time after it" {
  var free = sample()
  expect free.amounts == [3, 0, 4, 5]
  expect free.take_after(0, 5) == 5
  expect free.amounts == [0, 0, 2, 5]
}

test "a span can't take the free time before it" {
  var free = sample()
  expect free.take_after(1, Int.max_value()) == 9
  expect free.take_after(2, 1) == 0
  expect free.take_after(0, 9) == 3
}

test "places that have run out are skipped the next time" {
  var free = sample()
  expect free.take_after(0, 8) == 8
  expect free.skips == [3, 3, 3, 4]
}
