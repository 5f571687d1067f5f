import ./tests/helpers { times }

// There are 5 free after the first span, 10 after the second's gap and 5 before the wall.
fn sample() -> Stretch {
  spans: List<Span> = [
    Span { start: 100, length: 20, min_length: 10, priority: 2 },
    Span { start: 125, length: 20, gap_after: 5 },
    Span { start: 160, length: 20, min_length: 15, priority: 1 },
  ]

  Stretch.new(spans, 185)
}

test "a stretch knows how far it can be pushed" {
  expect sample().free_limit == 120 and sample().limit == 135
  expect Stretch.new([], 50).limit == 50
}

test "a push that doesn't reach the spans leaves them alone" {
  expect sample().pushed_to(each(0, 100)) == sample().spans
}

test "a push uses the nearest free time, and keeps the required gaps" {
  expect times(sample().pushed_to(105)) == "105/20 125/20 160/20"
  expect times(sample().pushed_to(112)) == "112/20 132/20 160/20"
  expect times(sample().pushed_to(120)) == "120/20 140/20 165/20"
}

test "a push that meets the wall cuts spans by priority" {
  expect times(sample().pushed_to(121)) == "121/20 141/20 166/19"
  expect times(sample().pushed_to(135)) == "135/10 145/20 170/15"
}
