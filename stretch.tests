// There are 5 free after the first span, 10 after the second's gap and 5 before the wall.
fn sample() -> Stretch {
  spans: List<Span> = [
    Span { start: 100, length: 20, min_length: 10, priority: 2 },
    Span { start: 125, length: 20, gap_after: 5 },
    Span { start: 160, length: 20, min_length: 15, priority: 1 },
  ]

  Stretch.new(spans, 185)
}

fn times_after_push(edge: Time) -> List<(Int, Int)> {
  sample().pushed_to(edge).map(span => (Int(span.start), Int(span.end())))
}

test "a stretch knows how far it can be pushed" {
  expect sample().free_limit == 120 and sample().limit == 135
  expect Stretch.new([], 50).limit == 50
}

test "a push that doesn't reach the spans leaves them alone" {
  expect sample().pushed_to(each(0, 100)) == sample().spans
}

test "a push uses the nearest free time, and keeps the required gaps" {
  expect times_after_push(105) == [(105, 125), (125, 145), (160, 180)]
  expect times_after_push(112) == [(112, 132), (132, 152), (160, 180)]
  expect times_after_push(120) == [(120, 140), (140, 160), (165, 185)]
}

test "a push that meets the wall cuts spans by priority" {
  expect times_after_push(121) == [(121, 141), (141, 161), (166, 185)]
  expect times_after_push(135) == [(135, 145), (145, 165), (170, 185)]
}
