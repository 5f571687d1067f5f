test "spans that touch are in order, even if they take no time" {
  marker = Span { start: 10, length: 0 }
  spans = [Span { start: 0, length: 10 }, marker, marker, Span { start: 10, length: 5 }]
  expect first_out_of_order(spans) is none
  expect first_out_of_order([]) is none
}

test "a span is out of order if it comes before, overlaps or crowds the one before it" {
  first = Span { start: 10, length: 10, gap_after: 5 }
  expect first_out_of_order([first, Span { start: each(0, 10, 19, 24), length: 1 }]) == 1
  expect first_out_of_order([first, Span { start: 25, length: 1 }]) is none
}
