// Pushes a million spans both ways at once, with priorities in no order, so that work that grows
// faster than the agenda would show.

import ripple { Span }

const count = 1_000_000
const middle = count / 2

fn main() {
  // Each span has 1 free after it and 4 to spare.
  var spans = List.filled_by(count, i => {
    Span { start: i * 11, length: 10, min_length: 6, priority: i * 7919 % 1009 }
  })

  spans.push(Span { start: count * 11, length: 0, is_pinned: true })
  most = count + (count - 1) * 4
  if ripple.apply(spans, :lengthen(middle, most + 1), :both) != :no_room(:lengthen(middle, most)) {
    panic("the offer should be all of the free and spare time")
  }

  by = count * 3
  began = Clock.monotonic()
  :fits(revision) = ripple.apply(spans, :lengthen(middle, by), :both) else panic("it should fit")
  Console.print("{count} spans took {Clock.monotonic() - began}")

  if revision.spans[middle].length != 10 + by { panic("the span should have grown as asked") }
  if revision.spans.sum(span => span.length) != count * 11 { panic("no time should be left free") }
}
