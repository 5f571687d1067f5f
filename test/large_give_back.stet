// Has a million spans regain time: from an overrun that's undone, from the far end of the day, and
// from a million small pieces.

import ripple { Plan, Span }
import ./million {
  closing_pin, count, flexible_agenda, longest_overrun, middle, priorities, priority_at,
  spans_after,
}

// One span takes all that the others can spare, and then gives it all back.
fn undo_an_overrun() {
  printed = ripple.with_plans(flexible_agenda())
  late = spans_after(printed, :lengthen(middle, longest_overrun), "a push")
  if spans_after(late, :shorten(middle, longest_overrun), "undoing it") != printed {
    panic("the printed agenda should have come back")
  }
}

// Each span wants 4 more. There's time for half of them, and all of it is at the far end.
fn share_the_time_at_the_end() {
  var spans = List.filled_by(count, i => {
    Span { start: i * 6, length: 6, priority: priority_at(i), plan: Plan { start: 0, length: 10 } }
  })

  spans.push(Span { start: count * 6, length: count * 2 })
  spans.push(closing_pin(count * 8))
  after = spans_after(spans, :cancel(count), "sharing the time at the end")

  var lines = List.filled(priorities, List<Int>()), left = count * 2
  for i in 0..count { lines[spans[i].priority].push(i) }
  for line in reverse lines {
    for i in line {
      gain = min(left, 4)
      left -= gain
      if after[i].length != 6 + gain { panic("span {i} should have regained {gain}") }
    }
  }
}

// Each span is at its floor, with 1 free after it, and wants 2. So the free time is in a million
// pieces, and each span that grows takes from those that come after it.
fn share_scattered_time() {
  var spans = List.filled_by(count, i => {
    start = i * 7
    Span { start, length: 6, priority: priority_at(i), plan: Plan { start, length: 8 } }
  })

  spans.push(closing_pin(count * 7))
  after = spans_after(spans, :shorten(middle, by: 0), "sharing scattered time")
  if after.sum(span => span.length) != count * 7 { panic("no time should be left free") }
}

fn main() {
  undo_an_overrun()
  share_the_time_at_the_end()
  share_scattered_time()
}
