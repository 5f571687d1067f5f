// Has a million spans regain time at once, with priorities in no order, so that work that grows
// faster than the agenda would show.

import ripple { Change, Plan, Span }
import tasks

const count = 1_000_000
const middle = count / 2
const priorities = 1009

// A change takes well under a second, so this leaves room for a slow machine, but not for work that
// grows with the square of the agenda.
const limits = tasks.Limits { cpu: :total(20s) }

fn revised(spans: [Span], change: Change, name: Str) -> List<Span> {
  began = Clock.monotonic()
  outcome = tasks.isolated(limits: limits, () => ripple.apply(spans, change, :both))
  Console.print("{name} took {Clock.monotonic() - began}")
  :fits(revision) = take outcome else panic("{name} should fit")
  take revision.spans
}

fn priority(index: Int) -> Int { index * 7919 % priorities }

fn closing_pin(start: Int) -> Span { Span { start, length: 0, is_pinned: true } }

// One span takes all that the others can spare, and then gives it all back.
fn undo_an_overrun() {
  spans = List.filled_by(count, i => {
    Span { start: i * 11, length: 10, min_length: 6, priority: priority(i) }
  })

  printed = ripple.with_plans(spans + [closing_pin(count * 11)])
  by = count + (count - 1) * 4
  late = revised(printed, :lengthen(middle, by), "a push")
  if revised(late, :shorten(middle, by), "undoing it") != printed {
    panic("the printed agenda should have come back")
  }
}

// Each span wants 4 more. There's time for half of them, and all of it is at the far end.
fn share_the_time_at_the_end() {
  var spans = List.filled_by(count, i => {
    Span { start: i * 6, length: 6, priority: priority(i), plan: Plan { start: 0, length: 10 } }
  })

  spans.push(Span { start: count * 6, length: count * 2 })
  spans.push(closing_pin(count * 8))
  after = revised(spans, :cancel(count), "sharing the time at the end")

  var lines = List.filled(priorities, List<Int>()), left = count * 2
  for i in 0..count { lines[spans[i].priority].push(i) }
  for line in reverse lines {
    for i in line {
      gain = min(left, 4)
      left -= gain
      if after[i].length != 6 + gain { panic("span {i} should have regained {gain}") }
    }
  }
}

// Each span is at its floor, with 1 free after it, and wants 2. So the free time is in a million
// pieces, and each span that grows takes from those that come after it.
fn share_scattered_time() {
  var spans = List.filled_by(count, i => {
    start = i * 7
    Span { start, length: 6, priority: priority(i), plan: Plan { start, length: 8 } }
  })

  spans.push(closing_pin(count * 7))
  after = revised(spans, :shorten(middle, by: 0), "sharing scattered time")
  if after.sum(span => span.length) != count * 7 { panic("no time should be left free") }
}

fn main() {
  undo_an_overrun()
  share_the_time_at_the_end()
  share_scattered_time()
}
