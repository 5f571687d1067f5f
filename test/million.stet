// What the scripts beside this file share. They run changes through a million spans, with
// priorities in no order, so that work that grows faster than the agenda would show.

import ripple { Change, Outcome, Span }
import tasks

pub const count = 1_000_000
pub const middle = count / 2
pub const priorities = 1009

// A change takes well under a second, so this leaves room for a slow machine, but not for work that
// grows with the square of the agenda.
const limits = tasks.Limits { cpu: :total(20s) }

pub fn priority_at(index: Int) -> Int { index * 7919 % priorities }

pub fn closing_pin(start: Int) -> Span { Span { start, length: 0, is_pinned: true } }

// Each span has 1 free after it and 4 to spare, and a pin closes the day.
pub fn flexible_agenda() -> List<Span> {
  var spans = List.filled_by(count, i => {
    Span { start: i * 11, length: 10, min_length: 6, priority: priority_at(i) }
  })

  spans.push(closing_pin(count * 11))
  spans
}

// One span there can grow by all of the free time, and all that the others can spare.
pub const longest_overrun = count + (count - 1) * 4

// Makes the change both ways, within the time limit, and prints how long it took.
pub fn apply_in_time(spans: [Span], change: Change, name: Str) -> Outcome {
  began = Clock.monotonic()
  outcome = tasks.isolated(limits: limits, () => ripple.apply(spans, change, :both))
  Console.print("{name} took {Clock.monotonic() - began}")
  outcome
}

// The same, for a change that has to fit.
pub fn spans_after(spans: [Span], change: Change, name: Str) -> List<Span> {
  :fits(revision) = apply_in_time(spans, change, name) else panic("{name} should fit")
  take revision.spans
}
