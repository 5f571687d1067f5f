// Pushes a million spans both ways at once, with priorities in no order, so that work that grows
// faster than the agenda would show.

import ripple { Change, Outcome, Span }
import tasks

const count = 1_000_000
const middle = count / 2
const priorities = 1009

// A push takes well under a second, so this leaves room for a slow machine, but not for work that
// grows with the square of the agenda.
const limits = tasks.Limits { cpu: :total(20s) }

fn apply_in_time(spans: [Span], change: Change) -> Outcome {
  tasks.isolated(limits: limits, () => ripple.apply(spans, change, :both))
}

// Delays the second span by 2 more than the free time and the less important spans can cover.
fn delay_near_the_start(spans: [Span]) {
  most = (count - 1) * 5
  if apply_in_time(spans, :delay(1, most + 1)) != :no_room(:delay(1, most)) {
    panic("the offer should include the span's own spare time")
  }

  priority = spans[1].priority
  by = count - 1 + spans[2..count].count(span => span.priority < priority) * 4 + 2
  began = Clock.monotonic()
  :fits(revision) = apply_in_time(spans, :delay(1, by)) else panic("the delay should fit")
  Console.print("a delay took {Clock.monotonic() - began}")

  if revision.spans[0] != spans[0] { panic("the span before the delay should be untouched") }
  if revision.spans[1] != Span { ..spans[1], start: spans[1].start + by, length: 8 } {
    panic("the delayed span should have made up 2")
  }

  for i in 2..count {
    cut = if spans[i].priority < priority { 4 } else { 0 }
    if revision.spans[i].length != 10 - cut { panic("span {i} should have given {cut}") }
  }
}

fn main() {
  // Each span has 1 free after it and 4 to spare.
  var spans = List.filled_by(count, i => {
    Span { start: i * 11, length: 10, min_length: 6, priority: i * 7919 % priorities }
  })

  spans.push(Span { start: count * 11, length: 0, is_pinned: true })
  delay_near_the_start(spans)

  most = count + (count - 1) * 4
  if apply_in_time(spans, :lengthen(middle, most + 1)) != :no_room(:lengthen(middle, most)) {
    panic("the offer should be all of the free and spare time")
  }

  // With every span at its minimum and packed against the pin, the first starts here.
  edge = count * 5
  if apply_in_time(spans, :insert(0, Span { start: edge, length: 45 })) != :no_room(none) {
    panic("an insert with no room should have no offer")
  }

  offer: Change = :insert(0, Span { start: edge - 1, length: 1 })
  if apply_in_time(spans, :insert(0, Span { start: edge - 1, length: 45 })) != :no_room(offer) {
    panic("an insert with room for 1 should be offered at that length")
  }

  if apply_in_time(spans, offer) is not :fits(_) { panic("the offer should fit") }

  by = count * 3
  began = Clock.monotonic()
  :fits(revision) = apply_in_time(spans, :lengthen(middle, by)) else panic("it should fit")
  Console.print("{count} spans took {Clock.monotonic() - began}")

  if revision.spans[middle].length != 10 + by { panic("the span should have grown as asked") }
  if revision.spans.sum(span => span.length) != count * 11 { panic("no time should be left free") }

  // The free time gave `count`. The rest comes from each priority in turn: first from the spans
  // after the middle, and then from those before it, nearest first.
  var lines = List.filled(priorities, List<Int>()), left = by - count
  for i in middle + 1..count { lines[spans[i].priority].push(i) }
  for i in reverse 0..middle { lines[spans[i].priority].push(i) }
  for line in lines {
    for i in line {
      cut = min(left, 4)
      left -= cut
      if revision.spans[i].length != 10 - cut { panic("span {i} should have given {cut}") }
    }
  }
}
