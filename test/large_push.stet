// Pushes a million spans with a delay, an insert and a lengthening, and checks the offers for each.

import ripple { Change, Span }
import ./million {
  apply_in_time, count, flexible_agenda, longest_overrun, middle, priorities, spans_after,
}

// Delays the second span by 2 more than the free time and the less important spans can cover.
fn delay_near_the_start(spans: [Span]) {
  most = (count - 1) * 5
  if apply_in_time(spans, :delay(1, most + 1), "refusing a delay") != :no_room(:delay(1, most)) {
    panic("the offer should include the span's own spare time")
  }

  priority = spans[1].priority
  by = count - 1 + spans[2..count].count(span => span.priority < priority) * 4 + 2
  after = spans_after(spans, :delay(1, by), "a delay")
  if after[0] != spans[0] { panic("the span before the delay should be untouched") }
  if after[1] != Span { ..spans[1], start: spans[1].start + by, length: 8 } {
    panic("the delayed span should have made up 2")
  }

  for i in 2..count {
    cut = if spans[i].priority < priority { 4 } else { 0 }
    if after[i].length != 10 - cut { panic("span {i} should have given {cut}") }
  }
}

fn lengthen_too_far(spans: [Span]) {
  outcome = apply_in_time(spans, :lengthen(middle, longest_overrun + 1), "refusing a lengthening")
  if outcome != :no_room(:lengthen(middle, longest_overrun)) {
    panic("the offer should be all of the free and spare time")
  }
}

fn insert_first(start: Int, length: Int) -> Change { :insert(0, Span { start, length }) }

fn insert_at_the_limit(spans: [Span]) {
  // With every span at its minimum and packed against the pin, the first starts here.
  edge = count * 5
  if apply_in_time(spans, insert_first(edge, 45), "refusing an insert") != :no_room(none) {
    panic("an insert with no room should have no offer")
  }

  offer = insert_first(edge - 1, 1)
  if apply_in_time(spans, insert_first(edge - 1, 45), "offering an insert") != :no_room(offer) {
    panic("an insert with room for 1 should be offered at that length")
  }

  if apply_in_time(spans, offer, "an insert") is not :fits(_) { panic("the offer should fit") }
}

fn lengthen_both_ways(spans: [Span]) {
  by = count * 3
  after = spans_after(spans, :lengthen(middle, by), "a lengthening")
  if after[middle].length != 10 + by { panic("the span should have grown as asked") }
  if after.sum(span => span.length) != count * 11 { panic("no time should be left free") }

  // The free time gave `count`. The rest comes from each priority in turn: first from the spans
  // after the middle, and then from those before it, nearest first.
  var lines = List.filled(priorities, List<Int>()), left = by - count
  for i in middle + 1..count { lines[spans[i].priority].push(i) }
  for i in reverse 0..middle { lines[spans[i].priority].push(i) }
  for line in lines {
    for i in line {
      cut = min(left, 4)
      left -= cut
      if after[i].length != 10 - cut { panic("span {i} should have given {cut}") }
    }
  }
}

fn main() {
  spans = flexible_agenda()
  delay_near_the_start(spans)
  lengthen_too_far(spans)
  insert_at_the_limit(spans)
  lengthen_both_ways(spans)
}
