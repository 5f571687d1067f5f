// Shows that each span regains all that it could. If one is left short, no free time remains after
// it, so the spans from some floor at or before it fill all the time up to the wall. It could then
// only be longer if one of those were shorter, and the only ones that have grown had earlier turns.

part of regain

spec fn has_grown(before: [Span], after: [Span], site: Site) -> Bool {
  after.size == before.size and every i, span in after {
    span == Span { ..before[i], length: span.length }
      and before[i].length <= span.length <= full_length(before[i], i, site)
  }
}

// How far the span at `index` would be pushed, if the spans were laid out with these amounts of
// free time after them.
spec fn pushed_by(amounts: [Time], spans: [Span], wall: Int, index: Int) -> Int {
  require 0 <= index < spans.size == amounts.size

  wall - amounts[index..].sum() - time_taken(spans[index..]) - spans[index].start
}

// The amounts are the free time that's left: no span would start earlier than it does, and one
// would be pushed only if there's none just before it.
spec fn accounts_for(amounts: [Time], spans: [Span], wall: Int) -> Bool {
  amounts.size == spans.size and every i in 0..spans.size {
    pushed_by(amounts, spans, wall, i) == 0
      or (pushed_by(amounts, spans, wall, i) > 0 and i > 0 and amounts[i - 1] == 0)
  }
}

proof fn all_fit(amounts: [Time], spans: [Span], wall: Int) {
  require accounts_for(amounts, spans, wall)
  claim could_end_by(spans, wall)
}

proof fn taken_after(before: [Time], after: [Time], index: Int, gain: Int, at: Int) {
  require is_taken_from(before, after, index, gain), 0 <= at < after.size
  claim if at <= index { after[at..].sum() == before[at..].sum() - gain }
  claim after[at..].sum() <= before[at..].sum()
  claim if at > index and after[at - 1] > 0 { after[at..].sum() == before[at..].sum() }
}

proof fn still_accounts_for(
  amounts: [Time],
  left: [Time],
  before: [Span],
  after: [Span],
  wall: Int,
  index: Int,
  gain: Int,
) {
  require accounts_for(amounts, before, wall), is_taken_from(amounts, left, index, gain)
  require index < before.size, after.size == before.size
  require every i, span in after { i == index or span == before[i] }
  require after[index].start == before[index].start,
    after[index].gap_after == before[index].gap_after
  require after[index].length == before[index].length + gain
  claim accounts_for(left, after, wall)

  prove every i in 0..after.size {
    time_taken(after[i..]) == time_taken(before[i..]) + if i <= index { gain } else { 0 }
  }

  prove every i in 0..after.size {
    pushed_by(left, after, wall, i) == 0
      or (pushed_by(left, after, wall, i) > 0 and i > 0 and left[i - 1] == 0)
  } by {
    taken_after(amounts, left, index, gain, i)
  }
}

proof fn gets_its_due(
  before: [Span],
  after: [Span],
  amounts: [Time],
  wall: Int,
  site: Site,
  index: Int,
) {
  require has_grown(before, after, site),
    accounts_for(amounts, after, wall),
    0 <= index < after.size
  require after[index].length == full_length(before[index], index, site)
    or amounts[index..].sum() == 0
  require every j in 0..after.size {
    after[j].length == before[j].length or j == index or regains_before(before, j, index, site)
  }

  claim has_its_due(before, after, wall, site, index)

  prove every other: List<Span> {
    if is_possible(other, before, wall, site) and other[index].length > after[index].length {
      takes_from_one_ahead(other, before, after, site, index)
    }
  } by {
    if not takes_from_one_ahead(other, before, after, site, index) {
      takes_longer(other, after, index)
      fills_the_time(amounts, after, other, wall, index)
    }
  }
}

proof fn takes_longer(other: [Span], spans: [Span], index: Int) {
  require other.size == spans.size,
    0 <= index < spans.size,
    other[index].length > spans[index].length
  require every j, span in other {
    span.length >= spans[j].length and span.gap_after == spans[j].gap_after
  }

  claim every i in 0..=index { time_taken(other[i..]) > time_taken(spans[i..]) }
}

// Walks back to a span that isn't pushed. From there, `other` has no more time than `spans` takes.
proof fn fills_the_time(amounts: [Time], spans: [Span], other: [Span], wall: Int, at: Int) {
  require accounts_for(amounts, spans, wall), 0 <= at < spans.size, amounts[at..].sum() == 0
  require other.size == spans.size
  require every i, span in spans { span.start + time_taken(other[i..]) <= wall }
  claim any i in 0..=at { time_taken(other[i..]) <= time_taken(spans[i..]) }

  if pushed_by(amounts, spans, wall, at) != 0 {
    fills_the_time(amounts, spans, other, wall, at - 1)
  }
}
