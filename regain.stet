// Decides which spans regain their planned lengths when there isn't time for all of them.

part proofs/regain

import ./free_time { FreeTime, is_taken_from }
import ./row { could_end_by, lies_before, time_taken }
import ./span { Span, Time }

// Where a change was made. The spans before `split` are its earlier side, and the rest its later
// side. If a span was shortened, it's the last on the earlier side.
pub data Site { split: Size, has_shortened: Bool }

// Grows each span toward its planned length, as far as the spans after it could be pushed before
// they meet the wall. The highest priority goes first. Among equals the earlier side does, and on a
// side the furthest from the change. No start changes, so the spans may overlap afterward.
pub fn regain(edit spans: [Span], wall: Time, site: Site) {
  proved require lies_before(spans, wall)
  proved require site.split <= spans.size
  claim is_possible(spans, old spans, wall, site)
  claim every i, span in spans { span == Span { ..(old spans)[i], length: span.length } }
  claim every i in 0..spans.size { has_its_due(old spans, spans, wall, site, i) }

  var free = FreeTime.new(spans, wall)
  order = turns(spans, site)
  for done, i in order {
    // The free time that's left always matches the lengths so far.
    invariant has_grown(old spans, spans, site) and accounts_for(free.amounts, spans, wall)
    invariant every k in done..order.size { spans[order[k]] == (old spans)[order[k]] }

    // Each span that has had its turn has all that it could regain.
    invariant every k in 0..done { has_its_due(old spans, spans, wall, site, order[k]) }

    spec earlier = spans
    spec amounts = free.amounts
    gain = free.take_after(i, missing(spans[i], i, site))
    spans[i].length += gain
    proof still_accounts_for(amounts, free.amounts, earlier, spans, wall, i, gain)
    proof taken_after(amounts, free.amounts, i, gain, i)
    prove every j in 0..spans.size {
      spans[j].length == (old spans)[j].length or j == i or regains_before(old spans, j, i, site)
    }

    proof gets_its_due(old spans, spans, free.amounts, wall, site, i)

    // Those that had their turns keep their due, since lengths only grow.
    prove every k in 0..done { has_its_due(old spans, spans, wall, site, order[k]) }
  }

  proof all_fit(free.amounts, spans, wall)
}

// The spans' indexes, in the order that they regain time.
fn turns(spans: [Span], site: Site) -> List<Int> {
  proved require site.split <= spans.size
  claim result.size == spans.size and every i in result { 0 <= i < spans.size }
  claim every i in 0..spans.size { result.has(i) }
  claim every b in 0..result.size {
    every a in 0..b { regains_before(spans, result[a], result[b], site) }
  }

  var order = List.filled_by(spans.size, i => place_in_line(i, spans.size, site))
  prove every i in 0..spans.size { order[place_in_line(i, spans.size, site)] == i }
  order.sort_by_int(i => -1 - spans[i].priority)  // A plain minus would overflow at the least Int.
  order
}

// The order among equals, which reverses the later side.
fn place_in_line(index: Size, count: Size, site: Site) -> Int {
  if index < site.split { index } else { site.split + (count - 1 - index) }
}

// How much the span has to regain. One that was just shortened keeps the length that was asked for.
fn missing(span: Span, index: Int, site: Site) -> Time {
  if site.has_shortened and index == site.split - 1 { return 0 }
  max((span.plan?.length else span.length) - span.length, 0)
}

// The longest that the span at `index` may become.
pub spec fn full_length(span: Span, index: Int, site: Site) -> Int {
  is_shortened = site.has_shortened and index == site.split - 1
  if span.plan is some(plan) and not is_shortened {
    max(plan.length, span.length)
  } else {
    span.length
  }
}

// Spans with the lengths of `other` could end by the wall, with none starting earlier than it did.
pub spec fn is_possible(other: [Span], before: [Span], wall: Int, site: Site) -> Bool {
  other.size == before.size and every i, span in other {
    span.gap_after == before[i].gap_after
      and before[i].length <= span.length <= full_length(before[i], i, site)
      and before[i].start + time_taken(other[i..]) <= wall
  }
}

// The span at `a` has its turn before the one at `b`.
pub spec fn regains_before(spans: [Span], a: Int, b: Int, site: Site) -> Bool {
  wins_tie = if min(a, b) < site.split { a < b } else { a > b }
  0 <= a < spans.size
    and 0 <= b < spans.size
    and (spans[a].priority > spans[b].priority
      or (spans[a].priority == spans[b].priority and wins_tie))
}

// The span at `index` could only be longer at the cost of one whose turn comes first.
pub spec fn has_its_due(before: [Span], after: [Span], wall: Int, site: Site, index: Int) -> Bool {
  0 <= index < after.size == before.size and every other: List<Span> {
    if is_possible(other, before, wall, site) and other[index].length > after[index].length {
      takes_from_one_ahead(other, before, after, site, index)
    }
  }
}

pub spec fn takes_from_one_ahead(
  other: [Span],
  before: [Span],
  after: [Span],
  site: Site,
  index: Int,
) -> Bool {
  other.size == after.size and any j in 0..after.size {
    regains_before(before, j, index, site) and other[j].length < after[j].length
  }
}
