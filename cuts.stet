// Decides which spans a push cuts, and by how much, once the free time has run out.

part proofs/cuts

import ./span { Span, Time }

// Takes `amount` off the spans' lengths in all. The lowest priority gives all that it can before
// the next gives any, and among equals the first in the list goes first. No start changes.
pub fn cut_lengths(edit spans: [Span], amount: Time) {
  proved require amount <= spans.sum(span => span.spare())
  claim spans.sum(span => span.length) == (old spans).sum(span => span.length) - amount
  claim every i, span in spans { is_cut_of(span, (old spans)[i]) }
  claim if amount == 0 { spans == old spans }
  claim cut_by_priority(old spans, spans)
  claim cut_as_far_as(old spans, spans, amount) by { amount_tells_who_gave(old spans, spans) }

  if amount == 0 { return }
  var order = List.filled_by(spans.size, i => i), left: Time = amount
  order.sort_by_int(i => spans[i].priority)

  // The sort is stable, so this is the order in which the spans give.
  prove every a in 0..order.size {
    every b in a + 1..order.size {
      gives_before(spans[order[a]], order[a], spans[order[b]], order[b])
    }
  }

  for done, i in order {
    invariant spans.sum(span => span.length) - left == (old spans).sum(span => span.length) - amount
    invariant left == 0 or every k in 0..done { spans[order[k]].spare() == 0 }

    // No span has given out of turn.
    invariant cut_by_priority(old spans, spans)

    cut = min(left, spans[i].spare())
    spans[i].length -= cut
    left -= cut
  }

  prove if left > 0 {
    every span in spans { span.spare() == 0 }
  }
}

// How much of `amount` comes from `second` when the two lists are cut as one.
pub fn cut_from_second(first: [Span], second: [Span], amount: Time) -> Time {
  proved require amount <= first.sum(span => span.spare()) + second.sum(span => span.spare())
  claim result <= min(amount, second.sum(span => span.spare()))
  claim amount - result <= first.sum(span => span.spare())
  claim is_fair_split(first, amount - result, second, result)

  var spans = first + second
  cut_lengths(edit spans, amount)
  spec cut = spans[first.size..]
  spec cut_first = spans[..first.size]
  prove every i, span in cut { is_cut_of(span, second[i]) }
  prove every i, span in cut_first { is_cut_of(span, first[i]) }
  prove second.sum(span => span.length) - cut.sum(span => span.length) <= amount

  var total = 0
  for at, span in second {
    invariant total >= 0
    invariant total == second[..at].sum(each => each.length) - cut[..at].sum(each => each.length)

    proof prefix_loses_no_more(second, cut, at + 1)
    prove total + span.length - cut[at].length <= amount
    total += span.length - spans[first.size + at].length
  }

  proof halves_split_fairly(first, cut_first, second, cut)
  total
}

// The span is the original, but for a length that may have given up some of its spare time.
pub spec fn is_cut_of(span: Span, original: Span) -> Bool {
  span == Span { ..original, length: span.length }
    and original.length - original.spare() <= span.length <= original.length
}

// No span is shorter than it was while one that gives before it has time to spare.
pub spec fn cut_by_priority(before: [Span], after: [Span]) -> Bool {
  after.size == before.size and every i, span in after {
    every j, other in after {
      if span.length < before[i].length and gives_before(other, j, span, i) { other.spare() == 0 }
    }
  }
}

// The lower priority gives first, and among equals the one with the lower place in line.
pub spec fn gives_before(span: Span, place: Int, other: Span, other_place: Int) -> Bool {
  span.priority < other.priority or (span.priority == other.priority and place < other_place)
}

// The time that the spans with a lower priority than this can spare.
pub spec fn spare_below(spans: [Span], priority: Int) -> Int {
  spans.sum(span => if span.priority < priority { span.spare() } else { 0 })
}

// A cut of `amount` takes more than all of the lower priorities can spare.
pub spec fn reaches(spans: [Span], amount: Int, priority: Int) -> Bool {
  amount > spare_below(spans, priority)
}

// A cut of `amount` takes all that this priority and the lower ones can spare.
pub spec fn exhausts(spans: [Span], amount: Int, priority: Int) -> Bool {
  amount >= spare_below(spans, priority + 1)
}

// A span gave only if the cut reaches its priority, and gave all that it could if the cut exhausts
// it.
pub spec fn cut_as_far_as(before: [Span], after: [Span], amount: Int) -> Bool {
  after.size == before.size and every i, span in after {
    (if span.length < before[i].length { reaches(before, amount, before[i].priority) })
      and if exhausts(before, amount, before[i].priority) { span.spare() == 0 }
  }
}

// Neither list's share reaches a priority until the other's has exhausted the lower ones. In a tie,
// `first` gives first.
pub spec fn is_fair_split(
  first: [Span],
  from_first: Int,
  second: [Span],
  from_second: Int,
) -> Bool {
  every a in first {
    every b in second {
      if b.priority < a.priority {
        not reaches(first, from_first, a.priority) or exhausts(second, from_second, b.priority)
      } else {
        not reaches(second, from_second, b.priority) or exhausts(first, from_first, a.priority)
      }
    }
  }
}
