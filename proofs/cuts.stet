// The lemmas behind cuts.stet's claims. They tell from the size of a cut which priorities gave,
// so that two lists that are cut separately can be compared.

part of cuts

spec fn are_cuts_of(after: [Span], before: [Span]) -> Bool {
  after.size == before.size and every i, span in after { is_cut_of(span, before[i]) }
}

spec fn time_lost(before: [Span], after: [Span]) -> Int {
  before.sum(span => span.length) - after.sum(span => span.length)
}

proof fn prefix_loses_no_more(before: [Span], after: [Span], count: Int) {
  require are_cuts_of(after, before), 0 <= count <= before.size
  decreases before.size - count
  claim time_lost(before[..count], after[..count]) <= time_lost(before, after)

  if count < before.size { prefix_loses_no_more(before, after, count + 1) }
}

proof fn amount_tells_who_gave(before: [Span], after: [Span]) {
  require are_cuts_of(after, before), cut_by_priority(before, after)
  claim cut_as_far_as(before, after, time_lost(before, after))

  prove every i, span in after {
    if span.length < before[i].length {
      reaches(before, time_lost(before, after), before[i].priority)
    }
  }
}

proof fn halves_split_fairly(first: [Span], cut_first: [Span], second: [Span], cut_second: [Span]) {
  require are_cuts_of(cut_first, first), are_cuts_of(cut_second, second)
  require cut_by_priority(first + second, cut_first + cut_second)

  spec from_first = time_lost(first, cut_first)
  spec from_second = time_lost(second, cut_second)
  claim is_fair_split(first, from_first, second, from_second)

  prove every a in first {
    every b in second {
      if a.priority <= b.priority and reaches(second, from_second, b.priority) {
        exhausts(first, from_first, a.priority)
      }
    }
  }
}
