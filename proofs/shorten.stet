// The lemmas behind shorten.stet's claims. They tell from the size of a cut which priorities gave,
// so that two lists that are shortened separately can be compared.

part of shorten

spec fn are_cuts_of(after: [Span], before: [Span]) -> Bool {
  after.size == before.size and every i, span in after { is_cut_of(span, before[i]) }
}

spec fn time_lost(before: [Span], after: [Span]) -> Int {
  before.sum(span => span.length) - after.sum(span => span.length)
}

proof fn prefix_loses_no_more(before: [Span], after: [Span], count: Int) {
  require are_cuts_of(after, before), 0 <= count <= before.size
  decreases before.size - count
  claim time_lost(before[..count], after[..count]) <= time_lost(before, after)

  if count < before.size { prefix_loses_no_more(before, after, count + 1) }
}

// Some span with at least this priority was shortened.
spec fn gave_from(before: [Span], after: [Span], priority: Int) -> Bool {
  after.size == before.size and any i in 0..after.size {
    before[i].priority >= priority and after[i].length < before[i].length
  }
}

// Some span with a lower priority still has time to spare.
spec fn kept_below(after: [Span], priority: Int) -> Bool {
  any i in 0..after.size { after[i].priority < priority and after[i].spare() > 0 }
}

// Holds of any cut, in whatever order it was made.
proof fn loss_against_spare(before: [Span], after: [Span], priority: Int) {
  require are_cuts_of(after, before)

  spec excess = time_lost(before, after) - spare_below(before, priority)
  claim if not kept_below(after, priority) {
    excess >= 0 and if gave_from(before, after, priority) { excess > 0 }
  }

  claim if not gave_from(before, after, priority) {
    excess <= 0 and if kept_below(after, priority) { excess < 0 }
  }

  if before.size > 0 {
    last = before.size - 1
    loss_against_spare(before[..last], after[..last], priority)
  }
}

proof fn loss_by_priority(before: [Span], after: [Span], priority: Int) {
  require are_cuts_of(after, before), cut_by_priority(before, after)
  claim (time_lost(before, after) > spare_below(before, priority))
    == gave_from(before, after, priority)
  claim (time_lost(before, after) < spare_below(before, priority)) == kept_below(after, priority)

  loss_against_spare(before, after, priority)
  prove not (gave_from(before, after, priority) and kept_below(after, priority))
}

proof fn amount_tells_who_gave(before: [Span], after: [Span]) {
  require are_cuts_of(after, before), cut_by_priority(before, after)
  claim cut_as_far_as(before, after, time_lost(before, after))

  prove every i, span in after {
    if span.length < before[i].length {
      reaches(before, time_lost(before, after), before[i].priority)
    }
  } by {
    loss_by_priority(before, after, before[i].priority)
  }

  prove every i, span in after {
    if exhausts(before, time_lost(before, after), before[i].priority) { span.spare() == 0 }
  } by {
    loss_by_priority(before, after, before[i].priority + 1)
  }
}

proof fn halves_split_fairly(first: [Span], cut_first: [Span], second: [Span], cut_second: [Span]) {
  require are_cuts_of(cut_first, first), are_cuts_of(cut_second, second)
  require cut_by_priority(first + second, cut_first + cut_second)

  spec from_first = time_lost(first, cut_first)
  spec from_second = time_lost(second, cut_second)
  claim is_fair_split(first, from_first, second, from_second)

  whole = first + second
  cut = cut_first + cut_second
  prove every i in 0..first.size { whole[i] == first[i] and cut[i] == cut_first[i] }
  prove every i in 0..second.size {
    whole[first.size + i] == second[i] and cut[first.size + i] == cut_second[i]
  }

  prove cut_by_priority(first, cut_first)
  prove cut_by_priority(second, cut_second)
  prove every a in first {
    every b in second {
      if b.priority < a.priority and reaches(first, from_first, a.priority) {
        exhausts(second, from_second, b.priority)
      }
    }
  } by {
    loss_by_priority(first, cut_first, a.priority)
    loss_by_priority(second, cut_second, b.priority + 1)
  }

  prove every a in first {
    every b in second {
      if a.priority <= b.priority and reaches(second, from_second, b.priority) {
        exhausts(first, from_first, a.priority)
      }
    }
  } by {
    loss_by_priority(second, cut_second, b.priority)
    loss_by_priority(first, cut_first, a.priority + 1)
  }
}
