// Shows that an agenda that follows the rules cuts no span needlessly. If it cuts one, then that
// side is packed, and its less important spans are at their minimums. So an arrangement that cut
// only those would leave less room for the changed span. The same argument shows that only one
// agenda follows the rules.

part of push_rules

pub proof fn no_arrangement_is_kinder(
  before: [Span],
  after: [Span],
  change: Change,
  direction: Direction,
) {
  require in_order_up_to(before, index_of(change))
  require is_by_the_rules(before, after, change, direction)
  claim cuts_nothing_needlessly(before, after, change, direction)

  prove every other: List<Span> {
    if makes(other, before, change, direction) { is_no_kinder(other, before, after) }
  } by {
    is_not_kinder(other, before, after, change, direction)
  }
}

// This holds even if the span at `index` was just inserted on top of its neighbors.
pub spec fn in_order_up_to(spans: [Span], index: Int) -> Bool {
  index <= spans.size and every i in 1..index { ends_at(spans[i - 1]) <= spans[i].start }
}

proof fn is_not_kinder(
  other: [Span],
  before: [Span],
  after: [Span],
  change: Change,
  direction: Direction,
) {
  require in_order_up_to(before, index_of(change))
  require is_by_the_rules(before, after, change, direction), makes(other, before, change, direction)
  claim is_no_kinder(other, before, after)

  prove every i, span in after {
    if span.length < before[i].length { not spares(other, before, span.priority) }
  } by {
    cannot_be_spared(other, before, after, change, direction, i)
  }
}

// No span with at least this priority is cut.
spec fn spares(other: [Span], before: [Span], priority: Int) -> Bool {
  other.size == before.size and every j in 0..other.size {
    other[j].length >= before[j].length or before[j].priority < priority
  }
}

proof fn cannot_be_spared(
  other: [Span],
  before: [Span],
  after: [Span],
  change: Change,
  direction: Direction,
  cut: Int,
) {
  require in_order_up_to(before, index_of(change))
  require is_by_the_rules(before, after, change, direction), makes(other, before, change, direction)
  require 0 <= cut < after.size, after[cut].length < before[cut].length
  claim not spares(other, before, after[cut].priority)

  index = index_of(change)
  if cut == index {
    delayed_is_no_shorter(other, before, after, change, direction)
  } else if spares(other, before, after[cut].priority) {
    // No pin hides the cut span, so the time that it gave did go to the change.
    cut_is_in_reach(before, after, index, direction, cut)
    both_ways = grows_both_ways(before[index], change, direction)
    if both_ways or cut > index {
      ends_no_later(other, before, after, index, direction, cut, index + 1)
    }

    if both_ways or cut < index {
      starts_no_earlier(other, before, after, index, direction, cut, index)
    }
  }
}

// A delayed span that was cut is packed against the wall after it. So it could only be longer at
// the cost of a neighbor that's at least as important.
proof fn delayed_is_no_shorter(
  other: [Span],
  before: [Span],
  after: [Span],
  change: Change,
  direction: Direction,
) {
  spec index = index_of(change)

  require is_by_the_rules(before, after, change, direction), makes(other, before, change, direction)

  claim other[index].length <= after[index].length or any j in index + 1..other.size {
    other[j].length < before[j].length and before[j].priority >= before[index].priority
  }

  spares_the_rest = every j in index + 1..other.size {
    other[j].length >= before[j].length or before[j].priority < before[index].priority
  }

  if after[index].length < other[index].length and spares_the_rest and direction is not :earlier {
    ends_no_later(other, before, after, index, direction, index, index + 1)
  }
}

proof fn cut_is_in_reach(
  before: [Span],
  after: [Span],
  index: Int,
  direction: Direction,
  cut: Int,
) {
  require is_lawful_push(before, after, index, direction), stops_when_absorbed(before, after, index)
  require in_order_up_to(before, index)
  require 0 <= cut < after.size, cut != index, after[cut].length < before[cut].length
  claim is_usable(before, cut + 1, index)
}

// At each usable place in `from..to`, `after` has no free time, and the neighbor that ends there is
// no longer than it is in `other`.
spec fn is_tighter(
  after: [Span],
  other: [Span],
  before: [Span],
  index: Int,
  from: Int,
  to: Int,
) -> Bool {
  other.size == after.size and 0 <= from and to <= after.size + 1 and every at in from..to {
    if is_usable(before, at, index) {
      free_before(after, at) == 0
        and (at == 0 or at - 1 == index or after[at - 1].length <= other[at - 1].length)
    }
  }
}

spec fn is_cut_further(after: [Span], other: [Span], before: [Span], index: Int, cut: Int) -> Bool {
  0 <= cut < min(after.size, other.size)
    and after[cut].length < other[cut].length
    and is_usable(before, cut + 1, index)
}

// Works back from the wall after the changed span. If `cut` isn't `index`, it's a neighbor that's
// shorter in `after`, which leaves strictly more room.
proof fn ends_no_later(
  other: [Span],
  before: [Span],
  after: [Span],
  index: Int,
  direction: Direction,
  cut: Int,
  at: Int,
) {
  require is_lawful_push(before, after, index, direction),
    is_lawful_push(before, other, index, direction)
  require 0 <= index < at <= after.size, is_usable(before, at, index)
  require is_tighter(after, other, before, index, index + 1, after.size + 1)
  require cut == index or is_cut_further(after, other, before, index, cut)
  decreases after.size - at
  claim ends_at(other[at - 1]) + (if at <= cut { 1 } else { 0 }) <= ends_at(after[at - 1])

  if at < after.size and not before[at].is_pinned {
    ends_no_later(other, before, after, index, direction, cut, at + 1)
  }
}

// Works forward from the wall before it.
proof fn starts_no_earlier(
  other: [Span],
  before: [Span],
  after: [Span],
  index: Int,
  direction: Direction,
  cut: Int,
  at: Int,
) {
  require is_lawful_push(before, after, index, direction),
    is_lawful_push(before, other, index, direction)
  require 0 <= at <= index < after.size, is_usable(before, at, index)
  require is_tighter(after, other, before, index, 0, index + 1)
  require cut == index or is_cut_further(after, other, before, index, cut)
  claim after[at].start + (if cut < at { 1 } else { 0 }) <= other[at].start

  if at > 0 and not before[at - 1].is_pinned {
    starts_no_earlier(other, before, after, index, direction, cut, at - 1)
  }
}

pub proof fn only_one_answer(before: [Span], after: [Span], change: Change, direction: Direction) {
  require in_order_up_to(before, index_of(change))
  require is_by_the_rules(before, after, change, direction)
  claim is_the_only_answer(before, after, change, direction)

  prove every other: List<Span> {
    if is_by_the_rules(before, other, change, direction) { other == after }
  } by {
    answers_agree(other, before, after, change, direction)
  }
}

proof fn answers_agree(
  other: [Span],
  before: [Span],
  after: [Span],
  change: Change,
  direction: Direction,
) {
  require in_order_up_to(before, index_of(change))
  require is_by_the_rules(before, after, change, direction)
  require is_by_the_rules(before, other, change, direction)
  claim other == after

  index = index_of(change)
  prove every i in 0..after.size { other[i].length == after[i].length } by {
    is_no_shorter(other, before, after, change, direction, i)
    is_no_shorter(after, before, other, change, direction, i)
  }

  starts_no_sooner(other, before, after, change, direction)

  // The argument goes both ways, so the changed span has the same start in each.
  starts_no_sooner(after, before, other, change, direction)
  prove every i in 0..after.size { other[i] == after[i] } by {
    starts_agree(other, before, after, index, i)
  }
}

// If it were shorter in `after`, those that give before it would be at their minimums there, and
// those that give after it would be whole in `other`.
proof fn is_no_shorter(
  other: [Span],
  before: [Span],
  after: [Span],
  change: Change,
  direction: Direction,
  cut: Int,
) {
  require in_order_up_to(before, index_of(change)), 0 <= cut < after.size
  require is_by_the_rules(before, after, change, direction)
  require is_by_the_rules(before, other, change, direction)
  claim after[cut].length >= other[cut].length

  index = index_of(change)
  if cut == index {
    delayed_is_no_shorter(other, before, after, change, direction)
  } else if after[cut].length < other[cut].length {
    cut_is_in_reach(before, after, index, direction, cut)
    both_ways = grows_both_ways(before[index], change, direction)
    prove every j in 0..after.size {
      if j != index
          and (both_ways or (j > index) == (cut > index))
          and is_usable(before, j + 1, index) {
        after[j].length <= other[j].length
      }
    }

    if both_ways or cut > index {
      ends_no_later(other, before, after, index, direction, cut, index + 1)
    }

    if both_ways or cut < index {
      starts_no_earlier(other, before, after, index, direction, cut, index)
    }
  }
}

// The changed span only starts earlier once it has been packed against the wall after it.
proof fn starts_no_sooner(
  other: [Span],
  before: [Span],
  after: [Span],
  change: Change,
  direction: Direction,
) {
  require is_by_the_rules(before, after, change, direction), makes(other, before, change, direction)
  require every i in 0..after.size { other[i].length == after[i].length }
  claim after[index_of(change)].start >= other[index_of(change)].start

  index = index_of(change)
  if after[index].start < other[index].start {
    ends_no_later(other, before, after, index, direction, index, index + 1)
  }
}

proof fn starts_agree(other: [Span], before: [Span], after: [Span], index: Int, at: Int) {
  require stops_when_absorbed(before, after, index), stops_when_absorbed(before, other, index)
  require every i, span in after {
    other[i].length == span.length and other[i].has_settings_of(span)
  }

  require other[index].start == after[index].start, 0 <= at < after.size
  decreases (at - index).abs()
  claim other[at].start == after[at].start

  if at > index { starts_agree(other, before, after, index, at - 1) }
  if at < index { starts_agree(other, before, after, index, at + 1) }
}
