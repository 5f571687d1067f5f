// Shows that an agenda that follows the rules shortens no span needlessly. If it shortens one, then
// that side is packed, and its less important spans are at their minimums. So an arrangement that
// shortened only those would leave less room for the changed span.

part of rules

pub proof fn no_arrangement_is_kinder(
  before: [Span],
  after: [Span],
  change: Change,
  direction: Direction,
) {
  require is_by_the_rules(before, after, change, direction)
  claim every other: List<Span> {
    if makes(other, before, change, direction) {
      is_no_kinder(other, before, after, index_of(change))
    }
  } by {
    is_not_kinder(other, before, after, change, direction)
  }
}

pub spec fn is_by_the_rules(
  before: [Span],
  after: [Span],
  change: Change,
  direction: Direction,
) -> Bool {
  index = index_of(change)
  makes(after, before, change, direction)
    and (every i in 1..index { ends_at(before[i - 1]) <= before[i].start })
    and uses_free_time_first(before, after, index)
    and follows_priority(before, after, index)
    and stops_when_absorbed(before, after, index)
    and if grows_both_ways(before[index], change, direction) {
      uses_both_sides_first(before, after, index) and follows_priority_across(before, after, index)
    }
}

spec fn grows_both_ways(span: Span, change: Change, direction: Direction) -> Bool {
  change is :lengthen(_, _) and direction is :both and not span.is_pinned
}

proof fn is_not_kinder(
  other: [Span],
  before: [Span],
  after: [Span],
  change: Change,
  direction: Direction,
) {
  require is_by_the_rules(before, after, change, direction), makes(other, before, change, direction)
  claim is_no_kinder(other, before, after, index_of(change))

  index = index_of(change)
  prove every i, span in after {
    if i != index and span.length < before[i].length {
      not spares(other, before, index, span.priority)
    }
  } by {
    cannot_be_spared(other, before, after, change, direction, i)
  }
}

// No neighbor with at least this priority is shortened.
spec fn spares(other: [Span], before: [Span], index: Int, priority: Int) -> Bool {
  other.size == before.size and every j in 0..other.size {
    j == index or other[j].length >= before[j].length or before[j].priority < priority
  }
}

proof fn cannot_be_spared(
  other: [Span],
  before: [Span],
  after: [Span],
  change: Change,
  direction: Direction,
  cut: Int,
) {
  require is_by_the_rules(before, after, change, direction), makes(other, before, change, direction)
  require 0 <= cut < after.size, cut != index_of(change), after[cut].length < before[cut].length
  claim not spares(other, before, index_of(change), after[cut].priority)

  index = index_of(change)
  if spares(other, before, index, after[cut].priority) {
    shortened_is_in_reach(before, after, index, direction, cut)
    both_ways = grows_both_ways(before[index], change, direction)
    if both_ways or cut > index {
      prove is_tighter(after, other, before, index, index + 1, after.size + 1)
      ends_no_later(other, before, after, index, direction, cut, index + 1)
    }

    if both_ways or cut < index {
      prove is_tighter(after, other, before, index, 0, index + 1)
      starts_no_earlier(other, before, after, index, direction, cut, index)
    }
  }
}

proof fn shortened_is_in_reach(
  before: [Span],
  after: [Span],
  index: Int,
  direction: Direction,
  cut: Int,
) {
  require is_lawful(before, after, index, direction), stops_when_absorbed(before, after, index)
  require every i in 1..index { ends_at(before[i - 1]) <= before[i].start }
  require 0 <= cut < after.size, cut != index, after[cut].length < before[cut].length
  claim is_usable(before, cut + 1, index)

  prove every pin in cut + 1..index {
    if before[pin].is_pinned { ends_at(after[pin - 1]) == ends_at(before[pin - 1]) }
  }
}

// At each usable place in `from..to`, `after` has no free time, and the neighbor that ends there is
// no longer than it is in `other`.
spec fn is_tighter(
  after: [Span],
  other: [Span],
  before: [Span],
  index: Int,
  from: Int,
  to: Int,
) -> Bool {
  other.size == after.size and 0 <= from and to <= after.size + 1 and every at in from..to {
    if is_usable(before, at, index) {
      free_before(after, at) == 0
        and (at == 0 or at - 1 == index or after[at - 1].length <= other[at - 1].length)
    }
  }
}

// Works back from the wall after the changed span.
proof fn ends_no_later(
  other: [Span],
  before: [Span],
  after: [Span],
  index: Int,
  direction: Direction,
  cut: Int,
  at: Int,
) {
  require is_lawful(before, after, index, direction), is_lawful(before, other, index, direction)
  require 0 <= index < at <= after.size, is_usable(before, at, index)
  require is_tighter(after, other, before, index, index + 1, after.size + 1)
  require 0 <= cut < after.size,
    after[cut].length < other[cut].length,
    is_usable(before, cut + 1, index)
  decreases after.size - at
  claim ends_at(other[at - 1]) + (if at <= cut { 1 } else { 0 }) <= ends_at(after[at - 1])

  if at < after.size and not before[at].is_pinned {
    ends_no_later(other, before, after, index, direction, cut, at + 1)
  }
}

// Works forward from the wall before it.
proof fn starts_no_earlier(
  other: [Span],
  before: [Span],
  after: [Span],
  index: Int,
  direction: Direction,
  cut: Int,
  at: Int,
) {
  require is_lawful(before, after, index, direction), is_lawful(before, other, index, direction)
  require 0 <= at <= index < after.size, is_usable(before, at, index)
  require is_tighter(after, other, before, index, 0, index + 1)
  require 0 <= cut < after.size,
    after[cut].length < other[cut].length,
    is_usable(before, cut + 1, index)
  claim after[at].start + (if cut < at { 1 } else { 0 }) <= other[at].start

  if at > 0 and not before[at - 1].is_pinned {
    starts_no_earlier(other, before, after, index, direction, cut, at - 1)
  }
}
