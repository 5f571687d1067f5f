// The package's promises about a push, as its claims state them. None of this is compiled, and it
// calls none of the code that it judges.
//
// `before` is the agenda with any inserted span already in its place, so that it lines up with
// `after`. `index` is the position of the span that the change is about.

part proofs/push_rules

import ./common_rules { ends_at, has_no_overlap, index_of, is_empty_insert, is_part_of }
import ./ripple { Change, Direction, Span }

spec fn shortest(span: Span) -> Int { span.min_length else span.length }

// The same spans are in the same order, with no overlap. Pins keep their starts, and the changed
// span's neighbors keep their plans and their minimums, or are left alone if they're on a side
// that's off limits.
pub spec fn is_lawful_push(
  before: [Span],
  after: [Span],
  index: Int,
  direction: Direction,
) -> Bool {
  after.size == before.size and has_no_overlap(after) and every i, span in after {
    span.has_limits_of(before[i])
      and (i == index or span.plan == before[i].plan)
      and (not span.is_pinned or span.start == before[i].start)
      and (i == index or shortest(before[i]) <= span.length <= before[i].length)
      and (is_permitted(i, index, direction) or span == before[i])
  }
}

spec fn is_permitted(at: Int, index: Int, direction: Direction) -> Bool {
  match direction {
    :later => at >= index
    :earlier => at <= index
    :both => true
  }
}

// The change is a push, and its span got exactly what was asked for.
pub spec fn is_as_asked(was: Span, now: Span, change: Change, direction: Direction) -> Bool {
  match change {
    :insert(_, span) => now == span
    :move(_, by) => is_moved_by(was, now, by) and now.length == was.length
    :delay(_, by) => is_moved_by(was, now, by) and shortest(was) <= now.length <= was.length
    :lengthen(_, by) => now.length == was.length + by and now.plan == was.plan and match direction {
      :later => now.start == was.start
      :earlier => now.start == was.start - by
      :both => was.start - by <= now.start <= was.start
    }
    :shorten(_, _) | :cancel(_) => false
  }
}

// The span starts later by exactly this much. Unless that's 0, any plan takes the new start.
spec fn is_moved_by(was: Span, now: Span, by: Int) -> Bool {
  now.start == was.start + by
    and if by != 0 and was.plan is some(plan) {
      now.plan is some(moved) and moved.start == now.start and moved.length == plan.length
    } else {
      now.plan == was.plan
    }
}

// The free time between a span and the one before it, beyond the required gap. The ends of time
// stand in for the neighbors of the first and the last.
spec fn free_before(spans: [Span], at: Int) -> Int {
  from = if 0 < at <= spans.size { ends_at(spans[at - 1]) } else { 0 }
  to = if 0 <= at < spans.size { spans[at].start } else { Int.max_value() }
  to - from
}

// Whether the free time before the span at `at` could be brought next to the changed span, by
// sliding everything between them.
pub spec fn is_usable(spans: [Span], at: Int, index: Int) -> Bool {
  every i, span in spans { not (span.is_pinned and (index < i < at or at <= i < index)) }
}

// If a neighbor was cut, no usable free time is left on its side.
pub spec fn uses_free_time_first(before: [Span], after: [Span], index: Int) -> Bool {
  after.size == before.size and every i, span in after {
    if i != index and span.length < before[i].length {
      every at in 0..=after.size {
        if (at > index) == (i > index) and is_usable(before, at, index) {
          free_before(after, at) == 0
        }
      }
    }
  }
}

// If a neighbor was cut, no usable free time is left on either side.
pub spec fn uses_both_sides_first(before: [Span], after: [Span], index: Int) -> Bool {
  after.size == before.size and every i, span in after {
    if i != index and span.length < before[i].length {
      every at in 0..=after.size {
        if is_usable(before, at, index) { free_before(after, at) == 0 }
      }
    }
  }
}

// If the changed span starts earlier than it did, no usable free time is left after it.
pub spec fn uses_later_time_first(before: [Span], after: [Span], index: Int) -> Bool {
  after.size == before.size and 0 <= index < after.size and every at in index + 1..=after.size {
    if after[index].start < before[index].start and is_usable(before, at, index) {
      free_before(after, at) == 0
    }
  }
}

// A neighbor starts later, or ends earlier, only if it's pressed against the span that pushed it.
// Once one on a side holds its ground, it and all those beyond it are untouched.
pub spec fn stops_when_absorbed(before: [Span], after: [Span], index: Int) -> Bool {
  after.size == before.size
    and 0 <= index < after.size
    and (every i in index + 1..after.size {
      after[i].start == max(before[i].start, ends_at(after[i - 1]))
        and if after[i].start == before[i].start {
          every j in i..after.size { after[j] == before[j] }
        }
    })
    and every i in 0..index {
      ends_at(after[i]) == min(ends_at(before[i]), after[i + 1].start)
        and if ends_at(after[i]) == ends_at(before[i]) {
          every j in 0..=i { after[j] == before[j] }
        }
    }
}

// If a neighbor was cut, each less important one that could have helped on that side is at its
// minimum. Cutting a span frees the time just after it.
pub spec fn follows_priority(before: [Span], after: [Span], index: Int) -> Bool {
  after.size == before.size and every i, span in after {
    every j, other in after {
      is_same_side = (i > index and j > index) or (i < index and j < index)
      if is_same_side
          and span.length < before[i].length
          and other.priority < span.priority
          and is_usable(before, j + 1, index) {
        other.length == shortest(before[j])
      }
    }
  }
}

// If a neighbor was cut, each one of the same priority that's between it and the changed span is at
// its minimum.
pub spec fn nearest_gives_first(before: [Span], after: [Span], index: Int) -> Bool {
  after.size == before.size and every i, span in after {
    every j, other in after {
      is_nearer = index < j < i or i < j < index
      if is_nearer and span.length < before[i].length and other.priority == span.priority {
        other.length == shortest(before[j])
      }
    }
  }
}

// If a neighbor was cut, each less important one that could have helped on the other side is at its
// minimum. Of two that are equally important, the one after the changed span gives first.
pub spec fn follows_priority_across(before: [Span], after: [Span], index: Int) -> Bool {
  after.size == before.size and every i, span in after {
    every j, other in after {
      gives_first = (j < index < i and other.priority < span.priority)
        or (i < index < j and other.priority <= span.priority)
      if gives_first and span.length < before[i].length and is_usable(before, j + 1, index) {
        other.length == shortest(before[j])
      }
    }
  }
}

// A delayed span was cut only if the free time that it could use is gone, and each less important
// neighbor that could have helped is at its minimum. If any other neighbor was cut, the delayed
// span is at its own minimum.
pub spec fn delayed_gives_in_turn(
  before: [Span],
  after: [Span],
  index: Int,
  direction: Direction,
) -> Bool {
  after.size == before.size
    and 0 <= index < after.size
    and (every at in index + 1..=after.size {
      is_in_reach = is_permitted(at - 1, index, direction) and is_usable(before, at, index)
      if after[index].length < before[index].length and is_in_reach {
        free_before(after, at) == 0
          and if before[at - 1].priority < before[index].priority {
            after[at - 1].length == shortest(before[at - 1])
          }
      }
    })
    and every i in index + 1..after.size {
      if after[i].length < before[i].length and before[i].priority >= before[index].priority {
        after[index].length == shortest(before[index])
      }
    }
}

// A delay leaves the spans before it alone, and never has a span start or end earlier.
pub spec fn delay_only_goes_later(before: [Span], after: [Span], index: Int) -> Bool {
  after.size == before.size and every i, span in after {
    (i >= index or span == before[i])
      and span.start >= before[i].start
      and span.start + span.length >= before[i].start + before[i].length
  }
}

// `after` is one way to make the change within the rules, however much it disturbs.
pub spec fn makes(after: [Span], before: [Span], change: Change, direction: Direction) -> Bool {
  index = index_of(change)
  0 <= index < before.size
    and is_lawful_push(before, after, index, direction)
    and is_as_asked(before[index], after[index], change, direction)
}

// `after` makes the change, and follows every rule above on who gives way.
spec fn is_by_the_rules(
  before: [Span],
  after: [Span],
  change: Change,
  direction: Direction,
) -> Bool {
  index = index_of(change)
  makes(after, before, change, direction)
    and uses_free_time_first(before, after, index)
    and follows_priority(before, after, index)
    and nearest_gives_first(before, after, index)
    and stops_when_absorbed(before, after, index)
    and (if change is :delay(_, _) { delayed_gives_in_turn(before, after, index, direction) })
    and if grows_both_ways(before[index], change, direction) {
      uses_later_time_first(before, after, index)
        and uses_both_sides_first(before, after, index)
        and follows_priority_across(before, after, index)
    }
}

spec fn grows_both_ways(span: Span, change: Change, direction: Direction) -> Bool {
  change is :lengthen(_, _) and direction is :both and not span.is_pinned
}

// `after` follows those rules, and they leave nothing open, so no other agenda does.
pub spec fn is_the_only_answer(
  before: [Span],
  after: [Span],
  change: Change,
  direction: Direction,
) -> Bool {
  is_by_the_rules(before, after, change, direction) and every other: List<Span> {
    if is_by_the_rules(before, other, change, direction) { other == after }
  }
}

// For each span that `after` cuts, `other` cuts one that's at least as important. A delayed span
// counts as any other does, and no other push cuts its own span.
spec fn is_no_kinder(other: [Span], before: [Span], after: [Span]) -> Bool {
  other.size == after.size == before.size and every i, span in after {
    if span.length < before[i].length {
      any j in 0..other.size {
        other[j].length < before[j].length and before[j].priority >= span.priority
      }
    }
  }
}

// No span loses time if the change could have been made at the cost of less important ones alone,
// or at no cost. This doesn't depend on what the rules above count as usable.
pub spec fn cuts_nothing_needlessly(
  before: [Span],
  after: [Span],
  change: Change,
  direction: Direction,
) -> Bool {
  every other: List<Span> {
    if makes(other, before, change, direction) { is_no_kinder(other, before, after) }
  }
}

pub spec fn cannot_be_made(before: [Span], change: Change, direction: Direction) -> Bool {
  every other: List<Span> { not makes(other, before, change, direction) }
}

// Any part of the change that could be made gets an offer that's at least as large.
pub spec fn is_largest_offer(
  offer: Change?,
  before: [Span],
  change: Change,
  direction: Direction,
) -> Bool {
  every part: Change {
    every other: List<Span> {
      if is_part_of(part, change)
          and not is_empty_insert(part)
          and makes(other, before, part, direction) {
        offer is some(smaller) and is_part_of(part, smaller)
      }
    }
  }
}

// A refused insert couldn't be any longer than its offer, or last any time if it has none. This
// covers every length at that start, even beyond the one that was asked for.
pub spec fn no_insert_is_longer(
  offer: Change?,
  before: [Span],
  change: Change,
  direction: Direction,
) -> Bool {
  :insert(index, asked) = change else return true
  0 <= index < before.size and every other: List<Span> {
    if is_lawful_push(before, other, index, direction) and other[index].start == asked.start {
      other[index].length <= if offer is some(:insert(_, offered)) { offered.length } else { 0 }
    }
  }
}
