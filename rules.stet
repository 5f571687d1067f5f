// The package's promises, as its claims state them. None of this is compiled, and it calls none of
// the code that it judges.
//
// `before` is the agenda with any inserted span already in its place, and any cancelled one gone,
// so that it lines up with `after`. `index` is the position of the span that the change is about.

part proofs/rules

import ./ripple { Change, Direction, Effect, Span }

spec fn shortest(span: Span) -> Int { span.min_length else span.length }

spec fn ends_at(span: Span) -> Int { span.start + span.length + span.gap_after }

pub spec fn is_on_plan(span: Span) -> Bool {
  span.plan is some(plan) and plan.start == span.start and plan.length == span.length
}

pub spec fn has_no_overlap(spans: [Span]) -> Bool {
  every i in 1..spans.size { ends_at(spans[i - 1]) <= spans[i].start }
}

// The span at `index` starts too early for the one before it, and no earlier span does.
pub spec fn is_first_to_overlap(spans: [Span], index: Int) -> Bool {
  0 < index < spans.size
    and spans[index].start < ends_at(spans[index - 1])
    and has_no_overlap(spans[..index])
}

pub spec fn index_of(change: Change) -> Int {
  match change {
    :insert(index, _) | :move(index, _) | :lengthen(index, _) | :delay(index, _) => index
    :shorten(index, _) | :cancel(index) => index
  }
}

pub spec fn is_push(change: Change) -> Bool {
  change is :insert(_, _) | :move(_, _) | :lengthen(_, _) | :delay(_, _)
}

pub spec fn is_valid_request(spans: [Span], change: Change) -> Bool {
  last = if change is :insert(_, _) { spans.size } else { spans.size - 1 }
  has_no_overlap(spans) and 0 <= index_of(change) <= last
}

pub spec fn lined_up(spans: [Span], change: Change) -> [Span] {
  if change is :insert(index, span) and 0 <= index <= spans.size {
    spans[..index] + [span] + spans[index..]
  } else if change is :cancel(index) and 0 <= index < spans.size {
    spans[..index] + spans[index + 1..]
  } else {
    spans
  }
}

// The same spans are in the same order, with no overlap. Pins keep their starts, and the changed
// span's neighbors keep their plans and their minimums, or are left alone if they're on a side
// that's off limits.
pub spec fn is_lawful(before: [Span], after: [Span], index: Int, direction: Direction) -> Bool {
  after.size == before.size and has_no_overlap(after) and every i, span in after {
    span.has_limits_of(before[i])
      and (i == index or span.plan == before[i].plan)
      and (not span.is_pinned or span.start == before[i].start)
      and (i == index or shortest(before[i]) <= span.length <= before[i].length)
      and (is_permitted(i, index, direction) or span == before[i])
  }
}

spec fn is_permitted(at: Int, index: Int, direction: Direction) -> Bool {
  match direction {
    :later => at >= index
    :earlier => at <= index
    :both => true
  }
}

// The change is a push, and its span got exactly what was asked for.
pub spec fn is_as_asked(was: Span, now: Span, change: Change, direction: Direction) -> Bool {
  match change {
    :insert(_, span) => now == span
    :move(_, by) => is_moved_by(was, now, by) and now.length == was.length
    :delay(_, by) => is_moved_by(was, now, by) and shortest(was) <= now.length <= was.length
    :lengthen(_, by) => now.length == was.length + by and now.plan == was.plan and match direction {
      :later => now.start == was.start
      :earlier => now.start == was.start - by
      :both => was.start - by <= now.start <= was.start
    }
    :shorten(_, _) | :cancel(_) => false
  }
}

// The span starts later by exactly this much. Unless that's 0, any plan takes the new start.
spec fn is_moved_by(was: Span, now: Span, by: Int) -> Bool {
  now.start == was.start + by
    and if by != 0 and was.plan is some(plan) {
      now.plan is some(moved) and moved.start == now.start and moved.length == plan.length
    } else {
      now.plan == was.plan
    }
}

// The free time between a span and the one before it, beyond the required gap. The ends of time
// stand in for the neighbors of the first and the last.
spec fn free_before(spans: [Span], at: Int) -> Int {
  from = if 0 < at <= spans.size { ends_at(spans[at - 1]) } else { 0 }
  to = if 0 <= at < spans.size { spans[at].start } else { Int.max_value() }
  to - from
}

// Whether the free time before the span at `at` could be brought next to the changed span, by
// sliding everything between them.
pub spec fn is_usable(spans: [Span], at: Int, index: Int) -> Bool {
  every i, span in spans { not (span.is_pinned and (index < i < at or at <= i < index)) }
}

// If a neighbor was cut, no usable free time is left on its side.
pub spec fn uses_free_time_first(before: [Span], after: [Span], index: Int) -> Bool {
  after.size == before.size and every i, span in after {
    if i != index and span.length < before[i].length {
      every at in 0..=after.size {
        if (at > index) == (i > index) and is_usable(before, at, index) {
          free_before(after, at) == 0
        }
      }
    }
  }
}

// If a neighbor was cut, no usable free time is left on either side.
pub spec fn uses_both_sides_first(before: [Span], after: [Span], index: Int) -> Bool {
  after.size == before.size and every i, span in after {
    if i != index and span.length < before[i].length {
      every at in 0..=after.size {
        if is_usable(before, at, index) { free_before(after, at) == 0 }
      }
    }
  }
}

// If the changed span starts earlier than it did, no usable free time is left after it.
pub spec fn uses_later_time_first(before: [Span], after: [Span], index: Int) -> Bool {
  after.size == before.size and 0 <= index < after.size and every at in index + 1..=after.size {
    if after[index].start < before[index].start and is_usable(before, at, index) {
      free_before(after, at) == 0
    }
  }
}

// A neighbor starts later, or ends earlier, only if it's pressed against the span that pushed it.
// Once one on a side holds its ground, it and all those beyond it are untouched.
pub spec fn stops_when_absorbed(before: [Span], after: [Span], index: Int) -> Bool {
  after.size == before.size
    and 0 <= index < after.size
    and (every i in index + 1..after.size {
      after[i].start == max(before[i].start, ends_at(after[i - 1]))
        and if after[i].start == before[i].start {
          every j in i..after.size { after[j] == before[j] }
        }
    })
    and every i in 0..index {
      ends_at(after[i]) == min(ends_at(before[i]), after[i + 1].start)
        and if ends_at(after[i]) == ends_at(before[i]) {
          every j in 0..=i { after[j] == before[j] }
        }
    }
}

// If a neighbor was cut, each less important one that could have helped on that side is at
// its minimum. Cutting a span frees the time just after it.
pub spec fn follows_priority(before: [Span], after: [Span], index: Int) -> Bool {
  after.size == before.size and every i, span in after {
    every j, other in after {
      is_same_side = (i > index and j > index) or (i < index and j < index)
      if is_same_side
          and span.length < before[i].length
          and other.priority < span.priority
          and is_usable(before, j + 1, index) {
        other.length == shortest(before[j])
      }
    }
  }
}

// If a neighbor was cut, each one of the same priority that's between it and the changed span
// is at its minimum.
pub spec fn nearest_gives_first(before: [Span], after: [Span], index: Int) -> Bool {
  after.size == before.size and every i, span in after {
    every j, other in after {
      is_nearer = index < j < i or i < j < index
      if is_nearer and span.length < before[i].length and other.priority == span.priority {
        other.length == shortest(before[j])
      }
    }
  }
}

// If a neighbor was cut, each less important one that could have helped on the other side is
// at its minimum. Of two that are equally important, the one after the changed span gives first.
pub spec fn follows_priority_across(before: [Span], after: [Span], index: Int) -> Bool {
  after.size == before.size and every i, span in after {
    every j, other in after {
      gives_first = (j < index < i and other.priority < span.priority)
        or (i < index < j and other.priority <= span.priority)
      if gives_first and span.length < before[i].length and is_usable(before, j + 1, index) {
        other.length == shortest(before[j])
      }
    }
  }
}

// A delayed span was cut only if the free time that it could use is gone, and each less
// important neighbor that could have helped is at its minimum. If any other neighbor was cut,
// the delayed span is at its own minimum.
pub spec fn delayed_gives_in_turn(
  before: [Span],
  after: [Span],
  index: Int,
  direction: Direction,
) -> Bool {
  after.size == before.size
    and 0 <= index < after.size
    and (every at in index + 1..=after.size {
      is_in_reach = is_permitted(at - 1, index, direction) and is_usable(before, at, index)
      if after[index].length < before[index].length and is_in_reach {
        free_before(after, at) == 0
          and if before[at - 1].priority < before[index].priority {
            after[at - 1].length == shortest(before[at - 1])
          }
      }
    })
    and every i in index + 1..after.size {
      if after[i].length < before[i].length and before[i].priority >= before[index].priority {
        after[index].length == shortest(before[index])
      }
    }
}

// `part` is the same change as `whole`, or a smaller one that goes the same way.
pub spec fn is_part_of(part: Change, whole: Change) -> Bool {
  index_of(part) == index_of(whole) and match whole {
    :insert(_, span) => part is :insert(_, less)
      and less.has_settings_of(span)
      and less.start == span.start
      and less.length <= span.length
    :move(_, by) => part is :move(_, less) and min(by, 0) <= less <= max(by, 0)
    :lengthen(_, by) => part is :lengthen(_, less) and less <= by
    :delay(_, by) => part is :delay(_, less) and less <= by
    :shorten(_, by) => part is :shorten(_, less) and less <= by
    :cancel(_) => part is :cancel(_)
  }
}

// The change adds a span that lasts no time.
pub spec fn is_empty_insert(change: Change) -> Bool {
  change is :insert(_, span) and span.length == 0
}

// `after` is one way to make the change within the rules, however much it disturbs.
pub spec fn makes(after: [Span], before: [Span], change: Change, direction: Direction) -> Bool {
  index = index_of(change)
  0 <= index < before.size
    and is_lawful(before, after, index, direction)
    and is_as_asked(before[index], after[index], change, direction)
}

// `after` makes the change, and follows every rule above on who gives way.
pub spec fn is_by_the_rules(
  before: [Span],
  after: [Span],
  change: Change,
  direction: Direction,
) -> Bool {
  index = index_of(change)
  makes(after, before, change, direction)
    and uses_free_time_first(before, after, index)
    and follows_priority(before, after, index)
    and nearest_gives_first(before, after, index)
    and stops_when_absorbed(before, after, index)
    and (if change is :delay(_, _) { delayed_gives_in_turn(before, after, index, direction) })
    and if grows_both_ways(before[index], change, direction) {
      uses_later_time_first(before, after, index)
        and uses_both_sides_first(before, after, index)
        and follows_priority_across(before, after, index)
    }
}

spec fn grows_both_ways(span: Span, change: Change, direction: Direction) -> Bool {
  change is :lengthen(_, _) and direction is :both and not span.is_pinned
}

// For each span that `after` cuts, `other` cuts one that's at least as important. A delayed
// span counts as any other does, and no other push cuts its own span.
pub spec fn is_no_kinder(other: [Span], before: [Span], after: [Span]) -> Bool {
  other.size == after.size == before.size and every i, span in after {
    if span.length < before[i].length {
      any j in 0..other.size {
        other[j].length < before[j].length and before[j].priority >= span.priority
      }
    }
  }
}

// Each effect says what happened to its span.
pub spec fn tells(effects: [Effect], before: [Span], after: [Span], change: Change) -> Bool {
  effects.size == after.size == before.size and every i, effect in effects {
    is_new = change is :insert(index, _) and i == index
    match effect {
      :inserted => is_new
      :untouched => not is_new and after[i] == before[i]
      :adjusted(moved_by, resized_by) => not is_new
        and after[i] != before[i]
        and after[i].start == before[i].start + moved_by
        and after[i].length == before[i].length + resized_by
    }
  }
}
