// The package's promises about giving time back, as its claims state them. None of this is
// compiled, and it calls none of the code that it judges.
//
// `before` is the agenda once the span has been shortened or cancelled, and `after` is the agenda
// once time has been given back.

import ./common_rules { has_no_overlap, index_of, lined_up }
import ./ripple { Change, Direction, Plan, Span }

// The spans before `split` are on the earlier side of the change. A shortened span is the last of
// them.
pub spec data Scope { split: Int, has_shortened: Bool, direction: Direction }

pub spec fn scope_of(change: Change, direction: Direction) -> Scope {
  has_shortened = change is :shorten(_, _)
  Scope { split: index_of(change) + if has_shortened { 1 } else { 0 }, has_shortened, direction }
}

// The agenda with just the change itself made.
pub spec fn freed(spans: [Span], change: Change) -> [Span] {
  :shorten(index, by) = change else return lined_up(spans, change)
  span = spans.get(index) else return spans
  length = span.length - by
  if by == 0 or length < (span.min_length else 0) { return spans }
  if span.plan is some(plan) and plan.length > length {
    spans.with_item_at(index, Span { ..span, length, plan: Plan { start: plan.start, length } })
  } else {
    spans.with_item_at(index, Span { ..span, length })
  }
}

pub spec fn planned_start(span: Span) -> Int { span.plan?.start else span.start }

pub spec fn planned_length(span: Span) -> Int { span.plan?.length else span.length }

pub spec fn floor(span: Span) -> Int { min(planned_start(span), span.start) }

// The later side stops short of its first pin, and the earlier side includes its nearest.
pub spec fn takes_part(spans: [Span], at: Int, scope: Scope) -> Bool {
  if at >= scope.split {
    scope.direction is not :earlier
      and every i, span in spans { not (span.is_pinned and scope.split <= i <= at) }
  } else {
    scope.direction is not :later
      and every i, span in spans { not (span.is_pinned and at < i < scope.split) }
  }
}

// The same spans are in the same order, with no overlap. Pins keep their starts, and none starts
// before its floor. No span is shorter, and only a neighbor is longer, up to its plan. Those that
// don't take part are untouched.
pub spec fn is_lawful_give_back(before: [Span], after: [Span], scope: Scope) -> Bool {
  after.size == before.size and has_no_overlap(after) and every i, span in after {
    is_neighbor = not (scope.has_shortened and i == scope.split - 1)
    span.has_settings_of(before[i])
      and (not span.is_pinned or span.start == before[i].start)
      and span.start >= floor(before[i])
      and (span.length == before[i].length
        or (is_neighbor and before[i].length < span.length <= planned_length(before[i])))
      and (takes_part(before, i, scope) or span == before[i])
  }
}

// The highest priority goes first. Among equals the earlier side does, and on a side the furthest.
pub spec fn goes_first(spans: [Span], at: Int, other: Int, scope: Scope) -> Bool {
  require 0 <= at < spans.size, 0 <= other < spans.size

  wins_tie = at < scope.split <= other or at < other < scope.split or scope.split <= other < at
  spans[at].priority > spans[other].priority
    or (spans[at].priority == spans[other].priority and wins_tie)
}

// For each span that's longer in `other` than in `after`, one that goes before it is shorter.
pub spec fn is_no_better(other: [Span], before: [Span], after: [Span], scope: Scope) -> Bool {
  other.size == after.size == before.size and every i in 0..after.size {
    if other[i].length > after[i].length {
      any j in 0..after.size {
        goes_first(before, j, i, scope) and other[j].length < after[j].length
      }
    }
  }
}

pub spec fn may_slide(spans: [Span], at: Int, scope: Scope) -> Bool {
  0 <= at < spans.size and takes_part(spans, at, scope) and not spans[at].is_pinned
}

// Where a span starts if each that may slide is at its floor, or as soon after as the one before it
// allows, given the lengths in `after`.
pub spec fn soonest(before: [Span], after: [Span], at: Int, scope: Scope) -> Int {
  require 0 <= at < before.size == after.size

  if not may_slide(before, at, scope) { return before[at].start }
  if at == 0 { return floor(before[at]) }
  previous = after[at - 1]
  max(
    floor(before[at]),
    soonest(before, after, at - 1, scope) + previous.length + previous.gap_after,
  )
}

// From there, a span that's early has slid toward its planned start, until it met the next.
pub spec fn starts_near_plans(before: [Span], after: [Span], scope: Scope) -> Bool {
  after.size == before.size and every i, span in after {
    if may_slide(before, i, scope) {
      latest = (after.get(i + 1)?.start else Int.max_value()) - span.gap_after - span.length
      span.start == max(soonest(before, after, i, scope), min(planned_start(before[i]), latest))
    }
  }
}

// `after` follows every rule above.
pub spec fn gives_back(before: [Span], after: [Span], scope: Scope) -> Bool {
  is_lawful_give_back(before, after, scope)
    and starts_near_plans(before, after, scope)
    and every other: List<Span> {
      if is_lawful_give_back(before, other, scope) { is_no_better(other, before, after, scope) }
    }
}
