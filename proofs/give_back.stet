// The definitions and lemmas behind give_back.stet's claims. The rules are first shown for the row
// of spans that take part, and then carried over to the whole agenda.

part of give_back

// The rules leave a pin out of the sliding. A row gets the same result by taking its start as both
// its goal and its floor. These two judge the code's `goal` and `floor`, so they don't call them.
spec fn goal_in_row(span: Span) -> Int {
  if span.is_pinned { span.start } else { give_back_rules.planned_start(span) }
}

spec fn floor_in_row(span: Span) -> Int { min(goal_in_row(span), span.start) }

spec fn only_starts_differ(before: [Span], after: [Span]) -> Bool {
  after.size == before.size and every i, span in after {
    span.has_settings_of(before[i]) and span.length == before[i].length
  }
}

spec fn is_lawful_row(before: [Span], after: [Span], edge: Int, wall: Int, site: Site) -> Bool {
  after.size == before.size and lies_between(after, edge, wall) and every i, span in after {
    span.has_settings_of(before[i])
      and span.start >= floor_in_row(before[i])
      and before[i].length <= span.length <= full_length(before[i], i, site)
  }
}

spec fn is_no_better_row(other: [Span], before: [Span], after: [Span], site: Site) -> Bool {
  other.size == after.size and every i in 0..after.size {
    if other[i].length > after[i].length { takes_from_one_ahead(other, before, after, site, i) }
  }
}

spec fn soonest_in_row(before: [Span], after: [Span], edge: Int, at: Int) -> Int {
  require 0 <= at < before.size == after.size

  if at == 0 { return max(floor_in_row(before[0]), edge) }
  previous = after[at - 1]
  max(
    floor_in_row(before[at]),
    soonest_in_row(before, after, edge, at - 1) + previous.length + previous.gap_after,
  )
}

spec fn row_starts_near_plans(before: [Span], after: [Span], edge: Int, wall: Int) -> Bool {
  after.size == before.size and every i, span in after {
    latest = next_start(after, i, wall) - span.length - span.gap_after
    span.start == max(soonest_in_row(before, after, edge, i), min(goal_in_row(before[i]), latest))
  }
}

spec fn is_restored(before: [Span], after: [Span], edge: Int, wall: Int, site: Site) -> Bool {
  is_lawful_row(before, after, edge, wall, site)
    and row_starts_near_plans(before, after, edge, wall)
    and every other: List<Span> {
      if is_lawful_row(before, other, edge, wall, site) {
        is_no_better_row(other, before, after, site)
      }
    }
}

spec fn started_soonest(before: [Span], after: [Span], edge: Int) -> Bool {
  only_starts_differ(before, after) and every i, span in after {
    span.start == max(floor_in_row(before[i]), frontier_at(after, i, edge))
      and span.start <= before[i].start
  }
}

spec fn pushed_apart(before: [Span], after: [Span]) -> Bool {
  only_starts_differ(before, after)
    and every i, span in after { span.start == max(before[i].start, frontier_at(after, i, 0)) }
}

spec fn slid(before: [Span], after: [Span], wall: Int) -> Bool {
  only_starts_differ(before, after) and every i, span in after {
    latest = next_start(after, i, wall) - span.length - span.gap_after
    span.start == max(before[i].start, min(goal_in_row(before[i]), latest)) and span.start <= latest
  }
}

spec fn only_grew(before: [Span], after: [Span]) -> Bool {
  after.size == before.size and every i, span in after {
    span.has_settings_of(before[i])
      and span.start == before[i].start
      and span.length >= before[i].length
  }
}

proof fn pushed_within_the_wall(before: [Span], after: [Span], wall: Int, at: Int) {
  require pushed_apart(before, after), could_end_by(before, wall), 0 <= at < after.size
  claim after[at].start + time_taken(before[at..]) <= wall and after[at].gap_end() <= wall

  if at > 0 { pushed_within_the_wall(before, after, wall, at - 1) }
}

// Pushing apart what was started soonest gives the soonest starts for the new lengths.
proof fn pushed_to_soonest(
  before: [Span],
  packed: [Span],
  grown: [Span],
  apart: [Span],
  after: [Span],
  edge: Int,
  at: Int,
) {
  require started_soonest(before, packed, edge),
    only_grew(packed, grown),
    pushed_apart(grown, apart)
  require only_starts_differ(apart, after), 0 <= at < before.size
  claim apart[at].start == soonest_in_row(before, after, edge, at)

  if at > 0 {
    pushed_to_soonest(before, packed, grown, apart, after, edge, at - 1)
  }
}

proof fn lawful_is_possible(
  before: [Span],
  packed: [Span],
  other: [Span],
  edge: Int,
  wall: Int,
  site: Site,
) {
  require started_soonest(before, packed, edge), is_lawful_row(before, other, edge, wall, site)
  claim is_possible(other, packed, wall, site)

  fits_before(other, wall)
}

proof fn no_row_is_better(
  before: [Span],
  packed: [Span],
  grown: [Span],
  after: [Span],
  edge: Int,
  wall: Int,
  site: Site,
) {
  require started_soonest(before, packed, edge),
    only_starts_differ(grown, after),
    grown.size == packed.size
  require every i in 0..grown.size { has_its_due(packed, grown, wall, site, i) }
  claim every other: List<Span> {
    if is_lawful_row(before, other, edge, wall, site) {
      is_no_better_row(other, before, after, site)
    }
  } by {
    lawful_is_possible(before, packed, other, edge, wall, site)
    prove every i in 0..after.size {
      if other[i].length > after[i].length { takes_from_one_ahead(other, before, after, site, i) }
    } by {
      prove has_its_due(packed, grown, wall, site, i)
    }
  }
}

// The spans in `from..to` are just those that take part, and only the first may be a pin.
spec fn is_the_row(spans: [Span], from: Int, to: Int, scope: Scope) -> Bool {
  0 <= from <= scope.split <= to <= spans.size
    and (every i in 0..spans.size {
      give_back_rules.takes_part(spans, i, scope) == (from <= i < to)
    })
    and every i in from + 1..to { not spans[i].is_pinned }
}

// Where the row lies in the agenda.
spec data Bounds { from: Int, to: Int, edge: Int, wall: Int, site: Site }

spec fn are_bounds_of(bounds: Bounds, spans: [Span], scope: Scope) -> Bool {
  in_order(spans)
    and is_the_row(spans, bounds.from, bounds.to, scope)
    and bounds.edge == frontier_at(spans, bounds.from, 0)
    and bounds.wall == next_start(spans, bounds.to - 1, end_of_time)
    and bounds.site.split == scope.split - bounds.from
    and bounds.site.has_shortened == scope.has_shortened
}

// `row` is the part of `spans` that's inside the bounds.
spec fn is_row_of(row: [Span], spans: [Span], bounds: Bounds) -> Bool {
  0 <= bounds.from <= bounds.to <= spans.size
    and row.size == bounds.to - bounds.from
    and (every i, span in row { span == spans[bounds.from + i] })
    and every i in bounds.from..bounds.to { spans[i] == row[i - bounds.from] }
}

spec fn is_same_outside(before: [Span], after: [Span], bounds: Bounds) -> Bool {
  after.size == before.size
    and every i, span in after { bounds.from <= i < bounds.to or span == before[i] }
}

proof fn agenda_is_lawful(
  before: [Span],
  after: [Span],
  was: [Span],
  now: [Span],
  bounds: Bounds,
  scope: Scope,
) {
  require are_bounds_of(bounds, before, scope), is_same_outside(before, after, bounds)
  require is_row_of(was, before, bounds), is_row_of(now, after, bounds)
  require is_lawful_row(was, now, bounds.edge, bounds.wall, bounds.site)
  require row_starts_near_plans(was, now, bounds.edge, bounds.wall)
  claim give_back_rules.is_lawful_give_back(before, after, scope)
}

proof fn agenda_starts_near_plans(
  before: [Span],
  after: [Span],
  was: [Span],
  now: [Span],
  bounds: Bounds,
  scope: Scope,
) {
  require are_bounds_of(bounds, before, scope), is_same_outside(before, after, bounds)
  require is_row_of(was, before, bounds), is_row_of(now, after, bounds)
  require row_starts_near_plans(was, now, bounds.edge, bounds.wall)
  claim give_back_rules.starts_near_plans(before, after, scope)

  prove every i in bounds.from..bounds.to {
    give_back_rules.soonest(before, after, i, scope)
      == soonest_in_row(was, now, bounds.edge, i - bounds.from)
  }
}

proof fn row_is_lawful(
  before: [Span],
  other: [Span],
  was: [Span],
  row: [Span],
  bounds: Bounds,
  scope: Scope,
) {
  require are_bounds_of(bounds, before, scope),
    give_back_rules.is_lawful_give_back(before, other, scope)
  require is_row_of(was, before, bounds), is_row_of(row, other, bounds)
  claim is_lawful_row(was, row, bounds.edge, bounds.wall, bounds.site)
  claim is_same_outside(before, other, bounds)
}

proof fn agenda_follows_the_rules(
  before: [Span],
  after: [Span],
  was: [Span],
  now: [Span],
  bounds: Bounds,
  scope: Scope,
) {
  require are_bounds_of(bounds, before, scope), is_same_outside(before, after, bounds)
  require is_row_of(was, before, bounds), is_row_of(now, after, bounds)
  require is_restored(was, now, bounds.edge, bounds.wall, bounds.site)
  claim give_back_rules.gives_back(before, after, scope)

  agenda_is_lawful(before, after, was, now, bounds, scope)
  agenda_starts_near_plans(before, after, was, now, bounds, scope)
  prove every other: List<Span> {
    if give_back_rules.is_lawful_give_back(before, other, scope) {
      give_back_rules.is_no_better(other, before, after, scope)
    }
  } by {
    row = other[bounds.from..bounds.to]
    row_is_lawful(before, other, was, row, bounds, scope)
  }
}
