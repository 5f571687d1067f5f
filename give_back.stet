// The two changes that free some time, and how they then put spans back toward their plans.

part proofs/give_back

import ./direction { Direction }
import ./give_back_rules { Scope }
import ./outcome { Outcome, Revision, effect }
import ./regain { Site, full_length, has_its_due, is_possible, regain, takes_from_one_ahead }
import ./row {
  could_end_by, fits_before, frontier_at, in_order, lies_before, lies_between, next_start,
  time_taken,
}
import ./span { Plan, Span, Time, end_of_time }

pub fn shorten(spans: [Span], index: Size, by: Time, direction: Direction) -> Outcome {
  proved require index < spans.size and in_order(spans)

  most = spans[index].length - (spans[index].min_length else 0)
  if by > most { return :no_room(:shorten(index, most)) }

  var after = copy spans
  after[index] = shortened(spans[index], by)
  give_back(edit after, Site { split: index + 1, has_shortened: true }, direction)
  effects = List.filled_by(after.size, i => effect(spans[i], after[i]))
  :fits(Revision { spans: after, effects })
}

pub fn cancel(spans: [Span], index: Size, direction: Direction) -> Outcome {
  proved require index < spans.size and in_order(spans)

  var after = copy spans
  _ = after.remove(index)
  give_back(edit after, Site { split: index, has_shortened: false }, direction)
  effects =
    List.filled_by(after.size, i => effect(spans[if i < index { i } else { i + 1 }], after[i]))
  :fits(Revision { spans: after, effects })
}

// The plan comes down too, or else the span would later regain time that it doesn't need.
inline fn shortened(span: Span, by: Time) -> Span {
  if by == 0 { return span }
  length = span.length - by
  plan = span.plan.map(plan => Plan { ..plan, length: min(plan.length, length) })
  Span { ..span, length, plan }
}

// The spans that take part are all in one row, and no other is touched.
fn give_back(edit spans: [Span], site: Site, direction: Direction) {
  proved require in_order(spans) and site.split <= spans.size
  spec scope = Scope { split: site.split, has_shortened: site.has_shortened, direction }
  claim give_back_rules.gives_back(old spans, spans, scope)

  // On the earlier side the pin takes part, since it can regain its end. On the later side it's the
  // wall.
  var from = site.split, to = site.split
  if direction.allows_earlier {
    from = spans[..from].find_last_where(span => span.is_pinned) else 0
  }

  if direction.allows_later {
    to += (spans[to..].find_where(span => span.is_pinned) else spans.size - to)
  }

  edge = spans.get(from - 1)?.gap_end() else 0
  wall = spans.get(to)?.start else end_of_time
  site_in_row = Site { ..site, split: site.split - from }
  spec bounds = Bounds { from, to, edge, wall, site: site_in_row }
  restore(edit spans[from..to], edge, wall, site_in_row)
  proof agenda_follows_the_rules(
    old spans,
    spans,
    (old spans)[from..to],
    spans[from..to],
    bounds,
    scope,
  )
}

// Gives time back to a row of spans that has to stay between `edge` and `wall`.
fn restore(edit spans: [Span], edge: Time, wall: Time, site: Site) {
  proved require lies_between(spans, edge, wall) and site.split <= spans.size
  claim is_restored(old spans, spans, edge, wall, site)

  // With every span as early as it may be, all the time that one could regain comes after it.
  start_soonest(edit spans, edge)
  spec packed = spans
  regain(edit spans, wall, site)
  spec grown = spans
  push_apart(edit spans)
  spec apart = spans
  prove every i in 0..spans.size { spans[i].gap_end() <= wall } by {
    pushed_within_the_wall(grown, apart, wall, i)
  }

  slide_toward_plans(edit spans, wall)
  prove every i in 0..spans.size {
    apart[i].start == soonest_in_row(old spans, spans, edge, i)
  } by {
    pushed_to_soonest(old spans, packed, grown, apart, spans, edge, i)
  }

  prove is_lawful_row(old spans, spans, edge, wall, site)
  prove row_starts_near_plans(old spans, spans, edge, wall)
  proof no_row_is_better(old spans, packed, grown, spans, edge, wall, site)
}

// Where the span should start. A pin keeps its start, whatever its plan says.
fn goal(span: Span) -> Time {
  if span.plan is some(plan) and not span.is_pinned { plan.start } else { span.start }
}

// The earliest that the span may start.
fn floor(span: Span) -> Time { min(goal(span), span.start) }

// Starts each span at its floor, or as soon after as the one before it allows.
fn start_soonest(edit spans: [Span], edge: Time) {
  proved require every i, span in spans { frontier_at(spans, i, edge) <= span.start }
  claim started_soonest(old spans, spans, edge)

  var frontier = edge
  for at, edit span in spans {
    invariant frontier == frontier_at(spans, at, edge) <= frontier_at(old spans, at, edge)
    invariant every i in 0..at {
      spans[i].start == max(floor_in_row((old spans)[i]), frontier_at(spans, i, edge))
        and spans[i].start <= (old spans)[i].start
    }

    span.start = max(floor(span), frontier)
    frontier = span.gap_end()
  }
}

// Starts each span later if the one before it has grown into it.
fn push_apart(edit spans: [Span]) {
  proved require could_end_by(spans, end_of_time)
  claim pushed_apart(old spans, spans)

  var frontier = 0
  for at, edit span in spans {
    invariant frontier == frontier_at(spans, at, 0)
    invariant frontier + time_taken((old spans)[at..]) <= end_of_time
    invariant every i in at..spans.size { spans[i] == (old spans)[i] }
    invariant every i in 0..at { spans[i] == Span { ..(old spans)[i], start: spans[i].start } }
    invariant every i in 0..at {
      spans[i].start == max((old spans)[i].start, frontier_at(spans, i, 0))
    }

    prove time_taken((old spans)[at..])
      == span.length + span.gap_after + time_taken((old spans)[at + 1..])
    prove time_taken((old spans)[at + 1..]) >= 0
    span.start = max(span.start, frontier)
    frontier = span.gap_end()
  }
}

// Slides each span that's early toward its goal, as far as it can without pushing the next.
fn slide_toward_plans(edit spans: [Span], wall: Time) {
  proved require lies_before(spans, wall)
  claim slid(old spans, spans, wall) and lies_before(spans, wall)

  var next = wall
  for at, edit span in reverse spans {
    invariant next == next_start(spans, at - 1, wall) >= next_start(old spans, at - 1, wall)
    invariant next <= wall and every i in at..spans.size { spans[i].gap_end() <= wall }

    span.start = max(span.start, min(goal(span), next - span.length - span.gap_after))
    next = span.start
  }
}
