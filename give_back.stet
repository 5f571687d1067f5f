// Puts spans back toward their plans, once a shortening or a cancellation has freed some time.

import ./regain { Site, regain }
import ./slot { Direction }
import ./span { Span, Time, end_of_time }

pub fn give_back(edit spans: [Span], site: Site, direction: Direction) {
  // On the earlier side the pin takes part, since it can regain its end. On the later side it's the
  // wall.
  var from = site.split, to = site.split
  if direction.allows_earlier {
    from = spans[..from].find_last_where(span => span.is_pinned) else 0
  }

  if direction.allows_later {
    to += (spans[to..].find_where(span => span.is_pinned) else spans.size - to)
  }

  edge = spans.get(from - 1)?.gap_end() else 0
  wall = spans.get(to)?.start else end_of_time
  restore(edit spans[from..to], edge, wall, Site { ..site, split: site.split - from })
}

// Gives time back to a row of spans that has to stay between `edge` and `wall`.
fn restore(edit spans: [Span], edge: Time, wall: Time, site: Site) {
  // With every span as early as it may be, all the time that one could regain comes after it.
  start_soonest(edit spans, edge)
  regain(edit spans, wall, site)
  push_apart(edit spans)
  slide_toward_plans(edit spans, wall)
}

// Where the span should start. A pin keeps its start, whatever its plan says.
fn goal(span: Span) -> Time {
  if span.plan is some(plan) and not span.is_pinned { plan.start } else { span.start }
}

// Starts each span at its floor, or as soon after as the one before it allows.
fn start_soonest(edit spans: [Span], edge: Time) {
  var frontier = edge
  for edit span in spans {
    span.start = max(min(goal(span), span.start), frontier)
    frontier = span.gap_end()
  }
}

fn push_apart(edit spans: [Span]) {
  for i in 1..spans.size { spans[i].start = max(spans[i].start, spans[i - 1].gap_end()) }
}

// Slides each span that's early toward its goal, as far as it can without pushing the next.
fn slide_toward_plans(edit spans: [Span], wall: Time) {
  var next = wall
  for edit span in reverse spans {
    span.start = max(span.start, min(goal(span), next - span.length - span.gap_after))
    next = span.start
  }
}
