// The spans that a push can reach, and how they give way to it.

import ./cuts { cut_as_far_as, cut_by_priority, cut_lengths, is_cut_of }
import ./row { fits_before, frontier_at, lies_before, time_taken }
import ./span { Span, Time }

// Spans in the order that a push meets them, and the wall that they can't be pushed past.
pub type Stretch {
  pub readonly spans: List<Span>,
  pub readonly wall: Time,
  // How far a push can reach by using up the free time.
  pub readonly free_limit: Time,
  // How far it can reach by cutting the spans as well.
  pub readonly limit: Time,
}
  claim lies_before(@spans, @wall)
  claim @free_limit == @wall - time_taken(@spans)
  claim @limit == @free_limit + @spans.sum(span => span.spare())
  claim (@spans.first()?.start else @wall) <= @free_limit <= @limit <= @wall

pub fn Stretch.new(take spans: List<Span>, wall: Time) -> Stretch {
  proved require lies_before(spans, wall)

  proof fits_before(spans, wall)
  var free_limit = wall, spare = 0
  for span in reverse spans {
    free_limit -= span.length + span.gap_after
    spare += span.spare()
  }

  Stretch { spans, wall, free_limit, limit: free_limit + spare }
}

// Returns the spans as they have to be for the first to start no earlier than `edge`.
pub fn Stretch.pushed_to(self, edge: Time) -> List<Span> {
  proved require edge <= @limit
  claim gave_way(@spans, result, edge, @wall) and cut_by_priority(@spans, result)
  claim cut_as_far_as(@spans, result, @cut_for(edge))
  claim if edge <= @free_limit {
    every i, span in result { span.length == @spans[i].length }
  }

  claim if edge >= @free_limit { is_packed(result, edge, @wall) }

  var spans = copy @spans, frontier = edge
  cut_lengths(edit spans, max(edge - @free_limit, 0))
  spec cut = spans
  spec is_full = edge >= @free_limit
  proof fits_before(@spans, @wall)
  proof cuts_take_less(@spans, cut)
  for at, edit span in spans {
    invariant frontier == frontier_at(spans, at, edge)
    invariant every i in at..spans.size { spans[i] == cut[i] }
    invariant every i in 0..at { spans[i] == Span { ..cut[i], start: spans[i].start } }
    invariant every i in 0..at {
      spans[i].start == max(cut[i].start, frontier_at(spans, i, edge))
    }

    invariant every i in 0..at { @spans[i].gap_end() <= spans[i].gap_end() <= @wall }
    invariant frontier + time_taken(cut[at..]) <= @wall
    invariant if is_full { frontier + time_taken(cut[at..]) == @wall }
    invariant if is_full {
      every i in 0..at { spans[i].start == frontier_at(spans, i, edge) }
    }

    prove time_taken(cut[at..]) == cut[at].length + cut[at].gap_after + time_taken(cut[at + 1..])
    prove time_taken(@spans[at..])
      == @spans[at].length + @spans[at].gap_after + time_taken(@spans[at + 1..])
    prove 0 <= time_taken(cut[at + 1..]) <= time_taken(@spans[at + 1..])
    span.start = max(span.start, frontier)
    frontier = span.gap_end()
  }

  spans
}

// How much a push to `edge` has to take off the spans' lengths.
pub spec fn Stretch.cut_for(self, edge: Int) -> Int { max(edge - @free_limit, 0) }

// Each span moved only as far as it had to, kept its minimum, and stayed short of the wall.
pub spec fn gave_way(before: [Span], after: [Span], edge: Int, wall: Int) -> Bool {
  after.size == before.size and every i, span in after {
    span.has_settings_of(before[i])
      and before[i].length - before[i].spare() <= span.length <= before[i].length
      and span.start == max(before[i].start, frontier_at(after, i, edge))
      and before[i].gap_end() <= span.gap_end() <= wall
  }
}

// No free time is left between the edge and the wall.
pub spec fn is_packed(spans: [Span], edge: Int, wall: Int) -> Bool {
  frontier_at(spans, spans.size, edge) == wall
    and every i, span in spans { span.start == frontier_at(spans, i, edge) }
}

proof fn cuts_take_less(before: [Span], after: [Span]) {
  require after.size == before.size, every i, span in after { is_cut_of(span, before[i]) }
  claim every i in 0..=after.size { time_taken(after[i..]) <= time_taken(before[i..]) }
  claim time_taken(before) - time_taken(after)
    == before.sum(span => span.length) - after.sum(span => span.length)
}
