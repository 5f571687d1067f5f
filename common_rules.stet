// The promises that hold for every kind of change, and the terms that push_rules.stet and
// give_back_rules.stet share. None of this is compiled, and it calls none of the code that it
// judges.

import ./ripple { Change, Effect, Span }

pub spec fn ends_at(span: Span) -> Int { span.start + span.length + span.gap_after }

pub spec fn is_on_plan(span: Span) -> Bool {
  span.plan is some(plan) and plan.start == span.start and plan.length == span.length
}

pub spec fn has_no_overlap(spans: [Span]) -> Bool {
  every i in 1..spans.size { ends_at(spans[i - 1]) <= spans[i].start }
}

// The span at `index` starts too early for the one before it, and no earlier span does.
pub spec fn is_first_to_overlap(spans: [Span], index: Int) -> Bool {
  0 < index < spans.size
    and spans[index].start < ends_at(spans[index - 1])
    and has_no_overlap(spans[..index])
}

pub spec fn index_of(change: Change) -> Int {
  match change {
    :insert(index, _) | :move(index, _) | :lengthen(index, _) | :delay(index, _) => index
    :shorten(index, _) | :cancel(index) => index
  }
}

pub spec fn is_push(change: Change) -> Bool {
  change is :insert(_, _) | :move(_, _) | :lengthen(_, _) | :delay(_, _)
}

pub spec fn is_valid_request(spans: [Span], change: Change) -> Bool {
  last = if change is :insert(_, _) { spans.size } else { spans.size - 1 }
  has_no_overlap(spans) and 0 <= index_of(change) <= last
}

// The agenda with any inserted span in its place and any cancelled one gone, so that it lines up
// with the agenda after the change.
pub spec fn lined_up(spans: [Span], change: Change) -> [Span] {
  if change is :insert(index, span) and 0 <= index <= spans.size {
    spans[..index] + [span] + spans[index..]
  } else if change is :cancel(index) and 0 <= index < spans.size {
    spans[..index] + spans[index + 1..]
  } else {
    spans
  }
}

// `part` is the same change as `whole`, or a smaller one that goes the same way.
pub spec fn is_part_of(part: Change, whole: Change) -> Bool {
  index_of(part) == index_of(whole) and match whole {
    :insert(_, span) => part is :insert(_, less)
      and less.has_settings_of(span)
      and less.start == span.start
      and less.length <= span.length
    :move(_, by) => part is :move(_, less) and min(by, 0) <= less <= max(by, 0)
    :lengthen(_, by) => part is :lengthen(_, less) and less <= by
    :delay(_, by) => part is :delay(_, less) and less <= by
    :shorten(_, by) => part is :shorten(_, less) and less <= by
    :cancel(_) => part is :cancel(_)
  }
}

// The change adds a span that lasts no time.
pub spec fn is_empty_insert(change: Change) -> Bool {
  change is :insert(_, span) and span.length == 0
}

// An offer is a smaller change, but never a span that lasts no time. Only an insert can have none.
pub spec fn is_smaller_offer(offer: Change?, change: Change) -> Bool {
  smaller = offer else return change is :insert(_, _)
  is_part_of(smaller, change) and smaller != change and not is_empty_insert(smaller)
}

// Each effect says what happened to its span.
pub spec fn tells(effects: [Effect], before: [Span], after: [Span], change: Change) -> Bool {
  effects.size == after.size == before.size and every i, effect in effects {
    is_new = change is :insert(index, _) and i == index
    match effect {
      :inserted => is_new
      :untouched => not is_new and after[i] == before[i]
      :adjusted(moved_by, resized_by) => not is_new
        and after[i] != before[i]
        and after[i].start == before[i].start + moved_by
        and after[i].length == before[i].length + resized_by
    }
  }
}
