// How the model gives time back, one tick at a time.

import ripple { Plan, Span }
import ./state { Model }

pub type Fate = shortened | cancelled

// The spans that take part in giving back: the earlier side's and then the later side's, each from
// the furthest to the nearest.
fn taking_part(model: Model, fate: Fate) -> List<Int> {
  var earlier = List<Int>(), later = List<Int>()
  first_later = if fate is :shortened { model.index + 1 } else { model.index }
  for at in reverse 0..first_later {
    if model.sides.has(:earlier) { earlier.push(at) }
    if model.spans[at].is_pinned { break }
  }

  for at in first_later..model.spans.size {
    if model.spans[at].is_pinned { break }
    if model.sides.has(:later) { later.push(at) }
  }

  earlier.reversed() + later.reversed()
}

// The agenda with these lengths, and each span that may slide as early as it's allowed to be. It's
// none if they don't fit.
fn packed(model: Model, lengths: [Int], sliding: [Bool]) -> List<Span>? {
  var spans = List<Span>(), time = 0
  for at, span in model.spans {
    floor = min(span.plan?.start else span.start, span.start)
    start = if sliding[at] { max(floor, time) } else { span.start }
    if start < time { return none }
    time = try (try start.checked_add(lengths[at])).checked_add(span.gap_after)
    spans.push(Span { ..span, start, length: lengths[at] })
  }

  spans
}

pub fn give_back(edit model: Model, fate: Fate) {
  members = taking_part(model, fate)
  plans = model.spans.map(span => span.plan else Plan { start: span.start, length: span.length })
  sliding =
    List.filled_by(model.spans.size, at => members.has(at) and not model.spans[at].is_pinned)
  var lengths = model.spans.map(span => Int(span.length))
  var waiting = members.filter(at => fate is :cancelled or at != model.index)
  while waiting.map(at => model.spans[at].priority).max() is some(highest) {
    at = waiting.remove(
      waiting.find_where(at => model.spans[at].priority == highest) else panic("none")
    )
    while lengths[at] < plans[at].length {
      lengths[at] += 1
      if packed(model, lengths, sliding) is none {
        lengths[at] -= 1
        break
      }
    }
  }

  model.spans = packed(model, lengths, sliding) else panic("the lengths should fit")
  for at in reverse 0..model.spans.size {
    while sliding[at]
        and model.spans[at].start < plans[at].start
        and model.free_beside(at, :later) > 0 {
      model.spans[at].start += 1
    }
  }
}
