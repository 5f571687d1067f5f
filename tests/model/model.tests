// A slow model that makes each change one tick at a time. It's written from the spec's words, and
// shares no code with the package.

import ripple { Change, Direction, Effect, Outcome, Revision, Span }
import ./giving_back { give_back }
import ./pushing { clear, find_tick }
import ./state { Model, Side }

// Makes as much of the change as it can, and returns what it made.
fn make(edit model: Model, change: Change) -> Change? {
  is_pinned = model.spans[model.index].is_pinned
  var done = 0
  match change {
    :move(index, by) => {
      side: Side = if by < 0 { :earlier } else { :later }
      while done != by and not is_pinned and find_tick(edit model, [side]) is not none {
        model.spans[index].start += side.step
        if edit model.spans[index].plan is some(plan) { plan.start = model.spans[index].start }
        done += side.step
      }

      :move(index, done)
    }
    :delay(index, by) => {
      while done < by
          and not is_pinned
          and find_tick(edit model, [Side.later], is_delayed: true) is not none {
        model.spans[index].start += 1
        if edit model.spans[index].plan is some(plan) { plan.start = model.spans[index].start }
        done += 1
      }

      :delay(index, done)
    }
    :lengthen(index, by) => {
      sides = model.sides.filter(side => side is :later or not is_pinned)
      while done < by and find_tick(edit model, sides) is some(side) {
        if side is :earlier { model.spans[index].start -= 1 }
        model.spans[index].length += 1
        done += 1
      }

      :lengthen(index, done)
    }
    :insert(index, span) => {
      model.spans[index].length = span.min_length else 0
      if not clear(edit model) { return none }
      while model.spans[index].length < span.length
          and find_tick(edit model, [Side.later]) is not none {
        model.spans[index].length += 1
      }

      if model.spans[index] != span and model.spans[index].length == 0 { return none }
      :insert(index, model.spans[index])
    }
    :shorten(index, by) => {
      while done < by and model.spans[index].length > (model.spans[index].min_length else 0) {
        edit span = model.spans[index]
        span.length -= 1
        if edit span.plan is some(plan) { plan.length = min(plan.length, span.length) }
        done += 1
      }

      give_back(edit model, :shortened)
      :shorten(index, done)
    }
    :cancel(index) => {
      _ = model.spans.remove(index)
      give_back(edit model, :cancelled)
      change
    }
  }
}

pub fn modeled(spans: [Span], index: Int, change: Change, direction: Direction) -> Outcome {
  var before = copy spans
  if change is :insert(_, span) { before.insert(index, span) }
  sides: List<Side> = match direction {
    :later => [:later]
    :earlier => [:earlier]
    :both => [:later, :earlier]
  }

  var model = Model { spans: before, index, sides }
  made = make(edit model, change)
  if made != change { return :no_room(made) }
  if change is :cancel(_) { _ = before.remove(index) }

  var effects = List<Effect>()
  for at, span in model.spans {
    moved_by = span.start - before[at].start
    resized_by = span.length - before[at].length
    effects.push(
      if at == index and change is :insert(_, _) {
        :inserted
      } else if moved_by == 0 and resized_by == 0 {
        :untouched
      } else {
        :adjusted(moved_by, resized_by)
      }
    )
  }

  :fits(Revision { spans: model.spans, effects })
}
