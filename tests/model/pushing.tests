// How the model pushes neighbors aside, one tick at a time.

import ./state { Model, Side }

// The neighbors that a push could involve, nearest first.
fn reachable(model: Model, side: Side) -> List<Int> {
  var found = List<Int>(), at = model.index + side.step
  while model.sides.has(side) and 0 <= at < model.spans.size {
    is_pinned = model.spans[at].is_pinned
    if side is :earlier or not is_pinned { found.push(at) }
    if is_pinned { break }
    at += side.step
  }

  found
}

// Moves the spans between the changed one and `stop` a tick outward.
fn slide(edit model: Model, stop: Int, side: Side) {
  for at in min(model.index, stop) + 1..max(model.index, stop) {
    model.spans[at].start += side.step
  }
}

fn can_give(model: Model, at: Int) -> Bool {
  model.spans[at].min_length is some(least) and least < model.spans[at].length
}

// Finds one tick on any of the given sides of the changed span, and says which. Only a delayed span
// can give that tick itself.
pub fn find_tick(edit model: Model, sides: [Side], is_delayed: Bool = false) -> Side? {
  for side in sides {
    if model.free_beside(model.index, side) > 0 { return side }
    for at in reachable(model, side) {
      if not model.spans[at].is_pinned and model.free_beside(at, side) > 0 {
        slide(edit model, at + side.step, side)
        return side
      }
    }
  }

  var donors = List<(Side, Int)>()
  if is_delayed and can_give(model, model.index) { donors.push((:later, model.index)) }
  for side in sides {
    for at in reachable(model, side) {
      if can_give(model, at) { donors.push((side, at)) }
    }
  }

  (side, at) = try donors.min_by(donor => model.spans[donor.1].priority)
  model.spans[at].length -= 1
  if side is :later and at != model.index { model.spans[at].start += 1 }
  slide(edit model, at, side)
  side
}

// Pushes until the changed span overlaps nothing, and says whether it could.
pub fn clear(edit model: Model) -> Bool {
  for side in Side.all {
    while model.free_beside(model.index, side) < 0 {
      if find_tick(edit model, [side]) is none { return false }
    }
  }

  true
}
