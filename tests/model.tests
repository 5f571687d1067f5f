// Compares the package with a slow model that makes each change one tick at a time. The model is
// written from the spec's words, and shares no code with the package.

import random
import ripple { Change, Direction, Effect, Outcome, Plan, Revision, Span, apply, with_plans }

table Side | step: Int {
  later    | 1
  earlier  | -1
}

data Model { spans: List<Span>, index: Int, sides: List<Side> }

// The free time on one side of a span, which is negative if it overlaps its neighbor.
fn Model.free_beside(self, at: Int, side: Side) -> Int {
  first = if side is :later { at } else { at - 1 }
  from = @spans.get(first).map(span => span.start + span.length + span.gap_after) else 0
  (@spans.get(first + 1)?.start else Int.max_value()) - from
}

// The neighbors that a push could involve, nearest first.
fn Model.reachable(self, side: Side) -> List<Int> {
  var found = List<Int>(), at = @index + side.step
  while @sides.has(side) and 0 <= at < @spans.size {
    is_pinned = @spans[at].is_pinned
    if side is :earlier or not is_pinned { found.push(at) }
    if is_pinned { break }
    at += side.step
  }

  found
}

// Moves the spans between the changed one and `stop` a tick outward.
fn Model.slide(edit self, stop: Int, side: Side) {
  for at in min(@index, stop) + 1..max(@index, stop) { @spans[at].start += side.step }
}

fn Model.can_give(self, at: Int) -> Bool {
  @spans[at].min_length is some(least) and least < @spans[at].length
}

// Finds one tick on any of the given sides of the changed span, and says which. Only a delayed span
// can give that tick itself.
fn Model.find_tick(edit self, sides: [Side], is_delayed: Bool = false) -> Side? {
  for side in sides {
    if @free_beside(@index, side) > 0 { return side }
    for at in @reachable(side) {
      if not @spans[at].is_pinned and @free_beside(at, side) > 0 {
        @slide(at + side.step, side)
        return side
      }
    }
  }

  var donors = List<(Side, Int)>()
  if is_delayed and @can_give(@index) { donors.push((:later, @index)) }
  for side in sides {
    for at in @reachable(side) {
      if @can_give(at) { donors.push((side, at)) }
    }
  }

  (side, at) = try donors.min_by(donor => @spans[donor.1].priority)
  @spans[at].length -= 1
  if side is :later and at != @index { @spans[at].start += 1 }
  @slide(at, side)
  side
}

// Pushes until the changed span overlaps nothing, and says whether it could.
fn Model.clear(edit self) -> Bool {
  for side in Side.all {
    while @free_beside(@index, side) < 0 {
      if @find_tick([side]) is none { return false }
    }
  }

  true
}

type Fate = shortened | cancelled

// The spans that take part in giving back: the earlier side's and then the later side's, each from
// the furthest to the nearest.
fn Model.taking_part(self, fate: Fate) -> List<Int> {
  var earlier = List<Int>(), later = List<Int>()
  first_later = if fate is :shortened { @index + 1 } else { @index }
  for at in reverse 0..first_later {
    if @sides.has(:earlier) { earlier.push(at) }
    if @spans[at].is_pinned { break }
  }

  for at in first_later..@spans.size {
    if @spans[at].is_pinned { break }
    if @sides.has(:later) { later.push(at) }
  }

  earlier.reversed() + later.reversed()
}

// The agenda with these lengths, and each span that may slide as early as it's allowed to be. It's
// none if they don't fit.
fn Model.packed(self, lengths: [Int], sliding: [Bool]) -> List<Span>? {
  var spans = List<Span>(), time = 0
  for at, span in @spans {
    floor = min(span.plan?.start else span.start, span.start)
    start = if sliding[at] { max(floor, time) } else { span.start }
    if start < time { return none }
    time = try (try start.checked_add(lengths[at])).checked_add(span.gap_after)
    spans.push(Span { ..span, start, length: lengths[at] })
  }

  spans
}

fn Model.give_back(edit self, fate: Fate) {
  members = @taking_part(fate)
  plans = @spans.map(span => span.plan else Plan { start: span.start, length: span.length })
  sliding = List.filled_by(@spans.size, at => members.has(at) and not @spans[at].is_pinned)
  var lengths = @spans.map(span => Int(span.length))
  var waiting = members.filter(at => fate is :cancelled or at != @index)
  while waiting.map(at => @spans[at].priority).max() is some(highest) {
    at = waiting.remove(waiting.find_where(at => @spans[at].priority == highest) else panic("none"))
    while lengths[at] < plans[at].length {
      lengths[at] += 1
      if @packed(lengths, sliding) is none {
        lengths[at] -= 1
        break
      }
    }
  }

  @spans = @packed(lengths, sliding) else panic("the lengths should fit")
  for at in reverse 0..@spans.size {
    while sliding[at] and @spans[at].start < plans[at].start and @free_beside(at, :later) > 0 {
      @spans[at].start += 1
    }
  }
}

// Makes as much of the change as it can, and returns what it made.
fn Model.make(edit self, change: Change) -> Change? {
  is_pinned = @spans[@index].is_pinned
  var done = 0
  match change {
    :move(index, by) => {
      side: Side = if by < 0 { :earlier } else { :later }
      while done != by and not is_pinned and @find_tick([side]) is not none {
        @spans[index].start += side.step
        if edit @spans[index].plan is some(plan) { plan.start = @spans[index].start }
        done += side.step
      }

      :move(index, done)
    }
    :delay(index, by) => {
      while done < by and not is_pinned and @find_tick([Side.later], is_delayed: true) is not none {
        @spans[index].start += 1
        if edit @spans[index].plan is some(plan) { plan.start = @spans[index].start }
        done += 1
      }

      :delay(index, done)
    }
    :lengthen(index, by) => {
      sides = @sides.filter(side => side is :later or not is_pinned)
      while done < by and @find_tick(sides) is some(side) {
        if side is :earlier { @spans[index].start -= 1 }
        @spans[index].length += 1
        done += 1
      }

      :lengthen(index, done)
    }
    :insert(index, span) => {
      @spans[index].length = span.min_length else 0
      if not @clear() { return none }
      while @spans[index].length < span.length and @find_tick([Side.later]) is not none {
        @spans[index].length += 1
      }

      if @spans[index] != span and @spans[index].length == 0 { return none }
      :insert(index, @spans[index])
    }
    :shorten(index, by) => {
      while done < by and @spans[index].length > (@spans[index].min_length else 0) {
        edit span = @spans[index]
        span.length -= 1
        if edit span.plan is some(plan) { plan.length = min(plan.length, span.length) }
        done += 1
      }

      @give_back(:shortened)
      :shorten(index, done)
    }
    :cancel(index) => {
      _ = @spans.remove(index)
      @give_back(:cancelled)
      change
    }
  }
}

fn modeled(spans: [Span], index: Int, change: Change, direction: Direction) -> Outcome {
  var before = copy spans
  if change is :insert(_, span) { before.insert(index, span) }
  sides: List<Side> = match direction {
    :later => [:later]
    :earlier => [:earlier]
    :both => [:later, :earlier]
  }

  var model = Model { spans: before, index, sides }
  made = model.make(change)
  if made != change { return :no_room(made) }
  if change is :cancel(_) { _ = before.remove(index) }

  var effects = List<Effect>()
  for at, span in model.spans {
    moved_by = span.start - before[at].start
    resized_by = span.length - before[at].length
    effects.push(
      if at == index and change is :insert(_, _) {
        :inserted
      } else if moved_by == 0 and resized_by == 0 {
        :untouched
      } else {
        :adjusted(moved_by, resized_by)
      }
    )
  }

  :fits(Revision { spans: model.spans, effects })
}

// Small numbers make ties, exact fits and spans of no length common.
type Few = Int where 0 <= it <= 3
type Amount = Int where 0 <= it <= 14

// How far a plan is from its span: up to 7 either way, in both its start and its length.
data Drift { start: Amount, length: Amount }

data Shape { free: Few, core: Few, spare: Few?, gap: Few, pin: Few, priority: Few, drift: Drift? }

fn Shape.at(self, start: Int) -> Span {
  length = @core + (@spare else 0)
  Span {
    start,
    length,
    min_length: if @spare is none { none } else { @core },
    gap_after: @gap,
    is_pinned: @pin == 3,
    priority: @priority,
    plan: @drift.map(drift => Plan {
      start: drifted(start, drift.start),
      length: drifted(length, drift.length),
    }),
  }
}

fn drifted(time: Int, drift: Amount) -> Int { max(time.saturating_add(drift - 7), 0) }

fn laid_out(shapes: [Shape]) -> List<Span> {
  var spans = List<Span>(), time = 0
  for shape in shapes {
    span = shape.at(time + shape.free)
    time = span.start + span.length + span.gap_after
    spans.push(span)
  }

  spans
}

fn expect_as_modeled(spans: [Span], index: Int, change: Change) {
  for direction in Direction.all {
    outcome = apply(spans, change, direction)
    expect outcome == modeled(spans, index, change, direction)
    if outcome is :no_room(some(largest)) { expect apply(spans, largest, direction) is :fits(_) }
  }
}

test "moves and overruns agree with the model" (shapes: List<Shape>, by: Amount) {
  spans = laid_out(shapes)
  for index in 0..spans.size {
    expect_as_modeled(spans, index, :move(index, by))
    expect_as_modeled(spans, index, :move(index, -by))
    expect_as_modeled(spans, index, :lengthen(index, by))
  }
}

test "delays agree with the model" (shapes: List<Shape>, by: Amount) {
  spans = laid_out(shapes)
  for index in 0..spans.size { expect_as_modeled(spans, index, :delay(index, by)) }
}

test "inserts agree with the model" (shapes: List<Shape>, added: Shape, offset: Amount) {
  spans = laid_out(shapes)
  for index in 0..=spans.size {
    near = spans.get(index)?.start else spans.last()?.start else 0
    expect_as_modeled(spans, index, :insert(index, added.at(max(near + offset - 7, 0))))
  }
}

test "shortenings and cancellations agree with the model" (shapes: List<Shape>, by: Few) {
  spans = laid_out(shapes)
  for index in 0..spans.size {
    expect_as_modeled(spans, index, :shorten(index, by))
    expect_as_modeled(spans, index, :cancel(index))
  }
}

test "a delay fits whenever a move does, and costs no neighbor more" (
  shapes: List<Shape>,
  by: Amount,
) {
  spans = laid_out(shapes)
  direction = each(Direction.all)
  for index in 0..spans.size {
    :fits(moved) = apply(spans, :move(index, by), direction) else continue
    :fits(delayed) = apply(spans, :delay(index, by), direction) else panic("the delay should fit")
    for at, span in delayed.spans {
      expect span.start <= moved.spans[at].start
      expect at == index or span.length >= moved.spans[at].length
    }
  }
}

// Makes a change, and then one that should undo it.
fn expect_undone(spans: [Span], change: Change, undo: Change) {
  for direction in Direction.all {
    :fits(changed) = apply(spans, change, direction) else continue
    expect apply(changed.spans, undo, direction) is :fits(undone) and undone.spans == spans
  }
}

test "an agenda that's on its plan comes back exactly" (
  shapes: List<Shape>,
  added: Shape,
  by: Amount,
) {
  spans = with_plans(laid_out(shapes))
  for index in 0..=spans.size {
    near = spans.get(index)?.start else spans.last()?.start else 0
    expect_undone(spans, :insert(index, added.at(max(near + by - 7, 0))), :cancel(index))
    if index < spans.size {
      expect_undone(spans, :lengthen(index, by), :shorten(index, by))
    }
  }
}

// The agenda ends near the largest Int, where any slip would overflow.
test "changes at the end of time agree with the model" (
  shapes: List<Shape>,
  by: Amount,
  free: Few,
  added: Shape,
) {
  var spans = laid_out(shapes)
  last = spans.last() else return
  shift = Int.max_value() - free - (last.start + last.length + last.gap_after)
  for edit span in spans {
    span.start += shift
    if edit span.plan is some(plan) { plan.start = plan.start.saturating_add(shift) }
  }

  for index in 0..spans.size {
    expect_as_modeled(spans, index, :move(index, by))
    expect_as_modeled(spans, index, :move(index, -by))
    expect_as_modeled(spans, index, :lengthen(index, by))
    expect_as_modeled(spans, index, :delay(index, by))
    expect_as_modeled(spans, index, :shorten(index, by))
    expect_as_modeled(spans, index, :cancel(index))
  }

  span = added.at(Int.max_value() - by - added.at(0).gap_end())
  for index in 0..=spans.size { expect_as_modeled(spans, index, :insert(index, span)) }
}

// Generated agendas are short and full of pins. Here one push reaches hundreds of spans, whose
// priorities tie often and lie far apart, so the sort has real work to do.
test "a long push agrees with the model" {
  var rng = random.new(each(1..4)), spans = List<Span>()
  priorities = [Int.min_value(), -70_000, -1, 0, 1, 300, Int.max_value()]
  for i in 0..300 {
    priority = priorities[rng.below(priorities.size)]
    spans.push(Span { start: i * 3, length: 3, min_length: 1 + rng.below(3), priority })
  }

  spans.push(Span { start: 900, length: 0, is_pinned: true })
  index = rng.between(100, 200)
  by = each(20, 70, 200)
  expect_as_modeled(spans, index, each(:lengthen(index, by), :delay(index, by)))
}

// Here the floors trap free time all along the row, and there's too little for every span.
test "a long giving back agrees with the model" {
  var rng = random.new(each(1..4)), spans = List<Span>()
  priorities = [Int.min_value(), -70_000, -1, 0, 1, 300, Int.max_value()]
  for i in 0..200 {
    priority = priorities[rng.below(priorities.size)]
    plan = Plan { start: max(i * 4 + 5 - rng.below(40), 0), length: rng.below(10) }
    spans.push(Span { start: i * 4, length: 1 + rng.below(4), priority, plan })
  }

  spans.push(Span { start: 800, length: 0, is_pinned: true })
  index = rng.between(70, 130)
  expect_as_modeled(spans, index, each(:shorten(index, by: 1), :cancel(index)))
}
