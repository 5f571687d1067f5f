// One position in an agenda, and the room that can be made around it.

part proofs/slot

import ./cuts { cut_from_second, exhausts, gives_before, is_cut_of, is_fair_split, reaches }
import ./direction { Direction }
import ./mirror { is_mirror_of, mirror, mirror_image, mirrored }
import ./push_rules
import ./row { in_order, time_taken }
import ./span { Span, Time, end_of_time }
import ./stretch { Stretch }

// The span at `index` may be anywhere, but the others are in order. A stretch is only ever pushed
// toward later times, so `earlier` holds its spans as they look in a mirror.
pub type Slot {
  pub readonly spans: [Span],
  index: Size,
  direction: Direction,
  earlier: Stretch,
  later: Stretch,
}
  claim others_in_order(@spans, @index)
  claim is_earlier_stretch(@earlier, @spans, @index, @direction.allows_earlier)
  claim is_later_stretch(@later, @spans, @index, @direction.allows_later)

pub fn Slot.new(spans: [Span], index: Size, direction: Direction) -> Slot {
  proved require others_in_order(spans, index)

  // However the neighbors are arranged within the rules, the slot's span stays inside its limits.
  claim every other: List<Span> {
    if push_rules.is_lawful_push(spans, other, index, direction) {
      result.has_room_for(other[index])
    }
  } by {
    later_spans_need_room(result, other, result.later.spans.size)
    earlier_spans_need_room(result, other, result.earlier.spans.size)
  }

  Slot {
    spans,
    index,
    direction,
    earlier: earlier_stretch(spans, index, direction.allows_earlier),
    later: later_stretch(spans, index, direction.allows_later),
  }
}

// A pin is the wall, since it can't start any later.
fn later_stretch(spans: [Span], index: Size, may_push: Bool) -> Stretch {
  proved require others_in_order(spans, index)
  claim is_later_stretch(result, spans, index, may_push)

  rest = spans[index + 1..]
  reach = if may_push { rest.find_where(span => span.is_pinned) else rest.size } else { 0 }
  Stretch.new(copy rest[..reach], rest.get(reach)?.start else end_of_time)
}

// Here a pin's start is the wall. The pin itself is in the stretch, since its end may be cut.
fn earlier_stretch(spans: [Span], index: Size, may_push: Bool) -> Stretch {
  proved require others_in_order(spans, index)
  claim is_earlier_stretch(result, spans, index, may_push)

  rest = spans[..index]
  proof all_in_order(rest)
  if not may_push {
    return Stretch.new([], mirror(rest.last()?.gap_end() else 0))
  }

  match rest.find_last_where(span => span.is_pinned) {
    some(pin) => Stretch.new(mirrored(rest[pin..]), mirror(rest[pin].start))
    none => Stretch.new(mirrored(rest), mirror(0))
  }
}

// The span as it is before the change.
pub fn Slot.span(self) -> Span { @spans[@index] }

// The earliest that the slot's span can start.
fn Slot.earliest(self) -> Time { mirror(@earlier.limit) }

// The latest that the gap after the slot's span can end.
fn Slot.latest(self) -> Time { @later.limit }

// As much of a move as fits.
pub fn Slot.largest_move(self, by: Int) -> Int {
  proved require in_order(@spans)

  span = @span()
  if span.is_pinned { return 0 }
  by.clamp(@earliest() - span.start, @latest() - span.gap_end())
}

// The most that the span can be delayed by: as far as it could move, and all that it can spare.
pub fn Slot.largest_delay(self) -> Time {
  proved require in_order(@spans)

  span = @span()
  if span.is_pinned { return 0 }
  @latest() - span.gap_end() + span.spare()
}

// The span at its old start, less the part of a delay that it makes up itself. Once the free time
// is gone, it's cut along with the spans after it, as the first in their line.
pub fn Slot.cut_for_delay(self, by: Time) -> Span {
  proved require in_order(@spans) and by <= @largest_delay()
  claim is_cut_of(result, @span()) and result.gap_end() + by <= @latest()
  claim @span().length - result.length <= by
  claim @delay_cuts_by_priority(result.length, result.gap_end() + by)

  span = @span()
  free_after = @later.free_limit - span.gap_end()
  if by <= free_after { return span }
  cut = by - free_after
  made_up = cut - cut_from_second([span], @later.spans, cut)
  Span { ..span, length: span.length - made_up }
}

fn Slot.may_grow_earlier(self) -> Bool { @direction.allows_earlier and not @span().is_pinned }

// The most that the span can be lengthened by.
pub fn Slot.largest_growth(self) -> Time {
  proved require in_order(@spans)

  span = @span()
  at_start = if @may_grow_earlier() { span.start - @earliest() } else { 0 }
  at_end = if @direction.allows_later { @latest() - span.gap_end() } else { 0 }
  at_start + at_end
}

// The span once it has been lengthened.
pub fn Slot.grown(self, by: Time) -> Span {
  proved require in_order(@spans) and by <= @largest_growth()
  claim if @direction is :both and not @span().is_pinned {
    @lengthening_uses_free_time(result) and @lengthening_cuts_by_priority(result)
  }

  span = @span()
  Span { ..span, start: span.start - @growth_at_start(by), length: span.length + by }
}

// A span that may grow at both ends takes the free time after it, then the free time before it, and
// only then what its neighbors on both sides can spare.
fn Slot.growth_at_start(self, by: Time) -> Time {
  proved require in_order(@spans) and by <= @largest_growth()
  claim result <= by and @earliest() <= @span().start - result
  claim @span().gap_end() + by - result <= @latest()

  if not @may_grow_earlier() { return 0 }
  if not @direction.allows_later { return by }

  free_after = @later.free_limit - @span().gap_end()
  free_before = @earlier.free_limit - mirror(@span().start)
  if by <= free_after + free_before { return max(by - free_after, 0) }
  free_before + cut_from_second(@later.spans, @earlier.spans, by - free_after - free_before)
}

// The span at its own start and as long as fits, or none if it would have to go below its minimum
// there, or be cut to nothing.
pub fn Slot.largest_insert(self) -> Span? {
  span = @span()
  room = @latest() - span.start
  shortest = if span.length == 0 { 0 } else { max(span.min_length else 0, 1) }
  if span.start < @earliest() or room < shortest + span.gap_after { return none }
  Span { ..span, length: min(span.length, room - span.gap_after) }
}

// Returns the agenda with `span` in this slot, and its neighbors pushed out of the way.
pub fn Slot.filled_with(self, span: Span) -> List<Span> {
  proved require @has_room_for(span)
  claim push_rules.is_lawful_push(@spans, result, @index, @direction) and result[@index] == span
  claim push_rules.uses_free_time_first(@spans, result, @index)
  claim push_rules.follows_priority(@spans, result, @index)
  claim push_rules.nearest_gives_first(@spans, result, @index)
  claim push_rules.stops_when_absorbed(@spans, result, @index)
  claim every i in @index + 1..result.size { result[i].gap_end() >= @spans[i].gap_end() }
  claim if @direction is :both and @lengthening_uses_free_time(span) {
    push_rules.uses_later_time_first(@spans, result, @index)
      and push_rules.uses_both_sides_first(@spans, result, @index)
  }

  claim if @direction is :both and @lengthening_cuts_by_priority(span) {
    push_rules.follows_priority_across(@spans, result, @index)
  }

  claim if @delay_cuts_by_priority(span.length, span.gap_end()) {
    push_rules.delayed_gives_in_turn(@spans, result, @index, @direction)
  }

  var spans = copy @spans
  spans[@index] = span
  @push_earlier(edit spans)
  @push_later(edit spans)
  proof later_ones_are_untouched(self, spans)
  proof earlier_ones_are_untouched(self, spans)
  proof sides_take_turns(self, spans)
  proof delayed_takes_its_turn(self, spans)
  spans
}

fn Slot.push_later(self, edit spans: [Span]) {
  proved require spans.size == @spans.size and spans[@index].gap_end() <= @latest()
  proved require every i in @index + 1..spans.size { spans[i] == @spans[i] }
  claim every i in 0..=@index { spans[i] == (old spans)[i] }
  claim @gave_way_later(spans) and @used_free_time_later(spans) and @cut_by_priority_later(spans)

  pushed = @later.pushed_to(spans[@index].gap_end())
  for at, span in pushed { spans[@index + 1 + at] = span }
  prove every i in @index + 1..@index + 1 + pushed.size {
    spans[i] == pushed[i - @index - 1] and @spans[i] == @later.spans[i - @index - 1]
  }

  prove every i in @index + 1 + pushed.size..spans.size { spans[i] == @spans[i] }
}

fn Slot.push_earlier(self, edit spans: [Span]) {
  proved require spans.size == @spans.size and spans[@index].start >= @earliest()
  proved require every i in 0..@index { spans[i] == @spans[i] }
  claim every i in @index..spans.size { spans[i] == (old spans)[i] }
  claim @gave_way_earlier(spans)
    and @used_free_time_earlier(spans)
    and @cut_by_priority_earlier(spans)

  pushed = @earlier.pushed_to(mirror(spans[@index].start))
  for at, image in pushed { spans[@index - 1 - at] = mirror_image(image) }
  prove every i in @index - pushed.size..@index {
    is_mirror_of(spans[i], pushed[@index - 1 - i])
      and is_mirror_of(@earlier.spans[@index - 1 - i], @spans[i])
  }

  prove every i in 0..@index - pushed.size { spans[i] == @spans[i] }
}

pub spec fn Slot.has_room_for(self, span: Span) -> Bool {
  span.has_limits_of(@span())
    and (not span.is_pinned or span.start == @span().start)
    and @earliest() <= span.start
    and span.gap_end() <= @latest()
}

// The lengthened span takes all of the free time after it before it starts any earlier, and all of
// the free time on both sides before it takes more than that on either.
pub spec fn Slot.lengthening_uses_free_time(self, span: Span) -> Bool {
  over_before = end_of_time - span.start - @earlier.free_limit
  over_after = span.gap_end() - @later.free_limit
  (span.start >= @span().start or over_after >= 0)
    and ((over_before <= 0 and over_after <= 0) or (over_before >= 0 and over_after >= 0))
}

// What the lengthened span takes beyond the free time is split between the two sides by priority.
pub spec fn Slot.lengthening_cuts_by_priority(self, span: Span) -> Bool {
  from_later = @later.cut_for(span.gap_end())
  from_earlier = @earlier.cut_for(end_of_time - span.start)
  (from_later == 0 and from_earlier == 0)
    or is_fair_split(@later.spans, from_later, @earlier.spans, from_earlier)
}

// With this length, and its gap ending at `edge`, the delayed span has given only after the free
// time and the less important spans after it, and before the rest of them.
pub spec fn Slot.delay_cuts_by_priority(self, length: Int, edge: Int) -> Bool {
  span = @span()
  has_given = length < span.length
  has_more = length != span.length - span.spare()
  cut = @later.cut_for(edge)
  (if has_given { edge >= @later.free_limit }) and every other in @later.spans {
    if other.priority < span.priority {
      not has_given or exhausts(@later.spans, cut, other.priority)
    } else {
      not has_more or not reaches(@later.spans, cut, other.priority)
    }
  }
}

pub spec fn others_in_order(spans: [Span], index: Int) -> Bool {
  0 <= index < spans.size and every i in 1..spans.size {
    i == index or i == index + 1 or spans[i - 1].gap_end() <= spans[i].start
  }
}
