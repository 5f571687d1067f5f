// The definitions and lemmas behind slot.stet's claims.

part of slot

// The stretch holds the spans after `index`, up to the first that can't be pushed.
spec fn is_later_stretch(stretch: Stretch, spans: [Span], index: Int, may_push: Bool) -> Bool {
  stop = index + 1 + stretch.spans.size
  0 <= index
    and stop <= spans.size
    and (every i, span in stretch.spans { span == spans[index + 1 + i] and not span.is_pinned })
    and stretch.wall == (spans.get(stop)?.start else end_of_time)
    and if may_push { stop == spans.size or spans[stop].is_pinned } else { stop == index + 1 }
}

// The stretch mirrors the spans before `index`, back to the nearest pin or to time 0.
spec fn is_earlier_stretch(stretch: Stretch, spans: [Span], index: Int, may_push: Bool) -> Bool {
  first = index - stretch.spans.size
  unmirrored_wall = end_of_time - stretch.wall
  0 <= first
    and index < spans.size
    and (every i, image in stretch.spans { is_mirror_of(image, spans[index - 1 - i]) })
    and (every i in first + 1..index { not spans[i].is_pinned })
    and if not may_push {
      first == index and unmirrored_wall == (spans.get(index - 1)?.gap_end() else 0)
    } else if first < index and spans[first].is_pinned {
      unmirrored_wall == spans[first].start
    } else {
      first == 0 and unmirrored_wall == 0
    }
}

// Each span after the slot moved only as far as it had to, and only if it's in the stretch.
spec fn Slot.gave_way_later(self, after: [Span]) -> Bool {
  after.size == @spans.size and every i in @index + 1..after.size {
    is_version_of(after[i], @spans[i])
      and after[i].start == max(@spans[i].start, after[i - 1].gap_end())
      and after[i].gap_end() >= @spans[i].gap_end()
      and (i <= @index + @later.spans.size or after[i] == @spans[i])
  }
}

// The same, for each span before the slot.
spec fn Slot.gave_way_earlier(self, after: [Span]) -> Bool {
  after.size == @spans.size and every i in 0..@index {
    is_version_of(after[i], @spans[i])
      and after[i].gap_end() == min(@spans[i].gap_end(), after[i + 1].start)
      and after[i].start <= @spans[i].start
      and (i >= @index - @earlier.spans.size or after[i] == @spans[i])
  }
}

// The spans after the slot were cut only once their free time was gone.
spec fn Slot.used_free_time_later(self, after: [Span]) -> Bool {
  edge = after[@index].gap_end()
  stop = @index + 1 + @later.spans.size
  (if edge <= @later.free_limit {
    every i in @index + 1..stop { after[i].length == @spans[i].length }
  })
    and (if edge >= @later.free_limit {
      after[stop - 1].gap_end() == @later.wall
        and every i in @index + 1..stop { after[i].start == after[i - 1].gap_end() }
    })
}

// The same, for the spans before the slot.
spec fn Slot.used_free_time_earlier(self, after: [Span]) -> Bool {
  edge = end_of_time - after[@index].start
  first = @index - @earlier.spans.size
  (if edge <= @earlier.free_limit {
    every i in first..@index { after[i].length == @spans[i].length }
  })
    and (if edge >= @earlier.free_limit {
      after[first].start == end_of_time - @earlier.wall
        and every i in first..@index { after[i].gap_end() == after[i + 1].start }
    })
}

// The spans after the slot gave by priority, and the size of the cut there says which of them did.
spec fn Slot.cut_by_priority_later(self, after: [Span]) -> Bool {
  amount = @later.cut_for(after[@index].gap_end())
  stop = @index + 1 + @later.spans.size
  cut_by_priority_in(@spans, after, @index, @index + 1, stop)
    and every i in @index + 1..stop { gave_its_part(@spans[i], after[i], @later, amount) }
}

// The same, before the slot.
spec fn Slot.cut_by_priority_earlier(self, after: [Span]) -> Bool {
  amount = @earlier.cut_for(end_of_time - after[@index].start)
  first = @index - @earlier.spans.size
  cut_by_priority_in(@spans, after, @index, first, @index)
    and every i in first..@index { gave_its_part(@spans[i], after[i], @earlier, amount) }
}

spec fn gave_its_part(was: Span, now: Span, stretch: Stretch, amount: Int) -> Bool {
  (if now.length < was.length { reaches(stretch.spans, amount, was.priority) })
    and if exhausts(stretch.spans, amount, was.priority) { now.spare() == 0 }
}

// A span's place in line is its distance from the slot.
spec fn cut_by_priority_in(before: [Span], after: [Span], index: Int, from: Int, to: Int) -> Bool {
  every i in from..to {
    every j in from..to {
      if after[i].length < before[i].length
          and gives_before(after[j], (j - index).abs(), after[i], (i - index).abs()) {
        after[j].spare() == 0
      }
    }
  }
}

spec fn is_version_of(span: Span, original: Span) -> Bool {
  span.has_settings_of(original)
    and original.length - original.spare() <= span.length <= original.length
    and (not span.is_pinned or span.start == original.start)
}

proof fn all_in_order(spans: [Span]) {
  require in_order(spans)
  claim every j in 0..spans.size {
    every i in 0..j { spans[i].gap_end() <= spans[j].start }
  }
}

proof fn later_ones_are_untouched(slot: Slot, after: [Span]) {
  require slot.gave_way_later(after)
  claim every j in slot.index + 1..after.size {
    every i in slot.index + 1..=j {
      if after[i].start == slot.spans[i].start { after[j] == slot.spans[j] }
    }
  }
}

proof fn earlier_ones_are_untouched(slot: Slot, after: [Span]) {
  require slot.gave_way_earlier(after)
  claim every i in 0..slot.index {
    if after[i].gap_end() == slot.spans[i].gap_end() {
      every j in 0..=i { after[j] == slot.spans[j] }
    }
  }
}

// A fair split between the two stretches puts the neighbors on both sides in one line.
proof fn sides_take_turns(slot: Slot, after: [Span]) {
  require slot.gave_way_later(after), slot.gave_way_earlier(after)
  require slot.cut_by_priority_later(after), slot.cut_by_priority_earlier(after)
  require slot.used_free_time_later(after), slot.used_free_time_earlier(after)
  claim if slot.direction is :both and slot.lengthening_cuts_by_priority(after[slot.index]) {
    push_rules.follows_priority_across(slot.spans, after, slot.index)
  }

  if slot.direction is :both and slot.lengthening_cuts_by_priority(after[slot.index]) {
    first = slot.index - slot.earlier.spans.size
    stop = slot.index + 1 + slot.later.spans.size
    prove every i in first..slot.index {
      every j in slot.index + 1..stop { take_turns(slot.spans, after, i, j) }
    } by {
      pair_takes_turns(slot, after, i, j)
    }

    prove every j in 0..first { not push_rules.is_usable(slot.spans, j + 1, slot.index) }
    prove every j in stop..after.size { not push_rules.is_usable(slot.spans, j + 1, slot.index) }
  }
}

// Of a span before the slot and one after it, the one that gives second waited for the other.
spec fn take_turns(before: [Span], after: [Span], early: Int, late: Int) -> Bool {
  (first, second) = if before[early].priority < before[late].priority {
    (early, late)
  } else {
    (late, early)
  }

  after[first].spare() == 0 or after[second].length == before[second].length
}

proof fn pair_takes_turns(slot: Slot, after: [Span], early: Int, late: Int) {
  require slot.gave_way_later(after), slot.gave_way_earlier(after)
  require slot.cut_by_priority_later(after), slot.cut_by_priority_earlier(after)
  require slot.used_free_time_later(after), slot.used_free_time_earlier(after)
  require slot.lengthening_cuts_by_priority(after[slot.index])
  require slot.index - slot.earlier.spans.size <= early < slot.index
  require slot.index < late <= slot.index + slot.later.spans.size
  claim take_turns(slot.spans, after, early, late)
}

proof fn delayed_takes_its_turn(slot: Slot, after: [Span]) {
  require slot.gave_way_later(after),
    slot.cut_by_priority_later(after),
    slot.used_free_time_later(after)
  claim if slot.delay_cuts_by_priority(after[slot.index].length, after[slot.index].gap_end()) {
    push_rules.delayed_gives_in_turn(slot.spans, after, slot.index, slot.direction)
  }

  stop = slot.index + 1 + slot.later.spans.size
  prove every i in slot.index + 1..stop { slot.spans[i] == slot.later.spans[i - slot.index - 1] }
}

// The least time that spans and their gaps can take.
spec fn least_time(spans: [Span]) -> Int { time_taken(spans) - spans.sum(span => span.spare()) }

proof fn later_spans_need_room(slot: Slot, other: [Span], count: Int) {
  require push_rules.is_lawful_push(slot.spans, other, slot.index, slot.direction)
  require 0 <= count <= slot.later.spans.size
  claim other[slot.index].gap_end() + least_time(slot.later.spans[..count])
    <= other[slot.index + count].gap_end()

  if count > 0 { later_spans_need_room(slot, other, count - 1) }
}

proof fn earlier_spans_need_room(slot: Slot, other: [Span], count: Int) {
  require push_rules.is_lawful_push(slot.spans, other, slot.index, slot.direction)
  require 0 <= count <= slot.earlier.spans.size
  claim other[slot.index - count].start + least_time(slot.earlier.spans[..count])
    <= other[slot.index].start

  if count > 0 {
    earlier_spans_need_room(slot, other, count - 1)
    prove is_mirror_of(slot.earlier.spans[count - 1], slot.spans[slot.index - count])
  }
}
