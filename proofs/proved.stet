// Shows that a push can be undone. It disturbs only spans that take part in giving back, so the
// printed agenda is one lawful way to give the time back. And whenever it is, it's the one that the
// rules pick.

part of proved

proof fn comes_back(printed: [Span], before: [Span], after: [Span], scope: Scope) {
  require all_on_plan(printed),
    is_lawful_give_back(before, printed, scope),
    gives_back(before, after, scope)
  require printed.size <= 1 << 48
  claim after == printed

  prove every i, span in after { span.length <= printed[i].length }
  prove every i in 0..after.size { after[i].start == printed[i].start } by {
    starts_on_plan(printed, before, after, scope, i)
  }
}

proof fn starts_on_plan(printed: [Span], before: [Span], after: [Span], scope: Scope, at: Int) {
  require all_on_plan(printed),
    is_lawful_give_back(before, printed, scope),
    is_lawful_give_back(before, after, scope)
  require starts_near_plans(before, after, scope), 0 <= at < after.size
  require every i, span in after { span.length == printed[i].length }
  decreases after.size - at
  claim after[at].start == printed[at].start

  if at + 1 < after.size { starts_on_plan(printed, before, after, scope, at + 1) }
  soonest_is_no_later(printed, before, after, scope, at)
}

proof fn soonest_is_no_later(other: [Span], before: [Span], after: [Span], scope: Scope, at: Int) {
  require is_lawful_give_back(before, other, scope),
    is_lawful_give_back(before, after, scope),
    0 <= at < after.size
  require every i, span in after { span.length == other[i].length }
  claim soonest(before, after, at, scope) <= other[at].start

  if at > 0 { soonest_is_no_later(other, before, after, scope, at - 1) }
}

proof fn plan_is_lawful_once_shortened(
  printed: [Span],
  pushed: [Span],
  before: [Span],
  index: Int,
  by: Time,
  direction: Direction,
) {
  require all_on_plan(printed), common_rules.has_no_overlap(printed)
  require push_rules.makes(pushed, printed, :lengthen(index, by), direction)
  require push_rules.stops_when_absorbed(printed, pushed, index),
    before == freed(pushed, :shorten(index, by))

  spec scope = scope_of(:shorten(index, by), direction)
  claim is_lawful_give_back(before, printed, scope)

  prove before.size == printed.size and every i, span in before { i == index or span == pushed[i] }
  prove before[index] == Span { ..printed[index], start: pushed[index].start }
  prove every pin in 0..printed.size {
    if printed[pin].is_pinned {
      every i in 0..printed.size {
        if index < pin <= i or i < pin <= index { pushed[i] == printed[i] }
      }
    }
  }
}

proof fn plan_is_lawful_once_cancelled(
  printed: [Span],
  was: [Span],
  pushed: [Span],
  before: [Span],
  index: Int,
  direction: Direction,
) {
  require all_on_plan(printed), common_rules.has_no_overlap(printed)
  require push_rules.is_lawful_push(was, pushed, index, direction),
    push_rules.stops_when_absorbed(was, pushed, index)
  require is_without(printed, was, index), is_without(before, pushed, index)

  spec scope = scope_of(:cancel(index), direction)
  claim is_lawful_give_back(before, printed, scope)
}

spec fn is_without(rest: [Span], all: [Span], index: Int) -> Bool {
  0 <= index < all.size and rest.size == all.size - 1 and every i, span in rest {
    span == all[if i < index { i } else { i + 1 }]
  }
}
