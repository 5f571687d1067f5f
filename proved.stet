// Laws that take more than one call. This file is only here for its proofs.

part proofs/proved

import ./common_rules
import ./give_back_rules {
  Scope, freed, gives_back, is_lawful_give_back, scope_of, soonest, starts_near_plans,
}
import ./push_rules
import ./ripple { Change, Direction, Span, Time, apply }

// The change that's offered in place of one that's too large does fit.
pub fn offer_fits(spans: [Span], change: Change, direction: Direction) -> Bool {
  claim result

  outcome = apply(spans, change, direction) catch _ { return true }
  :no_room(some(offer)) = outcome else return true
  retry = apply(spans, offer, direction) catch _ { return false }
  retry is :fits(_)
}

// Whenever moving a span later fits, so does delaying it by as much.
pub fn delay_fits_if_move_does(spans: [Span], index: Int, by: Time, direction: Direction) -> Bool {
  claim result

  outcome = apply(spans, :move(index, by), direction) catch _ { return true }
  :fits(moved) = outcome else return true
  prove push_rules.makes(moved.spans, spans, :delay(index, by), direction)
  delayed = apply(spans, :delay(index, by), direction) catch _ { return false }
  delayed is :fits(_)
}

// If every span is on its plan, shortening one by as much as it was lengthened brings the agenda
// back.
pub fn lengthening_is_undone(spans: [Span], index: Int, by: Time, direction: Direction) -> Bool {
  proved require all_on_plan(spans)
  claim result

  outcome = apply(spans, :lengthen(index, by), direction) catch _ { return true }
  :fits(changed) = outcome else return true
  undoing = apply(changed.spans, :shorten(index, by), direction) catch _ { return false }
  :fits(undone) = undoing else return false
  spec before = freed(changed.spans, :shorten(index, by))
  proof plan_is_lawful_once_shortened(spans, changed.spans, before, index, by, direction)
  proof comes_back(spans, before, undone.spans, scope_of(:shorten(index, by), direction))
  undone.spans == spans
}

// So does cancelling a span that was inserted, whatever its own plan.
pub fn insert_is_undone(spans: [Span], index: Int, span: Span, direction: Direction) -> Bool {
  proved require all_on_plan(spans)
  claim result

  outcome = apply(spans, :insert(index, span), direction) catch _ { return true }
  :fits(changed) = outcome else return true
  undoing = apply(changed.spans, :cancel(index), direction) catch _ { return false }
  :fits(undone) = undoing else return false
  spec was = common_rules.lined_up(spans, :insert(index, span))
  spec before = freed(changed.spans, :cancel(index))
  proof plan_is_lawful_once_cancelled(spans, was, changed.spans, before, index, direction)
  proof comes_back(spans, before, undone.spans, scope_of(:cancel(index), direction))
  undone.spans == spans
}

pub spec fn all_on_plan(spans: [Span]) -> Bool {
  every span in spans { common_rules.is_on_plan(span) }
}
