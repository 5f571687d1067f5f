// Laws that take more than one call. This file is only here for its proofs.

import ./ripple { Change, Direction, Span, apply }

// The change that's offered in place of one that's too large does fit.
pub fn offer_fits(spans: [Span], change: Change, direction: Direction) -> Bool {
  claim result

  outcome = apply(spans, change, direction) catch _ { return true }
  :no_room(some(offer)) = outcome else return true
  retry = apply(spans, offer, direction) catch _ { return false }
  retry is :fits(_)
}
