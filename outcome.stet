// What a caller gets back: the new agenda, an offer, or the reason that the request was rejected.

import ./change { Change }
import ./span { Span }

pub type Outcome =
  | fits(Revision)
  // Holds the largest change of the same kind that would have fit. Only an insert can have none.
  | no_room(largest: Change?)

// The new agenda, and what happened to each span in it.
pub data Revision { spans: List<Span>, effects: List<Effect> }

pub type Effect =
  | untouched
  | inserted
  // The start is later by `moved_by`, and the length greater by `resized_by`. Either may be
  // negative or 0.
  | adjusted(moved_by: Int, resized_by: Int)

pub type Invalid =
  // This span starts before the one ahead of it has ended, or in that one's gap.
  | out_of_order(index: Int)
  | bad_index(index: Int)

Invalid is Shown {
  fn text(self) -> Text {
    match self {
      :out_of_order(index) => "span {index} starts too early for the one before it"
      :bad_index(index) => "the agenda has no position {index}"
    }
  }
}

pub fn effect(before: Span, after: Span) -> Effect {
  if after == before { return :untouched }
  :adjusted(after.start - before.start, after.length - before.length)
}
