// The changes that a caller can ask for.

import ./span { Span, Time }

pub type Change =
  // Adds a span with exactly its start and length, ahead of the one that's now at `index`.
  | insert(index: Int, span: Span)
  // Moves the span at `index` later, or earlier if `by` is negative. It keeps its length. If it has
  // a plan, its new start becomes its planned start, but a move by 0 leaves the plan alone.
  | move(index: Int, by: Int)
  // Makes the span at `index` longer, at whichever end the direction allows.
  | lengthen(index: Int, by: Time)
  // Takes time off the end of the span at `index`, down to its minimum, or to 0 if it has none.
  // Unless that's by 0, a planned length above the new length comes down to it. Then time is
  // given back, even after a shortening by 0.
  | shorten(index: Int, by: Time)
  // Removes the span at `index`, along with its gap, and gives time back. This always fits.
  | cancel(index: Int)
  // Starts the span at `index` later, as a move does. But once the free time has run out it can be
  // cut too, and gives before any neighbor of its own priority. Its planned length stays.
  | delay(index: Int, by: Time)

pub fn target_index(change: Change) -> Int {
  match change {
    :insert(index, _) | :move(index, _) | :lengthen(index, _) | :delay(index, _) => index
    :shorten(index, _) | :cancel(index) => index
  }
}

// The highest index that the change may have in an agenda of this size. An insert can also go after
// the last span.
pub fn highest_index(change: Change, size: Size) -> Int {
  if change is :insert(_, _) { size } else { size - 1 }
}
