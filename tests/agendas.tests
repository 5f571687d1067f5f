// The agendas that more than one file of tests starts from.

import ripple { Span, with_plans }
import ./helpers { revised }

// The times are minutes since midnight. There are 10 free after the keynote and 5 before lunch, and
// the two flexible spans have 25 to spare.
pub const conference: List<Span> = [
  Span { start: 540, length: 50, is_pinned: true },                  // keynote
  Span { start: 600, length: 40, gap_after: 5 },                     // talk
  Span { start: 645, length: 40, min_length: 30, priority: 2 },      // panel
  Span { start: 685, length: 30, min_length: 15, priority: 1 },      // coffee
  Span { start: 720, length: 60, min_length: 30, is_pinned: true },  // lunch
  Span { start: 790, length: 30, min_length: 0 },                    // posters
]

pub const full_morning: List<Span> = [
  Span { start: 600, length: 30 },
  Span { start: 630, length: 30 },
  Span { start: 660, length: 60, is_pinned: true },
]

// The middle span has 5 free on each side. Its neighbors can each spare 10.
pub fn between(first_priority: Int, last_priority: Int) -> List<Span> {
  [
    Span { start: 0, length: 20, min_length: 10, priority: first_priority },
    Span { start: 25, length: 20 },
    Span { start: 50, length: 20, min_length: 10, priority: last_priority },
    Span { start: 70, length: 0, is_pinned: true },
  ]
}

pub const unplanned_morning: List<Span> = [
  Span { start: 600, length: 30 },                               // A
  Span { start: 630, length: 30, min_length: 20, priority: 2 },  // B
  Span { start: 660, length: 20, min_length: 10, priority: 1 },  // coffee
  Span { start: 680, length: 30 },                               // C
  Span { start: 720, length: 60, is_pinned: true },              // lunch
]

pub fn printed_morning() -> List<Span> { with_plans(unplanned_morning) }

pub fn late_morning() -> List<Span> { revised(printed_morning(), :lengthen(0, by: 25)).spans }
