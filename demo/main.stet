// A conference morning, in minutes since midnight. A talk runs twenty minutes long, and then asks
// for half an hour more. It ends early after all, and then the panel is cancelled.

import ripple { Change, Effect, Revision, Span }

// Spans carry no names, so these two lists are kept in step.
data Agenda { titles: List<Text>, spans: List<Span> }

const titles: List<Text> = ["Keynote", "Talk", "Panel", "Coffee", "Lunch"]

const morning: List<Span> = [
  Span { start: 540, length: 60, is_pinned: true },
  Span { start: 600, length: 40, gap_after: 5 },
  Span { start: 645, length: 40, min_length: 30, priority: 2 },
  Span { start: 685, length: 30, min_length: 15, priority: 1 },
  Span { start: 720, length: 60, is_pinned: true },
]

fn clock(minutes: Int) -> Text { "{(minutes / 60).zero_pad(2)}:{(minutes % 60).zero_pad(2)}" }

fn signed(minutes: Int) -> Text {
  if minutes > 0 { "+{minutes}" } else { "{minutes}" }
}

fn describe(effect: Effect) -> Text {
  match effect {
    :untouched => "as it was"
    :inserted => "new"
    :adjusted(moved_by, resized_by) => "start {signed(moved_by)}, length {signed(resized_by)}"
  }
}

fn show(revision: Revision, names: [Text]) {
  for i, span in revision.spans {
    times = "{clock(span.start)}-{clock(span.end())}"
    Console.print("  {times}  {names[i].pad_end(8)} {describe(revision.effects[i])}")
  }
}

// Makes the change, or as much of it as fits.
fn revise(edit agenda: Agenda, change: Change) {
  var outcome = ripple.apply(agenda.spans, change)
  if outcome is :no_room(some(largest)) {
    Console.print("  That doesn't fit, but {largest} does.")
    outcome = ripple.apply(agenda.spans, largest)
  }

  match outcome {
    :fits(revision) => {
      if change is :cancel(index) { _ = agenda.titles.remove(index) }
      show(revision, agenda.titles)
      agenda.spans = revision.spans
    }
    :no_room(_) => Console.print("  None of that fits.")
  }
}

fn main() {
  var agenda = Agenda { titles, spans: ripple.with_plans(morning) }
  Console.print("The talk runs 20 minutes long.")
  revise(edit agenda, :lengthen(index: 1, by: 20))
  Console.print("The speaker asks for 30 more.")
  revise(edit agenda, :lengthen(index: 1, by: 30))
  Console.print("The talk ends 15 minutes early after all.")
  revise(edit agenda, :shorten(index: 1, by: 15))
  Console.print("The panel is cancelled.")
  revise(edit agenda, :cancel(index: 2))
}
