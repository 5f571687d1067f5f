# ripple
When one talk runs twenty minutes long, the rest of the day has to give. This Stet package changes one span of time in an agenda, and pushes its neighbors aside. A push uses up free time first. If it meets a pinned span, such as lunch, it cuts flexible spans, least important first. When a talk ends early or is cancelled, the package gives the time back.

## Getting started
Add the package to your program with `stet add PATH_TO_THIS_FOLDER agenda/ripple`. Then pass `apply` your spans, in order, and one change. Here a talk runs long, and the coffee break is cut so that lunch starts on time.

```stet
import agenda/ripple { Span }

fn main() {
  // Times are whole numbers from 0 up, in any unit. These are minutes since midnight.
  talk = Span { start: 600, length: 40, gap_after: 5 }
  coffee = Span { start: 650, length: 30, min_length: 10 }
  lunch = Span { start: 680, length: 60, is_pinned: true }

  match ripple.apply([talk, coffee, lunch], :lengthen(index: 0, by: 20)) {
    :fits(revision) => for i, span in revision.spans {
      Console.print("{span.start} to {span.end()}: {revision.effects[i]}")
    }
    :no_room(some(largest)) => Console.print("The most that fits is {largest}.")
    :no_room(none) => Console.print("None of that fits.")
  }
}
```
```
600 to 660: adjusted(0, 20)
665 to 680: adjusted(15, -15)
680 to 740: untouched
```

`apply` leaves your list as it is, and gives one of two answers.
- `:fits(revision)` has the new `spans`, and one of `effects` for each of them: `:untouched`, `:inserted` or `:adjusted(moved_by, resized_by)`.
- `:no_room(largest)` offers the largest change of the same kind that fits, which may be by 0. Nothing changes until you pass that back to `apply`. Only an insert can have no offer.

It fails with `Invalid` if the spans are out of order, overlap or lack a required gap, or if the index is outside the list. The failure names the first span at fault, or else the index.

Spans carry no names, so keep your own list beside them, and insert into it or remove from it at the same index. demo/main.stet is a longer example that keeps names and takes up an offer.

## Spans
| Field | Default | Meaning |
|-|-|-|
| `start`, `length` | | These say where it is. The length may be 0. |
| `min_length` | none | It may be made this short. With none, a push never cuts it. |
| `gap_after` | 0 | This much time has to stay empty before the next span. |
| `is_pinned` | false | A pinned span keeps its start. |
| `priority` | 0 | A higher number makes it more important. |
| `plan` | none | These are its printed times, as in `Plan { start: 600, length: 40 }`. |

The day runs from 0 to the largest Int, and those two ends stop a push as a pin does. To give it an opening or a closing time, put a pinned span of length 0 there. The last span's gap still applies before a closing pin, and you can still insert a span beyond one.

Check numbers that come from outside before you use them. Building a Span or a Plan panics if a time is negative, and so does building a lengthening, a delay or a shortening by a negative amount. A Span also panics if its `min_length` is more than its `length`, or if its gap would end after the largest Int.

## Pushing
A lengthening, a move, an insert and a delay all push. The third argument of `apply` says which way neighbors may be pushed: `:later` (the default), `:earlier` or `:both`. Every push follows these rules.
- The changed span gets exactly what you asked for, whatever its own priority. Only a delayed one is ever cut.
- Spans keep their order and their gaps, and never overlap.
- Pins keep their starts, so a move or a delay of a pin is offered by 0.
- A neighbor is pushed only as far as it has to go. Those that the push doesn't reach, or that are on a side that you didn't permit, are untouched.
- A neighbor is cut only once the usable free time on its side is gone. Free time is usable if the push can reach it without moving a pin.
- On a side, the least important neighbor gives all that it can before the next gives any. Among equals, the nearest gives first.
- No neighbor grows, or goes below its minimum. A pin that has a minimum can lose its end to a push from later in the day.

**`:lengthen(index, by)`** grows a span at its end with `:later`, and at its start with `:earlier`, even if there's free time at its other end. With `:both` it takes the usable free time after it, and then that before it. Only then does it cut, by priority across both sides, and in a tie the later side gives first. A pinned span grows only at its end, and so not at all with `:earlier`.

**`:move(index, by)`** moves a span later, or earlier if `by` is negative, and keeps its length. Against the direction, it can use only the free time beside it.

**`:insert(index, span)`** adds a span at exactly its start, ahead of the one that's now at `index`. If it overlaps on both sides, each side makes its own room, whatever free time or priorities the other has. If it doesn't fit, you're offered the longest span that fits at that same start, or none if that would be of length 0 or below its `min_length`. So to get all of it or nothing, set its `min_length` to its `length`. A span that you ask for at length 0 is inserted whenever it fits.

**`:delay(index, by)`** is for a speaker who turns up late. It starts a span later, and fits whenever a move by as much would. Unlike a move, it can cut the span itself, down to its `min_length`. The span gives after the usable free time and the less important neighbors, and before any other neighbor. So it may end late and push its neighbors though it has time to spare. To leave them alone, delay it with `:earlier`. The spans before it are untouched, even with `:both`. No span starts or ends earlier than it did, and a delay by 0 changes nothing.

## Giving time back
Call `with_plans(spans)` when you print the program. It makes every span's present start and length its plan. Two changes then move spans back toward their plans.

**`:shorten(index, by)`** takes time off a span's end. It fits down to the span's `min_length`, or to 0 if it has none. Even a shortening by 0 gives time back.

**`:cancel(index)`** removes a span and its gap, even if it's pinned. It always fits.

```stet
import agenda/ripple { Span }

fn main() {
  printed = ripple.with_plans([
    Span { start: 600, length: 40, gap_after: 5 },
    Span { start: 650, length: 30, min_length: 10 },
    Span { start: 680, length: 60, is_pinned: true },
  ])

  // The talk overruns by 20, which cuts coffee to 15. Then it ends 10 early after all.
  :fits(late) = ripple.apply(printed, :lengthen(index: 0, by: 20)) else return
  :fits(revision) = ripple.apply(late.spans, :shorten(index: 0, by: 10)) else return
  for i, span in revision.spans {
    Console.print("{span.start} to {span.end()}: {revision.effects[i]}")
  }
}
```
```
600 to 650: adjusted(0, -10)
655 to 680: adjusted(-10, 10)
680 to 740: untouched
```

Here the direction says only which spans take part, and the rest are untouched.
- With `:later`, those after the change take part, up to but not including the next pin. A shortened span keeps its start.
- With `:earlier`, those before it do, back to and including the nearest pin. A shortened span takes part too, and if it's pinned, it's that nearest pin.
- With `:both`, all of these do.

Order, gaps and pins hold, whatever the plans say. No neighbor gets shorter or grows beyond its plan. No span starts before its floor, which is its planned start, or its present start if that's earlier. Within those bounds, time is given back in three steps, and what's left over stays free.
1. Each neighbor that's shorter than planned regains as much as it can, even if others must slide to allow it. The most important goes first. Among equals the earlier side goes first, and on a side the furthest from the change.
2. Each span starts at its floor, or as soon after as the one before it allows.
3. Working backward, each span that's still early slides toward its planned start, as far as it can without pushing the next.

If every span carries a plan and is on it, your very next change can undo a lengthening or an insert exactly. Shorten the span by as much, or cancel it, with the same direction.

### Plans
A span with no plan counts as planned where it stands, so it never regains what a push took, and never slides back. Plans needn't agree with each other.

No change gives a span a plan, and only three alter one. A move or a delay makes its span's new start the planned start. A shortening brings a longer planned length down to the new length. None does so if it's by 0. A delayed span keeps its planned length, so it can later regain what it lost.

## What could surprise you
These all follow from the rules above, and are by design.
- An unimportant filler that you insert or move can cut an important neighbor.
- An insert goes by its index, so an afternoon span at index 0 pushes the whole unpinned morning after it.
- A delay can leave a span whose `min_length` is 0 with no length at all.
- Giving back can leave a span later than it was, and later than planned, so that one before it can regain its length, whatever their priorities.
- Several changes in a row may not be undone by their opposites, so an undo button should keep the old lists.
- A move or a delay makes any earlier push of that span permanent.
- A lengthening leaves the plan alone, so extra time that a push later takes isn't regained.
- An inserted span with no plan holds up the planned ones after it, so give it a plan.

## What's proved
These are proved for every input.
- Every rule under "Pushing" and "Giving time back" holds. That includes that spans never overlap, who is cut and who regains first, which changes fit, what happens to plans, and that one lengthening or insert can be undone.
- Nothing about a span changes but its start, its length and its plan, and each effect says what happened to its span.
- The rules of pushing leave nothing open. Only one agenda follows them all, and that's the one you get.
- A span is never cut if some other arrangement could make the same change by cutting only less important ones, or none.
- A push is refused only if no arrangement could make it. Every offer fits, and no larger one would.
- `apply` fails just for an invalid list or index, names the fault as described above, and never panics or hangs.

An arrangement here keeps order, gaps, pins, minimums and your direction, and makes your change exactly as asked. So it doesn't try another start for an insert, or the other end of a lengthened span. The proofs take the claims of Stet's standard library as given, such as that its sort is stable, and they don't cover running out of memory.

## What's only tested
- The limits on a Span, a Plan and a change's amount are checked each time you build one. Tests try both sides of each limit.
- Tests cover the defaults of a Span's fields and of the direction, `Span.end()`, and the wording of `Invalid`'s messages.
- A test checks that a delay leaves no neighbor later or shorter than a move by as much would.
- Two scripts check speed on a million spans, and fail if a change takes 20 s of CPU time. One usually takes about 0.3 s. The time grows in proportion to the list, plus a sort if a span is cut or time is given back.

Tests also compare every kind of change with a slow model that makes it one tick at a time, as a check on the wording of the rules.

## Where things are
ripple.stet has the public names and the claims on `apply`. The promises are worded exactly in common_rules.stet, push_rules.stet and give_back_rules.stet, and in proved.stet for those that take several calls. The work starts in push.stet and give_back.stet. Most lemmas are in proofs/, the tests of each change are in tests/, the slow model is in tests/model/, and the scripts are in test/.

To check an edit, run `stet prove --thorough` and then `stet test --thorough --scripts`.
