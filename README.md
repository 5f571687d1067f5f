# ripple
When one talk runs twenty minutes long, the rest of the day has to give. This Stet package inserts, moves, lengthens or delays one span in an agenda, and pushes its neighbors aside. The push uses up free time first. If it meets a pinned span, it shortens flexible ones, least important first. You get the new agenda and what happened to each span, or else the largest change that would have fit. When a talk ends early or is cancelled, the package gives the time back, toward the printed program.

Add it to your program with `stet add PATH_TO_THIS_FOLDER agenda/ripple`.

```stet
import agenda/ripple { Span }

fn main() {
  // Times are whole numbers from 0 up, in any unit. These are minutes since midnight.
  talk = Span { start: 600, length: 40, gap_after: 5 }
  coffee = Span { start: 650, length: 30, min_length: 10 }
  lunch = Span { start: 680, length: 60, is_pinned: true }

  match ripple.apply([talk, coffee, lunch], :lengthen(index: 0, by: 20)) {
    :fits(revision) => for i, span in revision.spans {
      Console.print("{span.start} to {span.end()}: {revision.effects[i]}")
    }
    :no_room(some(largest)) => Console.print("The most that fits is {largest}.")
    :no_room(none) => Console.print("None of that fits.")
  }
}
```
```
600 to 660: adjusted(0, 20)
665 to 680: adjusted(15, -15)
680 to 740: untouched
```
demo/main.stet is a longer example, which takes up an offer when its change doesn't fit, and then gives time back.

## Spans
| Field | Default | Meaning |
|-|-|-|
| `start`, `length` | | Where it is. The length may be 0. |
| `min_length` | none | How short it may be made. With none, a push never shortens it. |
| `gap_after` | 0 | The time that has to stay empty before the next span. |
| `is_pinned` | false | It keeps its start. If it has a `min_length`, a push from later in the day can still trim its end. |
| `priority` | 0 | Lower numbers are shortened first, and regain time last. Among equals on one side, the nearest to the change is shortened first. |
| `plan` | none | Its printed times, as in `Plan { start: 600, length: 40 }`. With none, it counts as planned where it stands. |

To give the day an opening or a closing time, put a pinned span of length 0 there. That stops a push, but not an insert that you place beyond it.

Building a Span panics if a time is negative, if `min_length` is more than `length`, or if its gap would end after the largest Int. So check numbers that come from outside first.

## Changes
`apply(spans, change, direction)` leaves your list as it is. The direction is `:later` (the default), `:earlier` or `:both`. The first four changes below are pushes, and there it says which way neighbors may be pushed. The last two give time back. The changed span gets exactly what you asked for, and only a delayed one is ever shortened to make its own change fit.

| Change | What it does | If it's too large, you're offered |
|-|-|-|
| `:lengthen(index, by)` | Grows the span at its end for `:later`, and at its start for `:earlier`. For `:both` it takes the free time after it, then the free time before it, and then shortens by priority across both sides. | The most that it can grow, which may be 0 |
| `:move(index, by)` | Moves the span later, or earlier if `by` is negative. It never passes a neighbor. Against the direction, it can only use the free time beside it. | The furthest that it can go, which may be 0 |
| `:delay(index, by)` | Starts the span later, as a move does, but it can be shortened to make up the delay, down to its `min_length`. | The longest delay that fits, which may be 0 |
| `:insert(index, span)` | Adds the span at exactly its start, ahead of the one that's now at `index`. | The longest span that fits at that start, or none if that would be of length 0 or below its `min_length` |
| `:shorten(index, by)` | Takes time off the span's end, down to its `min_length`, or to 0 if it has none. | The most that it can lose, which may be 0 |
| `:cancel(index)` | Removes the span and its gap, even if it's pinned. | It always fits |

Building a `:lengthen`, a `:delay` or a `:shorten` panics if `by` is negative.

`:fits(revision)` has the new `spans`, in the same order, and one of `effects` for each: `:untouched`, `:inserted` or `:adjusted(moved_by, resized_by)`. Spans carry no names, so keep your own list beside them, and insert into it or remove from it at the same index. After a cancellation, the effects line up with the shorter list. `:no_room(largest)` has a change that you can pass straight back.

A new span with no `min_length` may be offered at any length from 1 up, and taking an offer can shorten its neighbors. To get all of it or nothing, set its `min_length` to its `length`. An insert that you ask for at length 0, such as a closing pin, is made whenever it fits.

`apply` fails with `Invalid` if the list is out of order, overlaps or lacks a required gap, or if the index is outside it. It takes time in proportion to the list, plus a sort if it has to shorten a neighbor or give time back. A push through a million spans takes about 0.3 s, and so does having a million regain time.

## Delaying a span
When a speaker turns up late, delay the talk, so that it can make up the time itself.

```stet
import agenda/ripple { Span }

fn main() {
  spans = [
    Span { start: 630, length: 30, min_length: 20 },
    Span { start: 660, length: 30, min_length: 25 },
    Span { start: 690, length: 60, is_pinned: true },
  ]

  // The first talk makes up 10 of the 13. A move would have had room for only 5.
  :fits(revision) = ripple.apply(spans, :delay(index: 0, by: 13)) else return
  for i, span in revision.spans {
    Console.print("{span.start} to {span.end()}: {revision.effects[i]}")
  }
}
```
```
643 to 663: adjusted(13, -10)
663 to 690: adjusted(3, -3)
690 to 750: untouched
```

Like any push, a delay uses the free time after the span first, and then shortens by priority. The delayed span gives after less important neighbors, and before those of its own priority. With no `min_length` it keeps its length. With `:earlier` no neighbor is pushed, so it has only the free time beside it and what it can spare. `:both` is the same as `:later`. A pinned span can't be delayed.

The spans before it are untouched, and no time is given back. Its planned length stays, so it can regain what it lost when time is next given back.

## Giving time back
`with_plans(spans)` makes every span's present start and length its plan. Call it when you print the program. A shortening, even by 0, or a cancellation then moves spans back toward their plans.

```stet
import agenda/ripple { Span }

fn main() {
  printed = ripple.with_plans([
    Span { start: 600, length: 40, gap_after: 5 },
    Span { start: 650, length: 30, min_length: 10 },
    Span { start: 680, length: 60, is_pinned: true },
  ])

  // The talk overruns by 20, which cuts coffee to 15. Then it ends 10 early after all.
  :fits(late) = ripple.apply(printed, :lengthen(index: 0, by: 20)) else return
  :fits(revision) = ripple.apply(late.spans, :shorten(index: 0, by: 10)) else return
  for i, span in revision.spans {
    Console.print("{span.start} to {span.end()}: {revision.effects[i]}")
  }
}
```
```
600 to 650: adjusted(0, -10)
655 to 680: adjusted(-10, 10)
680 to 740: untouched
```

Here the direction says only which spans take part. All others are untouched.
- `:later`: those after the change, up to but not including the next pin.
- `:earlier`: those before it, back to and including the nearest pin. A shortened span takes part too, and if it's pinned, it's that nearest pin.
- `:both`: all of these together.

Order and gaps hold, and a pin keeps its start, whatever its plan says. No span starts before its floor, which is its planned start, or its present start if that's earlier.
1. Each neighbor that's shorter than planned regains as much as it can, even if others must slide to allow it. The highest priority goes first. Among equals the earlier side goes first, and on a side the furthest from the change.
2. Each span then starts at its floor, or as soon after as the one before it allows.
3. Working backward, each span that's still early slides toward its planned start, as far as it can without pushing the next.

Time that's left over stays free.

Plans may hold any times from 0 up, and needn't agree with each other. No change gives a span a plan, and only three alter one. A move or a delay makes the span's new start its planned start, and a shortening brings a longer planned length down to the new length. None does so if it's by 0.

## Limits
These are all by design.
- A lengthened span keeps its start with `:later`, and its end with `:earlier`. So a neighbor may be shortened, or the change refused, while there's free time at the span's other end. For the free time at both ends, push with `:both`.
- The changed span gets exactly what you asked for, whatever its own priority. A flexible filler that you insert or move keeps its whole length, even at the cost of a more important neighbor.
- A delayed span isn't shortened while there's free time that it could use, so it may end late and push its neighbors though it has time to spare. To leave them alone, delay it with `:earlier`. If its `min_length` is 0, a delay can leave it no length at all.
- A pin fixes only a start, so a pinned span with a `min_length` can lose its end. It grows only at its end too, and so not at all with `:earlier`.
- An insert's start is exact, and no other start is offered. If it overlaps on both sides, that's two pushes: each side makes its own room, whatever free time or priorities the other has.
- An insert goes by its index, and neither it nor a move reorders the list. So an afternoon span that's inserted at index 0 pushes the whole unpinned morning after it.
- The lowest priority number gives first, so give what matters most the highest.
- Times run from 0 to the largest Int, and those two ends stop a push as a pin does. The day has no other bounds than your pins, so a push can run past midnight. A span's `gap_after` also applies before a closing pin.
- A span with no plan remembers nothing. It never regains what a push took, and never slides back.
- Lengths come before starts. So giving back can leave a span later than it was, and later than planned, so that one before it can regain its length, whatever their priorities.
- With `:later`, a shortened span doesn't take part, so it keeps its start.

## What's proved
These hold for every input. rules.stet, give_back_rules.stet and proved.stet have their exact wording. Free time is "usable" if a push could reach it without moving a pin, or a neighbor on a side that you didn't permit.

Of an insert, a move, a lengthening or a delay:
- Spans keep their order and their required gaps, and never overlap. Only starts and lengths change, except that a move or a delay also sets its span's planned start, unless it's by 0.
- Pinned spans keep their starts, and neighbors on a side that you didn't permit are untouched.
- No neighbor grows, or goes below its minimum.
- No neighbor is shortened while there's usable free time on its side of the change.
- No neighbor is shortened while a less important one on the same side could still give, or a nearer one that's just as important.
- No span is shortened if any arrangement that keeps order, gaps, pins, minimums and your direction could make the same change by shortening only less important ones, or none.
- A neighbor is pushed only as far as the one beside it forces it. Those that the push doesn't reach are untouched.
- The changed span gets exactly what was asked for, and each effect says what happened to its span.
- These rules, with those in the next two lists, leave nothing open. When a change fits, only one agenda follows them all, and that's the one you get.
- A change is refused only if no arrangement within these rules could make it. The change that's offered does fit, and no larger one could.
- An insert is never offered at length 0. A refused insert has no offer only if no length of 1 or more that respects its minimum would fit at that start. A refused move, lengthening or delay always has an offer.

Of lengthening an unpinned span with `:both`, as well:
- It grows at its start only once the usable free time after it is gone.
- No neighbor is shortened while there's usable free time on either side.
- The less important neighbor gives first, whichever side it's on. In a tie the later side does.

Of a delay, as well:
- The span starts exactly as much later as you asked. It doesn't grow or go below its minimum, and its planned length stays.
- It's shortened only once the usable free time after it is gone, and each less important neighbor that it could push is at its minimum. A neighbor that's at least as important is shortened only once the delayed span is at its minimum.
- The spans before it are untouched, and no span starts or ends earlier than it did. A delay by 0 fits, and changes nothing.
- Whenever moving a span later fits, so does delaying it by as much, in the same direction.

Of a shortening or a cancellation:
- A cancellation always fits. A shortening fits down to the span's minimum, or to 0 if it has none. Otherwise you're offered the most that the span can lose, and that fits.
- The cancelled span is gone, or the shortened one has exactly the length that you asked for. Each effect says what happened to its span.
- No plan changes, except that a shortening brings its span's planned length down to the new length, if it was longer and the shortening isn't by 0.
- Spans keep their order and their required gaps, and pins keep their starts. Apart from the change itself, spans that don't take part are untouched.
- No neighbor is shortened or grows beyond its plan, and no span starts before its floor.
- No arrangement within those rules makes a neighbor longer, unless it takes time from one that goes first: a more important one, or an equal that wins the tie.
- Each unpinned span that takes part starts where steps 2 and 3 of "Giving time back" put it.
- If every span carries a plan and is on it, your very next change can undo a lengthening or an insert. Shorten the span by as much, or cancel it, with the same direction, and you get your agenda back exactly.

Of every call:
- `with_plans` makes each span's times its plan, and changes nothing else.
- `apply` fails just for an invalid list or index, and never panics or hangs. `:out_of_order` names the first span that starts too early. `:bad_index` holds the index that you gave, and comes only if the list is in order.

## Where the proofs stop
- They take the claims of Stet's standard library as given, such as that its sort is stable. They don't cover running out of memory.
- "Usable" free time, "any arrangement" and "no larger one" all take your change exactly as asked, within the limits above. They don't consider another start for an insert, the other end of a lengthened span, or shortening the changed span in place of a neighbor, unless it's delayed.
- Priority is compared among the neighbors in one push, and so not across the two sides of an insert.
- Getting your agenda back is proved for one change that's undone at once, and not for several in a row.

## What's checked at run time
Each Span's limits, when you build it: no negative time, no length below its minimum, and no end after the largest Int. Likewise, a `:lengthen`, a `:delay` or a `:shorten` can't be by less than 0, and a Plan's times can't be negative. Breaking one of these panics in your code, before `apply` is called. Tests try both sides of each limit.

## What's only tested
- The defaults of a Span's fields and of `direction`, `Span.end()`, and the wording of `Invalid`'s messages.
- That a delay leaves no neighbor later or shorter than a move by as much would.
- Speed. A script pushes a million spans with a lengthening and with a delay, checks each one's length, and fails if a push takes 20 s of CPU time. Another has a million spans regain time, under the same limit.

Tests also compare every kind of change with a slow model that makes it one tick at a time, as a check on the wording of the rules.
