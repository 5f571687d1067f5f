# ripple
When one talk runs twenty minutes long, the rest of the day has to give. This Stet package inserts, moves or lengthens one span in an agenda, and pushes its neighbors aside. The push uses up free time first. If it meets a pinned span, it shortens flexible ones, least important first. You get the new agenda and what happened to each span, or else the largest change that would have fit.

Add it to your program with `stet add PATH_TO_THIS_FOLDER agenda/ripple`.

```stet
import agenda/ripple { Span }

fn main() {
  // Times are whole numbers from 0 up, in any unit. These are minutes since midnight.
  talk = Span { start: 600, length: 40, gap_after: 5 }
  coffee = Span { start: 650, length: 30, min_length: 10 }
  lunch = Span { start: 680, length: 60, is_pinned: true }

  match ripple.apply([talk, coffee, lunch], :lengthen(index: 0, by: 20)) {
    :fits(revision) => for i, span in revision.spans {
      Console.print("{span.start} to {span.end()}: {revision.effects[i]}")
    }
    :no_room(some(largest)) => Console.print("The most that fits is {largest}.")
    :no_room(none) => Console.print("None of that fits.")
  }
}
```
```
600 to 660: adjusted(0, 20)
665 to 680: adjusted(15, -15)
680 to 740: untouched
```
demo/main.stet is a longer example, which takes up an offer when its change doesn't fit.

## Spans
| Field | Default | Meaning |
|-|-|-|
| `start`, `length` | | Where it is. The length may be 0. |
| `min_length` | none | How short it may be made. With none, a push never shortens it. |
| `gap_after` | 0 | The time that has to stay empty before the next span. |
| `is_pinned` | false | It keeps its start. If it has a `min_length`, a push from later in the day can still trim its end. |
| `priority` | 0 | Lower numbers are shortened first. Among equals on one side, the nearest to the change goes first. |

To give the day an opening or a closing time, put a pinned span of length 0 there. That stops a push, but not an insert that you place beyond it.

Building a Span panics if a time is negative, if `min_length` is more than `length`, or if its gap would end after the largest Int. So check numbers that come from outside first.

## Changes
`apply(spans, change, direction)` leaves your list as it is. The direction says which way neighbors may be pushed: `:later` (the default), `:earlier` or `:both`. The changed span gets exactly what you asked for, and is never shortened to make its own change fit.

| Change | What it does | If it's too large, you're offered |
|-|-|-|
| `:lengthen(index, by)` | Grows the span at its end for `:later`, and at its start for `:earlier`. For `:both` it takes the free time after it, then the free time before it, and then shortens by priority across both sides. | The most that it can grow, which may be 0 |
| `:move(index, by)` | Moves the span later, or earlier if `by` is negative. It never passes a neighbor. Against the direction, it can only use the free time beside it. | The furthest that it can go, which may be 0 |
| `:insert(index, span)` | Adds the span at exactly its start, ahead of the one that's now at `index`. | The longest span that fits at that start, or none if that would be of length 0 or below its `min_length` |

Building a `:lengthen` panics if `by` is negative. If a talk ends early, set its `length` yourself, to no less than its `min_length`.

`:fits(revision)` has the new `spans`, in the same order, and one of `effects` for each: `:untouched`, `:inserted` or `:adjusted(moved_by, resized_by)`. Spans carry no names, so keep your own list beside them, and insert into it at the same index. `:no_room(largest)` has a change that you can pass straight back.

A new span with no `min_length` may be offered at any length from 1 up, and taking an offer can shorten its neighbors. To get all of it or nothing, set its `min_length` to its `length`. An insert that you ask for at length 0, such as a closing pin, is made whenever it fits.

`apply` fails with `Invalid` if the list is out of order, overlaps or lacks a required gap, or if the index is outside it. It takes time in proportion to the list, plus a sort if it has to shorten anything. A push through a million spans takes about 0.2 s.

## Limits
These are all by design.
- A lengthened span keeps its start with `:later`, and its end with `:earlier`. So a neighbor may be shortened, or the change refused, while there's free time at the span's other end. For the free time at both ends, push with `:both`.
- The changed span gets exactly what you asked for, whatever its own priority. A flexible filler that you insert or move keeps its whole length, even at the cost of a more important neighbor.
- A pin fixes only a start, so a pinned span with a `min_length` can lose its end. It grows only at its end too, and so not at all with `:earlier`.
- An insert's start is exact, and no other start is offered. If it overlaps on both sides, that's two pushes: each side makes its own room, whatever free time or priorities the other has.
- An insert goes by its index, and neither it nor a move reorders the list. So an afternoon span that's inserted at index 0 pushes the whole unpinned morning after it.
- The lowest priority number gives first, so give what matters most the highest.
- Times run from 0 to the largest Int, and those two ends stop a push as a pin does. The day has no other bounds than your pins, so a push can run past midnight. A span's `gap_after` also applies before a closing pin.

## What's proved
These hold for every input. rules.stet has their exact wording.
- Spans keep their order and their required gaps, and never overlap. Only starts and lengths change.
- Pinned spans keep their starts, and neighbors on a side that you didn't permit are untouched.
- No neighbor grows, or goes below its minimum.
- No neighbor is shortened while there's usable free time on its side of the change. When an unpinned span is lengthened with `:both`, that goes for the free time on both sides, and it starts no earlier until the usable free time after it is gone.
- No neighbor is shortened while a less important one on the same side could still give, or a nearer one that's just as important. When an unpinned span is lengthened with `:both`, priority holds across the two sides as well, and in a tie the later side gives first.
- No neighbor is shortened if any arrangement that keeps order, gaps, pins, minimums and your direction could make the same change by shortening only less important neighbors, or none.
- A neighbor is pushed only as far as the one beside it forces it. Once one holds its ground, it and all beyond it are untouched.
- The changed span gets exactly what was asked for, and each effect says what happened to its span.
- These rules leave nothing open. When a change fits, only one agenda follows them all, and that's the one you get.
- A change is refused only if no arrangement within these rules could make it. The change that's offered does fit, and no larger one could.
- An insert is never offered at length 0. A refused insert has no offer only if no length of 1 or more that respects its minimum would fit at that start. A refused move or lengthening always has an offer.
- `apply` fails just for an invalid list or index, and never panics or hangs. `:out_of_order` names the first span that starts too early. `:bad_index` holds the index that you gave, and comes only if the list is in order.

## Where the proofs stop
- They take the claims of Stet's standard library as given, such as that its sort is stable. They don't cover running out of memory.
- "Usable" free time, "any arrangement" and "no larger one" all take your change exactly as asked, within the limits above. They don't consider another start for an insert, the other end of a lengthened span, or shortening the changed span in place of a neighbor.
- Priority is compared among the neighbors in one push, and so not across the two sides of an insert.

## What's checked at run time
Each Span's limits, when you build it: no negative time, no length below its minimum, and no end after the largest Int. Likewise, a `:lengthen` can't be by less than 0. Breaking one of these panics in your code, before `apply` is called. Tests try both sides of each limit.

## What's only tested
- The defaults of a Span's fields and of `direction`, `Span.end()`, and the wording of `Invalid`'s messages.
- Speed. A script pushes a million spans, checks each one's length, and fails if a push takes 20 s of CPU time.

Tests also compare every kind of change with a slow model that makes it one tick at a time, as a check on the wording of the rules.
