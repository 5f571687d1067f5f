# Notes

## Open questions about the spec
- **With `:earlier`, is the free time after a lengthened span usable?** No, the span keeps its end.
  So a talk with 90 free minutes after it still cuts the keynote before it, and a pinned span can't
  grow at all. The alternative is to take that time first, since it pushes nobody.
- **Does a flexible span that's inserted or moved give way by its own priority?** No, it gets what
  was asked for, so a filler of priority 0 can cut a neighbor of priority 9. The alternative is to
  shorten it in its turn.
- **Can a pinned span be shortened?** The spec pins starts, so it's taken that one can. A push that
  comes from later in the day trims its end, if it has a minimum length.
- **Does a move reorder the list?** The spec says that spans keep their order, so a move only
  changes a time, and pushes whatever is in the way. Likewise an insert goes by its index, so an
  afternoon span at index 0 pushes the whole unpinned morning after it.
- **Which priority gives way first?** The lowest number, which is the least important.
- **Is an insert that overlaps on both sides one push or two?** Two. Its start is exact, so each
  side makes its own room, whatever free time or priorities the other side has.
- **Where does the day begin and end?** The spec gives no bounds, so times run from 0 to the largest
  Int, and those two ends stop a push as a pin does.

## Rules that must always hold
1. My spans stay in their order, never overlap, and keep the gaps that I asked for.
2. A pinned span never moves, and no neighbor is pushed in a direction that I didn't permit.
3. Nothing is shortened while there's free time that the push could use.
4. Nothing goes below its minimum, and nothing is shortened while a less important neighbor in the
   same push could still give.
5. Spans beyond the point where the push is absorbed are untouched.
6. I get exactly the change that I asked for, or else I'm offered the largest one that would have
   fit. Only an insert can have no offer (rule 10).
7. When priorities tie, the nearest span on a side gives first. A span that grows both ways takes
   from the later side before the earlier, both its free time and its spans that tie.
8. If my request is rejected, I'm told the first span that's out of order, or else my bad index.
9. An insert that I'm offered has a length of at least 1, fits when I pass it back, and is the
   longest that would fit at that start.
10. A refused insert has no offer only if no length of 1 or more that respects its minimum would fit
    at that start.

## Other rules
- A pinned span can't be moved, and grows only at its end.
- An offer changes nothing until the caller applies it.
- A span's `gap_after` also applies before a pinned span that marks the end of the day.
