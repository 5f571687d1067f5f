# Notes

## Open questions about the spec
None.

## Rules that must always hold
1. My spans stay in their order, never overlap, and keep the gaps that I asked for.
2. A pinned span never moves, and no neighbor is pushed in a direction that I didn't permit.
3. Nothing is shortened while there's free time that the push could use.
4. Nothing goes below its minimum, and nothing is shortened while a less important neighbor in the
   same push could still give.
5. Spans beyond the point where the push is absorbed are untouched.
6. I get exactly the change that I asked for, or else I'm offered the largest one that would have
   fit. Only an insert can have no offer (rule 10).
7. When priorities tie, the nearest span on a side gives first. A span that grows both ways takes
   from the later side before the earlier, both its free time and its spans that tie.
8. If my request is rejected, I'm told the first span that's out of order, or else my bad index.
9. An insert that I'm offered has a length of at least 1, fits when I pass it back, and is the
   longest that would fit at that start.
10. A refused insert has no offer only if no length of 1 or more that respects its minimum would fit
    at that start.

## Other rules
- A pinned span can't be moved, so a move of one is offered by 0.
- An offer changes nothing until the caller applies it.
