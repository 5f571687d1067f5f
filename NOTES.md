# Notes

## Open questions about the spec
None.

## Rules that must always hold
1. My spans stay in their order, never overlap, and keep the gaps that I asked for.
2. A pinned span never moves, and no push sends a neighbor in a direction that I didn't permit. When
   time is given back, the direction says only which spans take part, and the rest are untouched.
3. A push shortens nothing while there's free time that it could use.
4. Nothing goes below its minimum, and a push shortens nothing while a less important neighbor in
   the same push could still give.
5. Spans beyond the point where the push is absorbed are untouched.
6. I get exactly the change that I asked for, or else I'm offered the largest one that would have
   fit. Only an insert can have no offer (rule 10).
7. When priorities tie, the nearest span on a side gives first. A span that grows both ways takes
   from the later side before the earlier, both its free time and its spans that tie.
8. If my request is rejected, I'm told the first span that's out of order, or else my bad index.
9. An insert that I'm offered has a length of at least 1, fits when I pass it back, and is the
   longest that would fit at that start.
10. A refused insert has no offer only if no length of 1 or more that respects its minimum would fit
    at that start.
11. Giving back keeps order, gaps and pins. It shortens no neighbor, grows none beyond its plan, and
    starts no span before its floor: its planned start, or its present start if that's earlier.
12. No neighbor that takes part stays shorter than planned while it could regain more, from free
    time or from what a less important one regained. Among equals the earlier side goes first, and
    on a side the furthest from the change.
13. If every span carries a plan and is on it, and I lengthen one and then shorten it by as much, or
    insert one and then cancel it, giving the same direction each time, I get my agenda back exactly.
14. No change gives a span a plan. A plan changes only when I move, delay or shorten its span, other
    than by 0: a move or a delay sets its start, and a shortening brings its length down to the new
    length.
15. A cancellation always fits. A shortening fits down to the span's minimum, or to 0 if it has none.
16. A delayed span starts exactly as much later as I asked, or else I'm offered the largest delay
    that fits. The spans before it are untouched, and no time is given back.
17. Whenever moving a span later fits, so does delaying it by as much, in the same direction.
18. A delayed span can be shortened by its own push, so rules 3 and 4 cover it: it gives after the
    usable free time and the less important neighbors, and before any other neighbor.

## Other rules
- A pinned span can't be moved or delayed, so either change to one is offered by 0.
- An offer changes nothing until the caller applies it.
