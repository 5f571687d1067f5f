# Notes

## Rules that must always hold
1. **Order.** Spans stay in their order, never overlap, and keep their required gaps.
2. **Pins and minimums.** A pinned span never moves, and no span goes below its minimum.
3. **Reach.** A push sends no neighbor in a direction that wasn't permitted, and the spans beyond
   the point where it's absorbed are untouched. When time is given back, the direction says only
   which spans take part, and the rest are untouched.
4. **Who gives first.** A push cuts no span while there's free time that it could use, or while a
   less important span in the same push could still give. When priorities tie, the nearest span on a
   side gives first. A delayed span gives in its own push, and counts as the nearest. A span that
   grows both ways takes from the later side before the earlier, both its free time and its spans
   that tie.
5. **Offers.** The caller gets exactly the change that was asked for, or else is offered the largest
   one that would have fit, and that fits when it's passed back. A cancellation always fits, and a
   shortening fits down to the span's minimum, or to 0 if it has none. An offered insert keeps its
   start, respects its minimum and has a length of at least 1. The only change that gets no offer is
   an insert for which no such length would fit.
6. **Delays.** A delayed span starts exactly as much later as was asked. The spans before it are
   untouched, and no time is given back. Whenever moving a span later fits, so does delaying it by
   as much, in the same direction.
7. **Giving back.** It makes no neighbor shorter, grows none beyond its plan, and starts no span
   before its floor: its planned start, or its present start if that's earlier.
8. **Who regains first.** No neighbor that takes part stays shorter than planned while it could
   regain more, from free time or from what a less important one regained. Among equals the earlier
   side goes first, and on a side the furthest from the change.
9. **Undoing.** If every span carries a plan and is on it, lengthening one and then shortening it by
   as much, or inserting one and then cancelling it, with the same direction each time, brings the
   agenda back exactly.
10. **Plans.** No change gives a span a plan. A plan changes only when its span is moved, delayed or
    shortened, other than by 0: a move or a delay sets its start, and a shortening brings its length
    down to the new length.
11. **Rejections.** A rejected request names the first span that's out of order, or else the bad
    index.
