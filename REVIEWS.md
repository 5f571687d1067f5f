# Reviews

## 2027-01-08, at 29b4ffa
No bug was found.

### What I tried
All of it ran in a separate program that added the package as README.md says.
- 200,000 calls agreed exactly with a brute-force search, written for this review, in their spans,
  plans, effects, offers and failures. They ran in chains of up to eight changes, of all six kinds
  and in all three directions, on agendas of up to seven spans. They included ties, lengths of 0,
  gaps, pins, plans that disagree, bad lists and indexes, both ends of time and extreme priorities.
- A lengthening, a delay, a move and a cancellation on a million spans, with seven patterns of
  priority, from all tied to spread over every Int. The neighbors' lengths were right, nothing
  overlapped, and no call took over 0.5 s.
- The README's three examples print what it shows, and the demo runs.
- A negative amount, a negative plan, and a Span that's built or edited below its minimum each panic
  in the caller, as the README says.

### For the owner to decide
These aren't bugs. Each follows from README.md, and some you've already accepted, but each could
surprise a user. "630/30" is a start of 630 and a length of 30.
1. **Giving time back can make an on-time talk late.** Take A 600/30, B 630/30 (minimum 20) and
   C 660/30 (priority 9), all on plan. Delay B by 10, earlier, so that C stays put. Then shorten A
   by 5, later. B regains its 10, and C goes from 660 to 670, though it's the most important and
   the change only freed time.
2. **A late talk doesn't make up its delay if it can push instead.** With B 630/30 (minimum 20),
   C 660/30 (priority 9) and no pin, delaying B by 10, later, gives B 640/30 and C 670/30. That's
   the spec's "free time first", but the ticket's speaker "could have ended on time".
3. **A delay can leave a talk no length, and that can be the offer.** With 630/30 (minimum 0) before
   a pin at 660, a delay by 45 is offered by 30. An insert is never offered at length 0.
4. **A talk at its minimum can't end early.** Shortening 600/30 (minimum 30) by 10 is offered by 0,
   though with no minimum it could go down to 0. The README advises just such a minimum for an
   all-or-nothing insert.
5. **An insert can land outside the day, or push the day away.** 1030/30 fits after a closing pin at
   1020. Inserting 1380/45 at index 0, ahead of 600/30 and 630/30, sends them to 1425 and 1455.
6. **A neighbor can be cut while time is free elsewhere.** With 600/20 (pinned, minimum 10) and
   620/20, inserting 615/10 between them, both ways, trims the pin by 5, though the rest of the day
   is free. A lengthening with `:later` likewise ignores the free time before its span.
7. **A filler can cut a more important talk.** Inserting 630/15 (minimum 0, priority -1) ahead of
   630/30 (minimum 10, priority 9) and a pin at 660 keeps the filler whole, and halves the talk.
8. **Bad numbers panic, and don't fail.** A caller who passes on a typed delay of -1 without
   checking it gets a panic, and not an `Invalid`.

## 2027-01-08, at 9e9ef4d
No bug was found. This review looked where the one above didn't.

### What I tried
- **Middle sizes and long days.** About 700,000 calls agreed exactly with a separate model, in their
  spans, plans, effects and offers. They ran in chains of up to 200 changes, on agendas that began
  with 8 to 2,049 spans, in units from 1 to 10^14. Each offer was passed back, and fit.
- **Another language.** Those calls came from Python, through a small Stet wrapper that was built
  with `--lib python`. I didn't try a JavaScript or WebAssembly build.
- **One call against another,** on 60,000 small agendas. Multiplying all times by 7 multiplies the
  answer. A move, a delay or a lengthening gives the same agenda in two halves as in one, and a
  lengthening is undone in two halves too. A shortening by 0 just after a shortening, in the same
  direction, changes nothing.
- **Undoing several changes,** which README.md names as a gap. See 9 and 10 below.
- **Speed in the other changes and directions.** Shortenings, cancellations, inserts that overlap on
  both sides and pushes toward earlier, with 21 patterns of priority and free time. The slowest call
  took 0.03 s on 250,000 spans, 0.15 s on a million and 0.7 s on four million.
- **Saving and shipping.** A caller can write spans and their plans as JSON, and reading refuses one
  that breaks a limit. `stet release --scripts` passes, and so does a caller's `stet prove deps`.

### For the owner to decide
These aren't bugs, since each follows from the rules that you gave. They go on from the list above.
Every span begins on its plan, and changes are `:later` unless another direction is given.

9. **Undoing two overruns can cut a talk's printed length for good.** Take A 600/30, B 630/30
   (minimum 15), C 660/30 (minimum 10, priority 1) and a pin at 690. Lengthen B by 10 and then A by
   10, which takes B's 10 back. Shorten A by 10 and then B by 10. B ends as 630/20 and is planned at
   630/20, so it never regains the rest. With a minimum of 25, and 15 for A, B's undo is refused. A
   program with an undo button should keep the old lists.
10. **Undoing two pushes toward earlier can leave talks late.** Take P 600/30 (pinned, minimum 10),
    Q 630/30, R 660/30 (minimum 10, priority -1) and S 690/30. With `:earlier` each time, lengthen Q
    and then S by 10, and shorten S and then Q by 10. R is left at 670 and S at 700, with 660 to 670
    free. A shortening of Q by 0 with `:both` puts them back.
11. **A small move or delay makes all of an earlier push permanent.** With A 600/30 and B 630/30,
    lengthen A by 20, move B by 1, and shorten A by 20. B stays at 651, and not 631. It works the
    other way too: lengthen B by 20, earlier, and delay A by 5. A is now planned at 585, and stays
    15 ahead of its printed time even once B is cancelled with `:both`.
12. **Extra time that a talk was given isn't given back.** Take A 600/30, B 630/30 (minimum 15),
    C 660/30 and a pin at 705. Lengthen B by 15, and then lengthen A by 10 and shorten it by 10. B
    has 35 and not 45, with 695 to 705 free, since a lengthening leaves the plan alone.
13. **An insert with no plan holds up the planned talks after it.** With A 600/30 and B 630/30,
    insert 630/10 between them, which puts B at 640. Lengthen A by 15 and shorten it by 15. The new
    span stays at 645 and B at 655, with 630 to 645 free. A Span has no plan by default, so this is
    what a caller gets who doesn't think to give it one.
