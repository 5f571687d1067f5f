# Reviews

## 2027-01-08, at 29b4ffa
No bug was found.

### What I tried
All of it ran in a separate program that added the package as README.md says.
- 200,000 calls agreed exactly with a brute-force search, written for this review, in their spans,
  plans, effects, offers and failures. They ran in chains of up to eight changes, of all six kinds
  and in all three directions, on agendas of up to seven spans. They included ties, lengths of 0,
  gaps, pins, plans that disagree, bad lists and indexes, both ends of time and extreme priorities.
- A lengthening, a delay, a move and a cancellation on a million spans, with seven patterns of
  priority, from all tied to spread over every Int. The neighbors' lengths were right, nothing
  overlapped, and no call took over 0.5 s.
- The README's three examples print what it shows, and the demo runs.
- A negative amount, a negative plan, and a Span that's built or edited below its minimum each panic
  in the caller, as the README says.

### For the owner to decide
These aren't bugs. Each follows from README.md, and some you've already accepted, but each could
surprise a user. "630/30" is a start of 630 and a length of 30.
1. **Giving time back can make an on-time talk late.** Take A 600/30, B 630/30 (minimum 20) and
   C 660/30 (priority 9), all on plan. Delay B by 10, earlier, so that C stays put. Then shorten A
   by 5, later. B regains its 10, and C goes from 660 to 670, though it's the most important and
   the change only freed time.
2. **A late talk doesn't make up its delay if it can push instead.** With B 630/30 (minimum 20),
   C 660/30 (priority 9) and no pin, delaying B by 10, later, gives B 640/30 and C 670/30. That's
   the spec's "free time first", but the ticket's speaker "could have ended on time".
3. **A delay can leave a talk no length, and that can be the offer.** With 630/30 (minimum 0) before
   a pin at 660, a delay by 45 is offered by 30. An insert is never offered at length 0.
4. **A talk at its minimum can't end early.** Shortening 600/30 (minimum 30) by 10 is offered by 0,
   though with no minimum it could go down to 0. The README advises just such a minimum for an
   all-or-nothing insert.
5. **An insert can land outside the day, or push the day away.** 1030/30 fits after a closing pin at
   1020. Inserting 1380/45 at index 0, ahead of 600/30 and 630/30, sends them to 1425 and 1455.
6. **A neighbor can be cut while time is free elsewhere.** With 600/20 (pinned, minimum 10) and
   620/20, inserting 615/10 between them, both ways, trims the pin by 5, though the rest of the day
   is free. A lengthening with `:later` likewise ignores the free time before its span.
7. **A filler can cut a more important talk.** Inserting 630/15 (minimum 0, priority -1) ahead of
   630/30 (minimum 10, priority 9) and a pin at 660 keeps the filler whole, and halves the talk.
8. **Bad numbers panic, and don't fail.** A caller who passes on a typed delay of -1 without
   checking it gets a panic, and not an `Invalid`.
