# Reviews

## 8 January 2027, at d22cdc5 (after "Show my score when I quit")

No bug was found.

### What was tried
All of this was on the built program.
- The 16 examples and the 6 ticket cases, which match byte for byte.
- 5,720 random seasons (56,359 weeks) in the sample and in random hotels, of which 2,043 ended by
  `quit`. A separate script read only what was printed. It kept its own promises, damages and purse,
  and checked the dates, the accounts of ice and snow, the bookings on the floor plan, one review a
  party, and the takings to within the bar's bill. It also checked that `undo` and refused lines
  leave the plan as it was, and that quitting leaves the rooms and the ice as they were. The seasons
  had 114 moves, 7,620 parties bused to town and 321 early checkouts. None got past week 17.
- `quit` before opening, in week 1, with booked tours, after releases, on a plot that was quarried
  bare, and with lines after it.
- Negative and 64-bit seeds, huge numbers, malformed places, capitals, tabs, CRLF, NUL, bad UTF-8, a
  last line with no newline, a line of 100 MB, and the game piped into itself.
- 20,000 promises and releases, all undone, and then `quit`. It took 1.3 s on a busy machine.

The flow of heat and the wording of reviews were read, but not compared with a separate model.

### For the owner to decide
README.md or NOTES.md describes each of these, so they aren't counted as bugs. Each can cost a player
a score. All use `--seed 7`, and begin with `sample` and `next`.

1. **Should `quit` charge for promises, and without a warning?** This is NOTES.md's open question.
   `promise 13 6`, `quit` leaves with -1,080,000 kr, and there's no `undo` after that. Typing
   `release 13 6` first makes it -540,000 kr, but the game doesn't point that out, and `help` says
   only "walk away, and see your score". Booked tours are charged too. After `promise 10 2`, nine
   `next`s and `book all`, `forecast` says "2 kept, 0 broken", and `quit` then charges 108,000 kr,
   though the ticket says only that this week's bookings "are called off".
2. **Should the game show what the season's end is about to cost?** After `promise 18 6` and eleven
   `next`s, `forecast` shows five of the six bedrooms condemned, and no damages. `next` then takes all
   six, and charges 3,060,000 kr, of which a `release` would have saved half. Likewise, after
   `promise 13 6`, `close all` warns that `next` will end the season, but not of the 1,080,000 kr.
3. **Should the end of input show the score?** Ctrl-D in mid-season prints no score and no seed, and
   nothing is saved. The ticket asks for just that, but it loses the evening that `quit` now keeps.
