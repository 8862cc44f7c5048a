# Reviews

The owner has settled every question below, in the ticket "The wrong party got the last room, and
four reports mislead me". README.md and NOTES.md have today's rules.

## 8 January 2027, at d22cdc5 (after "Show my score when I quit")

No bug was found.

### What was tried
All of this was on the built program.
- The 16 examples and the 6 ticket cases, which match byte for byte.
- 5,720 random seasons (56,359 weeks) in the sample and in random hotels, of which 2,043 ended by
  `quit`. A separate script read only what was printed. It kept its own promises, damages and purse,
  and checked the dates, the accounts of ice and snow, the bookings on the floor plan, one review a
  party, and the takings to within the bar's bill. It also checked that `undo` and refused lines
  leave the plan as it was, and that quitting leaves the rooms and the ice as they were. The seasons
  had 114 moves, 7,620 parties bused to town and 321 early checkouts. None got past week 17.
- `quit` before opening, in week 1, with booked tours, after releases, on a plot that was quarried
  bare, and with lines after it.
- Negative and 64-bit seeds, huge numbers, malformed places, capitals, tabs, CRLF, NUL, bad UTF-8, a
  last line with no newline, a line of 100 MB, and the game piped into itself.
- 20,000 promises and releases, all undone, and then `quit`. It took 1.3 s on a busy machine.

The flow of heat and the wording of reviews were read, but not compared with a separate model.

### For the owner to decide
README.md or NOTES.md describes each of these, so they aren't counted as bugs. Each can cost a player
a score. All use `--seed 7`, and begin with `sample` and `next`.

1. **Should `quit` charge for promises, and without a warning?** This is NOTES.md's open question.
   `promise 13 6`, `quit` leaves with -1,080,000 kr, and there's no `undo` after that. Typing
   `release 13 6` first makes it -540,000 kr, but the game doesn't point that out, and `help` says
   only "walk away, and see your score". Booked tours are charged too. After `promise 10 2`, nine
   `next`s and `book all`, `forecast` says "2 kept, 0 broken", and `quit` then charges 108,000 kr,
   though the ticket says only that this week's bookings "are called off".
2. **Should the game show what the season's end is about to cost?** After `promise 18 6` and eleven
   `next`s, `forecast` shows five of the six bedrooms condemned, and no damages. `next` then takes all
   six, and charges 3,060,000 kr, of which a `release` would have saved half. Likewise, after
   `promise 13 6`, `close all` warns that `next` will end the season, but not of the 1,080,000 kr.
3. **Should the end of input show the score?** Ctrl-D in mid-season prints no score and no seed, and
   nothing is saved. The ticket asks for just that, but it loses the evening that `quit` now keeps.

## 8 January 2027, at 5e1f065 (a second look: heat, reviews and late spring)

No bug was found. The three questions above are still open.

### What was tried
All of this was on the built program.
- 782 seasons (10,065 weeks) in random hotels, beside a model of the heat in another language. The
  melt and the guests' share of it agreed to within 2 liters a week, as did each room's drip.
  Thicknesses, night temperatures and condemned rooms all matched, and so did the floor plan's walls,
  roofs and "NO EXIT". The hotels included thin snow, and closed rooms whose walls had melted away.
- The stars, room and topic of those seasons' 19,072 reviews, and the reputation after each week.
  Every comment that has a topic came up.
- 1,592 weeks that turned out just as forecast. `forecast` gave the same drip table and news as `next`.
- 2,000 seasons played to last as long as possible. 1,324 got past week 17, and the longest ended on
  15 June, in week 20. Also a tour in week 18, the agency after its last week, and `quit` in week 19.
- One hotel built in two orders, on 100 seeds, which made no difference to the drip tables or news.
- A game at a terminal with no `--seed`, and then a replay from the seed that it printed. Standard
  input closed or a folder, and output to a full disk.

The model takes its rules and constants from the code, since the spec gives none, though it works out
the sun's bearing another way. So it would catch a slip, but not a badly chosen rule.

### For the owner to decide
Nothing rules these out, so they aren't counted as bugs. Both use `--seed 7`, and begin with
`build hall b2 f2`, `build bed a2 c2 g2`, `door b2`, `door f2`, `patch a2 c2 f2 g2 70`, `next`,
`promise 10 1` and nine more `next`s.

1. **When two parties must move in the same hour, who gets the last free room?** Today it depends on
   the order in which the bookings were typed, which nothing shows or explains. After `book 9 a2`,
   `book 1 c2`, `next`, the hall B2 is condemned, Tour 9 moves to G2, and the purse is -46,000 kr.
   With the two bookings swapped, the plan is the same, but Novak gets G2, the tour is bused, and the
   purse is -129,100 kr. So it is after `book 9 a2`, `book 1 c2`, `book 9 a2`, where just repeating a
   booking costs 83,100 kr. The order that `book all` uses, tours first, would keep the promise.
2. **Should the drip report show the store, and should the store melt so fast?** Week 9 says that
   49,362 liters melted, but its rows add up to 21,195. Another 28,166 came from the store, which
   lost 19% of its ice that week, while the walls, out in the sun with no snow, lost 15%. The ice
   account is right. But the welcome says that spare ice "stays in the store for patching", and neither
   `help` nor README.md's rules of play warn that it melts there.

Two oddities of wording cost nothing. A party that's bused because it lost its way out may write "Our
room is now a pond" of a room that's still open (22 of the reviews). And on the sample's 45 cm walls,
`patch all 30` says "The ice there is already 30 cm thick."
