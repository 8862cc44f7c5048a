# The Ice Hotel in April

This is a game for the terminal, which you play by typing a line at a time. You build a hotel from
300 tonnes of river ice, and keep it open as far into spring as you dare. The later it gets, the
more your guests pay, and every one of them helps to melt it. Your score is the date of your last
guests, the money that you leave with, and your stars.

## Your first week

Build the game and start it. A seed gives you the same winter every time, and without `--seed` you
get a new one.

    stet build
    tmp/main --seed 7

Type these lines to build two halls and two bedrooms, cut a door, pack snow around it all, and open
the hotel. (Another time, try `sample` in place of the first four, for a larger, ready-made hotel.)

    build hall d2-d3
    build bed c3 e3
    door d2
    snow all
    next

The game shows the floor plan, and the parties that would like a room. The arrows mark the door, and
`^45 *30` is a roof of 45 cm of ice under 30 cm of snow. On this page, `...` stands for more lines.

    ══ Week 1, from 1 February ═════════════════════════════════════════════════
            A         B         C         D         E         F         G
                                       ***  ***
                                     █████↑↑█████
                                    *██D2 hall ██*
    2       ·         ·         ·   *██        ██*  ·         ·         ·
                             ********██^45 *30 ██********
                           ███████████████  ███████████████
                          *██C3 bed  ██D3 hall ██E3 bed  ██*
    3       ·         ·   *██                            ██*  ·         ·
                          *██^45 *30 ██^45 *30 ██^45 *30 ██*
                           ████████████████████████████████
                             ********  ********  ********
    Walls: █ 40 cm or more  ▓ 30s  ▒ 20s  ░ unsafe   ^ roof, cm   * snow, cm
    ...
    #  Enquiry                Beds    Heat      Offer  Hopes for       Room
    1  Novak    glaciologist     1   350 W   4,000 kr  to see it melt  -
    ...
    7  Rossi    stag party       5  2250 W  21,200 kr  a bar           -
    8  Dubois   film crew        3  2550 W  22,600 kr  bright lamps    -

Now give the rooms to the best offers, and let the week go by.

    book all
    next

You hear from the guests, and see what melted. Then comes the floor plan for week 2.

    GUEST BOOK
    ★★★☆☆ Rossi, E3: "NO BAR??"
    ★★★★☆ Dubois, C3: "Nine hours, and not a sound but the frost."

    DRIP REPORT, with the centimeters left in each roof and wall
    Room  Vent   Lamps   Night  Liters  Roof   N   E   W   S  Fastest loss
    D2    night  bright    -8°       0    45  45  45  45  45
    C3    night  bright     2°     422    44  44  44  43  43  1 cm south
    D3    night  bright    -7°       3    45  45  45  44  45
    E3    night  bright     1°     235    44  44  44  45  44  1 cm south
    661 liters of ice melted, 661 of them thanks to your guests.
    Takings 43,800 kr, upkeep 8,000 kr.

## How to play

Each week you can `book` guests, set a `vent`, dim the `lamps`, `patch` with ice from the store, pack
`snow`, and `close` or `quarry` a room or a wing. `forecast` shows how the week is likely to go,
`undo` takes an order back, and `next` plays the week. `help` lists every command.

### The ice
- Sun, bodies and lamps warm the rooms. The thinner a wall, the more heat it lets through.
- Snow keeps the sun off, and the guests' heat in. Vents help in a frost, and hurt in a thaw.
- A room is unsafe, and is condemned, when its roof or any wall is under 20 cm. A bedroom can only
  be let if safe halls or bars lead from it to a door with open ground ahead.
- The ice in the store melts too, once the weather is mild. A line under the drip report's rows says
  how much, and what melted in rooms that had already closed.

### The guests
- Offers rise with the date and with your reviews. A bar earns 150 kr a guest a night, and every
  open room costs 2,000 kr a week.
- A party pays its offer, and a quarter more if every room that it had during the week was a suite.
  Changing its booking before `next` doesn't count.
- A party that loses its room or its way out is moved, or else bused to town with a full refund. But
  once it has had its seventh night, at 8 on its last morning, it checks out early and pays its
  whole bill, bar included.
- Parties that must leave in the same hour take turns at the free rooms: tours first and then the
  others, each by best offer and then by lowest number.

### The end
- The season ends when the last bedroom or suite closes. To see May, saw up one wing to patch
  another.
- Once the hotel is open, you can `quit` to walk away, and see your score and the seed. That ends
  the week and the season at once, and asks for no confirmation. Nothing more melts, there's no
  upkeep for the week, and its bookings are called off. Your work on the building stands.
- Ending the input, as Ctrl-D does, stops the game and prints nothing, not even the score. A game is
  never saved.

## The gamble

Once the hotel is open, a tour agency will buy rooms for weeks 10 to 18, if that week is still to
come. It pays 3,000 kr × (WEEK − 8) × (WEEK − this week) a room, so the best prices are for the
weeks that you're least sure of seeing. A room in week 13 fetches 180,000 kr if you promise it in
week 1, and 15,000 kr if you wait until week 12.

    agency          # list today's prices
    promise 13 2    # two more rooms for week 13
    release 13 1    # break the latest of those promises

- For each week, you can promise as many rooms as are fit to let today. Losing rooms later cancels
  nothing.
- When the week comes, each room brings a family, such as "Tour 9", whose offer is that room's
  price. You have to book it yourself, and `book all` takes the tours first. It's housed, billed and
  reviewed like any family.
- A promise is kept if its family has seven nights. If it's never booked, or is bused to town, you
  earn nothing and pay its whole price in damages.
- If you see the thaw coming, `release` a promise before its week, for half its price.
- However the last bedroom closes, every promise for a later week costs its whole price.
- If you `quit`, so do those promises and this week's tours, even if they're booked. What you've
  already released still costs half.
- Damages are paid when the week ends, even if that takes the purse below zero. Until then, `undo`
  takes back a promise or a release. `forecast` shows the damages for this week's tours and
  releases, and then what promises for later weeks will cost if the season ends this week. You're
  also told that cost when an order leaves you with no bedroom.

## What's proved, and what's only tested

A rule that's proved holds for every game, and one that's tested holds for the games that were
tried. The proofs are about the game's own records. Reading what you type, choosing what to refuse,
and all that's printed, even the score, are only tested. Indexes and arithmetic that aren't proved
are checked as the game runs, and the proofs say nothing of a run that such a check stops.

| Subject | What's proved | What's only tested |
|-|-|-|
| Melting | Ice only melts once it has warmed to 0°C, and only when a week goes by. | The weather follows the season, and sun, bodies, lamps and vents warm or cool the right pieces. |
| The harvest | Wall, store and water add up to the harvest, for ice and for snow. | All of the wall belongs to some room, and each drip report adds up. |
| Rooms | Each hour condemns just the unsafe rooms. A room that's closed when a week ends stays closed, with its vent shut. | Each order does to the building what it says. |
| Safety | Every party in the hotel has one safe room of its own, with a safe way out. A way out is found if there is one. | The proofs' idea of a way out is the right one. |
| Forced moves | Parties that must leave take their turns in order, and nobody loses a fit room in that hour. | A party only moves or leaves when it must, and gets the sturdiest free room. No other party is taken for a tour. |
| Bills | In a week that's played, each party gets one review and one bill, at the prices above. It's refunded just when it has had under seven nights. | Its nights, its evenings at the bar and its rooms are counted correctly, and its review fits its stay. |
| The purse | A week adds the bills, less the upkeep and the damages. | The offers and the upkeep are worked out correctly. |
| Promises | Each promise keeps its price, and is settled once by the season's end, with the damages above. | The rooms that you may promise are counted correctly, and no tour shares its number with another party. |
| Commands | A refused line changes nothing. `undo` restores the game as it was before the latest order, and can't turn back time. | The order of booking makes no difference to a week. |
| The end | A week ends the season just when it leaves no bedroom or suite open. `quit` changes the score only by the damages. | No week is skipped or repeated, every season ends, and care makes it longer. |

The tests also play whole seasons of random orders, and compare each week with plain models of the
guests and the agency. Those borrow the game's own flow of heat and search for a way out, and that
search is compared with a flood from the doors. To run all the checks, use `stet prove --thorough`
and then `stet test --thorough --scripts`.
