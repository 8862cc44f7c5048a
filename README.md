# The Ice Hotel in April

A game for the terminal, played a line at a time. Build a hotel from 300 tonnes of river ice, and
keep it open as far into spring as you dare, while every paying guest helps to melt it.

    stet build
    tmp/main            # a new winter
    tmp/main --seed 7   # the same winter every time

## Playing

Type `sample` for a ready-made hotel, or lay out your own. This builds one, opens it, and plays its
first week:

    build hall d2-d3
    build bed c3 e3
    door d2
    snow all
    next
    book all
    forecast
    next

Each week you can `book`, `vent`, dim the `lamps`, `patch`, pack `snow`, and `close` or `quarry` a
room or a wing. `forecast` shows what that would do, `undo` takes an order back, and `help` lists
every command. After `next` come the guest book, the drip report and the new floor plan.

- Sun, bodies and lamps warm the rooms. The thinner a wall, the more heat it lets through.
- A room is condemned when its roof or any wall is under 20 cm. A bedroom can only be let if safe
  halls or bars lead from it to a door with open ground ahead.
- The ice in the store melts too, once the weather is mild. A line under the drip report's rows says
  how much, and what melted in rooms that had already closed.
- Snow keeps the sun off, and the guests' heat in. Vents help in a frost, and hurt in a thaw.
- Offers rise with the date and with your reviews. A suite earns a quarter more, a bar earns 150 kr
  a guest a night, and every open room costs 2,000 kr a week.
- A party only pays the extra quarter if every room that it had during the week was a suite.
  Changing its booking before `next` doesn't count.
- A party that loses its room or its way out is moved, or else bused to town with a full refund. But
  once it has had its seventh night, at 8 on its last morning, it checks out early and pays its
  whole bill, bar included.
- Parties that must leave in the same hour take turns at the free rooms: tours first and then the
  others, each by best offer and then by lowest number.
- The season ends when the last bedroom closes. To see May, saw up one wing to patch another.
- Once the hotel is open, you can `quit` to walk away, and see your score and the seed. That ends
  the week and the season at once. Nothing more melts, there's no upkeep for the week, and its
  bookings are called off. Your work on the building stands.

## The gamble

Once the hotel is open, a tour agency will buy rooms for weeks 10 to 18, if that week is still to
come. It pays 3,000 kr × (WEEK − 8) × (WEEK − this week) a room, so the best prices are for the
weeks that you're least sure of seeing. A room in week 13 fetches 180,000 kr if you promise it in
week 1, and 15,000 kr if you wait until week 12.

    agency          # list today's prices
    promise 13 2    # two more rooms for week 13
    release 13 1    # break the latest of those promises

- For each week, you can promise as many rooms as are fit to let today. Losing rooms later cancels
  nothing.
- When the week comes, each room brings a family, such as "Tour 9", whose offer is that room's
  price. You have to book it yourself, and `book all` takes the tours first. It's housed, billed and
  reviewed like any family.
- A promise is kept if its family has seven nights. If it's never booked, or is bused to town, you
  earn nothing and pay its whole price in damages.
- If you see the thaw coming, `release` a promise before its week, for half its price.
- However the last bedroom closes, every promise for a later week costs its whole price.
- If you `quit`, so do those promises and this week's tours, even if they're booked. What you've
  already released still costs half.
- Damages are paid when the week ends, even if that takes the purse below zero. Until then, `undo`
  takes back a promise or a release. `forecast` shows the damages for this week's tours and
  releases, and then what promises for later weeks will cost if the season ends this week. You're
  also told that cost when an order leaves you with no bedroom.

## What's proved

These rules are proved of the game's own records. Reading what you type, choosing which lines to
refuse, and all that's printed, the closing score included, are only tested.

The ice:
- Ice only melts once it has taken up the heat that brings it to 0°C, and then 334 kJ more for each
  kilogram. Nothing but heat makes water. How much heat reaches each piece is only tested.
- Ice that's taken from the store is as cold as the store was, and quarried ice takes its own cold
  back there.
- Wall, store and water always add up to the harvest, for ice and for snow. That all of the wall
  belongs to some room is only tested.
- Only letting a week go by makes water. No other command, not even `undo` or `quit`, changes the
  water or the total heat in the ice or the snow.
- Two rooms share a wall just when they're side by side, and never share a roof.
- A closed room's vent is shut, whether you closed the room or it was condemned.

The guests, tours included:
- Every party's room is a safe bedroom or suite with a safe way out, after every order and every
  hour of melting.
- A way out is found whenever there is one, so any such room can be let if it's free.
- No party has two rooms. No order costs a party its room, unless it cancels or moves that party's
  booking, or leaves the room unfit to let.
- After each hour, every room that's still open is safe. The inspection condemns no safe room.
- After `next`, every booked party ends its week in town, or in a safe room of its own with a safe
  way out. That it's only moved or sent to town when it has to be is only tested.
- Parties that must leave in the same hour are seen to in turn: tours first and then the others,
  each by best offer and then by lowest number. Nobody loses a fit room in that hour. That each gets
  the sturdiest free room, and that no other party counts as a tour, are only tested.
- Body heat is only counted in rooms that are let, and in safe bars with a safe way out. Where it
  goes from there is only tested.
- After `next`, every booked party checks out once, with one review and one bill, and the purse gets
  the bills less the upkeep and the damages. Working out the upkeep is only tested.
- Unless it's refunded, a party pays its offer, a quarter more if all of its rooms were suites, and
  150 kr a guest for each night at the bar. Counting those nights is only tested, and so is keeping
  track of every room of a party that's moved more than once.
- A party is refunded just when it has had fewer than seven nights, and one that keeps a room all
  week has had seven. Counting the nights of a party that leaves for town is only tested.
- A move never makes a party's room cost more than the one that it was booked into.

The promises:
- `promise` adds that many rooms at today's price. `release` takes that week's latest ones, and owes
  half the price of each. No other order changes a promise, so closing or quarrying escapes nothing.
  Counting the rooms that you may promise is only tested.
- A promise stays as it was made until it's released, the season ends or its week begins. When its
  week begins, it becomes one tour on the list of enquiries, whose offer is its price.
- A week settles each of its tours and releases once. A tour's promise is kept just when its family
  has had seven nights, and otherwise costs its whole price. The family is known by its enquiry's
  number, and that no two enquiries share a number is only tested.
- The last week also breaks every later promise, at its whole price, so that none is left. The purse
  pays just these damages.

The commands:
- A line that's refused changes nothing, not even what `undo` can take back. Nor do `forecast`,
  `agency`, `plan` and `help`.
- `undo` restores the game as it was before the latest order, and can't turn back the date or the
  score.
- A room that's closed when a week ends stays closed, whatever you type. (`undo` can take back this
  week's `close`, and in midwinter you can quarry a room and build a new one.)
- Once the hotel is open, `next` plays one week, and changes the game in no other way. The calendar
  is only tested: that a week lasts seven days, and that no week is skipped or repeated, so that
  each promised week comes when it should.
- A week that's played ends the season just when it leaves no bedroom or suite open.
- Once the hotel is open, `quit` ends the season and empties every room. The building, its ice and
  the date stay exactly as they were, and so does the score, apart from damages.
- Quitting costs the whole price of this week's tours and of every later promise, plus what you owe
  for this week's releases, and nothing else.

## What's only tested

- Whole seasons of random orders. Each week is compared with a plain model of the guests: their
  rooms, nights and bills, the ice that their heat leaves, and their lines in the news and the guest
  book. The model uses the game's own flow of heat and search for a way out.
- In those seasons, the replies to `promise` and `release`, the tours, the damages and the lines
  about them after each week are compared with a plain model of the agency. So are the damages that
  `quit` would print in each week, and the warning of what the season's end will cost.
- In those seasons, that the rows and the "Also melted" line of each drip report and forecast add up
  to the week's melt, short by at most a liter for each shared wall.
- That the same parties in the same rooms give the same week, in whatever order they were booked.
- That the proofs' idea of a way out is the right one, and that the shortest is found. Both are
  compared with a flood from the doors, in every 3 by 2 hotel of bedrooms, halls and south doors,
  and in 1,000 larger ones with bars, closed rooms, thin walls and doors on every side.
- The weather, and the flow of heat. In generated hotels, a door lets air in just when the floor
  plan shows it.
- Who hears a stag party, which is compared with the model while rooms give way and parties move.
- That a party is bused if its room gives way before 8 on its last morning, and checks out early in
  each hour after that.
- That a closed room takes up the same heat however its vent had been set.
- That every season ends, and that care makes it longer.
- Reading commands, what each order does, offers, what reviews say, and all that's printed.

Indexes and arithmetic are checked at run time, where they aren't proved. The proofs say nothing of
a run that such a check stops.
