# Notes

## Rules that must always hold
1. Ice melts only after it has warmed to its melting point, and then takes 334 kJ for each kilogram.
2. Every kilogram of the harvest is in a wall or a roof, is in the store, or has turned to water. Snow has an account of its own, under the same rules. Only heat makes water, and only when `next` plays a week. No other command, not even `undo` or `quit`, changes the water or the total heat in the ice or the snow.
3. No guest is ever in a room that's unsafe, or that has no safe way out.
4. No room is let to two parties at once, and no party has two rooms. No party loses a room that's fit to let, unless you cancel or move its booking, or its stay ends.
5. A command that's refused changes nothing, not even what `undo` can take back. Nor do `forecast`, `agency`, `plan` and `help`.
6. A room that's closed when a week ends stays closed, and every season comes to an end. (`undo` can take back this week's `close`, and in midwinter you can quarry a room and build a new one.)
7. Every booked party ends its week in a safe room or in town, with one review and one bill. `quit` calls this week's bookings off, so those parties have neither.
8. A move never makes a party's room cost more than the one that it was booked into.
9. A party is refunded just when it has had fewer than seven nights.
10. Once a room has closed, how its vent was set makes no further difference to the heat.
11. By the season's end, every promise that you didn't undo has been settled exactly once, at the price that it was made for: kept, or broken and paid for. Closing rooms, quarrying them or quitting never escapes damages.
12. The purse changes only when a week ends.
13. The same parties in the same rooms give the same week, in whatever order you booked them.
14. A drip report's rows and its "Also melted" line add up to the week's melt, short by at most a liter for each shared wall.

## Other rules

### The building and the weather
- Each wall, roof, snowbank and store has one temperature. Water runs off, and never freezes again. Ice from the store is as cold as the store was, and quarried ice takes its own cold back there.
- Two rooms share a wall just when they're side by side, and never share a roof.
- A short store goes to the thinnest walls and roofs first.
- Building on an open room changes its kind, for no ice. A hall that becomes a bedroom loses its door.
- A door lets in outdoor air, unless it's blocked or its room has closed. Then it isn't on the plan either. A blocked door comes back when what's in its way is quarried.
- A closed room shades its neighbors, blocks doors and keeps snow off a shared wall until it's quarried, however little is left of it.
- A room's vent is shut from the moment that it's closed or condemned. `undo` of a `close` brings it back as it was. For the week in which a room is condemned, the drip report and the reviews go by the vent that you set.
- A wing is a fixed part of the plot: north, south, east, west or middle.
- A week lasts seven days, from noon to noon, unless the season ends in it. None is skipped or repeated.
- The weather depends on the seed alone. A week is within 2°C of its forecast, and its sky may differ.

### Bookings, guests and money
- Any free bedroom or suite that's safe and has a safe way out can be let.
- `book all` takes the tours and then the others, each by best offer and then by number. Unless you name the room, suites are kept for honeymoons and critics while other rooms are free, and the sturdiest room goes first.
- An order that makes a booked room unusable puts its party back on the list. The "booking is off" lines come in the order of booking, except that the latest booking takes the place of one that you cancel or make again.
- Guests are out from 10 to 16 o'clock. From 16 to 20 they spread over every bar that's safe and has a safe way out, even if they cross open ground to reach it. They pay for a night at the bar if there's such a bar at 18.
- A night counts if the party still has a room at 8 o'clock.
- A stag party is heard by whoever is next door in any hour from 20 to 8 o'clock, through a wall under 40 cm.
- Cold, drips and stale air only cost stars, and make no room unsafe. A critic's review counts as four.
- There's no upkeep for a week in which the last bedroom closes before the first midnight.

### Forced moves
- A party leaves in the hour that its room turns unsafe or loses its way out. If it still needs a room, it gets the sturdiest one that's free at its turn. The news comes in the order of the turns.
- A party that's moved or checks out early reviews its last room as if it had been there all week. A move costs a star, and checking out early costs none. A party that only lost its way out may still write "We checked in, and then the room checked out." or "Loved both our rooms. The first has since left."

### The agency
- `agency`, `promise` and `release` give the first refusal that applies: a malformed line or ROOMS under 1, a hotel that isn't open, a week that the agency doesn't deal in, and then too few rooms or promises. A number that doesn't fit in 64 bits is malformed.
- A released promise no longer counts toward its week's total, so that room can be promised again, at today's price. You may still `release` at half price after you've given up the last bedroom, until the season ends.
- Tours join the end of the enquiries in the order promised, and each is named for its number there. One that's never booked writes no review.

### Reports
- "Also melted" counts this week's ice, without snow, and is left out when both its numbers are 0. A room that had closed before the week was played counts as its row would: half of each shared wall, rounded down.
- "Rooms promised:" is one line, even if it's wider than 80 columns.
- The weekly "Promises:" line, and the forecast's, count that week's tours and releases. Promises that the season's end breaks are only in the closing's line. So are the week's own if you quit or give up the last bedroom yourself, since that week has no report.
- "If the season ends this week" ends every forecast, even if every room lasts, and follows every "No bedroom is left". It sums the whole prices of later weeks' promises, without this week's tours or what you've released. It's left out if there are none, and a refusal never has it.
