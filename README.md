# The Ice Hotel in April

A game for the terminal, played a line at a time. Build a hotel from 300 tonnes of river ice, and
keep it open as far into spring as you dare, while every paying guest helps to melt it.

    stet build
    tmp/main            # a new winter
    tmp/main --seed 7   # the same winter every time

## Playing

Type `sample` for a ready-made hotel, or lay out your own. This builds one, opens it, and plays its
first week:

    build hall d2-d3
    build bed c3 e3
    door d2
    snow all
    next
    book all
    forecast
    next

Each week you can `book`, `vent`, dim the `lamps`, `patch`, pack `snow`, and `close` or `quarry` a
room or a wing. `forecast` shows what that would do, `undo` takes an order back, and `help` lists
every command. After `next` come the guest book, the drip report and the new floor plan.

- Sun, bodies and lamps warm the rooms. The thinner a wall, the more heat it lets through.
- A room is condemned when its roof or any wall is under 20 cm. A bedroom can only be let if safe
  halls or bars lead from it to a door with open ground ahead.
- Snow keeps the sun off, and the guests' heat in. Vents help in a frost, and hurt in a thaw.
- Offers rise with the date and with your reviews. A suite earns a quarter more, a bar earns 150 kr
  a guest a night, and every open room costs 2,000 kr a week.
- The season ends when the last bedroom closes. To see May, saw up one wing to patch another.

## What's proved

- Ice only melts once it has taken up the heat that brings it to 0°C, and then 334 kJ more for each
  kilogram. Nothing but heat makes water.
- Wall, store and water always add up to the harvest, for ice and for snow.
- Every party's room is a safe bedroom or suite with a safe way out, after every order and every
  hour of melting. A bar only counts as usable if it's safe and has a safe way out too.
- No party has two rooms, and a booking never takes another party's room.
- An order that's refused leaves the game as it was.
- No work on the building reopens a closed room. (`undo` can take back this week's `close`, and in
  midwinter you can quarry a room and build a new one.)

## What's only tested

- The weather, which walls belong to which room, and how much heat reaches each piece of ice.
- That a way out is found whenever there is one, that unsafe rooms are condemned, that their guests
  are moved or sent to town, and that guests keep to the usable bars.
- That every season ends, and that care makes it longer.
- Reading commands, `undo`, prices, reviews and all that's printed.

Indexes and arithmetic are checked at run time, where they aren't proved.
