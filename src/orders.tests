import ./fixtures { at, berg }
import ./player { after, converse, reply_to, type_lines }

fn area(word: Str) -> List<Spot> { plot.parse_area(word) else panic("not an area") }

// It has five enquiries or more.
fn sample_hotel() -> Season {
  var game = Season(1)
  _ = carry_out(edit game, :sample)
  game.open()
  game
}

fn refusal(take game: Season, order: Order) -> Text? {
  before = copy game
  _ = carry_out(edit game, order) catch e {
    expect game == before
    return e.reason
  }

  none
}

test "every bed in the sample has a way out" {
  expect plot.names(sample_hotel().hotel.free_rooms()) == "C2 E2 B3 F3 C4 E4"
}

test "an order that can't be finished isn't begun" {
  expect refusal(Season(1), :build(:bedroom, area("all")))
    == "There isn't enough ice in the store for E3."
  expect refusal(sample_hotel(), :book_anywhere([1, 99])) == "There's no enquiry 99."
  expect refusal(sample_hotel(), :book_anywhere([1, 1])) is not none
}

test "once the hotel is open, nothing new is built, but a room can become a hall" {
  expect refusal(
    sample_hotel(),
    each(:build(:hall, area("a1")), :build(:suite, area("e2")), :sample),
  ) is not none
  expect refusal(sample_hotel(), :build(:hall, area("e2"))) is none
}

test "a door needs a hall or a bar, and open ground" {
  game = sample_hotel()
  expect refusal(game, :door(at("c2"), none))
    == "A door goes in a hall or a bar, and C2 is a suite."
  expect refusal(game, :door(at("a1"), none)) == "There's no room at A1."
  expect refusal(game, :door(at("d3"), none)) is not none
  expect refusal(game, :door(at("d4"), :west)) is not none
  expect refusal(game, :door(at("d4"), none)) is none
}

test "giving up the wing with the door cancels every booking, until there's a new door" {
  var game = sample_hotel()
  _ = carry_out(edit game, :book(1, at("b3")))
  expect carry_out(edit game, :close(area("north"))).lines() == [
    "Closed C2 D2 E2 for good.",
    "{game.enquiries[0].name} can't stay in B3 now, so that booking is off.",
  ]
  expect refusal(game, :book_all) == "There's no room free."
  expect carry_out(edit game, :door(at("d4"), none)) == "D4 has a door to the south."
  expect refusal(game, :book(1, at("b3"))) is none
}

test "a quarried wing patches another" {
  var game = sample_hotel()
  store = game.hotel.building.ice.store.kilograms
  _ = carry_out(edit game, :quarry(area("east")))
  expect game.hotel.building.ice.store.kilograms == store + 4 * 4_500
  _ = carry_out(edit game, :patch(area("west"), 65))
  expect game.hotel.building.ice.store.kilograms == store + 4 * 4_500 - 5 * 2_000
  expect refusal(game, :patch(area("west"), 65)) == "The ice there is already at least 65 cm thick."
}

test "when rooms are short, the best offers get them" {
  var game = sample_hotel()
  _ = carry_out(edit game, :close(area("b3") + area("f3") + area("c4") + area("e4")))
  _ = carry_out(edit game, :book_all)
  expect game.hotel.stays.values().map(stay => stay.party.offer).sorted()
    == game.enquiries.map(party => party.offer).sorted().last_items(2)
}

test "a canceled booking frees its room" {
  var game = sample_hotel()
  _ = carry_out(edit game, :book(2, at("c2")))
  expect carry_out(edit game, :cancel([2])) == "C2 is free again." and game == sample_hotel()
}

test "the suite is kept for the honeymoon, though the stags offer more" {
  var game = sample_hotel()
  game.enquiries = [
    berg(:stag, offer: 22_000),
    Party { number: 2, name: "Ito", kind: :honeymoon, offer: 13_000 },
  ]
  expect carry_out(edit game, :book_all).lines()
    == ["Berg (stag party) is booked into E2.", "Ito (honeymoon) is booked into C2."]
}

test "a layer is refused just when it's all at least that thick, and the refusal says no more" (
  first: Thickness,
  second: Thickness,
  cm: Thickness,
) {
  var game = Season(1)
  rooms = area("a1-b1")
  _ = carry_out(edit game, :build(:hall, rooms))
  _ = game.hotel.alter((edit site) => {
    for i, layer in [first, second] {
      site.patch([rooms[i]], layer)
      site.pack_snow([rooms[i]], layer)
    }
  })

  (thinnest_ice, thinnest_snow) = (max(min(first, second), 45), min(first, second))
  expect refusal(game, :patch(rooms, cm))
    == if thinnest_ice >= cm { "The ice there is already at least {cm} cm thick." } else { none }
  expect refusal(game, :snow(rooms, cm))
    == if thinnest_snow >= cm { "The snow there is already at least {cm} cm deep." } else { none }
}

test "a refusal to patch or pack snow doesn't understate what's there" {
  var session = after(["sample"])
  converse(edit session, [
    ("patch all 30", "The ice there is already at least 30 cm thick."),
    ("patch all", "The ice there is already at least 45 cm thick."),
    ("snow all 10", "The snow there is already at least 10 cm deep."),
  ])
}

test "bookings can be changed and canceled, and one that's refused says why" {
  var session = after(["sample", "next"])
  converse(edit session, [
    ("book 2 4", "Abara (critic) is booked into C2.\nPark (glaciologist) is booked into E2."),
    ("book 2", "Abara already has C2."),
    ("book 1 99", "There's no enquiry 99."),
    ("book 1 d3", "D3 has no beds."),
    ("book 1 a1", "There's no room at A1."),
    ("book 1 c4", "Novak (glaciologist) is booked into C4."),
    ("book 3 c4", "C4 is already let to Novak."),
    ("book 1 e4", "Novak (glaciologist) is booked into E4."),
    ("cancel 3", "Gupta has no booking."),
    ("cancel 2 4", "C2 is free again.\nE2 is free again."),
    ("cancel 1 1", "Novak has no booking."),
  ])
  expect reply_to(edit session, "book all") == """
    Dubois (film crew) is booked into E2.
    Rossi (stag party) is booked into B3.
    Quinn (family) is booked into F3.
    Yilmaz (glaciologist) is booked into C4.
    Park (glaciologist) is booked into C2.
    """
  expect reply_to(edit session, "book all") == "There's no room free."
  news = reply_to(edit session, "next")
  expect news.contains(" Novak, E4: ") and news.contains("\nTakings 87,350 kr, upkeep 22,000 kr.\n")
}

test "quarrying makes way for a door, and so does turning a bedroom into a hall after opening" {
  no_ground = "A door at D3 needs open ground ahead, all the way to the edge of the plot."
  no_builders = "The builders have gone home. All that you can do now is turn a room into a hall."
  var session = after([])
  converse(edit session, [
    ("undo", "There's no order to take back."),
    ("forecast", "There's no bedroom."),
    ("next", "You can't open without a bedroom that has a way out, through halls to a door."),
    ("build bed all", "There isn't enough ice in the store for E3."),
  ])
  type_lines(edit session, ["build hall d3", "build bed c3 e3 d2 d4"])
  converse(edit session, [
    ("sample", "The sample needs an empty plot, in midwinter."),
    ("door c3", "A door goes in a hall or a bar, and C3 is a bedroom."),
    ("door a1", "There's no room at A1."),
    ("door d3", no_ground),
  ])
  expect reply_to(edit session, "quarry d4")
    .ends_with("\n\nSawed up D4. 223,500 kg of ice is in the store.")
  expect reply_to(edit session, "door d3 north") == no_ground
  expect reply_to(edit session, "door d3").ends_with("\n\nD3 has a door to the south.")
  _ = session.respond("next")
  converse(edit session, [
    ("build bed d4", no_builders),
    ("build hall a1", no_builders),
    ("build hall d2", "Built: hall at D2. 223,500 kg of ice is in the store."),
    ("door d2 west", "D2 has a door to the west."),
  ])
}

test "giving up a wing calls bookings off in the order that they were made, and is for good" {
  var session = after(["sample", "next", "book 3 f3", "book 1 b3", "book 2 c4"])
  expect reply_to(edit session, "close north") == """
    Closed C2 D2 E2 for good.
    Gupta can't stay in F3 now, so that booking is off.
    Novak can't stay in B3 now, so that booking is off.
    Abara can't stay in C4 now, so that booking is off.
    """
  converse(edit session, [
    ("book all", "There's no room free."),
    ("book 1 b3", "B3 has no safe way out, so nobody may sleep there."),
    ("book 1 e2", "E2 has closed for good."),
    ("build hall c2", "C2 has closed for good."),
    ("door d2", "D2 has closed for good."),
    ("vent north open", "There's no open room there."),
    ("door d4", "D4 has a door to the south."),
    ("quarry a1", "There's nothing to quarry there."),
    ("quarry east", "Sawed up F3. 133,500 kg of ice is in the store."),
  ])
  _ = session.respond("book all")
  expect reply_to(edit session, "next").contains("\nTakings 70,800 kr, upkeep 14,000 kr.\n")
}

test "the store and the heap run out, and quarrying refills both" {
  var session = after(["sample", "build bed a1", "next"])
  converse(edit session, [
    ("patch all 71", "A thickness is from 1 to 70 cm."),
    ("snow all 0", "A thickness is from 1 to 70 cm."),
    ("patch all 70", "Patched with 93,000 kg of ice. 0 kg is in the store."),
    ("patch all 70", "The store is empty. Quarry a room to fill it."),
    ("snow all 70", "Packed 19,500 kg of snow. 0 kg is in the heap."),
    ("snow all 70", "There's no snow left in the heap."),
    ("quarry a1", "Sawed up A1. 33,000 kg of ice is in the store."),
    ("patch all 70", "Patched with 20,000 kg of ice. 13,000 kg is in the store."),
  ])
  expect reply_to(edit session, "plan").contains("""
    Ice: 287,000 wall + 13,000 store + 0 water = 300,000 kg
    Snow: 50,500 wall + 9,500 store + 0 water = 60,000 kg
    """)
}

test "lamps and vents are set however untidily they're typed, and the guests notice" {
  var session = after(["  SAMPLE ", "", "next"], 3)
  converse(edit session, [
    ("melt", "That isn't a command. Try help."),
    ("lamps all", "Try: lamps PLACES dim|bright   (dim lamps give a quarter of the heat)"),
    (
      "vent all half",
      "Try: vent PLACES shut|night|open   (let outside air in: never, by night or always)",
    ),
    ("close a1 z9", "Try: close PLACES   (give rooms up for good, but leave them as shade)"),
    ("Lamps  WEST c2-E2 dim", "Lamps are dim in B3 C2 D2 E2."),
    ("vent south shut", "Vents set to shut in C4 D4 E4."),
  ])
  _ = session.respond("book all")
  news = reply_to(edit session, "next")
  expect news.contains("\n★★★☆☆ Moreau, B3: \"Found the bed by walking into it.\"\n")
  expect news.contains("\nB3    night  dim       -5°       0 ")
  expect news.contains("\nD4    shut   bright    -1°     480 ")
}

test "guests spread over several bars, and use none once the bars' only door has closed" {
  rooms = ["build hall b2 c2", "build bar f2 f3 g3", "build bed a2 b1 c1 b3 g2 f1"]
  var session = after(rooms + ["door c2 south", "door f3 south", "next", "book all"], 5)
  expect reply_to(edit session, "book all") == "Nobody is waiting for a room."
  expect reply_to(edit session, "next").contains(
    "\n0 liters of ice melted, 0 of them thanks to your guests.\nTakings 62,300 kr, upkeep 22,000 kr."
  )
  type_lines(edit session, ["close f3", "book all"])
  expect reply_to(edit session, "next").contains(
    "\n9 liters of ice melted, 9 of them thanks to your guests.\nTakings 51,600 kr, upkeep 20,000 kr."
  )
}
