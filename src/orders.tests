import ./fixtures { at }
import ./player { after, converse }

fn area(word: Str) -> List<Spot> { plot.parse_area(word) else panic("not an area") }

// It has five enquiries or more.
fn sample_hotel() -> Season {
  var game = Season(1)
  _ = carry_out(edit game, :sample)
  game.open()
  game
}

fn refusal(take game: Season, order: Order) -> Text? {
  before = copy game
  _ = carry_out(edit game, order) catch e {
    expect game == before
    return e.reason
  }

  none
}

test "every bed in the sample has a way out" {
  expect plot.names(sample_hotel().hotel.free_rooms()) == "C2 E2 B3 F3 C4 E4"
}

test "an order that can't be finished isn't begun" {
  expect refusal(Season(1), :build(:bedroom, area("all")))
    == "There isn't enough ice in the store for E3."
  expect refusal(sample_hotel(), :book_anywhere([1, 99])) == "There's no enquiry 99."
  expect refusal(sample_hotel(), :book_anywhere([1, 1])) is not none
}

test "once the hotel is open, nothing new is built, but a room can become a hall" {
  expect refusal(
    sample_hotel(),
    each(:build(:hall, area("a1")), :build(:suite, area("e2")), :sample),
  ) is not none
  expect refusal(sample_hotel(), :build(:hall, area("e2"))) is none
}

test "a door needs a hall or a bar, and open ground" {
  game = sample_hotel()
  expect refusal(game, :door(at("c2"), none))
    == "A door goes in a hall or a bar, and C2 is a suite."
  expect refusal(game, :door(at("a1"), none)) == "There's no room at A1."
  expect refusal(game, :door(at("d3"), none)) is not none
  expect refusal(game, :door(at("d4"), :west)) is not none
  expect refusal(game, :door(at("d4"), none)) is none
}

test "giving up the wing with the door cancels every booking, until there's a new door" {
  var game = sample_hotel()
  _ = carry_out(edit game, :book(1, at("b3")))
  expect carry_out(edit game, :close(area("north"))).lines() == [
    "Closed C2 D2 E2 for good.",
    "{game.enquiries[0].name} can't stay in B3 now, so that booking is off.",
  ]
  expect refusal(game, :book_all) == "There's no room free."
  expect carry_out(edit game, :door(at("d4"), none)) == "D4 has a door to the south."
  expect refusal(game, :book(1, at("b3"))) is none
}

test "a quarried wing patches another" {
  var game = sample_hotel()
  store = game.hotel.building.ice.store.kilograms
  _ = carry_out(edit game, :quarry(area("east")))
  expect game.hotel.building.ice.store.kilograms == store + 4 * 4_500
  _ = carry_out(edit game, :patch(area("west"), 65))
  expect game.hotel.building.ice.store.kilograms == store + 4 * 4_500 - 5 * 2_000
  expect refusal(game, :patch(area("west"), 65)) == "The ice there is already at least 65 cm thick."
}

test "when rooms are short, the best offers get them" {
  var game = sample_hotel()
  _ = carry_out(edit game, :close(area("b3") + area("f3") + area("c4") + area("e4")))
  _ = carry_out(edit game, :book_all)
  expect game.hotel.stays.values().map(stay => stay.party.offer).sorted()
    == game.enquiries.map(party => party.offer).sorted().last_items(2)
}

test "a canceled booking frees its room" {
  var game = sample_hotel()
  _ = carry_out(edit game, :book(2, at("c2")))
  expect carry_out(edit game, :cancel([2])) == "C2 is free again." and game == sample_hotel()
}

test "the suite is kept for the honeymoon, though the stags offer more" {
  var game = sample_hotel()
  game.enquiries = [
    Party { number: 1, name: "Berg", kind: :stag, offer: 22_000 },
    Party { number: 2, name: "Ito", kind: :honeymoon, offer: 13_000 },
  ]
  expect carry_out(edit game, :book_all).lines()
    == ["Berg (stag party) is booked into E2.", "Ito (honeymoon) is booked into C2."]
}

test "a layer is refused just when it's all at least that thick, and the refusal says no more" (
  first: Thickness,
  second: Thickness,
  cm: Thickness,
) {
  var game = Season(1)
  rooms = area("a1-b1")
  _ = carry_out(edit game, :build(:hall, rooms))
  _ = game.hotel.alter((edit site) => {
    for i, layer in [first, second] {
      site.patch([rooms[i]], layer)
      site.pack_snow([rooms[i]], layer)
    }
  })

  (thinnest_ice, thinnest_snow) = (max(min(first, second), 45), min(first, second))
  expect refusal(game, :patch(rooms, cm))
    == if thinnest_ice >= cm { "The ice there is already at least {cm} cm thick." } else { none }
  expect refusal(game, :snow(rooms, cm))
    == if thinnest_snow >= cm { "The snow there is already at least {cm} cm deep." } else { none }
}

test "a refusal to patch or pack snow doesn't understate what's there" {
  var session = after(["sample"])
  converse(edit session, [
    ("patch all 30", "The ice there is already at least 30 cm thick."),
    ("patch all", "The ice there is already at least 45 cm thick."),
    ("snow all 10", "The snow there is already at least 10 cm deep."),
  ])
}
