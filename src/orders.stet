// What the player can have done, between one week and the next.
import ./agency { Ledger, Rooms }
import ./building { Building, Kind, Lamps, Room, Thickness, Vent, is_unheated, reopens_nothing }
import ./guests { Party }
import ./hotel { Hotel }
import ./plot { Side, Spot }
import ./refusal { Refusal, refuse }
import ./safety
import ./season { Season }

pub type Order =
  | build(Kind, List<Spot>)
  | sample
  | door(Spot, Side?)
  | snow(List<Spot>, Thickness)
  | patch(List<Spot>, Thickness)
  | vent(List<Spot>, Vent)
  | lamps(List<Spot>, Lamps)
  | close(List<Spot>)
  | quarry(List<Spot>)
  | book(Int, Spot)
  | book_anywhere(List<Int>)
  | book_all
  | cancel(List<Int>)
  | promise(week: Int, Rooms)
  | release(week: Int, Rooms)

// No water is made, no ice comes nearer to melting, and the date and the score stand still.
pub spec fn takes_no_time(before: Season, later: Season) -> Bool {
  is_unheated(before.hotel.building, later.hotel.building)
    and identical(later, Season { ..before, hotel: later.hotel, ledger: later.ledger })
    and agency.settles_nothing(before.ledger, later.ledger)
}

// A party keeps its room while that's fit to let, unless it's one of those that are named.
spec fn keeps_bookings(before: Hotel, later: Hotel, named: [Int]) -> Bool {
  every spot, stay in before.stays {
    later.stays.get(spot)?.party == stay.party
      or named.has(stay.party.number)
      or not hotel.is_fit_to_let(later.building, spot)
  }
}

// The parties that an order is meant to move or to put back on the list.
spec fn Order.named_parties(self) -> [Int] {
  match self {
    :book(number, _) => [number]
    :cancel(numbers) => numbers
    else => []
  }
}

// Only `promise` and `release` touch the ledger, so giving up rooms cancels nothing.
pub spec fn Order.is_entered(self, before: Season, later: Ledger) -> Bool {
  match self {
    :promise(week, rooms) => before.phase == :running
      and agency.adds_promises(before.ledger, later, week, rooms, before.week)
    :release(week, rooms) =>
      before.phase == :running and agency.releases_promises(before.ledger, later, week, rooms)
    else => later == before.ledger
  }
}

// Carries out all of an order or none of it, and returns what to tell the player.
pub fn carry_out(edit game: Season, order: Order) -> Text {
  claim if fails { identical(game, old game) }
  claim takes_no_time(old game, game)
  claim game.phase == :building or reopens_nothing(old game.hotel.building, game.hotel.building)
  claim keeps_bookings(old game.hotel, game.hotel, order.named_parties())
  claim if succeeds { order.is_entered(old game, game.ledger) }

  var changed = copy game
  reply = apply(edit changed, order)
  game = changed
  reply
}

fn apply(edit game: Season, order: Order) -> Text {
  claim takes_no_time(old game, game)
  claim game.phase == :building or reopens_nothing(old game.hotel.building, game.hotel.building)
  claim keeps_bookings(old game.hotel, game.hotel, order.named_parties())
  claim if succeeds { order.is_entered(old game, game.ledger) }

  may_build = game.phase == :building
  match order {
    :build(kind, spots) =>
      do_work(edit game, (edit site) => build(edit site, kind, spots, may_build))
    :sample => do_work(edit game, (edit site) => build_sample(edit site, may_build))
    :door(spot, side) => do_work(edit game, (edit site) => cut_door(edit site, spot, side))
    :snow(spots, cm) => do_work(edit game, (edit site) => pack_snow(edit site, spots, cm))
    :patch(spots, cm) => do_work(edit game, (edit site) => patch(edit site, spots, cm))
    :vent(spots, vent) => do_work(edit game, (edit site) => {
      "Vents set to {vent.name} in {refit_all(edit site, spots, (edit room) => room.vent = vent)}."
    })
    :lamps(spots, lamps) => do_work(edit game, (edit site) => {
      "Lamps are {lamps.name} in {refit_all(edit site, spots, (edit room) => room.lamps = lamps)}."
    })
    :close(spots) => do_work(edit game, (edit site) => {
      "Closed {refit_all(edit site, spots, (edit room) => room.is_open = false)} for good."
    })
    :quarry(spots) => do_work(edit game, (edit site) => quarry(edit site, spots))
    :book(number, spot) => book(edit game, enquiry(game, number), spot)
    :book_anywhere(numbers) =>
      numbers.map(number => book_anywhere(edit game, enquiry(game, number))).join("\n")
    :book_all => book_best_offers(edit game)
    :cancel(numbers) => numbers.map(number => cancel(edit game, enquiry(game, number))).join("\n")
    :promise(week, rooms) => promise(edit game, week, rooms)
    :release(week, rooms) => release(edit game, week, rooms)
  }
}

// Parties whose rooms can't be used after the work go back on the list of enquiries.
fn do_work(edit game: Season, work: fn(edit Building) -> Text fails Refusal) -> Text {
  claim takes_no_time(old game, game)
  claim keeps_bookings(old game.hotel, game.hotel, [])
  claim game.ledger == old game.ledger

  var reply = ""
  displaced = game.hotel.alter((edit site) => { reply = work(edit site) })
  for (room, party) in displaced {
    reply += "\n{party.name} can't stay in {room} now, so that booking is off."
  }

  reply
}

fn build(edit site: Building, kind: Kind, spots: [Spot], may_build: Bool) -> Text {
  claim is_unheated(old site, site)
  claim may_build or reopens_nothing(old site, site)

  if not may_build and (kind != :hall or spots.any(spot => not site.rooms.has(spot))) {
    refuse("The builders have gone home. All that you can do now is turn a room into a hall.")
  }

  for spot in spots {
    invariant may_build
      or (reopens_nothing(old site, site) and every one in spots { site.rooms.has(one) })

    if not site.rooms.has(spot) { site.build(spot, kind) }
    site.refit(spot, (edit room) => {
      room.kind = kind
      if kind.has_beds { room.door = none }
    })
  }

  "Built: {kind.name} at {plot.names(spots)}. {site.ice.store.kilograms.with_commas()} kg of ice is in the store."
}

const sample_plan: List<(Kind, Text)> = [
  (:hall, "c3-e3"),
  (:hall, "d2"),
  (:bar, "d4"),
  (:suite, "c2"),
  (:bedroom, "e2"),
  (:bedroom, "b3"),
  (:bedroom, "f3"),
  (:bedroom, "c4"),
  (:bedroom, "e4"),
]

fn build_sample(edit site: Building, may_build: Bool) -> Text {
  claim is_unheated(old site, site)
  claim may_build or reopens_nothing(old site, site)

  if not may_build or not site.rooms.is_empty() {
    refuse("The sample needs an empty plot, in midwinter.")
  }

  for (kind, area) in sample_plan {
    _ = build(edit site, kind, plot.parse_area(area) else panic("the sample is on the plot"), true)
  }

  _ = cut_door(edit site, Spot { column: 3, row: 1 }, :north)
  site.pack_snow(site.open_spots(), 30)
  "The architect's plan is up: six rooms to let and a bar, under 30 cm of snow."
}

fn cut_door(edit site: Building, spot: Spot, wanted: Side?) -> Text {
  claim is_unheated(old site, site) and reopens_nothing(old site, site)

  side = Side.all.first_where(
    one => (wanted is none or wanted == one) and safety.is_clear(site, spot, one)
  )
  if site.rooms.get(spot) is some(room) and room.kind.has_beds {
    refuse("A door goes in a hall or a bar, and {spot} is a {room.kind.name}.")
  }

  site.refit(spot, (edit room) => room.door = side)
  facing = side
    else refuse("A door at {spot} needs open ground ahead, all the way to the edge of the plot.")
  "{spot} has a door to the {facing.name}."
}

// An area may take in bare ground and closed rooms, which are passed over.
fn open_rooms(site: Building, spots: [Spot]) -> List<Spot> {
  rooms = spots.filter(spot => site.is_open(spot))
  if rooms.is_empty() { refuse("There's no open room there.") }
  rooms
}

// Returns the names of the rooms that it changed.
fn refit_all(edit site: Building, spots: [Spot], change: fn(edit Room)) -> Text {
  claim is_unheated(old site, site) and reopens_nothing(old site, site)

  rooms = open_rooms(site, spots)
  for spot in rooms { site.refit(spot, change) }
  plot.names(rooms)
}

fn pack_snow(edit site: Building, spots: [Spot], cm: Thickness) -> Text {
  claim is_unheated(old site, site) and reopens_nothing(old site, site)

  before = site.snow.store.kilograms
  if before == 0 { refuse("There's no snow left in the heap.") }
  site.pack_snow(open_rooms(site, spots), cm)
  left = site.snow.store.kilograms
  if left == before { refuse("The snow there is already at least {cm} cm deep.") }
  "Packed {(before - left).with_commas()} kg of snow. {left.with_commas()} kg is in the heap."
}

fn patch(edit site: Building, spots: [Spot], cm: Thickness) -> Text {
  claim is_unheated(old site, site) and reopens_nothing(old site, site)

  before = site.ice.store.kilograms
  if before == 0 { refuse("The store is empty. Quarry a room to fill it.") }
  site.patch(open_rooms(site, spots), cm)
  left = site.ice.store.kilograms
  if left == before { refuse("The ice there is already at least {cm} cm thick.") }
  "Patched with {(before - left).with_commas()} kg of ice. {left.with_commas()} kg is in the store."
}

fn quarry(edit site: Building, spots: [Spot]) -> Text {
  claim is_unheated(old site, site) and reopens_nothing(old site, site)

  rooms = spots.filter(spot => site.rooms.has(spot))
  if rooms.is_empty() { refuse("There's nothing to quarry there.") }
  for spot in rooms { site.quarry(spot) }
  "Sawed up {plot.names(rooms)}. {site.ice.store.kilograms.with_commas()} kg of ice is in the store."
}

fn enquiry(game: Season, number: Int) -> Party {
  game.enquiries.first_where(party => party.number == number)
    else refuse("There's no enquiry {number}.")
}

fn book(edit game: Season, party: Party, spot: Spot) -> Text {
  game.hotel.check_in(party, spot)
  "{party.name} ({party.kind.title}) is booked into {spot}."
}

// Suites are kept for those who expect one. Beyond that, the sturdiest room goes first.
fn book_anywhere(edit game: Season, party: Party) -> Text {
  if game.hotel.room_of(party.number) is some(room) { refuse("{party.name} already has {room}.") }
  site = game.hotel.building
  best = game.hotel.free_rooms().max_by(spot => {
    is_suite = site.rooms.get(spot)?.kind == :suite
    (is_suite == party.kind.expects_suite(), site.ice_cm(site.thinnest(spot)))
  })

  book(edit game, party, best else refuse("There's no room free for {party.name}."))
}

fn book_best_offers(edit game: Season) -> Text {
  waiting = game.enquiries.filter(party => game.hotel.room_of(party.number) is none)
  if waiting.is_empty() { refuse("Nobody is waiting for a room.") }
  free_rooms = game.hotel.free_rooms().size
  if free_rooms == 0 { refuse("There's no room free.") }
  best = waiting.sorted_by(party => party.rank())
  best.first_items(free_rooms).map(party => book_anywhere(edit game, party)).join("\n")
}

fn cancel(edit game: Season, party: Party) -> Text {
  room = game.hotel.room_of(party.number) else refuse("{party.name} has no booking.")
  game.hotel.check_out(room)
  "{room} is free again."
}

fn promise(edit game: Season, week: Int, rooms: Rooms) -> Text {
  game.refuse_until_open()
  price = game.ledger.promise(week, rooms, game.week, game.hotel.rooms_to_let())
  "Promised {rooms} for week {week}, at {price.with_commas()} kr a room."
}

fn release(edit game: Season, week: Int, rooms: Rooms) -> Text {
  game.refuse_until_open()
  damages = game.ledger.release(week, rooms, game.week)
  "Released {rooms} for week {week}, for {damages.with_commas()} kr in damages."
}
