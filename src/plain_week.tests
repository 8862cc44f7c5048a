// A plain model of what happens to guests in a week, by the rules in README.md and NOTES.md. It
// borrows the flow of heat and the search for a way out, and must use nothing from week.stet.
import ./building { Building, Room }
import ./guests { Party }
import ./heat { Air }
import ./hotel { Hotel }
import ./plot { Spot }
import ./safety
import ./weather { Weather }

pub data Guest {
  party: Party,
  room: Spot,
  nights: Int = 0,
  bar_nights: Int = 0,
  moves: Int = 0,
  moved_from_bedroom: Bool = false,
  is_in_town: Bool = false,
  was_bused: Bool = false,
  heard_stags: Bool = false,
}

// `guests` is in the order in which they got their rooms, or left.
pub data Outcome { site: Building, guests: List<Guest> }

pub fn run(inn: Hotel, first_day: Int, conditions: Weather) -> Outcome {
  var week = Outcome {
    site: inn.building,
    guests: inn.stays.map((room, stay) => Guest { party: stay.party, room }),
  }

  var air = Air()
  for clock in 12..12 + 7 * 24 {
    if not week.site.rooms.any((_, room) => room.is_open and room.kind is :bedroom | :suite) {
      break
    }

    outdoors = conditions.outdoors(first_day + clock / 24, clock % 24)
    bodies = week.spend_hour(clock % 24)
    if not 8 <= clock % 24 < 20 { week.sing() }
    air = heat.settle_air(week.site, air, bodies, outdoors)
    heat.pass_hour(edit week.site, air, outdoors)
    week.inspect()
  }

  week
}

// Returns the watts that guests give off in each room.
fn Outcome.spend_hour(edit self, hour: Int) -> Map<Spot, F64> {
  bars = if 16 <= hour < 20 {
    @site.rooms.keys().filter(spot => @site.rooms.get(spot)?.kind == :bar and @has_way_out(spot))
  } else {
    []
  }

  var watts = Map<Spot, F64>()
  for edit guest in @guests {
    if guest.is_in_town or 10 <= hour < 16 { continue }
    if hour == 8 { guest.nights += 1 }
    if hour == 18 and not bars.is_empty() { guest.bar_nights += 1 }
    given_off = F64(350 * guest.party.kind.people + guest.party.kind.gear_watts)
    if bars.is_empty() { watts[guest.room] = given_off }
    for bar in bars { watts.get_or_insert(bar, 0.0) += given_off }
  }

  for bar in bars { watts.get_or_insert(bar, 0.0) /= F64(bars.size) }
  watts
}

// Whoever is behind one of a stag party's walls hears them, if it's under 40 cm.
fn Outcome.sing(edit self) {
  for stags in @guests.filter(guest => guest.party.kind == :stag and not guest.is_in_town) {
    thin = stags.room.slabs().filter(slab => @site.ice_cm(slab) < 40)
    for edit guest in @guests {
      if guest.is_in_town or guest.party == stags.party { continue }
      if guest.room.slabs().any(slab => thin.has(slab)) { guest.heard_stags = true }
    }
  }
}

fn Outcome.inspect(edit self) {
  for spot in @site.open_spots() {
    if @thinnest_cm(spot) < 20 {
      @site.refit(spot, (edit room) => room = Room { ..room, is_open: false, vent: :shut })
    }
  }

  var leaving = @guests.filter(guest => not guest.is_in_town and not @has_way_out(guest.room))
  while next_in_turn(leaving) is some(guest) {
    leaving.retain(other => other != guest)
    @guests.retain(other => other != guest)
    if guest.nights == 7 {
      @guests.push(Guest { ..guest, is_in_town: true })
      continue
    }

    free = plot.all_spots().filter(spot => {
      @site.rooms.get(spot) is some(room)
        and room.kind is :bedroom | :suite
        and @has_way_out(spot)
        and @guests.all(other => other.is_in_town or other.room != spot)
    })

    @guests.push(match free.max_by(spot => @thinnest_cm(spot)) {
      some(room) => Guest {
        ..guest,
        room,
        moves: guest.moves + 1,
        moved_from_bedroom: guest.moved_from_bedroom or not @is_suite(guest.room),
      }
      none => Guest { ..guest, is_in_town: true, was_bused: true }
    })
  }
}

fn next_in_turn(waiting: [Guest]) -> Guest? {
  tours = waiting.filter(guest => guest.party.name.starts_with("Tour"))
  group = if tours.is_empty() { waiting } else { tours[..] }
  best_offer = try group.map(guest => guest.party.offer).max()
  group.filter(guest => guest.party.offer == best_offer).min_by(guest => guest.party.number)
}

fn Outcome.is_suite(self, spot: Spot) -> Bool { @site.rooms.get(spot)?.kind == :suite }

fn Outcome.has_way_out(self, spot: Spot) -> Bool { safety.way_out(@site, spot) is not none }

fn Outcome.thinnest_cm(self, spot: Spot) -> Int {
  spot.slabs().map(slab => @site.ice_cm(slab)).min() else panic("a room has five slabs")
}

pub fn Outcome.bill(self, guest: Guest) -> Int {
  if guest.was_bused { return 0 }
  quarters = if @is_suite(guest.room) and not guest.moved_from_bedroom { 5 } else { 4 }
  guest.party.offer * quarters / 4 + 150 * guest.party.kind.people * guest.bar_nights
}
