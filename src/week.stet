// Runs the hotel through a week, an hour at a time, from noon to noon.
import ./building { Building }
import ./guests { Party }
import ./heat { Air }
import ./hotel { Hotel }
import ./plot { Slab, Spot }
import ./safety
import ./weather { Outdoors, Weather }

pub type Incident =
  | condemned(room: Spot, thinnest: Slab)
  | moved(party: Party, from: Spot, to: Spot)
  | sent_to_town(party: Party, from: Spot)

// What one party went through. `room` is the last that they had.
pub data Visit {
  party: Party,
  room: Spot,
  nights: Int = 0,
  bar_nights: Int = 0,
  was_moved: Bool = false,
  was_sent_to_town: Bool = false,
}

pub data Log {
  weather: Weather,
  before: Building,
  after: Building,
  last_day: Int,
  hours: Int = 0,
  incidents: List<(Int, Incident)> = [],  // Each has its day.
  visits: Map<Int, Visit> = Map(),        // by the party's number
  last_guest_night: Int? = none,
  night_air: Map<Spot, List<F64>> = Map(),
}

// The week stops early if the last bedroom closes. The guests who are left check out at its end.
pub fn run(edit inn: Hotel, first_day: Int, conditions: Weather, hours: Int = 7 * 24) -> Log {
  claim identical(result.before, old inn.building) and identical(result.after, inn.building)

  // No room reopens, and those that are left open are safe.
  claim every spot: Spot {
    if inn.building.is_open(spot) { (old inn.building).is_open(spot) }
  }

  claim if result.hours > 0 { has_only_safe_rooms(inn.building) }

  var log = Log {
    weather: conditions,
    before: inn.building,
    after: inn.building,
    last_day: first_day,
  }

  for room, stay in inn.stays {
    log.visits[stay.party.number] = Visit { party: stay.party, room }
  }

  var air = Air()
  for clock in 12..12 + hours {
    if not has_open_bedroom(inn.building) { break }
    log.hours += 1
    log.last_day = first_day + clock / 24
    outdoors = conditions.outdoors(log.last_day, clock % 24)
    air = heat.settle_air(inn.building, air, body_heat(inn, outdoors.hour), outdoors)
    log.note_hour(inn, air, outdoors.hour)
    displaced = inn.alter((edit site) => {
      heat.pass_hour(edit site, air, outdoors)
      condemn_unsafe_rooms(edit site, edit log)
    })

    for (from, party) in displaced { rehouse(edit inn, party, from, edit log) }
  }

  for room in inn.stays.keys() { inn.check_out(room) }
  log.after = inn.building
  log
}

pub spec fn has_only_safe_rooms(site: Building) -> Bool {
  every spot: Spot {
    if site.is_open(spot) { safety.is_sound(site, spot) }
  }
}

pub fn has_open_bedroom(site: Building) -> Bool {
  site.rooms.any((_, room) => room.is_open and room.kind.has_beds)
}

// Guests only go to a bar that's safe and has a way out.
spec fn is_usable_bar(site: Building, spot: Spot) -> Bool {
  site.rooms.get(spot) is some(room) and room.kind is :bar and safety.has_way_out(site, spot)
}

fn usable_bars(site: Building) -> List<Spot> {
  claim every spot: Spot { result.has(spot) == is_usable_bar(site, spot) }

  var bars = List<Spot>()
  for spot, room in site.rooms {
    if room.kind is :bar and safety.way_out(site, spot) is not none { bars.push(spot) }
  }

  bars
}

// Guests are out on the fells by day, and spend the early evening in the bar if there is one.
fn body_heat(inn: Hotel, hour: Int) -> Map<Spot, F64> {
  claim every place, _ in result { inn.stays.has(place) or is_usable_bar(inn.building, place) }

  var watts = Map<Spot, F64>()
  if 10 <= hour < 16 { return watts }
  bars = if 16 <= hour < 20 { usable_bars(inn.building) } else { [] }
  for room, stay in inn.stays {
    places = if bars.is_empty() { [room] } else { bars }
    for place in places {
      watts.get_or_insert(place, 0.0) += F64(stay.party.kind.watts()) / F64(places.size)
    }
  }

  watts
}

fn Log.note_hour(edit self, inn: Hotel, air: Air, hour: Int) {
  if weather.is_night(hour) {
    for room, celsius in air { @night_air.get_or_insert(room, []).push(celsius) }
  }

  for _, stay in inn.stays {
    edit visit = @visits.get(stay.party.number) else panic("every guest has a visit")
    if hour == 18 and not usable_bars(inn.building).is_empty() { visit.bar_nights += 1 }
    if hour == 8 {
      visit.nights += 1
      @last_guest_night = @last_day - 1
    }
  }
}

fn condemn_unsafe_rooms(edit site: Building, edit log: Log) {
  // A room stays open if, and only if, it's still safe.
  claim every spot: Spot { site.is_open(spot) == safety.is_sound(old site, spot) }
  claim identical(site.ice, old site.ice)
  claim identical(log, Log { ..old log, incidents: log.incidents })

  rooms = site.open_spots()
  for at, room in rooms {
    invariant identical(site.ice, old site.ice)
    invariant every spot: Spot {
      if site.is_open(spot) { (old site).is_open(spot) }
    }

    invariant every spot: Spot {
      if safety.is_sound(old site, spot) { site.is_open(spot) }
    }

    invariant every spot in rooms[..at] {
      if site.is_open(spot) { safety.is_sound(old site, spot) }
    }

    if safety.is_safe(site, room) { continue }
    site.refit(room, (edit unsafe) => unsafe.is_open = false) catch _ { panic("the room was open") }
    log.incidents.push((log.last_day, :condemned(room, site.thinnest(room))))
  }
}

fn rehouse(edit inn: Hotel, party: Party, from: Spot, edit log: Log) {
  edit visit = log.visits.get(party.number) else panic("every guest has a visit")
  room = inn.sturdiest_free_room() else {
    visit.was_sent_to_town = true
    log.incidents.push((log.last_day, :sent_to_town(party, from)))
    return
  }

  inn.check_in(party, room) catch _ { panic("the room was free") }
  visit.room = room
  visit.was_moved = true
  log.incidents.push((log.last_day, :moved(party, from, room)))
}

pub fn Log.melted_kilograms(self, slab: Slab) -> Int {
  @before.ice.piece(slab).kilograms - @after.ice.piece(slab).kilograms
}

// Returns the liters that ran off a room's roof and walls. Two rooms split a shared wall's.
pub fn Log.drip_liters(self, room: Spot) -> Int {
  outer = @before.outer_slabs(room)
  room.slabs().sum(slab => {
    lost = @melted_kilograms(slab)
    if outer.has(slab) { lost } else { lost / 2 }
  })
}

// Returns a room's mean temperature at night, or none if the week ended before nightfall.
pub fn Log.night_celsius(self, room: Spot) -> F64? {
  readings = try @night_air.get(room)
  var total = 0.0
  for celsius in readings { total += celsius }
  total / F64(readings.size)
}
