// Runs the hotel through a week, an hour at a time, from noon to noon.
import ./building { Building, reopens_nothing }
import ./guests { Party }
import ./heat { Air }
import ./hotel { Hotel }
import ./plot { Side, Slab, Spot }
import ./safety
import ./timetable
import ./weather { Outdoors, Weather }

pub type Incident =
  | condemned(room: Spot, thinnest: Slab)
  | moved(party: Party, from: Spot, to: Spot)
  | bused(party: Party, from: Spot)
  | checked_out_early(party: Party, from: Spot)

// What one party went through. `room` is the last that they had.
pub data Visit {
  party: Party,
  room: Spot,
  earlier_rooms: List<Spot> = [],
  nights: Size = 0,
  bar_nights: Size = 0,
  heard_stags: Bool = false,
  has_left_hotel: Bool = false,  // They were bused, or checked out early.
}

pub fn Visit.has_had_every_night(self) -> Bool { @nights >= 7 }

pub spec fn Visit.booked_room(self) -> Spot { @earlier_rooms.first() else @room }

pub data Log {
  weather: Weather,
  before: Building,
  after: Building,
  last_day: Int,
  hours: Int = 0,
  incidents: List<(Int, Incident)> = [],  // Each has its day.
  visits: Map<Int, Visit> = Map(),        // by the party's number
  last_guest_night: Int? = none,
  night_air: Map<Spot, List<F64>> = Map(),
}

// The week stops early if the last bedroom closes. The guests who are left check out at its end.
pub fn run(edit inn: Hotel, first_day: Int, conditions: Weather, hours: Int = 7 * 24) -> Log {
  claim identical(result.before, old inn.building) and identical(result.after, inn.building)
  claim inn.stays.is_empty()

  // No room reopens, and once an hour has passed, those that are left open are safe.
  claim reopens_nothing(old inn.building, inn.building)
  claim if hours > 0 and has_open_bedroom(old inn.building) { has_only_safe_rooms(inn.building) }

  // Each party that was booked has a visit, and nobody else has.
  claim is_register_of(old inn, result.visits)
  claim has_housed_everyone(inn.building, result.visits)

  // A party that keeps a room all week has seven nights.
  claim if hours == 7 * 24 { all_have_slept(result.visits, 7) }

  var log = Log {
    weather: conditions,
    before: inn.building,
    after: inn.building,
    last_day: first_day,
    visits: arrivals(inn),
  }

  var air = Air()
  start = timetable.arrival_hour
  for clock in start..start + hours {
    invariant is_register_of(old inn, log.visits)
    invariant every number, visit in log.visits { is_accounted_for(inn, number, visit) }
    invariant all_have_slept(log.visits, nights_before(clock))
    invariant reopens_nothing(old inn.building, inn.building)
    invariant if clock == start {
      identical(inn, old inn)
    } else {
      has_only_safe_rooms(inn.building)
    }

    if not has_open_bedroom(inn.building) { break }
    log.hours += 1
    log.last_day = first_day + clock / 24
    outdoors = conditions.outdoors(log.last_day, clock % 24)
    air = heat.settle_air(inn.building, air, body_heat(inn, outdoors.hour), outdoors)
    log.note_hour(inn, air, outdoors.hour)
    melt_and_rehouse(edit inn, air, outdoors, edit log)
  }

  inn.check_out_everyone()
  log.after = inn.building
  log
}

// The clock counts hours from the midnight before the guests arrive. A night is counted in the hour
// from 8 to 9, so the first is complete at 24 + 9 on this clock, and another every 24 hours.
spec fn nights_before(clock: Int) -> Int { (clock - 9) / 24 }

fn arrivals(inn: Hotel) -> Map<Int, Visit> {
  claim is_register_of(inn, result)
  claim every number, visit in result { is_accounted_for(inn, number, visit) and visit.nights == 0 }

  var visits = Map<Int, Visit>()
  for room, stay in inn.stays {
    invariant every spot, booked in inn.stays {
      _rest.has(spot) or booking(visits, booked.party.number) == (booked.party, spot)
    }

    invariant every number, visit in visits { inn.stays.get(visit.room)?.party.number == number }

    visits[stay.party.number] = Visit { party: stay.party, room }
  }

  visits
}

// Returns the party with this number, and the room that it began the week in.
spec fn booking(visits: Map<Int, Visit>, number: Int) -> (Party, Spot)? {
  visit = visits.get(number) else return none
  (visit.party, visit.booked_room())
}

// The visits are those of the parties that have rooms in this hotel, and began in those rooms.
pub spec fn is_register_of(inn: Hotel, visits: Map<Int, Visit>) -> Bool {
  (every spot, stay in inn.stays { booking(visits, stay.party.number) == (stay.party, spot) })
    and every number, _ in visits {
      any _, stay in inn.stays { stay.party.number == number }
    }
}

// Each party is in town, or in a room of its own that's fit to let.
pub spec fn has_housed_everyone(site: Building, visits: Map<Int, Visit>) -> Bool {
  (every _, visit in visits {
    visit.has_left_hotel or hotel.is_fit_to_let(site, visit.room)
  })
    and every a, first in visits {
      every b, second in visits {
        a == b or first.has_left_hotel or second.has_left_hotel or first.room != second.room
      }
    }
}

// Each party that's still in the hotel has had this many nights.
pub spec fn all_have_slept(visits: Map<Int, Visit>, nights: Int) -> Bool {
  every _, visit in visits { visit.has_left_hotel or visit.nights == nights }
}

// The visit says where the party is.
spec fn is_accounted_for(inn: Hotel, number: Int, visit: Visit) -> Bool {
  visit.has_left_hotel or inn.stays.get(visit.room)?.party.number == number
}

spec fn has_same_bookings(before: Map<Int, Visit>, later: Map<Int, Visit>) -> Bool {
  every number: Int { booking(later, number) == booking(before, number) }
}

// Nobody gains or loses a night, or comes back from town.
spec fn keeps_nights(before: Map<Int, Visit>, later: Map<Int, Visit>) -> Bool {
  every number, visit in later {
    before.get(number) is some(was)
      and visit.nights == was.nights
      and (visit.has_left_hotel or not was.has_left_hotel)
  }
}

spec fn has_same_places(before: Map<Int, Visit>, later: Map<Int, Visit>) -> Bool {
  every number: Int {
    booking(later, number) == booking(before, number)
      and later.get(number)?.room == before.get(number)?.room
      and later.get(number)?.has_left_hotel == before.get(number)?.has_left_hotel
  }
}

pub spec fn has_only_safe_rooms(site: Building) -> Bool {
  every spot: Spot {
    if site.is_open(spot) { safety.is_sound(site, spot) }
  }
}

pub fn has_open_bedroom(site: Building) -> Bool {
  claim result == any _, room in site.rooms { room.is_open and room.kind is :bedroom | :suite }

  site.rooms.any((_, room) => room.is_open and room.kind.has_beds)
}

// Guests only go to a bar that's safe and has a way out.
spec fn is_usable_bar(site: Building, spot: Spot) -> Bool {
  site.rooms.get(spot) is some(room) and room.kind is :bar and safety.has_way_out(site, spot)
}

fn usable_bars(site: Building) -> List<Spot> {
  claim every spot: Spot { result.has(spot) == is_usable_bar(site, spot) }

  var bars = List<Spot>()
  for spot, room in site.rooms {
    if room.kind is :bar and safety.way_out(site, spot) is not none { bars.push(spot) }
  }

  bars
}

// Returns the watts that guests give off in each room at this hour.
fn body_heat(inn: Hotel, hour: Int) -> Map<Spot, F64> {
  claim every place, _ in result { inn.stays.has(place) or is_usable_bar(inn.building, place) }

  var watts = Map<Spot, F64>()
  if timetable.is_outing(hour) { return watts }
  bars = if timetable.is_evening(hour) { usable_bars(inn.building) } else { [] }
  if bars.is_empty() {
    for room, stay in inn.stays { watts[room] = F64(stay.party.kind.watts()) }
  } else {
    // A sum of floats would depend on the order of booking, so this adds whole watts.
    total = inn.stays.values().sum(stay => stay.party.kind.watts())
    for bar in bars { watts[bar] = F64(total) / F64(bars.size) }
  }

  watts
}

fn Log.note_hour(edit self, inn: Hotel, air: Air, hour: Int) {
  claim has_same_places(old @visits, @visits)

  // A night counts if the party has a room at 8 o'clock.
  claim every _, stay in inn.stays {
    if (old @visits).get(stay.party.number) is some(visit) {
      @visits.get(stay.party.number) is some(later)
        and later.nights == visit.nights + if hour == 8 { 1 } else { 0 }
    }
  }

  if timetable.is_night(hour) {
    for room, celsius in air { @night_air.get_or_insert(room, []).push(celsius) }
  }

  for room, stay in inn.stays {
    edit visit = @visits.get(stay.party.number) else panic("every guest has a visit")
    if timetable.is_night(hour) and is_in_earshot_of_stags(inn, room) { visit.heard_stags = true }
    if hour == timetable.bar_bill_hour and not usable_bars(inn.building).is_empty() {
      visit.bar_nights += 1
    }

    if hour == timetable.waking_hour {
      visit.nights += 1
      @last_guest_night = @last_day - 1
    }
  }
}

const soundproof_cm = 40

fn is_in_earshot_of_stags(inn: Hotel, room: Spot) -> Bool {
  Side.all.any(side => {
    room.beside(side) is some(next_door)
      and inn.stays.get(next_door)?.party.kind == :stag
      and inn.building.ice_cm(room.wall(side)) < soundproof_cm
  })
}

// Lets an hour's heat in, and then sees to the parties whose rooms it has made unfit.
fn melt_and_rehouse(edit inn: Hotel, air: Air, outdoors: Outdoors, edit log: Log) {
  proved require every number, visit in log.visits { is_accounted_for(inn, number, visit) }

  claim every number, visit in log.visits { is_accounted_for(inn, number, visit) }
  claim has_same_bookings(old log.visits, log.visits)
  claim keeps_nights(old log.visits, log.visits)
  claim reopens_nothing(old inn.building, inn.building) and has_only_safe_rooms(inn.building)

  // Those who must leave take turns, and nobody has one ahead of a party that goes before them.
  claim before rehouse(party: later) {
    every rehouse(party: earlier) returned _ { not later.goes_before(earlier) }
  }

  // Nobody is put out of a fit room.
  claim every spot, stay in old inn.stays {
    if hotel.is_fit_to_let(inn.building, spot) { inn.stays.get(spot)?.party == stay.party }
  }

  var displaced = inn.alter((edit site) => {
    heat.pass_hour(edit site, air, outdoors)
    condemn_unsafe_rooms(edit site, edit log)
  })

  displaced.sort_by(((_, party)) => party.rank())
  for at, (from, party) in displaced {
    invariant has_same_bookings(old log.visits, log.visits)
    invariant keeps_nights(old log.visits, log.visits)
    invariant every number, visit in log.visits {
      is_accounted_for(inn, number, visit)
        or any i in at..displaced.size { displaced[i].1.number == number }
    }

    rehouse(edit inn, party, from, edit log)
  }
}

fn condemn_unsafe_rooms(edit site: Building, edit log: Log) {
  // A room stays open if, and only if, it's still safe.
  claim every spot: Spot { site.is_open(spot) == safety.is_sound(old site, spot) }
  claim identical(site.ice, old site.ice)
  claim identical(log, Log { ..old log, incidents: log.incidents })

  rooms = site.open_spots()
  for at, room in rooms {
    invariant identical(site.ice, old site.ice)
    invariant every spot: Spot {
      if site.is_open(spot) { (old site).is_open(spot) }
    }

    invariant every spot: Spot {
      if safety.is_sound(old site, spot) { site.is_open(spot) }
    }

    invariant every spot in rooms[..at] {
      if site.is_open(spot) { safety.is_sound(old site, spot) }
    }

    if safety.is_safe(site, room) { continue }
    site.refit(room, (edit unsafe) => unsafe.is_open = false) catch _ { panic("the room was open") }
    log.incidents.push((log.last_day, :condemned(room, site.thinnest(room))))
  }
}

fn rehouse(edit inn: Hotel, party: Party, from: Spot, edit log: Log) {
  claim identical(inn.building, old inn.building) and keeps_nights(old log.visits, log.visits)
  claim log.visits.get(party.number) is some(visit) and is_accounted_for(inn, party.number, visit)

  // After their seventh night, they just leave. Until then, they only do if no room is free.
  claim if (old log).visits.get(party.number) is some(visit) {
    if visit.nights >= 7 {
      log.visits.get(party.number) == Visit { ..visit, has_left_hotel: true }
    } else if any spot: Spot { (old inn).is_free(spot) } {
      log.visits.get(party.number)?.has_left_hotel == visit.has_left_hotel
    }
  }

  // Nobody else is disturbed.
  claim every number: Int {
    booking(log.visits, number) == booking(old log.visits, number)
      and (number == party.number or log.visits.get(number) == (old log).visits.get(number))
  }

  claim every spot, stay in old inn.stays {
    stay.party.number == party.number or inn.stays.get(spot) == stay
  }

  edit visit = log.visits.get(party.number) else panic("every guest has a visit")
  if visit.has_had_every_night() {
    visit.has_left_hotel = true
    log.incidents.push((log.last_day, :checked_out_early(party, from)))
    return
  }

  room = inn.sturdiest_free_room() else {
    visit.has_left_hotel = true
    log.incidents.push((log.last_day, :bused(party, from)))
    return
  }

  inn.check_in(party, room) catch _ { panic("the room was free") }
  visit.earlier_rooms.push(visit.room)
  visit.room = room
  log.incidents.push((log.last_day, :moved(party, from, room)))
}

pub fn Log.melted_kilograms(self, slab: Slab) -> Int {
  @before.ice.piece(slab).kilograms - @after.ice.piece(slab).kilograms
}

// Returns the liters of ice that melted anywhere, the store included.
pub fn Log.melted_liters(self) -> Int { @after.ice.water - @before.ice.water }

pub fn Log.store_liters(self) -> Int { @before.ice.store.kilograms - @after.ice.store.kilograms }

// Returns the drips of the rooms that had closed before the week began.
pub fn Log.closed_room_liters(self) -> Int {
  closed = @before.rooms.keys().filter(room => not @before.is_open(room))
  closed.sum(room => @drip_liters(room))
}

// Returns the liters that ran off a room's roof and walls. Two rooms split a shared wall's.
pub fn Log.drip_liters(self, room: Spot) -> Int {
  outer = @before.outer_slabs(room)
  room.slabs().sum(slab => {
    lost = @melted_kilograms(slab)
    if outer.has(slab) { lost } else { lost / 2 }
  })
}

// Returns a room's mean temperature at night, or none if the week ended before nightfall.
pub fn Log.night_celsius(self, room: Spot) -> F64? {
  readings = try @night_air.get(room)
  var total = 0.0
  for celsius in readings { total += celsius }
  total / F64(readings.size)
}
