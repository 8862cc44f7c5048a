// What guests pay for their week, and what the hotel pays to stay open.
import ./building { Building }
import ./guests { Party }
import ./plot { Spot }
import ./week { Log, Visit }

const upkeep_per_room = 2_000  // kronor a week
const suite_percent = 125
const bar_bill = 150  // kronor a person a night

spec fn room_price(party: Party, room: Spot, site: Building) -> Int {
  if site.rooms.get(room)?.kind == :suite { party.offer + party.offer / 4 } else { party.offer }
}

spec fn drinks_due(visit: Visit) -> Int { 150 * visit.party.kind.people * visit.bar_nights }

// Drinks aside, the party paid no more than this room's price.
pub spec fn is_within_price(visit: Visit, paid: Int, room: Spot, site: Building) -> Bool {
  if visit.party.offer >= 0 {
    paid - drinks_due(visit) <= room_price(visit.party, room, site)
  }
}

// A party only pays for a suite if it had no bedroom, and pays nothing for under seven nights.
pub spec fn amount_due(visit: Visit, site: Building) -> Int {
  had_bedroom = any spot in visit.earlier_rooms { site.rooms.get(spot)?.kind != :suite }
  room = if had_bedroom { visit.party.offer } else { room_price(visit.party, visit.room, site) }
  if visit.nights < 7 { 0 } else { room + drinks_due(visit) }
}

pub fn bill(visit: Visit, site: Building) -> Int {
  claim result == amount_due(visit, site)

  // Unless it has missed a night, a party pays at least what it offered.
  claim if visit.nights >= 7 and visit.party.offer >= 0 { result >= visit.party.offer }

  if not visit.has_had_every_night() { return 0 }
  rooms = visit.earlier_rooms + [visit.room]
  had_only_suites = rooms.all(room => site.rooms.get(room)?.kind == :suite)
  percent = if had_only_suites { suite_percent } else { 100 }
  visit.party.offer * percent / 100 + visit.bar_nights * visit.party.kind.people * bar_bill
}

// There's none for a week that stops before its first midnight.
pub fn upkeep(log: Log, first_day: Int) -> Int {
  if log.last_day > first_day { log.before.open_spots().size * upkeep_per_room } else { 0 }
}
