import random { Rng }
import ./building { Vent }
import ./calendar
import ./fixtures { at, berg, drawn, melt_to, thaw }
import ./guests { Kind }
import ./plain_week

const frost = Weather { celsius: -12, sky: :overcast }

// The stag party is in A1, and one slab is thin. By default it's a day or so from being unsafe.
fn on_the_brink(plan: Str, slab: Slab, kilograms: Int = 2_150) -> Hotel {
  var site = drawn([plan])
  melt_to(edit site, slab, kilograms)
  var inn = Hotel(site)
  inn.check_in(berg(:stag), at("a1"))
  inn
}

test "a quiet week is seven nights, and then the guests go home" {
  var inn = Hotel(drawn(["brE"]))
  inn.check_in(berg(:stag), at("a1"))
  log = run(edit inn, 0, frost)
  expect log.visits.values()
    == [Visit { party: berg(:stag), room: at("a1"), nights: 7, bar_nights: 7 }]
  expect log.incidents.is_empty() and log.last_guest_night == 6 and inn.stays.is_empty()
}

test "guests stay out of a bar that has no way out" {
  var inn = Hotel(drawn(["bN r"]))
  inn.check_in(berg(:stag), at("a1"))
  expect body_heat(inn, 18).keys() == [at("a1")]
  expect run(edit inn, 0, frost).visits.get(1)?.bar_nights == 0
}

test "when a room gives way, its guests move to a free one" {
  var inn = on_the_brink("bNb", at("a1").roof())
  log = run(edit inn, 70, thaw)
  expect log.incidents.map(entry => entry.1)
    == [:condemned(at("a1"), at("a1").roof()), :moved(berg(:stag), at("a1"), at("c1"))]
  expect log.visits.values()
    == [Visit { party: berg(:stag), room: at("c1"), earlier_rooms: [at("a1")], nights: 7 }]
}

test "when the only way out gives way, they're bused to town" {
  var inn = on_the_brink("bNb", at("b1").roof())
  log = run(edit inn, 70, thaw)
  expect log.incidents.map(entry => entry.1)
    == [:condemned(at("b1"), at("b1").roof()), :bused(berg(:stag), at("a1"))]
  expect log.visits.get(1)?.has_left_hotel == true and log.last_day == 77
}

test "the week stops when the last bedroom closes" {
  var inn = on_the_brink("bN", at("a1").roof())
  log = run(edit inn, 70, thaw)
  expect log.last_day < 73 and log.incidents.last()?.0 == log.last_day
}

test "the rooms' drips add up to what the walls lost, give or take a liter on each shared wall" {
  var inn = Hotel(drawn(["bN", "bh"]))
  log = run(edit inn, 70, thaw)
  lost = log.before.ice.built_kilograms() - log.after.ice.built_kilograms()
  expect lost > 1_000
    and lost - 4 <= log.before.rooms.keys().sum(room => log.drip_liters(room)) <= lost
}

test "a dim, empty room with the whole harvest is gone by August, in the coldest, dullest weather" {
  vent = each(Vent.all)
  var inn = Hotel(drawn(["b"])), week = 1
  while has_open_bedroom(inn.building) {
    expect week <= 26
    _ = inn.alter((edit site) => {
      site.patch([at("a1")], 70)
      site.pack_snow([at("a1")], 70)
      site.refit(at("a1"), (edit room) => {
        room.lamps = :dim
        room.vent = vent
      })
    })

    coldest = List.filled_by(500, seed => weather.of_week(seed, week).1.celsius).min()
      else panic("there are seeds")
    _ = run(edit inn, calendar.first_day(week), Weather { celsius: coldest, sky: :overcast })
    week += 1
  }
}

test "a party whose room lasts until 8 on its last morning checks out early, and at 7 is bused" {
  var by_hour = Map<Int, Incident>()
  for kilograms in 2_000..4_500 by 3 {
    var inn = on_the_brink("bN", at("a1").roof(), kilograms)
    log = run(edit inn, 70, thaw)
    (day, incident) = log.incidents.last() else break
    last_hour = (11 + log.hours) % 24
    if day == 77 { by_hour[last_hour] = incident }
  }

  expect by_hour.get(7) == :bused(berg(:stag), at("a1"))
  for hour in 8..12 {
    expect by_hour.get(hour) == :checked_out_early(berg(:stag), at("a1"))
  }
}

// A hall in the west is about to strand the bedrooms beyond it, and the east has two rooms that may
// be free. There are three bars, since thirds of a party's heat don't come out even.
fn crowded_hotel(edit rng: Rng) -> Hotel {
  var site = drawn(["bbbb bs", "Whhh rr", "     rS"])
  melt_to(edit site, at(["a2", "b2", "c2"][rng.below(3)]).roof(), rng.between(2_000, 3_500))
  var inn = Hotel(site)
  for number, room in rng.sample(inn.free_rooms(), rng.between(3, 6)) {
    is_tour = rng.chance(0.4)
    kind: Kind = if is_tour { :family } else { Kind.all[rng.below(Kind.all.size)] }
    var party = berg(kind, number, offer: 1_000 * rng.between(1, 3))
    if is_tour { party = Party { ..party, name: "Tour {number}", is_tour } }
    inn.check_in(party, room)
  }

  inn
}

test "the same parties in the same rooms give the same week, in any order of booking" (seed: Int) {
  var rng = random.new(seed), inn = crowded_hotel(edit rng), rebooked = Hotel(inn.building)
  var bookings = inn.stays.map((room, stay) => (room, stay.party))
  rng.shuffle(edit bookings)
  for (room, party) in bookings { rebooked.check_in(party, room) }
  for hour in 0..24 { expect body_heat(rebooked, hour) == body_heat(inn, hour) }
  expect run(edit rebooked, 70, thaw) == run(edit inn, 70, thaw)
}

test "parties that must leave in the same hour take the turns that the plain model gives them" {
  var contests = 0, early_checkouts = 0
  for seed in 0..200 {
    var rng = random.new(seed), inn = crowded_hotel(edit rng)
    model = plain_week.run(inn, 70, thaw)
    turns = model.guests.filter(guest => guest.moves > 0 or guest.is_in_town)
    news = turns.map(guest => {
      from = inn.room_of(guest.party.number) else panic("they were booked")
      if guest.was_bused { return Incident.bused(guest.party, from) }
      if guest.is_in_town { return Incident.checked_out_early(guest.party, from) }
      Incident.moved(guest.party, from, guest.room)
    })

    incidents = run(edit inn, 70, thaw).incidents.map(entry => entry.1)
    expect incidents.filter(incident => incident is not :condemned(_, _)) == news
    if turns.any(guest => guest.moves > 0) and turns.any(guest => guest.was_bused) { contests += 1 }
    if news.count(incident => incident is :checked_out_early(_, _)) > 1 { early_checkouts += 1 }
  }

  expect contests > 0 and early_checkouts > 0
}
