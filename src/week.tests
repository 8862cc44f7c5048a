import ./building { Vent }
import ./fixtures { at, drawn, melt_to }

const frost = Weather { celsius: -12, sky: :overcast }
const thaw = Weather { celsius: 3, sky: :clear }

fn stags() -> Party {
  Party { number: 1, name: "Berg", kind: :stag, offer: 22_000 }
}

// The stag party is in A1, and one slab is thin. By default it's a day or so from being unsafe.
fn on_the_brink(plan: Str, slab: Slab, kilograms: Int = 2_150) -> Hotel {
  var site = drawn([plan])
  melt_to(edit site, slab, kilograms)
  var inn = Hotel(site)
  inn.check_in(stags(), at("a1"))
  inn
}

test "a quiet week is seven nights, and then the guests go home" {
  var inn = Hotel(drawn(["brE"]))
  inn.check_in(stags(), at("a1"))
  log = run(edit inn, 0, frost)
  expect log.visits.values() == [Visit { party: stags(), room: at("a1"), nights: 7, bar_nights: 7 }]
  expect log.incidents.is_empty() and log.last_guest_night == 6 and inn.stays.is_empty()
}

test "guests stay out of a bar that has no way out" {
  var inn = Hotel(drawn(["bN r"]))
  inn.check_in(stags(), at("a1"))
  expect body_heat(inn, 18).keys() == [at("a1")]
  expect run(edit inn, 0, frost).visits.get(1)?.bar_nights == 0
}

test "when a room gives way, its guests move to a free one" {
  var inn = on_the_brink("bNb", at("a1").roof())
  log = run(edit inn, 70, thaw)
  expect log.incidents.map(entry => entry.1)
    == [:condemned(at("a1"), at("a1").roof()), :moved(stags(), at("a1"), at("c1"))]
  expect log.visits.values()
    == [Visit { party: stags(), room: at("c1"), earlier_rooms: [at("a1")], nights: 7 }]
}

test "when the only way out gives way, they go to town" {
  var inn = on_the_brink("bNb", at("b1").roof())
  log = run(edit inn, 70, thaw)
  expect log.incidents.map(entry => entry.1)
    == [:condemned(at("b1"), at("b1").roof()), :sent_to_town(stags(), at("a1"))]
  expect log.visits.get(1)?.left_for_town == true and log.last_day == 77
}

test "the week stops when the last bedroom closes" {
  var inn = on_the_brink("bN", at("a1").roof())
  log = run(edit inn, 70, thaw)
  expect log.last_day < 73 and log.incidents.last()?.0 == log.last_day
}

test "the rooms' drips add up to what the walls lost, give or take a liter on each shared wall" {
  var inn = Hotel(drawn(["bN", "bh"]))
  log = run(edit inn, 70, thaw)
  lost = log.before.ice.built_kilograms() - log.after.ice.built_kilograms()
  expect lost > 1_000
    and lost - 4 <= log.before.rooms.keys().sum(room => log.drip_liters(room)) <= lost
}

test "a dim, empty room with the whole harvest is gone by August, in the coldest, dullest weather" {
  vent = each(Vent.all)
  var inn = Hotel(drawn(["b"])), week = 0
  while has_open_bedroom(inn.building) {
    expect week < 26
    _ = inn.alter((edit site) => {
      site.patch([at("a1")], 70)
      site.pack_snow([at("a1")], 70)
      site.refit(at("a1"), (edit room) => {
        room.lamps = :dim
        room.vent = vent
      })
    })

    coldest = List.filled_by(500, seed => weather.of_week(seed, week).1.celsius).min()
      else panic("there are seeds")
    _ = run(edit inn, 7 * week, Weather { celsius: coldest, sky: :overcast })
    week += 1
  }
}

test "a party whose room lasts until 8 on its last morning checks out early, and at 7 is bused" {
  var by_hour = Map<Int, Incident>()
  for kilograms in 2_000..4_500 by 3 {
    var inn = on_the_brink("bN", at("a1").roof(), kilograms)
    log = run(edit inn, 70, thaw)
    (day, incident) = log.incidents.last() else break
    last_hour = (11 + log.hours) % 24
    if day == 77 { by_hour[last_hour] = incident }
  }

  expect by_hour.get(7) == :sent_to_town(stags(), at("a1"))
  for hour in 8..12 {
    expect by_hour.get(hour) == :checked_out_early(stags(), at("a1"))
  }
}
