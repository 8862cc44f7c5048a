import ./building { Vent }
import ./fixtures { at, drawn, fitted, melt_to, thaw }
import ./floor_plan
import ./hotel { Hotel }
import ./player { after }
import ./weather { Sky, Weather }

const dark_day = -42  // The winter solstice.
const april_day = 73

const hard_frost = Weather { celsius: -15, sky: :overcast }
const slight_thaw = Weather { ..thaw, celsius: 2 }

// Repeats one day for a week, with this much body heat in A1, and returns the last hour's air.
fn run_week(edit site: Building, day: Int, week: Weather, watts: F64 = 0.0) -> Air {
  var air = Air()
  for hour in 0..7 * 24 {
    outdoors = week.outdoors(day, hour % 24)
    air = settle_air(site, air, Map.of_pairs([(at("a1"), watts)]), outdoors)
    pass_hour(edit site, air, outdoors)
  }

  air
}

fn melted(take site: Building, day: Int, week: Weather, watts: F64 = 0.0) -> Int {
  before = site.ice.built_kilograms()
  _ = run_week(edit site, day, week, watts)
  before - site.ice.built_kilograms()
}

test "an empty hotel loses nothing in a dark frost, even slivers, and gets no colder than it" {
  var site = drawn(["bh"])
  site.pack_snow([at("a1")], each(1, 40))
  melt_to(edit site, at("b1").roof(), each(0, 1, 4_000))
  water = site.ice.water
  _ = run_week(edit site, dark_day, hard_frost)
  expect site.ice.water == water and site.snow.water == 0
  expect site.ice.built.all((_, piece) => piece.celsius() > -17.5)
}

test "sunlight, bodies and lamps each melt more" {
  sunless = Weather { ..slight_thaw, sky: :overcast }
  plain = melted(fitted("b", :shut, :dim), april_day, sunless)
  expect melted(fitted("b", :shut, :dim), april_day, slight_thaw) > plain
  expect melted(fitted("b", :shut, :dim), april_day, sunless, 300.0) > plain
  expect melted(fitted("b", :shut), april_day, sunless) > plain
}

test "a kilowatt in a shut room melts about the 1,811 kg a week that it should" {
  var site = fitted("b", :shut)
  site.pack_snow([at("a1")], 70)
  mild = Weather { celsius: 0, sky: :overcast }
  _ = run_week(edit site, dark_day, mild, 1_000.0)  // This takes the cold out of the walls.
  extra = melted(site, dark_day, mild, 2_000.0) - melted(site, dark_day, mild, 1_000.0)
  expect 1_700 <= extra <= 1_811
}

test "the south wall goes before the north, and snow saves both" {
  var bare = fitted("b", :night), packed = fitted("b", :night)
  packed.pack_snow([at("a1")], 50)
  _ = run_week(edit bare, april_day, slight_thaw)
  _ = run_week(edit packed, april_day, slight_thaw)
  expect bare.ice_cm(at("a1").wall(:south)) < bare.ice_cm(at("a1").wall(:north))
  expect packed.ice.built_kilograms() > bare.ice.built_kilograms() + 1_000
  expect packed.snow.water > 0
}

test "an open vent helps in a frost, and hurts in a thaw" {
  frost = Weather { celsius: -4, sky: :hazy }
  expect melted(fitted("b", :open), 40, frost, 1_500.0)
    < melted(fitted("b", :shut), 40, frost, 1_500.0)
  warm = Weather { celsius: 8, sky: :hazy }
  expect melted(fitted("b", :open), 90, warm) > melted(fitted("b", :night), 90, warm)
  expect melted(fitted("b", :night), 90, warm) > melted(fitted("b", :shut), 90, warm)
}

test "once a room has closed, how its vent was set makes no difference to the heat" {
  conditions = each(hard_frost, slight_thaw)
  outcomes = [each(Vent.all), Vent.shut].map(vent => {
    var site = fitted("b", vent)
    site.refit(at("a1"), (edit room) => room.is_open = false)
    air = run_week(edit site, april_day, conditions)
    (air, site.ice)
  })

  expect outcomes[0] == outcomes[1]
}

test "the thinner a shared wall, the more a party warms the room next door" {
  next_door = [4_500, 3_000, 2_000].map(kilograms => {
    var site = drawn(["bb"])
    melt_to(edit site, at("a1").wall(:east), kilograms)
    run_week(edit site, dark_day, hard_frost, 1_500.0).get(at("b1")) else panic("B1 has air")
  })

  expect next_door[0] + 0.1 < next_door[1] and next_door[1] + 0.1 < next_door[2]
}

test "the store melts too, once it has warmed" {
  var site = Building()
  _ = run_week(edit site, april_day, Weather { celsius: -3, sky: :overcast })
  expect site.ice.water == 0 and site.ice.store.celsius() > -12.0
  _ = run_week(edit site, april_day, Weather { celsius: 8, sky: :overcast })
  expect site.ice.water > 0
}

// The harvest is enough for a hall and twelve rooms that share no wall.
type OtherRooms = List<Spot> where it.size <= 12

test "a door lets in the frost if the floor plan shows it, and otherwise does nothing" (
  hall: Spot,
  others: OtherRooms,
) {
  side = each(Side.all)
  is_open = each(true, false)
  versions = [some(side), none].map(door => {
    var site = Building()
    for spot in Set.of(others + [hall]) { site.build(spot, :hall) }
    site.refit(hall, (edit room) => room = Room { ..room, door, is_open })
    site
  })

  plan = floor_plan.draw(Hotel(versions[0]), true)
  air = versions.map(site => settle_air(site, Air(), Map(), hard_frost.outdoors(dark_day, 2)))
  if ["↑", "→", "←", "↓"].any(arrow => plan.contains(arrow)) {
    expect air[0].get(hall) is some(with_door)
      and air[1].get(hall) is some(without)
      and with_door < without
  } else {
    expect air[0] == air[1]
  }
}

test "a door that has been walled in makes no difference to the week" {
  rest = ["build hall d2-d3", "build bed c3 e3", "door d2", "vent all shut", "next", "next"]
  walled_in = after(["build hall d3", "door d3 north"] + rest).game.hotel.building
  expect walled_in.ice == after(rest).game.hotel.building.ice
}
