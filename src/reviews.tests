import ./building { Building, Lamps, Vent }
import ./fixtures { at, berg, drawn, fitted, melt_to, thaw }
import ./guests { Kind, Party }
import ./hotel { Hotel }
import ./plain_week
import ./plot { Spot }
import ./weather { Weather }

const mild = Weather { celsius: -5, sky: :overcast }
const bitter = Weather { celsius: -16, sky: :overcast }

// Returns what the party in A1 felt, and their stars. A second party would be in B1.
fn verdict(
  site: Building,
  kinds: [Kind],
  conditions: Weather,
  day: Int = 0,
) -> (List<Impression>, Int) {
  var inn = Hotel(site), rng = random.new(1)
  for i, kind in kinds { inn.check_in(berg(kind, i), at(["a1", "b1"][i])) }

  log = week.run(edit inn, day, conditions)
  visit = log.visits.get(0) else panic("they checked in")
  (impressions(visit, log), write(visit, log, [], edit rng).stars)
}

test "wishes that are met earn stars, and those that aren't cost them" {
  expect verdict(fitted("bN"), [:couple], mild) == ([:slept_well], 4)
  expect verdict(fitted("bN"), [:honeymoon], mild) == ([:no_suite, :slept_well], 3)
  expect verdict(fitted("sN"), [:honeymoon], mild) == ([:suite, :slept_well], 5)
  expect verdict(fitted("bN"), [:stag], mild) == ([:no_bar, :slept_well], 3)
  expect verdict(fitted("brN"), [:stag], mild) == ([:bar, :slept_well], 5)
  expect verdict(fitted("bN"), [:stargazer], mild) == ([:glare, :slept_well], 3)
  expect verdict(fitted("bN", lamps: :dim), [:stargazer], mild) == ([:saw_stars, :slept_well], 5)
  expect verdict(fitted("bN", lamps: :dim), [:film_crew], mild) == ([:gloom, :slept_well], 3)
}

test "an open vent freezes a family, and a shut one stifles it" {
  expect verdict(fitted("bN", :open), [:family], bitter) == ([:family_froze], 1)
  expect verdict(fitted("bN", :shut), [:family], mild) == ([:stuffy, :slept_well], 3)
}

test "the cold costs anyone else one star, and they only blame a vent that's in use" {
  (vent, felt) = each(
    (Vent.shut, Impression.froze),
    (Vent.night, Impression.froze_in_draft),
    (Vent.open, Impression.froze_in_draft),
  )
  expect verdict(fitted("bN", vent), [:couple], bitter) == ([felt], 2)
}

test "only a glaciologist likes a thaw" {
  hard_thaw = Weather { ..thaw, celsius: 8 }
  expect verdict(fitted("bN"), [:couple], thaw, 70) == ([:dripped_on, :walls_glowed], 3)
  expect verdict(fitted("bN"), [:couple], hard_thaw, 70) == ([:soaked, :walls_glowed], 2)
  expect verdict(fitted("bN"), [:glaciologist], each(thaw, hard_thaw), 70).1 == 5
}

test "a stag party is heard through a thin wall, but not a thick one" {
  var site = drawn(["bb", "hS"])
  expect not verdict(site, [:couple, :stag], mild).0.has(:heard_stags)
  melt_to(edit site, at("a1").wall(:east), 3_000)
  expect verdict(site, [:couple, :stag], mild).0.has(:heard_stags)
}

test "a stag party that's bused away before nightfall isn't heard" {
  var site = drawn(["bb", "hS"])
  melt_to(edit site, at("a1").wall(:east), 3_500)
  melt_to(edit site, at("b1").roof(), 2_000)
  expect not verdict(site, [:couple, :stag], thaw, 70).0.has(:heard_stags)
}

test "a stag party that sings for nights is heard, though it's then moved away" {
  var site = drawn(["bb b", "hShh"])
  melt_to(edit site, at("a1").wall(:east), 3_500)
  melt_to(edit site, at("b1").roof(), 2_600)
  expect verdict(site, [:couple, :stag], thaw, 70).0.has(:heard_stags)
}

type Lodger = couple | stags | nobody
type DaysLeft = Int where 0 <= it <= 9

// A bedroom in a row of them, with a roof that lasts about this long in a thaw.
data Lodging { lodger: Lodger, days_left: DaysLeft, has_thin_east_wall: Bool }

test "stags are heard by just those who spend some of a night behind a thin wall from them" (
  row: [Lodging; 4],
) {
  var site = drawn(["bbbb", "hhhE"]), parties = List<(Spot, Party)>()
  for number, lodging in row {
    room = at("{plot.column_name(number)}1")
    melt_to(edit site, room.roof(), 2_000 + 200 * lodging.days_left)
    if lodging.has_thin_east_wall { melt_to(edit site, room.wall(:east), 3_900) }
    if lodging.lodger == :nobody { continue }
    kind: Kind = if lodging.lodger == :stags { :stag } else { :couple }
    parties.push((room, berg(kind, number)))
  }

  var inn = Hotel(site)
  for (room, party) in parties { inn.check_in(party, room) }
  model = plain_week.run(inn, 70, thaw)
  log = week.run(edit inn, 70, thaw)
  for guest in model.guests {
    visit = log.visits.get(guest.party.number) else panic("they checked in")
    expect impressions(visit, log).has(:heard_stags)
      == (guest.heard_stags and guest.party.kind != :stag)
  }
}

test "nothing makes up for being bused to town" {
  var site = fitted("srN")
  melt_to(edit site, at("a1").roof(), 2_050)
  expect verdict(site, [each(Kind.all)], thaw, 70).1 == 1
}

test "leaving after the seventh night costs no star, though an earlier move does" {
  var inn = Hotel(drawn(["bNb"])), rng = random.new(1)
  log = week.run(edit inn, 0, mild)
  visit = Visit {
    party: berg(:couple),
    room: at("a1"),
    nights: 7,
    has_left_hotel: each(false, true),
  }

  expect write(visit, log, [], edit rng).stars == 4
  expect write(Visit { ..visit, earlier_rooms: [at("c1")] }, log, [], edit rng).stars == 3
}

test "the review of a room that was condemned goes by the vent that the player set" {
  var inn = Hotel(fitted("bN", :open))
  var log = week.run(edit inn, 0, bitter)
  log.after.refit(at("a1"), (edit room) => room.is_open = false)
  visit = Visit { party: berg(:film_crew), room: at("a1"), nights: 7, has_left_hotel: true }
  expect impressions(visit, log) == [:froze_in_draft]
}

test "whatever a guest might say of the vent, the lamps, the suite or the bar is so" {
  (vent, lamps, plan) = (each(Vent.all), each(Lamps.all), each("bN", "srN"))
  felt = verdict(fitted(plan, vent, lamps), [each(Kind.all)], each(mild, bitter)).0
  sayings = felt.flat_map(impression => comments(impression)).join("\n")
  facts: List<(Text, Bool)> = [
    ("Shut the vent", vent != :shut),
    ("vent only for show", vent == :shut),
    ("Lamps low", lamps == :dim),
    ("too dark", lamps == :dim),
    ("Saw a lamp", lamps == :bright),
    ("carved swan", plan == "srN"),
    ("We got a cube", plan == "bN"),
    ("we ate the bar", plan == "srN"),
    ("NO BAR", plan == "bN"),
  ]
  for (words, is_so) in facts { expect is_so or not sayings.contains(words) }
}

test "nothing that a party might say, once it has lost its way out, turns its room to water" {
  var site = fitted(each("bN", "sN", "bhNb"))
  melt_to(edit site, at("b1").roof(), each(2_050, 2_800, 3_350))
  felt = verdict(site, [each(Kind.all)], thaw, 70).0
  for saying in felt.flat_map(impression => comments(impression)) {
    tells_of_melting = ["pond", "puddle", "lake", "melt"].any(word => saying.contains(word))
    expect not (saying.contains("room") and tells_of_melting)
  }
}

test "every comment fits on a line, after the stars and a name" {
  expect comments(each(Impression.all)).all(saying => saying.char_count() <= 58)
}
