import ./fixtures { at, berg, drawn, melt_to, opened }
import ./player { after, reply_to, two_wings, wait_for_week }

// It's late April, and Berg has the only bedroom, whose south wall is nearly gone.
fn ruinous_week() -> (Season, Report) {
  var site = drawn(["bN"])
  melt_to(edit site, at("a1").wall(:south), 2_400)
  var game = opened(site, week: 12)
  game.hotel.check_in(berg(:couple), at("a1"))
  report = game.run_week()
  (game, report)
}

test "the ice account adds up as it's printed" {
  line = account("Ice", ruinous_week().0.hotel.building.ice)
  [wall, store, water, total] = line.replace(",", "")
      .words()
      .filter_map(word => word.to_int()) else {
    panic("it has four numbers")
  }

  expect wall > 0 and store > 0 and water > 0 and wall + store + water == total == 300_000
}

test "a bad week is reported" {
  text = of_week(ruinous_week().1)
  expect text.contains("April: A1 is condemned. Its south wall is under 20 cm.\n")
  expect text.contains("April: Berg has to leave A1, and is bused to town with a refund.\n")
  expect text.contains("★☆☆☆☆ Berg, A1: ")
  expect text.contains("Takings 0 kr, upkeep 4,000 kr.")
  expect text.lines().any(line => line.starts_with("A1    night") and line.ends_with("CLOSED"))
}

test "a forecast tells of an early checkout" {
  report = ruinous_week().1
  leaving = Incident.checked_out_early(report.checkouts[0].visit.party, at("a1"))
  expect forecast(Log { ..report.log, incidents: [(35, leaving)] }, Ledger())
    .ends_with("! 8 March: Berg has to leave A1, and checks out early.")
}

test "the closing words go by the last guests, and not the last room" {
  game = ruinous_week().0
  expect closing(game, "The last room closed").contains("An ice hotel in late April!")
  expect closing(Season { ..game, last_guest_night: 58 }, "The last room closed")
    .contains("31 March. April never came.")
  expect closing(Season { ..game, last_guest_night: none }, "The last room closed")
    .contains("Nobody ever slept")
}

test "a few liters aren't reported as a lost centimeter" {
  before = drawn(["bN"])
  var thinner = copy before
  (kilograms, expected) = each((4_494, ""), (4_400, "1 cm roof"), (4_240, "3 cm roof"))
  melt_to(edit thinner, at("a1").roof(), kilograms)
  log = Log { weather: Weather { celsius: 0, sky: :clear }, before, after: thinner, last_day: 7 }
  expect fastest_loss(log, at("a1")) == expected
}

test "the season ends with a plan of the ruin" {
  expect closing(ruinous_week().0, "The last room closed")
    .contains(each("██ closed ██", "██░░░░░░░░██"))
}

test "the drip report says what melted in the store" {
  var session = two_wings(9)
  expect reply_to(edit session, "next").contains("""
    Also melted: 28,166 liters in the store, 0 in rooms already closed.
    49,362 liters of ice melted
    """)
}

test "the drip report and the forecast say what melted in rooms that had closed" {
  var session = after(["sample", "next"])
  expect not reply_to(edit session, "forecast").contains("Also melted")
  wait_for_week(edit session, 9)
  _ = session.respond("close b3 f3")
  expect reply_to(edit session, "next")
    .contains("\nAlso melted: 23,043 liters in the store, 216 in rooms already closed.\n")
  _ = session.respond("patch all 70")
  expect reply_to(edit session, "forecast")
    .contains("\nAlso melted: 0 liters in the store, 91 in rooms already closed.\n")
  expect reply_to(edit session, "next")
    .contains("\nAlso melted: 0 liters in the store, 1,458 in rooms already closed.\n")
}
