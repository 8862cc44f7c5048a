import ./player {
  after, bed_and_suite, converse, overbooked, reply_to, two_wings, type_lines, wait_for_week,
}

// Lets a test in another file carry on from a game that it has set up by hand.
pub fn session_of(take game: Season) -> Session { Session { game } }

test "undo takes back orders one at a time, and passes over those that were refused" {
  expect after(["sample", "next", "book all", "quarry all", "patch all", "undo"]).game
    == after(["sample", "next", "book all"]).game
  expect after(["sample", "snow all 50", "undo", "undo"]) == after([])
}

test "a refused command of any kind keeps the orders that undo can take back" {
  var session = after(["build hall d2"])
  (line, reply) = each(
    ("next", "You can't open without"),
    ("forecast", "There's no bedroom."),
    ("vent a1 open", "There's no open room there."),
    ("agency", "Open the hotel first."),
    ("release 10 1", "Open the hotel first."),
    ("melt", "That isn't a command."),
  )
  expect session.respond(line) is some(text) and text.starts_with(reply)
  expect session == after(["build hall d2"])
  _ = session.respond("undo")
  expect session == after([])
}

test "plan shows the briefing again" {
  var session = after(["sample"])
  briefing = session.respond("next")
  expect session.respond("plan") is some(plan) and briefing == "{plan}\n\n{prompt}\n{invitation}"
}

test "undo can't turn back time" {
  var session = after(["sample", "next", "book all", "next"][..each(2, 4)])
  expect session.respond("undo") == "There's no order to take back."
}

test "a forecast warns of a room that will close, and changes nothing" {
  var session = after(["sample", "next"]), was_warned = false
  while not session.is_over() and session.game.hotel.building.open_spots().size == 11 {
    before = copy session
    was_warned = session.respond("forecast") is some(text)
      and (text.contains("is condemned") or text.contains("AT RISK"))
    expect session == before
    _ = session.respond("next")
  }

  expect was_warned
}

test "a door that has been walled in makes no difference to the week" {
  rest = ["build hall d2-d3", "build bed c3 e3", "door d2", "vent all shut", "next", "next"]
  walled_in = after(["build hall d3", "door d3 north"] + rest).game.hotel.building
  expect walled_in.ice == after(rest).game.hotel.building.ice
}

test "the drip report says what melted in the store" {
  var session = two_wings(9)
  expect reply_to(edit session, "next").contains("""
    Also melted: 28,166 liters in the store, 0 in rooms already closed.
    49,362 liters of ice melted
    """)
}

test "the drip report and the forecast say what melted in rooms that had closed" {
  var session = after(["sample", "next"])
  expect not reply_to(edit session, "forecast").contains("Also melted")
  wait_for_week(edit session, 9)
  _ = session.respond("close b3 f3")
  expect reply_to(edit session, "next")
    .contains("\nAlso melted: 23,043 liters in the store, 216 in rooms already closed.\n")
  _ = session.respond("patch all 70")
  expect reply_to(edit session, "forecast")
    .contains("\nAlso melted: 0 liters in the store, 91 in rooms already closed.\n")
  expect reply_to(edit session, "next")
    .contains("\nAlso melted: 0 liters in the store, 1,458 in rooms already closed.\n")
}

test "a refusal to patch or pack snow doesn't understate what's there" {
  var session = after(["sample"])
  converse(edit session, [
    ("patch all 30", "The ice there is already at least 30 cm thick."),
    ("patch all", "The ice there is already at least 45 cm thick."),
    ("snow all 10", "The snow there is already at least 10 cm deep."),
  ])
}
