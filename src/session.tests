import ./player { after }

// Lets a test in another file carry on from a game that it has set up by hand.
pub fn session_of(take game: Season) -> Session { Session { game } }

test "undo takes back orders one at a time, and passes over those that were refused" {
  expect after(["sample", "next", "book all", "quarry all", "patch all", "undo"]).game
    == after(["sample", "next", "book all"]).game
  expect after(["sample", "snow all 50", "undo", "undo"]) == after([])
}

test "a refused command of any kind keeps the orders that undo can take back" {
  var session = after(["build hall d2"])
  (line, reply) = each(
    ("next", "You can't open without"),
    ("forecast", "There's no bedroom."),
    ("vent a1 open", "There's no open room there."),
    ("agency", "Open the hotel first."),
    ("release 10 1", "Open the hotel first."),
    ("melt", "That isn't a command."),
  )
  expect session.respond(line) is some(text) and text.starts_with(reply)
  expect session == after(["build hall d2"])
  _ = session.respond("undo")
  expect session == after([])
}

test "plan shows the briefing again" {
  var session = after(["sample"])
  briefing = session.respond("next")
  expect session.respond("plan") is some(plan) and briefing == "{plan}\n\n{prompt}\n{invitation}"
}

test "undo can't turn back time" {
  var session = after(["sample", "next", "book all", "next"][..each(2, 4)])
  expect session.respond("undo") == "There's no order to take back."
}

test "a forecast warns of a room that will close, and changes nothing" {
  var session = after(["sample", "next"]), was_warned = false
  while not session.is_over() and session.game.hotel.building.open_spots().size == 11 {
    before = copy session
    was_warned = session.respond("forecast") is some(text)
      and (text.contains("is condemned") or text.contains("AT RISK"))
    expect session == before
    _ = session.respond("next")
  }

  expect was_warned
}
