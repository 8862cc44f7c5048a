fn after(lines: [Str], seed: Int = 7) -> Session {
  var session = Session(seed)
  for line in lines { _ = session.respond(line) }
  session
}

test "undo takes back orders one at a time, and passes over those that were refused" {
  expect after(["sample", "next", "book all", "quarry all", "patch all", "undo"]).game
    == after(["sample", "next", "book all"]).game
  expect after(["sample", "snow all 50", "undo", "undo"]) == after([])
}

test "undo can't turn back time" {
  var session = after(["sample", "next", "book all", "next"][..each(2, 4)])
  expect session.respond("undo") == "There's no order to take back."
}

test "a forecast warns of a room that will close, and changes nothing" {
  var session = after(["sample", "next"]), was_warned = false
  while not session.is_over() and session.game.hotel.building.open_spots().size == 11 {
    before = copy session
    was_warned = session.respond("forecast") is some(text)
      and (text.contains("is condemned") or text.contains("AT RISK"))
    expect session == before
    _ = session.respond("next")
  }

  expect was_warned
}
