fn after(lines: [Str], seed: Int = 7) -> Session {
  var session = Session(seed)
  for line in lines { _ = session.respond(line) }
  session
}

test "undo takes back orders one at a time, and passes over those that were refused" {
  expect after(["sample", "next", "book all", "quarry all", "patch all", "undo"]).game
    == after(["sample", "next", "book all"]).game
  expect after(["sample", "snow all 50", "undo", "undo"]) == after([])
}

test "undo can't turn back time" {
  var session = after(["sample", "next", "book all", "next"][..each(2, 4)])
  expect session.respond("undo") == "There's no order to take back."
}

test "a forecast warns of a room that will close, and changes nothing" {
  var session = after(["sample", "next"]), was_warned = false
  while not session.is_over() and session.game.hotel.building.open_spots().size == 11 {
    before = copy session
    was_warned = session.respond("forecast") is some(text)
      and (text.contains("is condemned") or text.contains("AT RISK"))
    expect session == before
    _ = session.respond("next")
  }

  expect was_warned
}

// Plays the sample hotel to its end, giving each week the orders that `weekly` returns for it.
fn played(seed: Int, weekly: fn(Int) -> List<Text>) -> Season {
  var session = after(["sample", "next"], seed)
  while not session.is_over() {
    for line in weekly(session.game.week) + ["next"] { _ = session.respond(line) }
  }

  session.game
}

// Gives up a wing at a time from mid-April, to patch what's left.
fn retreat(week: Int) -> List<Text> {
  quarry = match week {
    10 => "quarry east west"
    12 => "quarry south"
    13 => "quarry middle"
    else => ""
  }

  [quarry, "patch all {if week < 12 { 45 } else { 70 }}", "snow all 20", "book all"]
}

test "guests shorten the season, patching lengthens it, and giving up wings lengthens it more" {
  seed = each(0..4)
  empty = played(seed, _ => [])
  full = played(seed, _ => ["book all"])
  patched = played(seed, _ => ["patch all", "book all"])
  shrunk = played(seed, retreat)
  expect full.today < empty.today
  expect 59 <= full.today < 89  // It closes in April.
  expect full.today < patched.today < shrunk.today
  expect empty.kronor < 0 < full.kronor < patched.kronor < shrunk.kronor
}
