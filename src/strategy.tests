// How long a hotel lasts, and what it earns, when it's played in different ways.
import ./player { after, type_lines }
import ./season { Season }

// Plays the sample hotel to its end, giving each week the orders that `weekly` returns for it.
fn played(seed: Int, weekly: fn(Int) -> List<Text>) -> Season {
  var session = after(["sample", "next"], seed)
  while not session.is_over() {
    for line in weekly(session.game.week) + ["next"] { _ = session.respond(line) }
  }

  session.game
}

// Gives up a wing at a time from mid-April, to patch what's left.
fn retreat(week: Int) -> List<Text> {
  quarry: List<Text> = match week {
    11 => ["quarry east west"]
    13 => ["quarry south"]
    14 => ["quarry middle"]
    else => []
  }

  quarry + ["patch all {if week < 13 { 45 } else { 70 }}", "snow all 20", "book all"]
}

test "guests shorten the season, patching lengthens it, and giving up wings lengthens it more" {
  seed = each(0..4)
  empty = played(seed, _ => [])
  full = played(seed, _ => ["book all"])
  patched = played(seed, _ => ["patch all", "book all"])
  shrunk = played(seed, retreat)
  expect full.today < empty.today
  expect 59 <= full.today < 89  // It closes in April.
  expect full.today < patched.today < shrunk.today
  expect empty.kronor < 0 < full.kronor < patched.kronor < shrunk.kronor
}

test "even an empty two-room hotel, patched with the whole harvest, is gone by July" {
  var session = after(
    ["build hall d2", "build bed d3", "door d2", "lamps all dim", "vent all shut", "next"],
    each(0..4),
  )
  while not session.is_over() {
    type_lines(edit session, ["patch all 70", "snow all 20", "next"])
    expect session.game.today < 150
  }
}
