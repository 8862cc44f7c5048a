import ./building { Building, Kind, Thickness, Vent }
import ./plot { Side, Spot, Wing }

fn after(lines: [Str], seed: Int = 7) -> Session {
  var session = Session(seed)
  for line in lines { _ = session.respond(line) }
  session
}

test "undo takes back orders one at a time, and passes over those that were refused" {
  expect after(["sample", "next", "book all", "quarry all", "patch all", "undo"]).game
    == after(["sample", "next", "book all"]).game
  expect after(["sample", "snow all 50", "undo", "undo"]) == after([])
}

test "a refused command of any kind keeps the orders that undo can take back" {
  var session = after(["build hall d2"])
  (line, reply) = each(
    ("next", "You can't open without"),
    ("forecast", "There's no bedroom."),
    ("vent a1 open", "There's no open room there."),
    ("melt", "That isn't a command."),
  )
  expect session.respond(line) is some(text) and text.starts_with(reply)
  expect session == after(["build hall d2"])
  _ = session.respond("undo")
  expect session == after([])
}

test "plan shows the briefing again" {
  var session = after(["sample"])
  briefing = session.respond("next")
  expect session.respond("plan") is some(plan) and briefing == "{plan}\n\n{prompt}"
}

test "undo can't turn back time" {
  var session = after(["sample", "next", "book all", "next"][..each(2, 4)])
  expect session.respond("undo") == "There's no order to take back."
}

test "a forecast warns of a room that will close, and changes nothing" {
  var session = after(["sample", "next"]), was_warned = false
  while not session.is_over() and session.game.hotel.building.open_spots().size == 11 {
    before = copy session
    was_warned = session.respond("forecast") is some(text)
      and (text.contains("is condemned") or text.contains("AT RISK"))
    expect session == before
    _ = session.respond("next")
  }

  expect was_warned
}

// Plays the sample hotel to its end, giving each week the orders that `weekly` returns for it.
fn played(seed: Int, weekly: fn(Int) -> List<Text>) -> Season {
  var session = after(["sample", "next"], seed)
  while not session.is_over() {
    for line in weekly(session.game.week) + ["next"] { _ = session.respond(line) }
  }

  session.game
}

// Gives up a wing at a time from mid-April, to patch what's left.
fn retreat(week: Int) -> List<Text> {
  quarry = match week {
    10 => "quarry east west"
    12 => "quarry south"
    13 => "quarry middle"
    else => ""
  }

  [quarry, "patch all {if week < 12 { 45 } else { 70 }}", "snow all 20", "book all"]
}

test "guests shorten the season, patching lengthens it, and giving up wings lengthens it more" {
  seed = each(0..4)
  empty = played(seed, _ => [])
  full = played(seed, _ => ["book all"])
  patched = played(seed, _ => ["patch all", "book all"])
  shrunk = played(seed, retreat)
  expect full.today < empty.today
  expect 59 <= full.today < 89  // It closes in April.
  expect full.today < patched.today < shrunk.today
  expect empty.kronor < 0 < full.kronor < patched.kronor < shrunk.kronor
}

type EnquiryNumber = Int where 0 <= it <= 12

// Something that a player might type.
type Move =
  | build(Kind, Spot)
  | door(Spot, Side)
  | patch(Wing, Thickness)
  | snow(Wing, Thickness)
  | vent(Wing, Vent)
  | close(Spot)
  | quarry(Spot)
  | book(EnquiryNumber, Spot)
  | book_all
  | cancel(EnquiryNumber)
  | undo
  | forecast

fn Move.line(self) -> Text {
  match self {
    :build(kind, spot) => "build {kind.name} {spot}"
    :door(spot, side) => "door {spot} {side.name}"
    :patch(wing, cm) => "patch {wing.name} {cm}"
    :snow(wing, cm) => "snow {wing.name} {cm}"
    :vent(wing, vent) => "vent {wing.name} {vent.name}"
    :close(spot) => "close {spot}"
    :quarry(spot) => "quarry {spot}"
    :book(number, spot) => "book {number} {spot}"
    :book_all => "book all"
    :cancel(number) => "cancel {number}"
    :undo => "undo"
    :forecast => "forecast"
  }
}

fn check_week(before: Building, later: Building) {
  expect later.open_spots().all(spot => before.is_open(spot))
  expect later.open_spots().all(spot => spot.slabs().all(slab => later.ice_cm(slab) >= 20))
  expect later.ice.water >= before.ice.water

  // All that's counted as wall belongs to a room, so none of it is hidden from the sun.
  slabs = later.rooms.keys().flat_map(spot => copy spot.slabs()[..])
  expect Set.of(later.ice.built.keys()) == Set.of(slabs)
  outer = later.rooms.keys().flat_map(spot => later.outer_slabs(spot))
  expect later.snow.built.all((slab, _) => outer.has(slab))
}

test "whatever the player does, open rooms are safe, and the season ends" (
  seed: Int,
  layout: List<Move>,
  weeks: List<List<Move>>,
) {
  var session = after(["sample"], seed)
  for move in layout { _ = session.respond(move.line()) }
  _ = session.respond("next")
  while session.game.phase == :building {  // The layout has no room to let.
    _ = session.respond("undo")
    if session.game.hotel.building.rooms.is_empty() { _ = session.respond("sample") }
    _ = session.respond("next")
  }

  while not session.is_over() {
    _ = session.respond("book all")
    if weeks.get(session.game.week) is some(moves) {
      for move in moves { _ = session.respond(move.line()) }
    }

    before = copy session.game.hotel.building
    _ = session.respond("next")
    check_week(before, session.game.hotel.building)
    expect session.game.week < 26
  }
}

test "even an empty two-room hotel, patched with the whole harvest, is gone by July" {
  var session = after(
    ["build hall d2", "build bed d3", "door d2", "lamps all dim", "vent all shut", "next"],
    each(0..4),
  )
  while not session.is_over() {
    for line in ["patch all 70", "snow all 20", "next"] { _ = session.respond(line) }
    expect session.game.today < 150
  }
}
