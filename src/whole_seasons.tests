// Seasons in which the checker compares every week with the plain models.
import random
import ./building { Kind, Lamps, Thickness, Vent }
import ./calendar
import ./fixtures { at, drawn, melt_to, opened }
import ./plain_agency { Books }
import ./plain_week { Guest }
import ./player { after, reply_to }
import ./plot { Side, Spot, Wing }
import ./safety
import ./season_checker { check_prospects, play_week, play_week_with }
import ./session { Session, session_of }

type EnquiryNumber = Int where 0 <= it <= 18
type WeekNumber = Int where 9 <= it <= 19
type RoomCount = Int where 1 <= it <= 7

// Something that a player might type.
type Move =
  | build(Kind, Spot)
  | door(Spot, Side)
  | patch(Wing, Thickness)
  | snow(Wing, Thickness)
  | vent(Wing, Vent)
  | lamps(Wing, Lamps)
  | close(Spot)
  | quarry(Spot)
  | book(EnquiryNumber, Spot)
  | book_anywhere(EnquiryNumber)
  | book_all
  | cancel(EnquiryNumber)
  | promise(WeekNumber, RoomCount)
  | release(WeekNumber, RoomCount)
  | undo
  | forecast

fn Move.line(self) -> Text {
  match self {
    :build(kind, spot) => "build {kind.name} {spot}"
    :door(spot, side) => "door {spot} {side.name}"
    :patch(wing, cm) => "patch {wing.name} {cm}"
    :snow(wing, cm) => "snow {wing.name} {cm}"
    :vent(wing, vent) => "vent {wing.name} {vent.name}"
    :lamps(wing, lamps) => "lamps {wing.name} {lamps.name}"
    :close(spot) => "close {spot}"
    :quarry(spot) => "quarry {spot}"
    :book(number, spot) => "book {number} {spot}"
    :book_anywhere(number) => "book {number}"
    :book_all => "book all"
    :cancel(number) => "cancel {number}"
    :promise(number, rooms) => "promise {number} {rooms}"
    :release(number, rooms) => "release {number} {rooms}"
    :undo => "undo"
    :forecast => "forecast"
  }
}

// Types a week's moves, and checks the agency's replies against the model's.
fn make_moves(edit session: Session, edit books: Books, moves: [Move]) {
  var earlier = List.filled(session.earlier.size, books)
  for move in moves {
    before = copy books
    now = session.game.week
    fit_rooms = session.game.hotel.free_rooms().size + session.game.hotel.stays.size
    reply = reply_to(edit session, move.line())
    match move {
      :promise(number, rooms) => expect reply == books.promise(number, rooms, now, fit_rooms)
      :release(number, rooms) => expect reply == books.release(number, rooms, now)
      :undo => books = earlier.pop() else before
      else => {}
    }

    if session.earlier.size > earlier.size { earlier.push(before) }
  }
}

test "whatever the player does, rooms and guests are safe, bills are right, and the season ends" (
  seed: Int,
  layout: List<Move>,
  weeks: List<List<Move>>,
) {
  var session = after(["sample"], seed)
  for move in layout { _ = session.respond(move.line()) }
  _ = session.respond("next")
  while session.game.phase == :building {  // The layout has no room to let.
    _ = session.respond("undo")
    if session.game.hotel.building.rooms.is_empty() { _ = session.respond("sample") }
    _ = session.respond("next")
  }

  var books = Books {}
  while not session.is_over() {
    _ = session.respond("book all")
    if weeks.get(calendar.weeks_before(session.game.week)) is some(moves) {
      make_moves(edit session, edit books, moves)
    }

    check_prospects(session, books)
    _ = play_week_with(edit session, edit books)
  }
}

// Generated moves seldom release what they promised, or leave a room free for a tour to move to.
test "the game agrees with the plain models for a player who deals with the agency every week" {
  var tours = List<Guest>(), releases = 0
  for seed in 0..16 {
    var rng = random.new(seed), session = after(["sample", "next"], seed), books = Books {}
    while not session.is_over() {
      var moves: List<Move> = [:patch(:middle, 45), :patch(:north, 45)]
      for _ in 0..12 {
        (number, rooms) = (rng.between(10, 15), rng.between(1, 3))
        moves.push(match rng.below(7) {
          0..=1 => :promise(number, rooms)
          2..=3 => :release(number, rooms)
          4..=5 => :book_anywhere(rng.between(7, 12))
          else => :undo
        })
      }

      make_moves(edit session, edit books, moves)
      check_prospects(session, books)
      releases += books.released.size
      guests = play_week_with(edit session, edit books)
      tours += guests.filter(guest => guest.party.name.starts_with("Tour"))
    }
  }

  expect releases > 0 and tours.any(tour => tour.was_bused)
  expect tours.any(tour => tour.moves > 0 and not tour.was_bused)
}

// Generated moves seldom lead to trouble, so this courts it: it keeps rooms free to move to, and
// patches the bedrooms while the halls that lead to the bars and the door melt.
test "the game agrees with the plain models when guests are moved, are bused and lose their bar" {
  var guests = List<Guest>(), stranded_bar_weeks = 0
  for seed in 0..16 {
    var rng = random.new(seed)
    var session = after(
      [
        "build hall b3-d3 c2 d4",
        "build bar a3 e4",
        "build suite b2 c4",
        "build bed d2 e3 b4",
        "door c2",
        "next",
      ],
      seed,
    )
    while not session.is_over() {
      for _ in 0..3 { _ = session.respond("book {rng.between(1, 4)}") }
      _ = session.respond("patch a3 e4 c2 c3 40")
      for room in ["b2", "c4", "d2", "e3"] {
        if rng.chance(0.5) { _ = session.respond("patch {room} 35") }
      }

      site = session.game.hotel.building
      has_stranded_bar = site.rooms.any(
        (spot, room) => room.kind == :bar and room.is_open and safety.way_out(site, spot) is none
      )
      visitors = play_week(edit session)
      if has_stranded_bar and not visitors.is_empty() { stranded_bar_weeks += 1 }
      guests.append(visitors)
    }
  }

  expect stranded_bar_weeks > 0
  expect guests.any(guest => guest.moves > 0 and not guest.is_in_town)
  expect guests.any(guest => guest.moves > 0 and guest.was_bused)
  expect guests.any(guest => not guest.is_in_town and 0 < guest.bar_nights < 7)
}

// A1's roof, or that of the hall that leads to it, lasts a little longer each time, until it lasts
// the week. In the second plan, there's a suite to move to.
test "the game agrees with the plain models at whatever hour a party loses its room or its way out" {
  (plan, weak) = (each("bhrN", "bhrNs"), each("a1", "b1"))
  var early_checkouts = 0
  for kilograms in 2_000..4_500 by 10 {
    var site = drawn([plan])
    melt_to(edit site, at(weak).roof(), kilograms)
    var session = session_of(opened(site, week: 14))
    _ = session.respond("book 1 a1")
    guest = play_week(edit session)[0]
    if guest.moves == 0 and not guest.is_in_town { break }
    if guest.is_in_town and not guest.was_bused { early_checkouts += 1 }
  }

  expect early_checkouts > 0
}
