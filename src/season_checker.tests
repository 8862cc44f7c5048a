// Checks a game against the plain models, a week at a time.
import ./building { Building }
import ./calendar
import ./floor_plan
import ./hotel { Hotel }
import ./plain_agency { Books }
import ./plain_week { Guest, Outcome }
import ./player { reply_to }
import ./season { Season }
import ./session { Session }
import ./weather
import ./week

// Types `next`, and checks the building, the guests and the money. Returns the week's guests.
pub fn play_week_with(edit session: Session, edit books: Books) -> List<Guest> {
  before = copy session.game
  news = reply_to(edit session, "next")
  later = session.game
  expect later.week <= 26
  check_building(before.hotel.building, later.hotel.building)

  // Any heat in the wrong room, such as a bar with no way out, would leave different ice.
  week = plain_week.run(before.hotel, before.today, weather.of_week(before.seed, before.week).1)
  expect later.hotel.building == week.site and later.hotel.stays.is_empty()
  check_news(news, week)
  if news.starts_with("The week turned out") { check_drips(news, before.hotel.building, week.site) }

  takings = week.guests.sum(guest => week.bill(guest))
  upkeep = if later.today > before.today {
    2_000 * before.hotel.building.open_spots().size
  } else {
    0
  }

  damages = check_promises(edit books, before, week.guests, news)
  expect later.kronor == before.kronor + takings - upkeep - damages
  expect week.guests.is_empty()
    or news.contains("Takings {takings.with_commas()} kr, upkeep {upkeep.with_commas()} kr.")
  expect later.guest_nights
    == before.guest_nights + week.guests.sum(guest => guest.nights * guest.party.kind.people)
  week.guests
}

// The same, in a season with no promises.
pub fn play_week(edit session: Session) -> List<Guest> {
  var books = Books {}
  play_week_with(edit session, edit books)
}

// Checks what the player would be told if they typed `quit`, `forecast` or `close all` now.
pub fn check_prospects(session: Session, books: Books) {
  check_quitting(session, books)
  check_warnings(session, books)
  check_forecast(session)
}

// No room has reopened, those that are open are safe, and no water has frozen again.
fn check_building(before: Building, later: Building) {
  expect later.open_spots().all(spot => before.is_open(spot))
  expect later.open_spots().all(spot => spot.slabs().all(slab => later.ice_cm(slab) >= 20))
  expect later.ice.water >= before.ice.water

  // All that's counted as wall belongs to a room, so none of it is hidden from the sun.
  slabs = later.rooms.keys().flat_map(spot => copy spot.slabs()[..])
  expect Set.of(later.ice.built.keys()) == Set.of(slabs)
  outer = later.rooms.keys().flat_map(spot => later.outer_slabs(spot))
  expect later.snow.built.all((slab, _) => outer.has(slab))
}

// Each party has one line in the guest book, and the news tells of every move and departure.
fn check_news(news: Str, week: Outcome) {
  lines = news.lines()
  expect lines.count(line => line.starts_with("★")) == week.guests.size
  for guest in week.guests {
    name = guest.party.name
    reviews = lines.filter(line => line.contains(" {name}, {guest.room}: "))
    expect reviews.size == 1
    expect if guest.was_bused { reviews[0].starts_with("★☆☆☆☆") }
    expect news.count(": {name} has to move from") == guest.moves
    expect news.contains(": {name} has to leave {guest.room},") == guest.is_in_town
    how = if guest.was_bused { "is bused to town with a refund" } else { "checks out early" }
    expect if guest.is_in_town {
      news.contains(": {name} has to leave {guest.room}, and {how}.")
    }
  }
}

// A drip table's rows and the line under them account for all the ice that melted.
fn check_drips(report: Str, before: Building, later: Building) {
  slabs = before.rooms.keys().flat_map(spot => copy spot.slabs()[..])
  in_store = before.ice.store.kilograms - later.ice.store.kilograms
  in_closed_rooms = before.rooms.keys().filter(spot => not before.is_open(spot)).sum(spot => {
    spot.slabs().sum(slab => {
      lost = before.ice.piece(slab).kilograms - later.ice.piece(slab).kilograms
      lost / slabs.count(other => other == slab)
    })
  })

  lines = report.lines()
  header = lines.find_where(line => line.starts_with("Room  Vent")) else panic("it has a table")
  end = header + 1 + before.open_spots().size
  if in_store + in_closed_rooms == 0 {
    expect not report.contains("Also melted")
  } else {
    expect lines[end]
      == "Also melted: {in_store.with_commas()} liters in the store, {in_closed_rooms.with_commas()} in rooms already closed."
  }

  in_rows = lines[header + 1..end].sum(row => {
    row.replace(",", "").words().filter_map(word => word.to_int())[0]
  })

  missing = later.ice.water - before.ice.water - (in_rows + in_store + in_closed_rooms)
  shared_walls = slabs.size - Set.of(slabs).size
  expect 0 <= missing <= shared_walls
}

// Settles the model's week, and checks what the news says of promises. Returns the damages.
fn check_promises(edit books: Books, before: Season, guests: [Guest], news: Str) -> Int {
  now = before.week
  others = before.enquiries.count(party => not party.name.starts_with("Tour"))
  tours = books.tours(now, others)
  expect before.enquiries[others..] == tours

  paid = plain_agency.damages(books.settled)
  weekly = plain_agency.summary(books.end_week(now, tours, guests))
  var expected: List<Text> = if news.contains("\nTakings ") { weekly } else { [] }
  lines = news.lines()
  if lines.find_where(line => line.starts_with("Purse ")) is some(purse) {
    next_week = now + 1
    expect lines[purse + 1] == books.reminder(next_week)
  } else {
    books.end_season()
    expected += plain_agency.summary(books.settled)
  }

  expect lines.filter(line => line.starts_with("Promises:")).join("\n") == expected.join("\n")
  plain_agency.damages(books.settled) - paid
}

// Checks the closing that the player would get by typing `quit` now.
fn check_quitting(take session: Session, take books: Books) {
  before = copy session.game
  site = before.hotel.building
  closing = reply_to(edit session, "quit")
  today = calendar.date(calendar.first_day(before.week))
  expect closing.starts_with("══ You walked away on {today} ═")
  expect closing.contains("═\n{floor_plan.draw(Hotel(site), false)}\n")

  damages = check_promises(edit books, before, [], closing)
  expect closing.contains("\nYou leave with {(before.kronor - damages).with_commas()} kr ")

  (store, water) = (site.ice.store.kilograms, site.ice.water)
  wall = 300_000 - store - water
  expect closing.contains(
    "\nIce: {wall.with_commas()} wall + {store.with_commas()} store + {water.with_commas()} water "
  )
}

// Checks what the player would be told now of the cost of the season's end.
fn check_warnings(take session: Session, books: Books) {
  for line in ["forecast", "close all", "forecast", "close all"] {
    reply = reply_to(edit session, line)
    is_refused = reply is "There's no bedroom." | "There's no open room there."
    expected: List<Text> = if is_refused { [] } else { books.warning(session.game.week) }
    expect reply.count("If the season ends") == expected.size
    expect expected.all(warning => reply.ends_with("\n{warning}"))
  }
}

// Checks the drips in the forecast that the player would get now, if there is one.
fn check_forecast(take session: Session) {
  game = copy session.game
  if not week.has_open_bedroom(game.hotel.building) { return }
  later = plain_week.run(game.hotel, game.today, game.expected_weather()).site
  check_drips(reply_to(edit session, "forecast"), game.hotel.building, later)
}
