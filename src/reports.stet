// What the player reads: the briefing before a week, and the news and the drip report after it.
import unicode
import ./agency { Ledger, Quote, Tally }
import ./building { Material }
import ./calendar { date }
import ./floor_plan
import ./plot { Side, Slab, Spot }
import ./safety
import ./season { Checkout, Report, Season }
import ./stock { Stock }
import ./weather { Weather }
import ./week { Incident, Log }

pub fn briefing(game: Season) -> Text {
  site = game.hotel.building
  plan = floor_plan.draw(game.hotel, game.phase == :building)
  stores = "{account("Ice", site.ice)}\n{account("Snow", site.snow)}"
  if game.phase == :building {
    return "{heading("Midwinter")}\n{plan}\n{floor_plan.legend}\n\n{stores}"
  }

  join_lines([
    heading("Week {game.week}, from {date(game.today)}"),
    plan,
    floor_plan.legend,
    "",
    stores,
    "Purse {kronor(game.kronor)}. Reputation {stars(game.reputation)}. Forecast: {describe(game.expected_weather())}.",
    rooms_promised_line(game.ledger),
    "",
    enquiries(game),
  ])
}

// A line that's none is left out, and one that's empty is kept.
fn join_lines(lines: [Text?]) -> Text { lines.filter_map(line => line).join("\n") }

fn heading(title: Str) -> Text { "══ {title} {"═".repeat(72 - title.size)}" }
fn kronor(amount: Int) -> Text { "{amount.with_commas()} kr" }
fn stars(tenths: Int) -> Text { "{tenths / 10}.{tenths % 10} stars" }
fn describe(conditions: Weather) -> Text { "{conditions.sky.name}, {conditions.celsius}°C" }

fn account(name: Str, stock: Stock) -> Text {
  built = stock.built_kilograms().with_commas()
  stored = stock.store.kilograms.with_commas()
  "{name}: {built} wall + {stored} store + {stock.water.with_commas()} water = {stock.harvest.with_commas()} kg"
}

fn rooms_promised_line(ledger: Ledger) -> Text? {
  weeks = ledger.weeks_promised().map(number => "{ledger.rooms_promised(number)} for week {number}")
  if weeks.is_empty() { none } else { "Rooms promised: {weeks.join(", ")}." }
}

fn enquiries(game: Season) -> Text {
  var rows: List<List<Text>> = [["#", "Enquiry", "", "Beds", "Heat", "Offer", "Hopes for", "Room"]]
  for party in game.enquiries {
    rows.push([
      "{party.number}",
      party.name,
      party.kind.title,
      "{party.kind.people}",
      "{party.kind.watts()} W",
      kronor(party.offer),
      party.kind.wish,
      if game.hotel.room_of(party.number) is some(room) { "{room}" } else { "-" },
    ])
  }

  unicode.format_table(rows, [:right, :left, :left, :right, :right, :right]).trim_end()
}

pub fn price_list(quotes: [Quote]) -> Text {
  lines = quotes.map(quote => {
    "Week {quote.week}, from {date(calendar.first_day(quote.week))}: {kronor(quote.price)} a room."
  })

  lines.join("\n")
}

pub fn of_week(report: Report) -> Text {
  log = report.log
  var parts: List<Text> = ["The week turned out {describe(log.weather)}."]
  if not log.incidents.is_empty() { parts.push(incidents(log)) }
  if not report.checkouts.is_empty() {
    parts.push("GUEST BOOK\n{report.checkouts.map(checkout => comment(checkout)).join("\n")}")
  }

  parts.push(drip_report(report))
  parts.join("\n\n")
}

fn drip_report(report: Report) -> Text {
  melted = report.log.melted_liters()
  takings = report.checkouts.sum(checkout => checkout.paid)
  join_lines([
    "DRIP REPORT, with the centimeters left in each roof and wall",
    drip_table(report.log),
    also_melted_line(report.log),
    "{melted.with_commas()} liters of ice melted, {report.guest_liters.with_commas()} of them thanks to your guests.",
    "Takings {kronor(takings)}, upkeep {kronor(report.upkeep)}.",
    promises_line(report.promises),
  ])
}

pub fn forecast(log: Log, ledger: Ledger) -> Text {
  trouble: Text = if log.incidents.is_empty() {
    "Every room lasts the week."
  } else {
    incidents(log)
  }

  join_lines([
    "If the week is {describe(log.weather)} (it may be 2° off, and the sky may change):",
    drip_table(log),
    also_melted_line(log),
    trouble,
    promises_line(ledger.week_tally(log.visits)),
    season_end_line(ledger),
  ])
}

pub fn no_bedroom_left(ledger: Ledger) -> Text {
  join_lines([
    "No bedroom is left, so next will end the season. You can still undo.",
    season_end_line(ledger),
  ])
}

fn promises_line(tally: Tally) -> Text? {
  if tally.kept + tally.broken == 0 { return none }
  "Promises: {tally.kept} kept, {tally.broken} broken, {kronor(tally.damages)} in damages."
}

fn season_end_line(ledger: Ledger) -> Text? {
  if ledger.ahead.is_empty() { return none }
  cost = kronor(ledger.cost_of_the_rest())
  "If the season ends this week, promises for later weeks will cost {cost}."
}

fn comment(checkout: Checkout) -> Text {
  rating = "★".repeat(checkout.review.stars) + "☆".repeat(5 - checkout.review.stars)
  "{rating} {checkout.visit.party.name}, {checkout.visit.room}: \"{checkout.review.comment}\""
}

fn incidents(log: Log) -> Text {
  log.incidents.map(((day, incident)) => "! {date(day)}: {news(incident)}").join("\n")
}

fn news(incident: Incident) -> Text {
  match incident {
    :condemned(room, slab) =>
      "{room} is condemned. Its {slab_name(room, slab)} is under {safety.safe_cm} cm."
    :moved(party, from, to) => "{party.name} has to move from {from} to {to}."
    :bused(party, from) => "{party.name} has to leave {from}, and is bused to town with a refund."
    :checked_out_early(party, from) => "{party.name} has to leave {from}, and checks out early."
  }
}

fn slab_name(room: Spot, slab: Slab) -> Text {
  side = Side.all.first_where(one => room.wall(one) == slab) else return "roof"
  "{side.name} wall"
}

// It has a row for each room that was open when the week began.
fn drip_table(log: Log) -> Text {
  var rows: List<List<Text>> = [
    ["Room", "Vent", "Lamps", "Night", "Liters", "Roof", "N", "E", "W", "S", "Fastest loss", ""],
  ]
  for spot in log.before.open_spots() {
    room = log.before.rooms.get(spot) else panic("an open spot has a room")
    night: Text = if log.night_celsius(spot) is some(celsius) {
      "{whole_degrees(celsius)}°"
    } else {
      ""
    }

    var row: List<Text> = [
      "{spot}",
      room.vent.name,
      room.lamps.name,
      night,
      log.drip_liters(spot).with_commas(),
    ]
    for slab in spot.slabs() { row.push("{log.after.ice_cm(slab)}") }
    rows.push(row + [fastest_loss(log, spot), warning(log, spot)])
  }

  right: List<unicode.Align> = List.filled(7, :right)
  unicode.format_table(rows, [:left, :left, :left] + right).trim_end()
}

// Tells of the melt that has no row in the table. Each room's half of a shared wall is rounded
// down, so this and the rows can still fall short of the week's melt, by a liter for each such
// wall.
fn also_melted_line(log: Log) -> Text? {
  in_store = log.store_liters()
  in_closed = log.closed_room_liters()
  if in_store == 0 and in_closed == 0 { return none }
  "Also melted: {in_store.with_commas()} liters in the store, {in_closed.with_commas()} in rooms already closed."
}

fn whole_degrees(celsius: F64) -> Int {
  celsius.round().to_int() else panic("a room's air is finite")
}

// This goes by weight. Thicknesses are rounded down, so one liter can change them by a centimeter.
fn lost_cm(log: Log, slab: Slab) -> Int {
  per_cm = Material.ice.kilograms_per_cm
  (log.melted_kilograms(slab) + per_cm / 2) / per_cm
}

fn fastest_loss(log: Log, spot: Spot) -> Text {
  slab = spot.slabs().max_by(one => log.melted_kilograms(one)) else panic("a room has five slabs")
  if lost_cm(log, slab) == 0 {
    ""
  } else {
    "{lost_cm(log, slab)} cm {slab_name(spot, slab).cut(' ').0}"
  }
}

// A room is at risk if another week like this one would take it close to the limit.
fn warning(log: Log, spot: Spot) -> Text {
  if not log.after.is_open(spot) { return "CLOSED" }
  is_at_risk =
    spot.slabs().any(slab => log.after.ice_cm(slab) - lost_cm(log, slab) < safety.safe_cm + 3)
  if is_at_risk { "AT RISK" } else { "" }
}

pub fn closing(game: Season, how_it_ended: Str) -> Text {
  last_night: Text = if game.last_guest_night is some(day) {
    "Your last guests slept on the night of {date(day)}. {epitaph(day)}"
  } else {
    "Nobody ever slept in it. It was more of a sculpture."
  }

  join_lines([
    heading("{how_it_ended} on {date(game.today)}"),
    floor_plan.draw(game.hotel, false),
    last_night,
    "{game.guest_nights.with_commas()} guest nights melted {game.guest_liters.with_commas()} liters of your hotel.",
    promises_line(game.ledger.settled),
    "You leave with {kronor(game.kronor)} and {stars(game.reputation)}.",
    account("Ice", game.hotel.building.ice),
    "The river will have it all back by midsummer.",
    "To play this winter again: --seed {game.seed}",
  ])
}

// Day 59 is 1 April, and day 89 is 1 May.
fn epitaph(day: Int) -> Str {
  if day < 59 {
    "April never came."
  } else if day < 74 {
    "You saw April in."
  } else if day < 89 {
    "An ice hotel in late April!"
  } else if day < 110 {
    "In May! The town is talking."
  } else {
    "The birches were in leaf."
  }
}
