// A plain model of promises, by the rules in README.md and NOTES.md. It must use nothing from
// agency.stet.
import ./guests { Party }
import ./plain_week { Guest }

// A settled promise.
pub data Entry { was_kept: Bool, damages: Int }

// `prices` has each week's promises, until they're released or that week ends.
pub data Books {
  prices: Map<Int, List<Int>> = Map(),
  released: List<Entry> = [],
  settled: List<Entry> = [],
}

const wrong_week = "The agency only deals in later weeks, from 10 to 18."

fn Books.of_week(self, week: Int) -> List<Int> { @prices.get(week) else [] }

pub fn Books.promise(edit self, week: Int, rooms: Int, now: Int, fit_rooms: Int) -> Text {
  if week < 10 or week > 18 or week <= now { return wrong_week }
  if @of_week(week).size + rooms > fit_rooms { return "You have too few rooms for that." }
  price = 3_000 * (week - 8) * (week - now)
  for _ in 0..rooms { @prices.get_or_insert(week, []).push(price) }
  "Promised {rooms} for week {week}, at {price.with_commas()} kr a room."
}

pub fn Books.release(edit self, week: Int, rooms: Int, now: Int) -> Text {
  if week < 10 or week > 18 or week <= now { return wrong_week }
  edit prices = @prices.get_or_insert(week, [])
  if prices.size < rooms { return "You haven't promised that many." }
  latest = prices.split_off(prices.size - rooms)
  for price in latest {
    @released.push(Entry { was_kept: false, damages: price / 2 })
  }

  "Released {rooms} for week {week}, for {(latest.sum() / 2).with_commas()} kr in damages."
}

// Returns the line under the purse.
pub fn Books.reminder(self, now: Int) -> Text {
  var parts = List<Text>()
  for week in now + 1..19 {
    if @of_week(week).size > 0 { parts.push("{@of_week(week).size} for week {week}") }
  }

  if parts.is_empty() { "" } else { "Rooms promised: {parts.join(", ")}." }
}

// Returns the line that warns of later weeks' promises, if there are any.
pub fn Books.warning(self, now: Int) -> List<Text> {
  var prices = List<Int>()
  for week in now + 1..19 { prices += @of_week(week) }
  if prices.is_empty() { return [] }
  cost = prices.sum().with_commas()
  ["If the season ends this week, promises for later weeks will cost {cost} kr."]
}

// Returns the tours that follow this many other enquiries.
pub fn Books.tours(self, now: Int, others: Int) -> List<Party> {
  var tours = List<Party>()
  for i, offer in @of_week(now) {
    tours.push(Party {
      number: others + i + 1,
      name: "Tour {others + i + 1}",
      kind: :family,
      offer,
      is_tour: true,
    })
  }

  tours
}

// Returns the week's releases and tours.
pub fn Books.end_week(edit self, now: Int, tours: [Party], guests: [Guest]) -> List<Entry> {
  var entries = replace(edit @released, [])
  for tour in tours {
    was_kept = guests.any(guest => guest.party == tour and not guest.was_bused)
    entries.push(Entry { was_kept, damages: if was_kept { 0 } else { tour.offer } })
  }

  @prices[now] = []
  @settled.extend(entries)
  entries
}

pub fn Books.end_season(edit self) {
  for _, prices in @prices {
    for price in prices { @settled.push(Entry { was_kept: false, damages: price }) }
  }
}

pub fn damages(entries: [Entry]) -> Int { entries.sum(entry => entry.damages) }

// Returns the line that sums these up, if there are any.
pub fn summary(entries: [Entry]) -> List<Text> {
  if entries.is_empty() { return [] }
  kept = entries.count(entry => entry.was_kept)
  paid = damages(entries).with_commas()
  ["Promises: {kept} kept, {entries.size - kept} broken, {paid} kr in damages."]
}
