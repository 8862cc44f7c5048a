// The tour agency, which buys spring rooms ahead.
import ./guests { Party }
import ./refusal { refuse }
import ./week { Visit }

const first_week = 10
const last_week = 18

pub type Rooms = Int where it >= 1

// What the agency would pay today for a room in that week.
pub data Quote { week: Int, price: Int }

fn deals_in(week: Int, this_week: Int) -> Bool {
  first_week <= week <= last_week and week > this_week
}

fn refuse_week() -> never {
  refuse("The agency only deals in later weeks, from {first_week} to {last_week}.")
}

fn room_price(week: Int, this_week: Int) -> Int { 3_000 * (week - 8) * (week - this_week) }

pub fn quotes(this_week: Int) -> List<Quote> {
  var listed = List<Quote>()
  for week in first_week..=last_week {
    if deals_in(week, this_week) {
      listed.push(Quote { week, price: room_price(week, this_week) })
    }
  }

  if listed.is_empty() { refuse_week() }
  listed
}

// One room for one week, at the price of the day on which it was promised.
pub data Promise { week: Int, price: Int }

// What came of some promises.
pub data Tally { kept: Int = 0, broken: Int = 0, damages: Int = 0 }

fn Tally.add(edit self, other: Tally) {
  @kept += other.kept
  @broken += other.broken
  @damages += other.damages
}

// `undo` keeps a copy of this for each order, so a promise that's over only leaves its totals.
pub type Ledger {
  pub readonly ahead: List<Promise> = [],   // for later weeks, in the order that they were made
  pub readonly tours: List<Party> = [],     // this week's
  pub readonly releases: Tally = Tally {},  // this week's, to be paid for when it ends
  pub readonly settled: Tally = Tally {},
}
  claim @releases.kept == 0
  claim every tour in @tours { tour.is_tour }

pub fn Ledger.new() -> Ledger { Ledger {} }

pub spec fn Ledger.is_all_settled(self) -> Bool {
  @ahead.is_empty() and @tours.is_empty() and @releases == Tally {}
}

pub spec fn settles_nothing(before: Ledger, later: Ledger) -> Bool {
  later.tours == before.tours and later.settled == before.settled
}

pub spec fn Ledger.promised_for(self, week: Int) -> [Promise] {
  @ahead.filter(promise => promise.week == week)
}

pub spec fn Ledger.not_promised_for(self, week: Int) -> [Promise] {
  @ahead.filter(promise => promise.week != week)
}

pub fn Ledger.rooms_promised(self, week: Int) -> Int {
  claim result == @promised_for(week).size

  @ahead.count(promise => promise.week == week)
}

// Returns the later weeks for which rooms are promised, in order.
pub fn Ledger.weeks_promised(self) -> List<Int> {
  var weeks = @ahead.map(promise => promise.week).sorted()
  weeks.dedup()
  weeks
}

// The later ledger has that many more promises, at today's price, and differs in no other way.
pub spec fn adds_promises(
  before: Ledger,
  later: Ledger,
  week: Int,
  rooms: Rooms,
  this_week: Int,
) -> Bool {
  made = before.ahead.size
  later.ahead.size == made + rooms
    and later.ahead[..made] == before.ahead
    and later.releases == before.releases
    and settles_nothing(before, later)
    and every promise in later.ahead[made..] {
      promise.week == week and promise.price == 3_000 * (week - 8) * (week - this_week)
    }
}

// Returns the price of each room.
pub fn Ledger.promise(
  edit self,
  week: Int,
  rooms: Rooms,
  this_week: Int,
  rooms_to_let: Size,
) -> Int {
  claim succeeds
    == (10 <= week <= 18
      and week > this_week
      and (old self).rooms_promised(week) + rooms <= rooms_to_let)
  claim if succeeds {
    adds_promises(old self, self, week, rooms, this_week)
  } else {
    self == old self
  }

  if not deals_in(week, this_week) { refuse_week() }
  if rooms > rooms_to_let - @rooms_promised(week) { refuse("You have too few rooms for that.") }

  price = room_price(week, this_week)
  @ahead.grow_by(rooms, Promise { week, price })
  price
}

// The later ledger lacks that many of the week's latest promises, and owes half of each one's
// price.
pub spec fn releases_promises(before: Ledger, later: Ledger, week: Int, rooms: Int) -> Bool {
  had = before.promised_for(week)
  left = had.size - rooms
  0 <= left <= had.size
    and later.promised_for(week) == had[..left]
    and later.not_promised_for(week) == before.not_promised_for(week)
    and later.releases.broken == before.releases.broken + rooms
    and later.releases.damages
      == before.releases.damages + had[left..].sum(promise => promise.price / 2)
    and settles_nothing(before, later)
}

// Gives up the latest promises for a week. Returns what they'll cost when this week ends.
pub fn Ledger.release(edit self, week: Int, rooms: Rooms, this_week: Int) -> Int {
  claim succeeds
    == (10 <= week <= 18 and week > this_week and rooms <= (old self).rooms_promised(week))
  claim if succeeds { releases_promises(old self, self, week, rooms) } else { self == old self }

  if not deals_in(week, this_week) { refuse_week() }
  if rooms > @rooms_promised(week) { refuse("You haven't promised that many.") }

  owed = @releases.damages
  for done in 0..rooms {
    invariant releases_promises(old self, self, week, done)

    @release_latest(week)
  }

  @releases.damages - owed
}

fn Ledger.release_latest(edit self, week: Int) {
  claim releases_promises(old self, self, week, 1)

  at = @ahead.find_last_where(promise => promise.week == week) else panic("they were counted")
  latest = @ahead.remove(at)
  @releases.add(Tally { broken: 1, damages: latest.price / 2 })
}

// Adds a family to the enquiries for each room that's promised for the week that begins.
pub fn Ledger.send_tours(edit self, week: Int, edit enquiries: List<Party>) {
  claim @ahead == (old self).not_promised_for(week)
  claim @tours.map(tour => tour.offer)
    == (old @tours).map(tour => tour.offer)
      + (old self).promised_for(week).map(promise => promise.price)

  due = @ahead.filter(promise => promise.week == week)
  @ahead.retain(promise => promise.week != week)
  for at, promise in due {
    invariant @tours.map(tour => tour.offer)
      == (old @tours).map(tour => tour.offer) + due[..at].map(one => one.price)

    number = enquiries.size + 1
    tour = Party {
      number,
      name: "Tour {number}",
      kind: :family,
      offer: promise.price,
      is_tour: true,
    }

    enquiries.push(tour)
    @tours.push(tour)
  }
}

// This week's tours that were never booked, or had fewer than seven nights.
pub spec fn Ledger.let_down(self, visits: Map<Int, Visit>) -> [Party] {
  @tours.filter(tour => not (visits.get(tour.number) is some(visit) and visit.nights >= 7))
}

// Returns what comes of this week's tours and releases, if the week has these visits.
pub fn Ledger.week_tally(self, visits: Map<Int, Visit>) -> Tally {
  claim result.kept == @tours.size - @let_down(visits).size
  claim result.broken == @releases.broken + @let_down(visits).size
  claim result.damages == @releases.damages + @let_down(visits).sum(tour => tour.offer)

  var tally = @releases
  for tour in @tours {
    is_kept = visits.get(tour.number) is some(visit) and visit.has_had_every_night()
    tally.add(if is_kept { Tally { kept: 1 } } else { Tally { broken: 1, damages: tour.offer } })
  }

  tally
}

pub fn Ledger.settle_week(edit self, visits: Map<Int, Visit>) -> Tally {
  tally = @week_tally(visits)
  @settled.add(tally)
  @tours.clear()
  @releases = Tally {}
  tally
}

// What the promises for later weeks will cost, if the season ends this week.
pub fn Ledger.cost_of_the_rest(self) -> Int { @ahead.sum(promise => promise.price) }

// Breaks the promises for later weeks, when the season ends. Returns the damages.
pub fn Ledger.break_the_rest(edit self) -> Int {
  damages = @cost_of_the_rest()
  @settled.add(Tally { broken: @ahead.size, damages })
  @ahead.clear()
  damages
}

// `settled` adds this week's tours and releases to what was settled before. If it's the last week,
// it adds each later promise too, as broken at its whole price.
pub spec fn is_settlement_of(
  before: Ledger,
  settled: Tally,
  visits: Map<Int, Visit>,
  is_last_week: Bool,
) -> Bool {
  let_down = before.let_down(visits)
  rest = if is_last_week { before.ahead[..] } else { [] }
  settled.kept == before.settled.kept + before.tours.size - let_down.size
    and settled.broken == before.settled.broken + before.releases.broken + let_down.size + rest.size
    and settled.damages
      == before.settled.damages
        + before.releases.damages
        + let_down.sum(tour => tour.offer)
        + rest.sum(promise => promise.price)
}

// Every promise that was left is broken: no tour has a visit, and no week follows this one.
pub spec fn breaks_every_promise(before: Ledger, later: Ledger) -> Bool {
  later.is_all_settled()
    and is_settlement_of(before, later.settled, visits: Map(), is_last_week: true)
}

// The next week's promises have become tours, each at its own price, and the others are as they
// were.
pub spec fn is_carried_into(before: Ledger, later: Ledger, next_week: Int) -> Bool {
  later.ahead == before.not_promised_for(next_week)
    and later.tours.map(tour => tour.offer)
      == before.promised_for(next_week).map(promise => promise.price)
    and later.releases == Tally {}
}
