// The tour agency, which buys spring rooms ahead. Its weeks count from 1, as the headings do.
import ./building { Refusal }
import ./guests { Party }
import ./week { Visit }

const first_week = 10
const last_week = 18

pub type Rooms = Int where it >= 1

// What the agency would pay today for a room in that week.
pub data Quote { week: Int, price: Int }

fn deals_in(week: Int, this_week: Int) -> Bool {
  first_week <= week <= last_week and week > this_week
}

fn refuse_week() -> never {
  fail Refusal { reason: "The agency only deals in later weeks, from {first_week} to {last_week}." }
}

fn room_price(week: Int, this_week: Int) -> Int { 3_000 * (week - 8) * (week - this_week) }

pub fn quotes(this_week: Int) -> List<Quote> {
  var listed = List<Quote>()
  for week in first_week..=last_week {
    if deals_in(week, this_week) {
      listed.push(Quote { week, price: room_price(week, this_week) })
    }
  }

  if listed.is_empty() { refuse_week() }
  listed
}

pub type Stage =
  | ahead                 // Its week is still to come.
  | touring(number: Int)  // Its family has this number among this week's enquiries.
  | releasing             // It was released this week, and is paid for when the week ends.
  | kept
  | broken
  | released

// One room for one week, at the price of the day on which it was promised.
pub data Promise { week: Int, price: Int, stage: Stage = :ahead }

fn Promise.awaits(self, week: Int) -> Bool { @stage == :ahead and @week == week }

fn Promise.release_fee(self) -> Int { @price / 2 }

spec fn damages_due(promise: Promise) -> Int {
  match promise.stage {
    :broken => promise.price
    :released => promise.price / 2
    else => 0
  }
}

// How some promises were settled.
pub data Tally { kept: Int = 0, broken: Int = 0, damages: Int = 0 }

fn Tally.add(edit self, promise: Promise) {
  match promise.stage {
    :ahead | :touring(_) | :releasing => {}
    :kept => @kept += 1
    :broken => {
      @broken += 1
      @damages += promise.price
    }
    :released => {
      @broken += 1
      @damages += promise.release_fee()
    }
  }
}

// All of the season's promises, in the order in which they were made.
pub type Ledger { pub readonly promises: List<Promise> }

pub fn Ledger.new() -> Ledger { Ledger { promises: [] } }

// What the promises that have been settled have cost.
pub spec fn Ledger.damages(self) -> Int { @promises.sum(promise => damages_due(promise)) }

pub fn Ledger.rooms_promised(self, week: Int) -> Int {
  @promises.count(promise => promise.awaits(week))
}

// Returns the later weeks for which rooms are promised, in order.
pub fn Ledger.weeks_promised(self) -> List<Int> {
  var weeks =
    @promises.filter(promise => promise.stage == :ahead).map(promise => promise.week).sorted()
  weeks.dedup()
  weeks
}

// Returns the price of each room.
pub fn Ledger.promise(
  edit self,
  week: Int,
  rooms: Rooms,
  this_week: Int,
  rooms_to_let: Size,
) -> Int {
  if not deals_in(week, this_week) { refuse_week() }
  if rooms > rooms_to_let - @rooms_promised(week) {
    fail Refusal { reason: "You have too few rooms for that." }
  }

  price = room_price(week, this_week)
  @promises.grow_by(rooms, Promise { week, price })
  price
}

// Gives up the latest promises for a week. Returns what they'll cost when this week ends.
pub fn Ledger.release(edit self, week: Int, rooms: Rooms, this_week: Int) -> Int {
  if not deals_in(week, this_week) { refuse_week() }
  if rooms > @rooms_promised(week) { fail Refusal { reason: "You haven't promised that many." } }

  var left: Int = rooms, damages = 0
  for at in reverse 0..@promises.size {
    if left > 0 and @promises[at].awaits(week) {
      @promises[at].stage = :releasing
      damages += @promises[at].release_fee()
      left -= 1
    }
  }

  damages
}

// Adds a family to the enquiries for each room that's promised for the week that begins.
pub fn Ledger.send_tours(edit self, week: Int, edit enquiries: List<Party>) {
  for edit promise in @promises {
    if not promise.awaits(week) { continue }
    number = enquiries.size + 1
    enquiries.push(Party { number, name: "Tour {number}", kind: :family, offer: promise.price })
    promise.stage = :touring(number)
  }
}

pub fn Ledger.is_tour(self, party: Party) -> Bool {
  @promises.any(promise => promise.stage == :touring(party.number))
}

// Settles the promises of the week that had these visits.
pub fn Ledger.settle_week(edit self, visits: Map<Int, Visit>) -> Tally {
  var tally = Tally {}
  for edit promise in @promises {
    promise.stage = match promise.stage {
      :touring(number) if visits.get(number) is some(visit) and visit.has_had_every_night() => :kept
      :touring(_) => :broken
      :releasing => :released
      :ahead | :kept | :broken | :released => continue
    }

    tally.add(promise)
  }

  tally
}

// Returns how this week would be settled, if it had these visits.
pub fn Ledger.preview(self, visits: Map<Int, Visit>) -> Tally {
  var trial = copy self
  trial.settle_week(visits)
}

// Breaks the promises for later weeks, when the season ends. Returns the damages.
pub fn Ledger.break_the_rest(edit self) -> Int {
  var damages = 0
  for edit promise in @promises {
    if promise.stage != :ahead { continue }
    promise.stage = :broken
    damages += promise.price
  }

  damages
}

pub fn Ledger.season_tally(self) -> Tally {
  var tally = Tally {}
  for promise in @promises { tally.add(promise) }
  tally
}
