// The tour agency, which buys spring rooms ahead. Its weeks count from 1, as the headings do.
import ./building { Refusal }

const first_week = 10
const last_week = 18

pub type Rooms = Int where it >= 1

// What the agency would pay today for a room in that week.
pub data Quote { week: Int, price: Int }

fn deals_in(week: Int, this_week: Int) -> Bool {
  first_week <= week <= last_week and week > this_week
}

fn refuse_week() -> never {
  fail Refusal { reason: "The agency only deals in later weeks, from {first_week} to {last_week}." }
}

fn room_price(week: Int, this_week: Int) -> Int { 3_000 * (week - 8) * (week - this_week) }

pub fn quotes(this_week: Int) -> List<Quote> {
  var listed = List<Quote>()
  for week in first_week..=last_week {
    if deals_in(week, this_week) {
      listed.push(Quote { week, price: room_price(week, this_week) })
    }
  }

  if listed.is_empty() { refuse_week() }
  listed
}

// One room for one week, at the price of the day on which it was promised.
pub data Promise { week: Int, price: Int }

// All of the season's promises, in the order in which they were made.
pub type Ledger { pub readonly promises: List<Promise> }

pub fn Ledger.new() -> Ledger { Ledger { promises: [] } }

pub fn Ledger.rooms_promised(self, week: Int) -> Int {
  @promises.count(promise => promise.week == week)
}

// Returns the later weeks for which rooms are promised, in order.
pub fn Ledger.weeks_promised(self) -> List<Int> {
  var weeks = @promises.map(promise => promise.week).sorted()
  weeks.dedup()
  weeks
}

// Returns the price of each room.
pub fn Ledger.promise(
  edit self,
  week: Int,
  rooms: Rooms,
  this_week: Int,
  rooms_to_let: Size,
) -> Int {
  if not deals_in(week, this_week) { refuse_week() }
  if rooms > rooms_to_let - @rooms_promised(week) {
    fail Refusal { reason: "You have too few rooms for that." }
  }

  price = room_price(week, this_week)
  @promises.grow_by(rooms, Promise { week, price })
  price
}
