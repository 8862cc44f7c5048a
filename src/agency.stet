// The tour agency, which buys spring rooms ahead. Its weeks count from 1, as the headings do.
import ./building { Refusal }

const first_week = 10
const last_week = 18

// What the agency would pay today for a room in that week.
pub data Quote { week: Int, price: Int }

fn deals_in(week: Int, this_week: Int) -> Bool {
  first_week <= week <= last_week and week > this_week
}

fn refuse_week() -> never {
  fail Refusal { reason: "The agency only deals in later weeks, from {first_week} to {last_week}." }
}

fn room_price(week: Int, this_week: Int) -> Int { 3_000 * (week - 8) * (week - this_week) }

pub fn quotes(this_week: Int) -> List<Quote> {
  var listed = List<Quote>()
  for week in first_week..=last_week {
    if deals_in(week, this_week) {
      listed.push(Quote { week, price: room_price(week, this_week) })
    }
  }

  if listed.is_empty() { refuse_week() }
  listed
}
