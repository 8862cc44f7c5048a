// The season's dates. Day 0 is 1 February, when the hotel opens.

// Weeks count from 1 everywhere, as they do for the player.
pub type Week = Int where it >= 1

pub fn weeks_before(week: Week) -> Int { week - 1 }

pub fn first_day(week: Week) -> Int { 7 * weeks_before(week) }

table Month | days: Int {
  february  | 28
  march     | 31
  april     | 30
  may       | 31
  june      | 30
  july      | 31
  august    | 31
  september | 30
  october   | 31
  november  | 30
  december  | 31
  january   | 31
}

pub fn date(day: Int) -> Text {
  var left = day.floor_mod(365)
  for month in Month.all {
    if left < month.days {
      return "{left + 1} {month.name[..1].upper_ascii()}{month.name[1..]}"
    }

    left -= month.days
  }

  panic("the months add up to a year")
}
