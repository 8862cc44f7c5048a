// The guests' day. Hours are those of the clock, from 0 to 23.

// Guests arrive at noon, and leave at noon a week later.
pub const arrival_hour = 12

// A party that still has a room when it's time to get up has had its night.
pub const waking_hour = 8

// A party pays for a night at the bar if it can use one at this hour.
pub const bar_bill_hour = 18

const outing_hour = 10
const return_hour = 16
const bedtime_hour = 20

// The hours when guests are out on the fells.
pub fn is_outing(hour: Int) -> Bool { outing_hour <= hour < return_hour }

// The hours when guests are in the bar, if there is one.
pub fn is_evening(hour: Int) -> Bool { return_hour <= hour < bedtime_hour }

// The hours when guests are in bed.
pub fn is_night(hour: Int) -> Bool { hour >= bedtime_hour or hour < waking_hour }
