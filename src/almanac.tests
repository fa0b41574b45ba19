// When the tides come, as the tests work it out, and the rows that they often name.
import ./calendar { Time }

// High tides are 12 hours 25 minutes apart. This is written from that rule, and isn't the period in
// tide_table.stet, or a slip there would change what the tests expect too.
const minutes_between_tides = 12 * 60 + 25

// The rows with a blotted wind, on any seed.
pub const sat = "Sat 6 04:10"
pub const sun = "Sun 7 05:00"
pub const mon = "Mon 8 05:50"

// The rows with a blotted current, on seed 1.
pub const thu = "Thu 4 14:55"
pub const tue = "Tue 9 06:40"

pub fn time_of(tide: Size) -> Time { tide * minutes_between_tides }

// Returns the last high tide at or before this time.
pub fn latest(time: Time) -> Size { time / minutes_between_tides }

// Returns a tide's date and time, such as "Sat 6 04:10".
pub fn when(tide: Size) -> Text {
  "{calendar.date(time_of(tide))} {calendar.clock(time_of(tide))}"
}
