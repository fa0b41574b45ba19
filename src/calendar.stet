// The island's clock.

// Minutes since midnight on the Monday of the spill, which is day 1.
pub type Time = Size

pub const hour = 60
pub const day = 24 * hour
pub const dawn = 6 * hour
pub const dusk = 20 * hour

// The ferry lands at neaps, when the beaches have the most lines and the sea is about to take them.
pub const arrival = 9 * day + 8 * hour

const weekdays = ["Mon", "Tue", "Wed", "Thu", "Fri", "Sat", "Sun"]

pub fn day_number(time: Time) -> Int { time / day + 1 }

pub fn is_daylight(time: Time) -> Bool {
  claim result == (6 <= time / 60 % 24 < 20)

  dawn <= time % day < dusk
}

pub fn next_dawn(time: Time) -> Time {
  claim time < result <= time + day and result % day == dawn

  today = time - time % day + dawn
  if today > time { today } else { today + day }
}

pub fn date(time: Time) -> Text { "{weekdays[time / day % 7]} {day_number(time)}" }

pub fn clock(time: Time) -> Text {
  "{(time % day / hour).zero_pad(2)}:{(time % hour).zero_pad(2)}"
}

expect date(0) == "Mon 1" and date(9 * day - 1) == "Tue 9"
expect clock(day + 7 * hour + 5) == "07:05"
expect is_daylight(dawn) and not is_daylight(dawn - 1) and not is_daylight(dusk)
expect next_dawn(dawn) == day + dawn
