// When each high tide comes, and how high. Tides are numbered from the spill, which was tide 0.
import math { tau }
import ./calendar { Time, hour }
import ./drift { Height, highest, lowest }

const period = 12 * hour + 25
pub const low_water = 10

// How many tides there are from one spring tide to the next, and from one perigee to the next.
const fortnight = 28.5
const perigee_month = 53.2
const first_springs = 4

// High tides are 12 hours 25 minutes apart.
spec fn minutes_to(tide: Int) -> Int { 745 * tide }

pub fn time_of(tide: Size) -> Time {
  claim result == minutes_to(tide)

  tide * period
}

// Returns the number of the last high tide at or before this time.
pub fn latest(time: Time) -> Size {
  claim minutes_to(result) <= time < minutes_to(result + 1)

  time / period
}

// Springs and neaps make the main swing. Springs are bigger when the moon is near, and one tide of
// each day is a little higher than the other.
pub fn height_of(tide: Size) -> Height {
  age = F64(tide - first_springs)
  swing = 6.1 + 0.5 * (tau * (age - fortnight) / perigee_month).cos()
  daily = if tide % 2 == 0 { 0.3 } else { -0.3 }
  height = 36.5 + swing * (tau * age / fortnight).cos() + daily
  height.round().to_int(lowest, highest) else panic("the swings add up to less than 7")
}

// Returns the height of the water, in the same units as a Height.
pub fn water_level(time: Time) -> F64 {
  nearest_high = height_of(latest(time + period / 2))
  fullness = (1.0 + (tau * F64(time % period) / F64(period)).cos()) / 2.0
  F64(low_water) + F64(nearest_high - low_water) * fullness
}

pub fn is_under_water(height: Int, time: Time) -> Bool { water_level(time) > F64(height) }

pub fn is_rising(time: Time) -> Bool { time % period > period / 2 }

pub fn metres(height: Height) -> Text { "{height / 10}.{height % 10} m" }
