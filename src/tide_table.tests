expect metres(30) == "3.0 m"
expect latest(time_of(3)) == 3 and latest(time_of(3) - 1) == 2
expect is_rising(time_of(3) - 1) and not is_rising(time_of(3))

test "the tides fall from springs to neaps in a week, and come back higher" {
  expect [4, 19, 32].map(height_of) == [42, 30, 43]
}

test "the water just touches a tide's own line at high water" (tide: u16) {
  expect not is_under_water(height_of(tide), time_of(tide))
  expect is_under_water(height_of(tide) - 1, time_of(tide))
}

test "between two tides, the water never passes the higher of them" (time: u32) {
  tide = latest(time)
  expect not is_under_water(max(height_of(tide), height_of(tide + 1)), time)
}

test "low water uncovers every line" (tide: u16) {
  expect not is_under_water(lowest, time_of(tide) + 6 * hour)
}

test "every line is dry until three hours before a high tide, and from three hours after" (
  tide: u16,
) {
  for time in time_of(tide) + 3 * hour..=time_of(Int(tide) + 1) - 3 * hour {
    expect not is_under_water(lowest, time)
  }
}

test "the water rises all through the flood, and falls all through the ebb" (tide: u16) {
  for time in time_of(tide)..time_of(Int(tide) + 1) {
    if is_rising(time) == is_rising(time + 1) {
      expect (water_level(time + 1) > water_level(time)) == is_rising(time)
    }
  }
}
