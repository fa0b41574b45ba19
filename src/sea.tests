import ./cargo { Sighting }

const calm = Tide { height: 30, wind: none, current: 0 }

// Each duck starts off the north cove, two miles behind the one before.
fn in_single_file() -> Sea {
  var starts = [Start { off: :north, miles_out: 1 }; full_set]
  for at in 0..full_set { starts[at] = Start { off: :north, miles_out: 2 * at + 1 } }
  Sea(starts)
}

fn northerly(height: Height) -> Tide { Tide { height, wind: :north, current: 0 } }

// Returns a sea whose falling tides have left ducks 1 to 3 on the north beach, one below another.
fn after_falling_tides() -> Sea {
  var sea = in_single_file()
  for height in [40, 38, 36] {
    sea.high_tide(calm, :south)
    sea.high_tide(northerly(height), :south)
  }

  sea
}

fn first_places(sea: Sea) -> List<Place> { sea.ducks[..3].map(duck => duck.place) }

test "falling tides strand ducks one below another" {
  expect first_places(after_falling_tides())
    == [:ashore(:north, 40), :ashore(:north, 38), :ashore(:north, 36)]
}

test "a bigger tide moves on the ducks that it reaches" {
  var sea = after_falling_tides()
  sea.high_tide(Tide { height: 38, wind: :east, current: 2 }, :south)
  expect first_places(sea) == [:ashore(:north, 40), :ashore(:east, 38), :ashore(:east, 38)]
}

test "a duck is sighted as it comes inshore, and again only by a lookout" {
  var sea = in_single_file()
  sea.high_tide(calm, :south)
  sea.high_tide(Tide { ..calm, current: 1 }, :south)
  expect sea.duck(1).last_seen == Sighting { tide: 0, cove: :north }

  sea.high_tide(Tide { ..calm, current: 1 }, :east)
  expect sea.duck(1).last_seen == Sighting { tide: 2, cove: :east }
  expect sea.duck(4).last_seen is none
}

test "a lookout doesn't give away a stranded duck" {
  var sea = after_falling_tides()
  sea.high_tide(calm, :north)
  expect sea.duck(1).last_seen?.tide == 0
}

fn heights_on(sea: Sea, cove: Cove) -> List<Height> {
  sea.lines.keys().filter(spot => spot.cove == cove).map(spot => spot.height)
}

test "each tide leaves a line on the three windward beaches" {
  sea = after_falling_tides()
  expect heights_on(sea, each(:north_west, :north, :north_east)) == [40, 38, 36]
  expect sea.lines.size == 9
}

test "a tide sweeps the lines that it reaches, even on a sheltered beach" {
  var sea = after_falling_tides()
  sea.high_tide(Tide { height: 38, wind: :east, current: 0 }, :south)
  expect heights_on(sea, :north) == [40]
  expect sea.lines.get(Spot { cove: :north_east, height: 38 }) == Line { tide: 6 }
}

test "combing bags the ducks in that line alone, once" {
  var sea = after_falling_tides()
  expect sea.comb(Spot { cove: :north_east, height: 38 }) == []
  expect sea.comb(Spot { cove: :north, height: 38 }) == [2]
  expect sea.comb(Spot { cove: :north, height: 38 }) == []
  expect first_places(sea) == [:ashore(:north, 40), :bagged, :ashore(:north, 36)]
}

test "a new line where a combed one lay is uncombed, and the bag is safe from the tide" {
  var sea = after_falling_tides()
  spot = Spot { cove: :north, height: 38 }
  _ = sea.comb(spot)
  expect sea.lines.get(spot)?.is_combed == true

  sea.high_tide(northerly(38), :north)
  expect sea.lines.get(spot)?.is_combed == false and sea.bagged_count() == 1
  expect sea.comb(spot) == [3]
}

// Returns a sea that looks the same from this cove, but in which this tide had other weather. So
// that tide's lines are elsewhere, and so is everything that's out of sight.
pub fn rewritten(sea: Sea, number: Size, tide: Tide, here: Cove) -> Sea {
  var other = copy sea
  other.diary[number] = tide
  is_standing = sea.diary[number + 1..].all(later => later.height < tide.height)
  for cove in Point.all.filter(each => each != here and is_standing) {
    spot = Spot { cove, height: tide.height }
    _ = other.lines.swap_remove(spot)
    if faces(cove, tide.wind) { other.lines[spot] = Line { tide: number } }
  }

  for edit duck in other.ducks {
    if duck.place is not :bagged { duck.place = :afloat(here, 0) }
  }

  for edit thing in other.flotsam {
    if not (thing.place is :ashore(cove, _) and cove == here) { thing.place = :afloat(here, 0) }
  }

  other
}

// Returns a sea in which this is the duck's last sighting, whatever the diary says.
pub fn with_sighting(sea: Sea, number: Number, sighting: Sighting) -> Sea {
  var other = copy sea
  other.ducks[number - 1].last_seen = sighting
  other
}
