const easterly = Tide { height: 36, wind: :east, current: 1 }

test "the current carries a thing before the wind strands it" {
  expect Place.afloat(:north, 0).after(easterly) == :ashore(:north_east, 36)
  expect Place.afloat(:south_east, 0).after(easterly) == :afloat(:south, 0)
}

test "nothing lands in a calm" {
  expect Place.afloat(:north, 0).after(Tide { ..easterly, wind: none }) == :afloat(:north_east, 0)
}

test "a thing above the tide stays, and one exactly at its height is lifted" {
  expect Place.ashore(:west, 37).after(easterly) == :ashore(:west, 37)
  expect Place.ashore(:west, 36).after(easterly) == :afloat(:north_west, 0)
}

test "one tide can lift a thing and strand it again, higher up" {
  expect Place.ashore(:east, 31).after(easterly) == :ashore(:south_east, 36)
  expect Place.ashore(:east, 31).after(Tide { ..easterly, current: 0 }) == :ashore(:east, 36)
}

test "a thing far out circles closer, and comes inshore only in the lee" {
  expect Place.afloat(:north, 5).after(Tide { ..easterly, current: -1 }) == :afloat(:north_west, 4)
  expect Place.afloat(:north, 1).after(easterly) == :afloat(:north_east, 1)
  expect Place.afloat(:south, 1).after(easterly) == :afloat(:south_west, 0)
}
