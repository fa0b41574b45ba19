import ./screens { on_the_beach, press }

test "the pencil refuses a tide before the sighting or still to come, and the old mark stays" {
  var app = on_the_beach()
  expect press(edit app, "njljljll n").contains("1 SW 3.6 m?")
  (keys, reason) = each(("sk", "has been seen since"), ("j".repeat(9), "still to come, so nothing"))
  expect press(edit app, "n{keys} ").contains(reason)
  expect not press(edit app, each("j", "l", "s", "\t", "nn")).contains("pencilled in here")
  expect press(edit app, "n").contains("1 SW 3.6 m?")
}
