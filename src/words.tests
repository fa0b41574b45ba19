import ./screens { frame_after, on_the_beach }

test "a sighting after day 1000 isn't cut short" {
  var app = on_the_beach(6, is_dry: true)
  while calendar.day_number(app.game.now) < 1009 { app.wait() }
  app.notebook.following = 10
  screen = frame_after(edit app, "n").text()
  expect screen.contains("saw No. 10 off Druids' Landing on Sun 1008, beside an orange buoy.")
}
