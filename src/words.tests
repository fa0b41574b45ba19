import ./almanac
import ./cargo { Sighting }
import ./flotsam { Kind }
import ./island { Point }
import ./screens { on_the_beach, press }
import ./sea { with_sighting }
import ./view

test "a sighting after day 1000 isn't cut short" {
  var app = on_the_beach(6, is_dry: true)
  while calendar.day_number(app.game.now) < 1009 { app.wait() }
  app.notebook.following = 10
  screen = press(edit app, "n")
  expect screen.contains("saw No. 10 off Druids' Landing on Sun 1008, beside an orange buoy.")
}

test "every report of a sighting fits between the margins of 80 columns, on any day" {
  sea = Game(1).sea
  first = almanac.latest(24 * 60 * each(0, 99, 999, 9_999, 99_999)) + 1
  for tide in first..first + witnesses.size {
    for cove in Point.all {
      for beside in Kind.all {
        sighting = Sighting { tide, cove, beside }
        text = report(12, with_sighting(sea, 12, sighting), view.footer_width)
        expect text.char_count() <= 78
        expect text.ends_with("on {calendar.date(almanac.time_of(tide))}, beside {beside.title}.")
      }
    }
  }
}
