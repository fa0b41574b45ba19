// Follows the news on the beach through runs of keys.
import ./almanac { mon, sat, sun }
import ./app { App }
import ./calendar
import ./notebook_reader { cursor_row, go_to }
import ./screens { on_the_beach, press }
import ./tide_table

// The news is the line above the key bar, on a screen of 24 rows.
fn news_in(screen: Str) -> Text { screen.lines()[22].trim() }

test "a high tide is announced, with any sighting" {
  var app = on_the_beach()
  expect press(edit app, "w").contains("You wait. High tide: 3.0 m, ")
  while app.game.sea.duck(12).last_seen is none { app.wait() }
  expect press(edit app, "").contains("sighted!")
  expect not press(edit app, "l").contains("High tide:")
}

test "the news names the duck that a tide brought into sight, or says how many" {
  var app = on_the_beach(each(0..3))
  for _ in 0..60 {
    earlier = app.game.sea
    screen = press(edit app, "w")
    ducks = app.game.sea.ducks
    match ducks.filter(duck => duck.last_seen != earlier.duck(duck.number).last_seen) {
      [] => expect not screen.contains("sighted!")
      [duck] => expect screen.contains(" No. {duck.number} sighted!")
      several => expect screen.contains(" {several.size} ducks sighted!")
    }
  }
}

test "the title bar's forecast comes true, and the news gives that tide's wind" {
  var app = on_the_beach(each(0..3))
  for _ in 0..30 {
    is_day = calendar.is_daylight(app.game.now)
    (before, after) = (press(edit app, ""), press(edit app, "w"))
    if not is_day { continue }  // That wait ended at dawn, and not at the tide.

    tide = app.game.sea.diary.last() else panic("a tide has just come")
    height = tide_table.metres(tide.height)
    wind = if tide.wind is some(from) { "wind {from.letters}" } else { "calm" }
    expect before.contains("Next high {height} at {calendar.clock(app.game.now)}")
    expect after.contains("High tide: {height}, {wind}.")
  }
}

test "a tide that falls during a find is announced on the beach, until the player steps away" {
  var app = on_the_beach()
  expect press(edit app, "lh".repeat(4)).contains("Wed 10, 16:00")
  while app.standing > 34 { _ = press(edit app, "j") }
  expect press(edit app, "").contains(" at 3.4 m")
  find = press(edit app, " ")
  expect find.contains("You bag No. 10.") and find.contains("That makes 1 of 12.")
  expect not find.contains("tide")
  beach = press(edit app, " ")
  expect beach.contains("Wed 10, 20:00") and news_in(beach) == "High tide: 3.0 m, wind N."
  expect news_in(press(edit app, "\x1b[A")) == ""
}

test "a lookup that starts by day finishes after dusk, and its tide is announced" {
  var app = on_the_beach()
  _ = press(edit app, "lh".repeat(5))
  _ = go_to(edit app, sat)
  expect press(edit app, "a").contains("Wed 10, 20:00") and cursor_row(edit app).wind == "S"
  expect press(edit app, "n").contains("You read the harbor log. High tide: 3.0 m")
}

const log_and_tide = "You read the harbor log. High tide: 3.3 m, wind NE. No. 3 sighted!"

// The tide of 09:10 falls during the second lookup.
fn after_two_lookups() -> App {
  var app = on_the_beach()
  expect press(edit app, "wwww").contains("Fri 12, 06:00")
  for when in [sat, sun] {
    _ = go_to(edit app, when)
    _ = press(edit app, "a")
  }

  app
}

test "a tide is still announced after another lookup, or a look at the rules" {
  var app = after_two_lookups()
  _ = press(edit app, each("", "?n"))
  _ = go_to(edit app, mon)
  screen = press(edit app, "an")
  expect screen.contains("Fri 12, 12:00") and news_in(screen) == log_and_tide
}

test "a tide is still announced after a lookup that's refused" {
  var app = after_two_lookups()
  expect press(edit app, "a")
    .contains("There's no blot on this row, so there's nothing to look up.")
  screen = press(edit app, "n")
  expect screen.contains("Fri 12, 10:00") and news_in(screen) == log_and_tide
}

test "once the beach has announced a tide, a later lookup doesn't repeat it" {
  var app = after_two_lookups()
  screen = press(edit app, "n")
  expect screen.contains("Fri 12, 10:00") and news_in(screen) == log_and_tide
  _ = go_to(edit app, mon)
  expect news_in(press(edit app, "an")) == "You read the harbor log."
}

// Each of these starts and ends on the beach at Ferry Sands, where the harbor log is kept.
table Errand     | keys: Str {
  wait           | "w"
  stroll         | "lh"
  comb           | "j \r"
  look_up        | "nan"
  look_up_twice  | "naan"
  look_up_all    | "naaaaan"
  read_between   | "na?nan"
  leave_by_rules | "naa? "
  nearly_quit    | "naa?qn"
}

// Whenever the beach is seen at a new time, it has to tell of just the tide since it was last seen.
fn expect_each_tide_told_once(seed: Int, errands: [Errand]) {
  var app = on_the_beach(seed), last_seen = app.game.now
  for key in errands.map(errand => errand.keys).join("").chars {
    if key == 'a' and app.game.blots.keys().first() is some(tide) {
      app.notebook.cursor.tide = tide
    }

    news = news_in(press(edit app, "{key}"))
    if app.page is not :beach or app.game.now == last_seen { continue }
    tide = almanac.latest(app.game.now)
    match tide - almanac.latest(last_seen) {
      0 => expect not news.contains("High tide")
      1 => expect news.contains("High tide: {tide_table.metres(tide_table.height_of(tide))}")
      else => panic("the beach only tells of one tide")
    }

    last_seen = app.game.now
  }
}

type Errands = List<Errand> where it.size <= 20

test "each tide is announced once, when the beach is next seen" (seed: Int, errands: Errands) {
  expect_each_tide_told_once(seed, errands)
}

test "each tide is announced once after any errand, at any time of day" {
  strolls = List.filled(each(0..20), Errand.stroll)
  expect_each_tide_told_once(1, strolls + [each(Errand.all), :look_up])
}
