// Looks blots up in the harbor log with a.
import ./almanac { sat, sun, thu }
import ./notebook_reader { cursor_row, go_to }
import ./screens { on_the_beach, press }

test "a lookup takes two hours, and restores the row in place of any guess" {
  var app = on_the_beach()
  _ = go_to(edit app, sun)
  expect press(edit app, each("", "g")).contains("g guess  a log 2h  ? rules  n close")
  expect press(edit app, "a").contains("Wed 10, 10:00")
  expect cursor_row(edit app).summary() == "S | 3 · · ≈≈≈ ≈≈≈ ≈≈≈ · ·"

  screen = press(edit app, "a")
  expect screen.contains("nothing to look up") and screen.contains("Wed 10, 10:00")
  expect press(edit app, "g").contains("nothing to guess") and app.game.lookups == 1
  expect go_to(edit app, sat).wind == "▒▒▒▒"
}

test "a lookup restores a current, and its clue goes" {
  var app = on_the_beach()
  _ = go_to(edit app, thu)
  expect not press(edit app, "gga").contains("Clue") and cursor_row(edit app).arrows == "←"
}

test "the log can't be read from another cove or at night, and asking costs nothing" {
  (keys, time, reason) =
    each(("l", "Wed 10, 09:00", "kept at Ferry Sands"), ("www", "Thu 11, 20:45", "too dark"))
  var app = on_the_beach()
  _ = press(edit app, keys)
  _ = go_to(edit app, sat)
  screen = press(edit app, "ga")
  expect screen.contains(reason) and screen.contains(time)
  expect cursor_row(edit app).wind == "N?" and app.game.lookups == 0
  expect not press(edit app, "g").contains(reason)
}

test "in a dry game g and a refuse on every row" {
  var app = on_the_beach(is_dry: true)
  _ = press(edit app, "n" + "k".repeat(20))
  for _ in 0..48 {
    expect press(edit app, "g").contains("nothing to guess")
    expect press(edit app, "a").contains("nothing to look up")
    expect press(edit app, "j").contains("Wed 10, 08:00")
  }
}
