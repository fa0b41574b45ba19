// Guesses at blots with g.
import ./almanac { mon, sun, thu }
import ./notebook_reader { cursor_row, go_to }
import ./screens { on_the_beach, press }

test "a guessed wind fills the unknown cells, and leaves what's been seen" {
  var app = on_the_beach()
  blotted = go_to(edit app, mon).summary()
  _ = press(edit app, "g")
  expect cursor_row(edit app).summary() == "N? | 9 ~~? ≈≈≈ ·? ·? ·? ·? ~~?"
  for wind in ["NE", "E", "SE", "S", "SW", "W", "NW", "calm"] {
    _ = press(edit app, "g")
    expect cursor_row(edit app).wind == "{wind}?" and cursor_row(edit app).cells[2] == "≈≈≈"
  }

  expect press(edit app, "g").contains("Wed 10, 08:00")
    and cursor_row(edit app).summary() == blotted
}

test "a wrong guess stays when a visit contradicts it, but not in that cell" {
  var app = on_the_beach()
  _ = go_to(edit app, mon)
  _ = press(edit app, "gnhn")
  expect cursor_row(edit app).summary() == "N? | 9 · ≈≈≈ ·? ·? ·? ·? ~~?"
}

test "a guess shows under a mark, and the list ignores it" {
  (guesses, cell) = each((1, "·1?"), (7, "~1?"))
  var app = on_the_beach()
  _ = go_to(edit app, sun, :west)
  expect not press(edit app, " " + "g".repeat(guesses)).contains("blew")
  expect cursor_row(edit app).cursor_cell() == cell and press(edit app, "n").contains(" 1 W 3.6 m?")
}

test "g steps a blotted current through all four" {
  var app = on_the_beach()
  _ = go_to(edit app, thu)
  for arrows in ["←?", "·?", "→?", "→→?", "▒▒", "←?"] {
    expect press(edit app, "g").contains("Wed 10, 08:00") and cursor_row(edit app).arrows == arrows
  }
}

test "g refuses a row without a blot" {
  var app = on_the_beach()
  row = go_to(edit app, each("Sat 6 16:35", "Tue 9 19:05"))
  screen = press(edit app, "g")
  expect screen.contains("nothing to guess") and screen.contains("Wed 10, 08:00")
  expect cursor_row(edit app) == row and not press(edit app, "k").contains("nothing to guess")
}
