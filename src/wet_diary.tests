// Plays the wet diary by its keys, and reads it from an 80 by 24 screen with no colors.
import ./almanac { mon, sat, sun, thu, tue }
import ./app { App }
import ./drift { Current }
import ./game { with_other_secrets }
import ./island { Cove, Point }
import ./notebook { Cell, Scatter, scatter_marks }
import ./notebook_reader { Row, cursor_row, go_to }
import ./players { Move }
import ./screens { frame_after, on_the_beach, press }

fn Row.summary(self) -> Text { "{@wind} | {@cells.join(" ")}" }

// Returns the wind and the cells of the three rows, and closes the notebook.
fn App.three_rows(edit self) -> List<Text> {
  rows = [sat, sun, mon].map(when => go_to(edit self, when).summary())
  _ = press(edit self, "n")
  rows
}

test "the three rows start with just the landing's cove, and each cove that's visited fills in" {
  var app = on_the_beach()
  expect app.three_rows() == [
    "▒▒▒▒ | 7 ░░░ · ░░░ ░░░ ░░░ 10 ░░░",
    "▒▒▒▒ | 3 ░░░ · ░░░ ░░░ ░░░ ░░░ ░░░",
    "▒▒▒▒ | 9 ░░░ ≈≈≈ ░░░ ░░░ ░░░ ░░░ ░░░",
  ]

  expect press(edit app, "lll").contains("Wed 10, 11:00")
  expect app.three_rows() == [
    "▒▒▒▒ | 7 ░░░ · ≈≈≈ ≈≈≈ ≈≈≈ 10 ░░░",
    "▒▒▒▒ | 3 ░░░ · ≈≈≈ ≈≈≈ ≈≈≈ ░░░ ░░░",
    "▒▒▒▒ | 9 ░░░ ≈≈≈ ≈≈≈ ≈≈≈ · ░░░ ░░░",
  ]
}

test "a sighting on a blotted row says that there's no line, under a mark or a guess too" {
  is_dry = each(false, true)
  var app = on_the_beach(1, is_dry)
  expect go_to(edit app, sat, :north).cursor_cell() == "7"
  expect press(edit app, "")
    .contains("No wind blew onto Lantern Cove, so anything off it stayed afloat.")
  expect press(edit app, " n").contains(" 1 afloat?") and go_to(edit app, sat).cursor_cell() == "1?"
  if not is_dry {
    _ = press(edit app, "g")
    expect cursor_row(edit app).summary() == "N? | 1? ~~? · ·? ·? ·? 10 ~~?"
  }
}

test "a sighting's cell stays filled in once its duck is seen again, and no other cell is" {
  var app = on_the_beach()

  // No. 11 came inshore here unshown.
  expect go_to(edit app, mon, :south_west).cursor_cell() == "░░░"
  expect press(edit app, "nwwwww").contains("No. 3 sighted!")
  expect go_to(edit app, sun, :north).summary() == "▒▒▒▒ | · ░░░ · ░░░ ░░░ ░░░ ░░░ ░░░"
  _ = press(edit app, "d")
  expect cursor_row(edit app).when == "Sun 7 17:25"
    and cursor_row(edit app).bracketed == :north_east
}

test "a line that's swept before its cove is visited leaves its cell unknown" {
  (waits, clock, third) = each((5, "09:10", "░░░"), (4, "06:00", "≈≈≈"))
  var app = on_the_beach()
  expect press(edit app, "w".repeat(waits)).contains("Fri 12, {clock}")
  _ = press(edit app, "l")
  expect [sat, sun, mon].map(when => go_to(edit app, when, :south_east).cursor_cell())
    == ["≈≈≈", "≈≈≈", third]
  expect press(edit app, "").contains("a later tide has taken any line") == (waits == 5)
}

test "a calm stays blotted, even when every cove has been seen" {
  var app = on_the_beach(5)
  _ = press(edit app, "l".repeat(8))
  row = go_to(edit app, each(sat, sun))
  expect row.wind == "▒▒▒▒" and not row.cells.any(cell => cell.contains("░") or cell.contains("≈"))
}

test "No. 1 is in the same line, wet or dry" {
  var app = on_the_beach(is_dry: each(false, true))
  expect press(edit app, "lll").contains("at 3.6 m")
    and press(edit app, " ").contains("You bag No. 1.")
}

test "a blotted current has a clue, which shows while the cursor is on its row" {
  var app = on_the_beach()
  expect go_to(edit app, thu).arrows == "▒▒"
  screen = press(edit app, "")
  expect screen.contains("Clue: a blue barrel was afloat off SE just before this tide.")
  expect screen.contains("haven't come across it") and screen.contains("onto Lantern Cove")
  expect not press(edit app, each("j", "k")).contains("Clue")
  expect go_to(edit app, tue).arrows == "▒▒"
  expect press(edit app, "").contains("Clue: an orange buoy was afloat off N just")
}

test "the barrel's first sighting is kept, and it leads to No. 4" {
  var app = on_the_beach()
  _ = press(edit app, each("ll", "lllh"))
  _ = go_to(edit app, thu)
  expect press(edit app, "").contains("You first saw it on S at 3.9 m, on Wed 10 at 10:00.")
  expect press(edit app, "nll" + "j".repeat(14)).contains("(W)")
  while app.standing < 41 { _ = press(edit app, "k") }
  expect press(edit app, "").contains("at 4.1 m")
    and press(edit app, " ").contains("You bag No. 4.")
}

test "a dry diary has every wind and current" {
  var app = on_the_beach(is_dry: true)
  expect [sat, sun, mon].map(when => go_to(edit app, when).wind) == ["S", "S", "SE"]
  expect [thu, tue].map(when => go_to(edit app, when).arrows) == ["←", "→"]
  expect not press(edit app, "").contains("Clue")
}

test "a guessed wind fills the unknown cells, and leaves what's been seen" {
  var app = on_the_beach()
  blotted = go_to(edit app, mon).summary()
  _ = press(edit app, "g")
  expect cursor_row(edit app).summary() == "N? | 9 ~~? ≈≈≈ ·? ·? ·? ·? ~~?"
  for wind in ["NE", "E", "SE", "S", "SW", "W", "NW", "calm"] {
    _ = press(edit app, "g")
    expect cursor_row(edit app).wind == "{wind}?" and cursor_row(edit app).cells[2] == "≈≈≈"
  }

  expect press(edit app, "g").contains("Wed 10, 08:00")
    and cursor_row(edit app).summary() == blotted
}

test "a wrong guess stays when a visit contradicts it, but not in that cell" {
  var app = on_the_beach()
  _ = go_to(edit app, mon)
  _ = press(edit app, "gnhn")
  expect cursor_row(edit app).summary() == "N? | 9 · ≈≈≈ ·? ·? ·? ·? ~~?"
}

test "a guess shows under a mark, and the list ignores it" {
  (guesses, cell) = each((1, "·1?"), (7, "~1?"))
  var app = on_the_beach()
  _ = go_to(edit app, sun, :west)
  expect not press(edit app, " " + "g".repeat(guesses)).contains("blew")
  expect cursor_row(edit app).cursor_cell() == cell and press(edit app, "n").contains(" 1 W 3.6 m?")
}

test "g steps a blotted current through all four" {
  var app = on_the_beach()
  _ = go_to(edit app, thu)
  for arrows in ["←?", "·?", "→?", "→→?", "▒▒", "←?"] {
    expect press(edit app, "g").contains("Wed 10, 08:00") and cursor_row(edit app).arrows == arrows
  }
}

test "g refuses a row without a blot" {
  var app = on_the_beach()
  row = go_to(edit app, each("Sat 6 16:35", "Tue 9 19:05"))
  screen = press(edit app, "g")
  expect screen.contains("nothing to guess") and screen.contains("Wed 10, 08:00")
  expect cursor_row(edit app) == row and not press(edit app, "k").contains("nothing to guess")
}

test "a lookup takes two hours, and restores the row in place of any guess" {
  var app = on_the_beach()
  _ = go_to(edit app, sun)
  expect press(edit app, each("", "g")).contains("g guess  a log 2h  ? rules  n close")
  expect press(edit app, "a").contains("Wed 10, 10:00")
  expect cursor_row(edit app).summary() == "S | 3 · · ≈≈≈ ≈≈≈ ≈≈≈ · ·"

  screen = press(edit app, "a")
  expect screen.contains("nothing to look up") and screen.contains("Wed 10, 10:00")
  expect press(edit app, "g").contains("nothing to guess") and app.game.lookups == 1
  expect go_to(edit app, sat).wind == "▒▒▒▒"
}

test "a lookup restores a current, and its clue goes" {
  var app = on_the_beach()
  _ = go_to(edit app, thu)
  expect not press(edit app, "gga").contains("Clue") and cursor_row(edit app).arrows == "←"
}

test "the log can't be read from another cove or at night, and asking costs nothing" {
  (keys, time, reason) =
    each(("l", "Wed 10, 09:00", "kept at Ferry Sands"), ("www", "Thu 11, 20:45", "too dark"))
  var app = on_the_beach()
  _ = press(edit app, keys)
  _ = go_to(edit app, sat)
  screen = press(edit app, "ga")
  expect screen.contains(reason) and screen.contains(time)
  expect cursor_row(edit app).wind == "N?" and app.game.lookups == 0
  expect not press(edit app, "g").contains(reason)
}

test "in a dry game g and a refuse on every row" {
  var app = on_the_beach(is_dry: true)
  _ = press(edit app, "n" + "k".repeat(20))
  for _ in 0..48 {
    expect press(edit app, "g").contains("nothing to guess")
    expect press(edit app, "a").contains("nothing to look up")
    expect press(edit app, "j").contains("Wed 10, 08:00")
  }
}

test "the directions in README.md lead to the first two ducks" {
  var app = App(1)
  expect press(edit app, "njljl").contains("[≈≈≈]") and press(edit app, "jll").contains("[░░░]")
  expect press(edit app, " nlll").contains(" 1 SW 3.6 m?")
    and press(edit app, " ").contains("You bag No. 1.")
  expect press(edit app, " n\t\t").contains("saw No. 4")
  expect press(edit app, "j").contains("You first saw it on S at 3.9 m")
  expect press(edit app, "gh nl").contains(" 4 W 4.1 m?")
  while app.standing < 41 { _ = press(edit app, "k") }
  expect press(edit app, " ").contains("You bag No. 4.")
}

test "three presses of d take the trail of README.md's first duck" {
  var by_hand = App(1), by_drift = App(1)
  expect press(edit by_drift, "nddd") == press(edit by_hand, "njljljll")
}

data Secrets { wind: Point?, current: Current }

// Compares the beach, and each blotted row as it is, with a mark and with a guess. Then it drifts
// from that row, and from the one above.
fn expect_same_pages(take app: App, secrets: Secrets, cove: Cove) {
  var twin = App { ..app, game: with_other_secrets(app.game, secrets.wind, secrets.current) }
  var real = app
  expect frame_after(edit real, "").runs() == frame_after(edit twin, "").runs()
  for tide in real.game.blots.keys() {
    real.open_notebook()
    real.notebook.cursor = Cell { tide, cove }
    (twin.page, twin.notebook) = (real.page, real.notebook)
    for keys in ["", " ", "g", "n"] {
      expect frame_after(edit real, keys).runs() == frame_after(edit twin, keys).runs()
    }

    for keys in ["nd", "kd"] {
      (real.notebook.cursor, twin.notebook.cursor) = (Cell { tide, cove }, Cell { tide, cove })
      expect frame_after(edit real, keys).runs() == frame_after(edit twin, keys).runs()
    }
  }
}

test "no page changes, in a letter or a color, with what the blots hide" (
  seed: Int,
  moves: List<Move>,
  marks: Scatter,
  secrets: Secrets,
  cove: Cove,
) {
  var app = on_the_beach(seed)
  for move in moves { players.make(edit app.game, move) }
  scatter_marks(edit app.notebook, marks, [10, 12, 14])
  expect_same_pages(app, secrets, cove)
}

test "on landing, no page tells seed 1's blots from a northerly or a calm with other currents" {
  secrets = each(Secrets { wind: :north, current: 2 }, Secrets { wind: none, current: 0 })
  expect_same_pages(on_the_beach(), secrets, each(:south, :north_west))
}
