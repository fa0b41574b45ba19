// Plays the wet diary by its keys, and reads it from an 80 by 24 screen with no colors.
import ./almanac { mon, sat, sun, thu, tue }
import ./app { App }
import ./drift { Current }
import ./game { with_other_secrets }
import ./island { Cove, Point }
import ./notebook { Cell, Scatter, scatter_marks }
import ./notebook_reader { cursor_row, go_to }
import ./players { Move }
import ./screens { frame_after, on_the_beach, press }

// Returns the wind and the cells of the three rows, and closes the notebook.
fn App.three_rows(edit self) -> List<Text> {
  rows = [sat, sun, mon].map(when => go_to(edit self, when).summary())
  _ = press(edit self, "n")
  rows
}

test "the three rows start with just the landing's cove, and each cove that's visited fills in" {
  var app = on_the_beach()
  expect app.three_rows() == [
    "▒▒▒▒ | 7 ░░░ · ░░░ ░░░ ░░░ 10 ░░░",
    "▒▒▒▒ | 3 ░░░ · ░░░ ░░░ ░░░ ░░░ ░░░",
    "▒▒▒▒ | 9 ░░░ ≈≈≈ ░░░ ░░░ ░░░ ░░░ ░░░",
  ]

  expect press(edit app, "lll").contains("Wed 10, 11:00")
  expect app.three_rows() == [
    "▒▒▒▒ | 7 ░░░ · ≈≈≈ ≈≈≈ ≈≈≈ 10 ░░░",
    "▒▒▒▒ | 3 ░░░ · ≈≈≈ ≈≈≈ ≈≈≈ ░░░ ░░░",
    "▒▒▒▒ | 9 ░░░ ≈≈≈ ≈≈≈ ≈≈≈ · ░░░ ░░░",
  ]
}

test "a sighting on a blotted row says that there's no line, under a mark or a guess too" {
  is_dry = each(false, true)
  var app = on_the_beach(1, is_dry)
  expect go_to(edit app, sat, :north).cursor_cell() == "7"
  expect press(edit app, "")
    .contains("No wind blew onto Lantern Cove, so anything off it stayed afloat.")
  expect press(edit app, " n").contains(" 1 afloat?") and go_to(edit app, sat).cursor_cell() == "1?"
  if not is_dry {
    _ = press(edit app, "g")
    expect cursor_row(edit app).summary() == "N? | 1? ~~? · ·? ·? ·? 10 ~~?"
  }
}

test "a sighting's cell stays filled in once its duck is seen again, and no other cell is" {
  var app = on_the_beach()

  // No. 11 came inshore here unshown.
  expect go_to(edit app, mon, :south_west).cursor_cell() == "░░░"
  expect press(edit app, "nwwwww").contains("No. 3 sighted!")
  expect go_to(edit app, sun, :north).summary() == "▒▒▒▒ | · ░░░ · ░░░ ░░░ ░░░ ░░░ ░░░"
  _ = press(edit app, "d")
  expect cursor_row(edit app).when == "Sun 7 17:25"
    and cursor_row(edit app).bracketed == :north_east
}

test "a line that's swept before its cove is visited leaves its cell unknown" {
  (waits, clock, third) = each((5, "09:10", "░░░"), (4, "06:00", "≈≈≈"))
  var app = on_the_beach()
  expect press(edit app, "w".repeat(waits)).contains("Fri 12, {clock}")
  _ = press(edit app, "l")
  expect [sat, sun, mon].map(when => go_to(edit app, when, :south_east).cursor_cell())
    == ["≈≈≈", "≈≈≈", third]
  expect press(edit app, "").contains("a later tide has taken any line") == (waits == 5)
}

test "a calm stays blotted, even when every cove has been seen" {
  var app = on_the_beach(5)
  _ = press(edit app, "l".repeat(8))
  row = go_to(edit app, each(sat, sun))
  expect row.wind == "▒▒▒▒" and not row.cells.any(cell => cell.contains("░") or cell.contains("≈"))
}

test "No. 1 is in the same line, wet or dry" {
  var app = on_the_beach(is_dry: each(false, true))
  expect press(edit app, "lll").contains("at 3.6 m")
    and press(edit app, " ").contains("You bag No. 1.")
}

test "a dry diary has every wind and current" {
  var app = on_the_beach(is_dry: true)
  expect [sat, sun, mon].map(when => go_to(edit app, when).wind) == ["S", "S", "SE"]
  expect [thu, tue].map(when => go_to(edit app, when).arrows) == ["←", "→"]
  expect not press(edit app, "").contains("Clue")
}

data Secrets { wind: Point?, current: Current }

// Compares the beach, and each blotted row as it is, with a mark and with a guess. Then it drifts
// from that row, and from the one above.
fn expect_same_pages(take app: App, secrets: Secrets, cove: Cove) {
  var twin = App { ..app, game: with_other_secrets(app.game, secrets.wind, secrets.current) }
  var real = app
  expect frame_after(edit real, "").runs() == frame_after(edit twin, "").runs()
  for tide in real.game.blots.keys() {
    real.open_notebook()
    real.notebook.cursor = Cell { tide, cove }
    (twin.page, twin.notebook) = (real.page, real.notebook)
    for keys in ["", " ", "g", "n"] {
      expect frame_after(edit real, keys).runs() == frame_after(edit twin, keys).runs()
    }

    for keys in ["nd", "kd"] {
      (real.notebook.cursor, twin.notebook.cursor) = (Cell { tide, cove }, Cell { tide, cove })
      expect frame_after(edit real, keys).runs() == frame_after(edit twin, keys).runs()
    }
  }
}

test "no page changes, in a letter or a color, with what the blots hide" (
  seed: Int,
  moves: List<Move>,
  marks: Scatter,
  secrets: Secrets,
  cove: Cove,
) {
  var app = on_the_beach(seed)
  for move in moves { players.make(edit app.game, move) }
  scatter_marks(edit app.notebook, marks, [10, 12, 14])
  expect_same_pages(app, secrets, cove)
}

test "on landing, no page tells seed 1's blots from a northerly or a calm with other currents" {
  secrets = each(Secrets { wind: :north, current: 2 }, Secrets { wind: none, current: 0 })
  expect_same_pages(on_the_beach(), secrets, each(:south, :north_west))
}
