// Traces ducks with d, and compares it with a player who takes each step by hand.
import ./app { App }
import ./drift { Current }
import ./island { Point }
import ./notebook { Guess, Scatter, latest_tides, scatter_marks }
import ./notebook_reader { Row, cursor_row, go_to, read_rows, rows_shown }
import ./players { Move }
import ./screens { as_shown, frame_after, on_the_beach, press }

const no_next_tide = "The next tide is still to come"
const line_unreached = "No tide has reached this line yet"

fn App.follow(edit self, number: Int) {
  var screen = press(edit self, "n")
  while not screen.contains("saw No. {number} ") { screen = press(edit self, "\t") }
}

// Presses d, and says where the screen then shows the cursor.
fn App.drift(edit self) -> Text {
  _ = press(edit self, "d")
  row = cursor_row(edit self)
  cove = row.bracketed else panic("no cell is bracketed")
  "{cove.letters} on {row.when}"
}

// Presses d, and says whether it gave this reason and left the page as it was.
fn App.refuses(edit self, reason: Str) -> Bool {
  before = rows_shown(edit self)
  press(edit self, "d").contains(reason) and rows_shown(edit self) == before
}

test "d goes down a row and round from NW to N, but not to or from a tide that's still to come" {
  var app = on_the_beach()
  app.follow(11)
  expect app.drift() == "N on Wed 10 07:30" and app.refuses(no_next_tide)
  _ = press(edit app, "jj")
  expect cursor_row(edit app).when == "Thu 11 08:20"
  expect app.refuses("still to come, so there's nothing here to trace")
  expect press(edit app, "").contains("Wed 10, 08:00")
}

test "d stops at a line until a tide has reached it" {
  var app = on_the_beach()
  _ = press(edit app, "w")
  app.follow(11)
  expect app.drift() == "N on Wed 10 07:30" and app.drift() == "NW on Wed 10 19:55"
  expect cursor_row(edit app).cursor_cell() == "≈≈≈" and app.refuses(line_unreached)
  expect not press(edit app, "nwn").contains(line_unreached)
  expect app.drift() == "W on Thu 11 08:20"
}

test "d works from any cell, and doesn't change the duck that's followed" {
  var app = on_the_beach()
  _ = go_to(edit app, "Mon 1 00:00", :south)
  expect List.filled_by(5, _ => app.drift()) == [
    "SE on Mon 1 12:25",
    "E on Tue 2 00:50",
    "S on Tue 2 13:15",
    "W on Wed 3 01:40",
    "NW on Wed 3 14:05",
  ]

  expect cursor_row(edit app).cursor_cell() == "8" and press(edit app, "").contains("saw No. 1 ")
}

test "d passes over the tides that are lower than a line" {
  var app = on_the_beach()
  row = go_to(edit app, "Sun 7 17:25", :south)
  expect row.height == "3.4 m" and row.cursor_cell() == "≈≈≈"
  for _ in 0..8 {
    expect app.refuses(line_unreached)
    _ = press(edit app, "nwn")
  }

  expect app.drift() == "SW on Sat 13 10:00"
}

test "the page scrolls to a red bar that was below it" {
  var app = on_the_beach()
  expect press(edit app, "w".repeat(17)).contains("Tue 16, 12:30")
  row = go_to(edit app, "Thu 4 02:30", :west)
  expect row.height == "4.2 m" and row.cursor_cell() == "≈≈≈"
  expect app.drift() == "N on Tue 16 12:30"
}

test "d leaves a pencil mark and the list alone, and does nothing on the beach" {
  var app = on_the_beach()
  app.follow(11)
  _ = press(edit app, "hhhh")
  beach = press(edit app, " sn")
  _ = press(edit app, "n")
  expect beach.contains("11 swept!") and app.drift() == "N on Wed 10 07:30"
  _ = press(edit app, "shhhh")
  row = cursor_row(edit app)
  expect row.when == "Tue 9 19:05" and row.bracketed == :south_east and row.cursor_cell() == "11≈"
  expect press(edit app, "n") == beach

  (book, refusal) = (app.notebook, app.notebook_refusal)
  expect press(edit app, "d") == beach and app.notebook == book and app.notebook_refusal == refusal
}

test "d goes straight down if there's no current" {
  var app = on_the_beach(2)
  app.follow(9)
  expect cursor_row(edit app).when == "Wed 3 01:40"
    and cursor_row(edit app).bracketed == :south_east
  expect app.drift() == "SE on Wed 3 14:05" and cursor_row(edit app).arrows == "·"
}

test "a refusal shows until the cursor next moves, by d or by any other key" {
  var app = on_the_beach()
  app.follow(11)
  expect press(edit app, "dd").contains(no_next_tide) and press(edit app, "").contains(no_next_tide)
  expect not press(edit app, each("h", "k", "s", "\t")).contains(no_next_tide)

  _ = go_to(edit app, "Mon 1 00:00")
  expect press(edit app, "g").contains("nothing to guess")
  expect not press(edit app, "d").contains("nothing to guess")
}

test "d refuses an unknown cell, whatever is guessed or pencilled in, until its cove is visited" {
  var app = on_the_beach()
  _ = go_to(edit app, "Sun 7 05:00", :west)
  _ = press(edit app, each("", " ", "g".repeat(5), "g".repeat(7)))
  expect app.refuses("The wind is blotted, so you can't be sure")
  _ = press(edit app, "nlllln")
  expect app.drift() == "NW on Sun 7 17:25"
}

test "d goes on from a sighting on a blotted row, even once its duck is bagged" {
  var app = on_the_beach()
  expect go_to(edit app, "Sat 6 04:10", :west).cursor_cell() == "10"
  expect app.drift() == "NW on Sat 6 16:35"
  expect press(edit app, "n ").contains("You bag No. 10")
  _ = press(edit app, " ")
  expect go_to(edit app, "Sat 6 04:10", :west).cursor_cell() == "·"
  expect app.drift() == "NW on Sat 6 16:35"
}

test "d refuses to go by a blotted current, whatever is guessed, until it's looked up" {
  var app = on_the_beach()
  app.follow(4)
  _ = press(edit app, "j" + "g".repeat(each(0..5)) + "s")
  expect app.refuses("The current on Thu 4 at 14:55 is blotted, so take this step by hand.")
  _ = press(edit app, "jas")
  expect app.drift() == "W on Thu 4 14:55"
}

// Takes one step as the rules say, from a page with no marks or guesses on it.
fn step_by_hand(from: Cell, rows: [Row]) -> Cell? {
  start = rows[from.tide]
  shown = start.cells[Int(from.cove)]
  if not start.is_past or shown == "░░░" { return none }
  below = rows[from.tide + 1..]
  at = try below.find_where(row => shown != "≈≈≈" or row.height >= start.height)
  if not below[at].is_past or below[at].arrows == "▒▒" { return none }
  Cell { tide: from.tide + 1 + at, cove: Point.all[(Int(from.cove) + below[at].current + 8) % 8] }
}

// Tries d from every cell, with this notebook's marks and guesses.
fn expect_steps_as_by_hand(game: Game, book: Notebook) {
  var app = App { ..App(1), game }
  size = (80, 6 + grid.row_count(game.sea))
  rows = read_rows(as_shown(frame_after(edit app, "n" + "k".repeat(size.1), size), :no_color))
  expect rows.size == grid.row_count(game.sea)
  for tide in 0..rows.size {
    for cove in Point.all {
      before = Notebook { ..book, cursor: Cell { tide, cove } }
      app.notebook = before
      app.use_notebook(:drift)
      next = step_by_hand(before.cursor, rows)
      expect (app.notebook_refusal is none) == (next is not none)
      expect app.notebook == Notebook { ..before, cursor: next else before.cursor }
    }
  }
}

test "from every cell, d does just what a player can do by hand from the screen" (
  seed: Int,
  is_dry: Bool,
  moves: List<Move>,
  marks: Scatter,
  guesses: (Point?, Current),
) {
  var game = Game(seed, is_dry), book = Notebook {}
  for move in moves { players.make(edit game, move) }
  book.open(game.sea)
  scatter_marks(edit book, marks, latest_tides(game.sea, game.sea.diary.size))
  for tide, blot in game.blots {
    book.guesses[tide] = if blot is :wind(_) {
      Guess.wind(guesses.0)
    } else {
      Guess.current(guesses.1)
    }
  }

  expect_steps_as_by_hand(game, book)
}

test "d steps as by hand after weeks, when a spring tide's line can outlast the next springs" {
  var game = Game(each(1, 2))
  while game.sea.diary.size < 90 { game.wait() }
  expect_steps_as_by_hand(game, Notebook {})
}

fn drift_until_refused(edit book: Notebook, game: Game) -> DriftRefusal {
  loop {
    step(edit book, game) catch reason { return reason }
  }
}

test "in a dry diary, d leads from each sighting to where that duck is now" (
  seed: Int,
  moves: List<Move>,
) {
  var game = Game(seed, is_dry: true)
  for move in moves { players.make(edit game, move) }
  for number, sighting in notebook.leads(game.sea) {
    var book = Notebook { cursor: grid.cell_of(sighting) }
    refusal = drift_until_refused(edit book, game)
    Cell { tide, cove } = book.cursor
    expect game.sea.duck(number).place == match refusal {
      :line_unreached => :ashore(cove, game.sea.diary[tide].height)
      :no_next_tide => :afloat(cove, 0)
      else => panic("a dry diary has no other refusal")
    }
  }
}
