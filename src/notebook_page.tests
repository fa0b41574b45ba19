// Each test reads the page at some point in a game, after some keys, in one of the palettes.
import ./almanac { sat }
import ./app { App }
import ./cargo { Duck }
import ./island { cove_name, faces }
import ./notebook { Scatter, latest_tides, scatter_marks }
import ./notebook_reader { Row, go_to, read_rows, red_bar_below, rows_shown }
import ./players { Move }
import ./screens {
  as_shown, frame_after, on_the_beach, painted, palettes, press, row_with, visible_text,
}

table Stroke | keys: Str {
  left       | "h"
  right      | "l"
  up         | "k"
  down       | "j"
  far_up     | "kkkkkkk"
  far_down   | "jjjjjjj"
  pencil     | " "
  next_duck  | "\t"
  sighting   | "s"
  look_up    | "a"
  guess      | "g"
  far_guess  | "gggg"
  drift      | "d"
}

data Visit {
  seed: Int,
  is_dry: Bool,
  moves: List<Move>,
  strokes: List<Stroke>,
  palette: u8,
  extra_rows: u8,
} where strokes.size <= 20

data Page { app: App, rows: List<Row>, lines: List<Text> }

fn Visit.page(self) -> Page {
  var app = App { ..on_the_beach(@seed, @is_dry), palette: palettes[@palette % palettes.size] }
  for move in @moves {
    players.make(edit app.game, move)
    players.make(edit app.game, players.reader(app.game))  // This one finds ducks.
  }

  keys = "n" + @strokes.map(stroke => stroke.keys).join("")
  screen = as_shown(frame_after(edit app, keys, (80, 24 + @extra_rows / 4)), app.palette)
  Page { app, rows: read_rows(screen), lines: screen.map(row => visible_text(row)) }
}

fn is_unknown(cell: Cell, game: Game) -> Bool {
  game.blots.get(cell.tide) is some(:wind(cells)) and not cells.has(cell.cove)
}

fn date_in_row(time: Time) -> Text {
  if time < 99 * 24 * 60 { calendar.date(time) } else { "{time / (24 * 60) + 1}" }
}

test "each row shows its own tide, and the cursor is always in sight" (visit: Visit) {
  Page { app, rows, lines } = visit.page()
  cursor = app.notebook.cursor
  has_clue = app.game.blots.get(cursor.tide) is some(:current(_))
  has_warning = lines.any(line => line.contains("It moved after you landed"))
  clue_rows = if not has_clue { 0 } else if has_warning { 3 } else { 2 }

  // Three lines are above the rows, and three are below the clue.
  expect rows.size == min(lines.size - 6 - clue_rows, grid.row_count(app.game.sea))
  expect rows.any(row => row.has_cursor)
  for at, row in rows {
    number = app.notebook.top_row + at
    time = almanac.time_of(number)
    expect row.when == "{date_in_row(time)} {calendar.clock(time)}"
    expect row.height == "{height_of(number) / 10}.{height_of(number) % 10} m"
    expect row.bar.size == height_of(number) - 29
    expect row.has_cursor == (number == cursor.tide)
    expect row.is_past == (time <= app.game.now)
    if app.game.sea.diary.get(number) is some(tide) {
      is_blotted = app.game.blots.get(number) is some(:wind(_))
      guess = app.notebook.guesses.get(number)
      expect row.wind == match guess {
        some(:wind(wind)) => "{wind?.letters else "calm"}?"
        else => if is_blotted { "▒▒▒▒" } else { tide.wind?.letters else "calm" }
      }

      if guess is some(:current(current)) {
        expect row.current == current and row.arrows.ends_with("?")
      } else if app.game.blots.get(number) is some(:current(_)) {
        expect row.arrows == "▒▒"
      } else {
        expect row.current == tide.current
          and not row.arrows.contains("▒")
          and not row.arrows.contains("?")
      }

      expect row.bracketed == if row.has_cursor { cursor.cove } else { none }
    }
  }
}

test "a bar is red just when its tide is later than the cursor's, and at least as high" (
  visit: Visit,
) {
  Page { app, rows, .. } = visit.page()
  cursor = rows.find_where(row => row.has_cursor) else panic("no cursor")
  for at, row in rows {
    would_reach = at > cursor and row.height >= rows[cursor].height
    for glyph in row.bar {
      expect glyph.char == if would_reach { '■' } else { '▪' }
      if app.palette is not :no_color {
        color = painted(glyph.style.color)
        expect (color.red() / 2 > max(color.green(), color.blue())) == would_reach
      }
    }
  }
}

test "the first tide that reaches the cursor's is on the page, or else is named" (visit: Visit) {
  Page { app, rows, lines } = Visit { ..visit, extra_rows: each(0, visit.extra_rows) }.page()
  book = app.notebook
  var first = book.cursor.tide + 1
  while height_of(first) < height_of(book.cursor.tide) { first += 1 }

  is_below = book.top_row + rows.size <= first < grid.row_count(app.game.sea)
  expect red_bar_below(lines) == if is_below { almanac.when(first) } else { none }
}

fn was_seen_in(duck: Duck, cell: Cell) -> Bool {
  duck.last_seen is some(sighting) and sighting.tide == cell.tide and sighting.cove == cell.cove
}

fn is_pencilled_in(duck: Duck, cell: Cell, book: Notebook) -> Bool {
  book.marks.get(duck.number) == cell
    and duck.last_seen is some(sighting)
    and sighting.tide <= cell.tide
}

test "a cell names a missing duck just where it was last seen or is pencilled in" (visit: Visit) {
  Page { app, rows, .. } = visit.page()
  (book, sea) = (app.notebook, app.game.sea)
  missing = sea.ducks.filter(duck => duck.place is not :bagged)
  for at, row in rows {
    tide = sea.diary.get(book.top_row + at) else continue
    for cove in Point.all {
      (cell, shown) = (Cell { tide: book.top_row + at, cove }, row.cells[Int(cove)])
      here = missing.filter(duck => was_seen_in(duck, cell) or is_pencilled_in(duck, cell, book))
      (empty, under_mark) = if is_unknown(cell, app.game) {
        match book.guesses.get(cell.tide) {
          some(:wind(wind)) => if faces(cove, wind) { ("~~?", "~") } else { ("·?", "·") }
          else => ("░░░", "░")
        }
      } else if faces(cove, tide.wind) {
        ("≈≈≈", "≈")
      } else {
        ("·", "")
      }

      if here.is_empty() {
        expect shown == empty
        continue
      }

      named = here.first_where(duck => duck.number == book.following) else here[0]
      shows_mark =
        is_pencilled_in(named, cell, book) and (here.size == 1 or named.number == book.following)
      sign = if shows_mark { "?" } else if here.size > 1 { "+" } else { "" }
      expect shown
        == match (under_mark != "" and is_pencilled_in(named, cell, book), named.number) {
          (false, _) => "{named.number}{sign}"
          (true, 1..=9) => "{under_mark}{named.number}{sign}"
          (true, _) => "{named.number}{under_mark}"
        }
    }
  }
}

test "a cell shows ≈ just where its tide is known to have left a line, whatever is pencilled in" (
  seed: Int,
  marks: Scatter,
  palette: u8,
) {
  var app = App {
    ..on_the_beach(seed, is_dry: each(false, true)),
    palette: palettes[palette % palettes.size],
  }

  diary = app.game.sea.diary
  scatter_marks(edit app.notebook, marks, latest_tides(app.game.sea, 7))
  frame = frame_after(edit app, "n", (80, 60))
  rows = read_rows(as_shown(frame, app.palette))
  for number, tide in diary {
    for cove in Point.all {
      is_known = not is_unknown(Cell { tide: number, cove }, app.game)
      expect rows[number].cells[Int(cove)].contains("≈") == (is_known and faces(cove, tide.wind))
    }
  }
}

test "the words above and below the grid are true" (visit: Visit) {
  Page { app, lines, .. } = visit.page()
  (book, sea) = (app.notebook, app.game.sea)
  sighted = sea.ducks.filter(duck => duck.place is not :bagged and duck.last_seen is not none)
  (tabs, _) = lines[1].cut_text("Red bar")
  expect tabs.words().filter_map(word => word.to_int()) == sighted.map(duck => Int(duck.number))

  (report, entry) = (lines[lines.size - 3], lines[lines.size - 2])
  if sighted.first_where(duck => duck.number == book.following) is some(duck) {
    sighting = duck.last_seen else panic("it was sighted")
    expect report.contains(
      "No. {duck.number} off {cove_name(sighting.cove)} on {calendar.date(almanac.time_of(sighting.tide))}"
    )
  } else {
    expect sighted.is_empty() and report.contains("Nobody has seen")
  }

  cove = cove_name(book.cursor.cove)
  expect entry.contains(match sea.diary.get(book.cursor.tide) {
    none => "still to come"
    some(tide) if is_unknown(book.cursor, app.game) => if sea.diary[book.cursor.tide + 1..].any(
      later => later.height >= tide.height
    ) {
      "blotted, and a later tide has taken any line"
    } else {
      "blotted. Visit {cove} to see if it has a line at {tide_table.metres(tide.height)}"
    }
    some(tide) if faces(book.cursor.cove, tide.wind) =>
      "onto {cove}, and this tide left a line at {tide_table.metres(tide.height)}"
    some(_) => "No wind blew onto {cove}"
  }) or app.notebook_refusal is not none
}

test "in 16 colors the page is white, with no gray or cyan, and yellow only for the followed duck" (
  visit: Visit,
) {
  var app = Visit { ..visit, palette: 1 }.page().app
  screen = as_shown(frame_after(edit app, ""), :ansi16)
  glyphs = screen[1..3 + read_rows(screen).size].flat_map(row => row)
  expect glyphs.count(glyph => glyph.style.background == :white) > glyphs.size * 3 / 4

  // That's its tab, its sighting and its mark.
  expect glyphs.count(glyph => glyph.style.background is :yellow | :numbered(11)) <= 4 + 3 + 3
  for glyph in glyphs.filter(each => each.char != ' ') {
    expect glyph.is_visible() and glyph.style.color is :black | :blue | :red | :numbered(15)
  }
}

test "from day 100 a row has no weekday, and its time stays in line" {
  var app = on_the_beach(is_dry: true)
  for _ in 0..246 { app.wait() }
  app.open_notebook()
  app.notebook.cursor.tide = app.game.sea.diary.size - 1
  screen = press(edit app, "")
  lines = screen.lines()
  at = lines.find_where(line => line.starts_with("›")) else panic("there's no cursor")
  expect lines[0].contains("Tue 100, 08:00")
  expect lines[at - 1].starts_with(" Mon 99 19:35  ") and lines[at].starts_with("›100    08:00  ")
}

test "on day 1000 the time is clear of the height" {
  var app = on_the_beach(is_dry: true)
  while calendar.day_number(app.game.now) < 1000 { app.wait() }
  app.open_notebook()
  app.notebook.cursor.tide = 1931
  expect press(edit app, "").contains("›1000   00:35  3.2 m")
}

// The row has room for six digits, and it would take over two million waits to need more.
type Day = Int where 1 <= it < 1_000_000

test "on any day, a row's time and height are in the same columns" (day: Day) {
  tide = almanac.latest(each(day, day % 200 + 1) * 24 * 60 - 1)
  time = almanac.time_of(tide)
  var frame = Frame.new((80, 1))
  draw_row(edit frame, 0, tide, Notebook {}, Game(1), inks_for(:no_color))
  row = frame.text()
  expect row[..8].trim() == date_in_row(time) and row[7..15] == " {calendar.clock(time)}  "
  expect row[15..20] == tide_table.metres(height_of(tide))
}

test "a dry notebook shows each tide's height, wind, current and windward coves" (seed: Int) {
  var app = on_the_beach(seed, is_dry: true)
  screen = press(edit app, "n" + "k".repeat(20), (80, 30))
  for number, tide in app.game.sea.diary {
    row = screen.lines()[3 + number]
    [_, _, _, height, _, _, wind, current, ..] = row.words().list() else panic("a short row")
    expect height == "{tide.height / 10}.{tide.height % 10}"
    expect wind == (tide.wind?.letters else "calm")
    expect current.count("→") - current.count("←") == tide.current
    for cove in Point.all {
      expect (row.char_list().get(49 + 4 * Int(cove)) == '≈') == faces(cove, tide.wind)
    }
  }

  expect screen.lines()[3 + app.game.sea.diary.size].contains("the next tide")
}

test "the notebook names a red bar that's below the page" {
  var app = on_the_beach()

  // No. 2 was seen at 3.9 m on Fri 5, and the next tide that was as high came 19 tides later.
  screen = press(edit app, "w".repeat(30) + "n\t")
  expect screen.contains("›Fri 5  15:45  3.9 m") and not screen.contains("■")
  expect screen.contains("Red bar ↓ Mon 15 11:40")
}

test "a mark shows even in a cell that other ducks share" {
  var app = on_the_beach()
  _ = press(edit app, "n")
  app.notebook.marks[2] = Cell { tide: 18, cove: :north }
  app.notebook.cursor = Cell { tide: 18, cove: :north }
  expect press(edit app, " ").contains("[ 1?]")
}

test "one duck's mark doesn't hide the line from a player who is tracing another" {
  var app = on_the_beach()
  row = row_with(press(edit app, "njljl \t"), " Sat 6  16:35")
  expect row.char_list()[60..63] == ['≈', '1', '?']
}

test "a clue takes a row from the tides for each of its lines, and the cursor stays in sight" {
  var app = on_the_beach(46)
  _ = press(edit app, "wwwwwllllllll")
  for (when, clue_rows, tides) in [("Wed 10 07:30", 3, 15), ("Fri 5 15:45", 2, 16), (sat, 0, 18)] {
    expect go_to(edit app, when).when == when and rows_shown(edit app).size == tides
    under_tides = press(edit app, "").lines()[3 + tides..21]
    expect under_tides.size == clue_rows and under_tides.all(line => not line.is_blank())
    expect under_tides.any(line => line.starts_with(" Clue:")) == (clue_rows > 0)
  }
}
