// A player who has only the screen and the keys, and does what the rules page says.
import ./app { App }
import ./drift { Tide }
import ./island { Point }
import ./notebook_reader { Row, read_rows, red_bar_below }
import ./players { deduce_currents, deduce_wind }
import ./screens { Glyph, as_shown, frame_after, palettes, visible_text }
import ./sea { Spot }

// Only `press` touches the app.
type Terminal { app: App, rows: Int, screen: List<List<Glyph>> = [], lines: List<Text> = [] }

fn Terminal.press(edit self, keys: Str) {
  @screen = as_shown(frame_after(edit @app, keys, (80, @rows)), @app.palette)
  @lines = @screen.map(row => visible_text(row))
}

fn Terminal.shows(self, text: Str) -> Bool { @lines.any(line => line.contains(text)) }

fn Terminal.word_after(self, start: Str) -> Text {
  rest =
    @lines.filter_map(line => line.cut_text(start).1).last() else panic("no {start} in {@lines}")
  rest.cut(' ').0
}

fn Terminal.cursor_cell(self) -> Text {
  read_rows(@screen).filter_map(row => row.cursor_cell()).first() else panic("no cell is bracketed")
}

fn Terminal.rows_below_cursor(self) -> List<Row> {
  rows = read_rows(@screen)
  cursor = rows.find_where(row => row.has_cursor) else panic("there's no cursor")
  rows[cursor + 1..]
}

// Returns the first day, hour and minute in a text such as "Wed 10, 08:00".
fn time_in(text: Str) -> List<Int> {
  numbers = text.replace(":", " ").replace(",", " ").words().filter_map(word => word.to_int())
  numbers[..3]
}

// Moves the cursor down to the next tide that moved a duck from its cell, if one has come.
fn go_to_next_move(edit terminal: Terminal) -> Row? {
  is_stranded = terminal.cursor_cell().contains("≈")
  rows = terminal.rows_below_cursor()
  on_page = rows.first_where(row => not is_stranded or row.has_red_bar())?.when
  when = on_page else try red_bar_below(terminal.lines)
  if time_in(when) > time_in(terminal.lines[0]) { return none }

  loop {
    below = terminal.rows_below_cursor()
    if below.find_where(row => row.when == when) is some(at) {
      terminal.press("j".repeat(at + 1))
      return below[at]
    }

    terminal.press("j".repeat(below.size))
  }
}

// Moves the cursor from a duck's sighting or mark to where it is now.
fn trace_duck(edit terminal: Terminal) {
  while go_to_next_move(edit terminal) is some(row) {
    terminal.press((if row.current < 0 { "h" } else { "l" }).repeat(row.current.abs()))
  }
}

// Returns what the list by the beach says of each duck, in order of number.
fn Terminal.notes(self) -> List<Text> {
  top = @lines.find_where(line => line.contains("In the bag")) else panic("there's no list")
  [57, 70].flat_map(
    column => @screen[top + 1..top + 7].map(
      row => Text(visible_text(row[column..].first_items(9)).trim())
    )
  )
}

fn pencil_in_ducks(edit terminal: Terminal) {
  notes = terminal.notes()
  terminal.press("n")
  for at, note in notes {
    if note is not "sighted" | "swept!" | "afloat?" { continue }
    while terminal.word_after("saw No. ") != "{at + 1}" { terminal.press("\t") }
    trace_duck(edit terminal)
    pencilled = ["{at + 1}?", "≈{at + 1}?", "{at + 1}≈"]
    if not pencilled.has(terminal.cursor_cell()) { terminal.press(" ") }
  }

  terminal.press("n")
}

// `steps` is negative if the shorter way is anticlockwise.
data Errand { steps: Int, height: Text }

fn Terminal.nearest_errand(self) -> Errand? {
  here = Point.all.find_where(cove => @lines[0].contains("({cove.letters})")) else panic("no cove")
  errands = @notes().filter_map(note => {
    [letters, height, "m?"] = note.words().list() else return none
    there = try Point.all.find_where(cove => cove.letters == letters)
    Errand { steps: (there - here + 12) % 8 - 4, height }
  })

  errands.min_by(errand => errand.steps.abs())
}

fn comb_at(edit terminal: Terminal, height: Str) {
  while not terminal.shows(" at {height} m") {
    terminal.press(if terminal.word_after(" at ") < height { "k" } else { "j" })
  }

  terminal.press(" ")
  if terminal.shows("too dark") or terminal.shows("Too late") { return terminal.press("w") }
  expect terminal.shows("Something yellow!")
  terminal.press(" ")
}

fn collect_ducks(edit terminal: Terminal) {
  pencil_in_ducks(edit terminal)
  first_day = time_in(terminal.lines[0])[0]
  while not terminal.shows("F U L L  S E T") {
    expect time_in(terminal.lines[0])[0] < first_day + 30
    match terminal.nearest_errand() {
      none => terminal.press("w")
      some(errand) if errand.steps == 0 => comb_at(edit terminal, errand.height)
      some(errand) => terminal.press(if errand.steps < 0 { "h" } else { "l" })
    }

    if terminal.shows("High tide:") { pencil_in_ducks(edit terminal) }
  }
}

test "a player who sees only the screen gets the full set from a dry diary, and never combs in vain" {
  set_time_limit(120s)
  seed = each(0..8)

  // One who dawdles at first has to trace ducks that lay still from one spring tide to the next.
  (rows, waits) = each((44, 0), (24, 0), (24, 70))
  app = App { ..App(seed, is_dry: true), palette: palettes[seed % palettes.size] }
  var terminal = Terminal { app, rows }
  terminal.press(" " + "w".repeat(waits))
  collect_ducks(edit terminal)
  expect terminal.shows("with 0 lines combed in vain")
}

fn point_named(letters: Str) -> Point? { Point.all.first_where(point => point.letters == letters) }

fn tenths(metres: Str) -> Int {
  metres.cut(' ').0.replace(".", "").to_int() else panic("no height")
}

// Copies a row into the player's own diary, and works out its wind from its cells.
fn tide_in(row: Row) -> Tide {
  lines = Point.all.filter(cove => row.cells[Int(cove)].contains("≈"))
  Tide { height: tenths(row.height), wind: deduce_wind(lines), current: row.current }
}

// Goes up the notebook from the landing, and guesses each blot as it comes to it.
fn mend_diary(edit terminal: Terminal) {
  terminal.press("n" + "k".repeat(20))
  var diary = read_rows(terminal.screen).filter(row => row.is_past).map(row => tide_in(row))
  terminal.press("j".repeat(18))
  last = read_rows(terminal.screen).last_where(row => row.is_past) else panic("no tide has come")
  diary = diary[..18] + [tide_in(last)]

  for number in reverse 0..diary.size {
    row = read_rows(terminal.screen).first_where(each => each.has_cursor) else panic("no cursor")
    if row.wind == "▒▒▒▒" {
      terminal.press("g".repeat(if diary[number].wind is some(wind) { Int(wind) + 1 } else { 9 }))
    } else if row.arrows == "▒▒" {
      off = point_named(terminal.word_after("afloat off ")) else panic("the clue has no cove")
      cove = point_named(terminal.word_after("saw it on ")) else panic("it hasn't been seen")
      spot = Spot { cove, height: tenths(terminal.word_after("saw it on {cove.letters} at ")) }
      [current] = deduce_currents(number, off, spot, diary) else panic("it's not settled")
      diary[number].current = current
      terminal.press("g".repeat(current + 2))
    }

    terminal.press("k")
  }

  // Tab puts the cursor back on a sighting.
  terminal.press("\tn")
}

test "a player who walks round on landing mends the wet diary from the screen, and gets the set" {
  seed = each(0, 1, 2, 3, 4, 5, 6, 63)
  app = App { ..App(seed), palette: palettes[seed % palettes.size] }
  var terminal = Terminal { app, rows: 24 }
  terminal.press(" " + "l".repeat(7))
  mend_diary(edit terminal)
  collect_ducks(edit terminal)
  expect terminal.shows("with 0 lines combed in vain and 0 lookups")
}
