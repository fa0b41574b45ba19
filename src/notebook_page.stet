// Draws the tide table and the weather diary side by side, with a grid for tracing ducks.
import colors { ColorSupport }
import extra/tui { Frame, Style }
import ./calendar { Time }
import ./cargo { Number }
import ./drift { Current, lowest }
import ./game { Game }
import ./grid { Cell, cell_of, first_threat, is_threat }
import ./island { Point, faces }
import ./known
import ./notebook { Guess, Notebook, leads }
import ./paint { Inks, Rgb, duck_yellow, foam, ink, inks_for, scarlet }
import ./sea { Sea }
import ./tide_table { height_of, time_of }

pub const heading_rows = 2
const height_column = 15
const bar_column = 21
const wind_column = 36
const current_column = 42
const grid_column = 47
const cell_width = 4
const grid_end = grid_column + cell_width * Point.all.size

pub fn draw(edit frame: Frame, book: Notebook, game: Game, palette: ColorSupport) {
  sea = game.sea
  inks = inks_for(palette)
  paint.fill(edit frame, inks.page)
  draw_tabs(edit frame, book, sea, inks)
  draw_headings(edit frame, inks)
  end = min(book.top_row + frame.rows - heading_rows, grid.row_count(sea))
  for tide in book.top_row..end {
    draw_row(edit frame, heading_rows + tide - book.top_row, tide, book, game, inks)
  }

  if first_threat(book.cursor, grid.row_count(sea)) is some(tide) and tide >= end {
    point_below(edit frame, tide, inks)
  }
}

// The player can't scroll down to look for a red bar, since the bars change as the cursor moves.
fn point_below(edit frame: Frame, tide: Size, inks: Inks) {
  time = time_of(tide)
  text = "Red bar ↓ {calendar.date(time)} {calendar.clock(time)}"
  frame.put(grid_end - text.char_count(), 0, text, scarlet.on(inks.page, bold: true))
}

fn draw_tabs(edit frame: Frame, book: Notebook, sea: Sea, inks: Inks) {
  frame.put(1, 0, "Ducks sighted ", ink.on(inks.page))
  for number, _ in leads(sea) {
    color = if book.following == number { duck_yellow } else { inks.page }
    frame.append(" {number} ", ink.on(color, bold: book.following == number))
  }
}

fn draw_headings(edit frame: Frame, inks: Inks) {
  style = foam.on(inks.blue, bold: true)
  frame.put(0, 1, " High tide".pad_end(frame.columns), style)
  frame.put(height_column, 1, "Height", style)
  frame.put(wind_column - 1, 1, "Wind Current", style)
  for cove in Point.all {
    frame.put(cell_column(cove) + 1, 1, cove.letters.pad_start(2), style)
  }
}

fn cell_column(cove: Point) -> Int { grid_column + cell_width * Int(cove) }

table arrows(current: Current) -> Str {
  -1 => "←"
  0  => "·"
  1  => "→"
  2  => "→→"
}

fn wind_name(wind: Point?) -> Str { wind?.letters else "calm" }

// What's written in place of a blotted entry.
fn guess_or(smudge: Str, guess: Guess?) -> Text {
  match guess {
    none => smudge
    some(:wind(wind)) => "{wind_name(wind)}?"
    some(:current(current)) => "{arrows(current)}?"
  }
}

// From day 100 there's no room for the weekday.
fn row_date(time: Time) -> Text {
  day = calendar.day_number(time)
  if day < 100 { calendar.date(time) } else { "{day}" }
}

// The background of this tide's row.
fn tint_of(tide: Size, cursor: Cell, inks: Inks) -> Rgb {
  if tide == cursor.tide { inks.cursor_row } else { inks.page }
}

fn draw_row(edit frame: Frame, row: Int, tide: Size, book: Notebook, game: Game, inks: Inks) {
  tint = tint_of(tide, book.cursor, inks)
  has_come = tide < game.sea.diary.size
  draw_time_and_height(edit frame, row, tide, (if has_come { ink } else { inks.faint }).on(tint))
  draw_bar(edit frame, row, tide, book.cursor, inks)

  // A tide that's still to come has no cell to bracket, and few colors can't show the row's tint.
  if tide == book.cursor.tide { frame.put(0, row, "›", scarlet.on(tint, bold: true)) }

  if has_come {
    draw_weather(edit frame, row, tide, book, game, inks)
    for cove in Point.all {
      draw_cell(edit frame, row, Cell { tide, cove }, book, game, inks)
    }
  } else if tide == game.sea.diary.size {
    frame.put(wind_column, row, "the next tide", inks.faint.on(tint))
  }
}

// This tints the whole row too, so it has to be drawn first.
fn draw_time_and_height(edit frame: Frame, row: Int, tide: Size, style: Style) {
  time = time_of(tide)
  when = " {row_date(time).pad_end(6)} {calendar.clock(time)}"
  frame.put(0, row, when.pad_end(frame.columns), style)
  frame.put(height_column, row, tide_table.metres(height_of(tide)), style)
}

fn draw_bar(edit frame: Frame, row: Int, tide: Size, cursor: Cell, inks: Inks) {
  (glyph, color) = if is_threat(tide, cursor) { ("■", scarlet) } else { ("▪", inks.bar) }
  bar = glyph.repeat(height_of(tide) - lowest + 1)
  frame.put(bar_column, row, bar, color.on(tint_of(tide, cursor, inks)))
}

fn draw_weather(edit frame: Frame, row: Int, tide: Size, book: Notebook, game: Game, inks: Inks) {
  guess = book.guesses.get(tide)
  wind: Text = match known.wind(tide, game) {
    :legible(from) => wind_name(from)
    :blotted => guess_or("▒▒▒▒", guess)
  }

  current: Text = match known.current(tide, game) {
    :legible(steps) => arrows(steps)
    :blotted => guess_or("▒▒", guess)
  }

  tint = tint_of(tide, book.cursor, inks)
  frame.put(wind_column, row, wind, ink.on(tint))
  frame.put(current_column, row, current, inks.blue.on(tint, bold: true))
}

// How a cell looks when it's empty, and what's left of that beside a duck's number.
table Look     | empty: Str | remnant: Str {
  line         | "≈≈≈"      | "≈"
  bare         | " · "      | ""
  unknown      | "░░░"      | "░"
  guessed_line | "~~?"      | "~"
  guessed_bare | " ·?"      | "·"
}

fn look_of(cell: Cell, book: Notebook, game: Game) -> Look {
  if known.has_line(cell, game) is some(has_line) {
    return if has_line { :line } else { :bare }
  }

  some(:wind(guess)) = book.guesses.get(cell.tide) else return :unknown
  if faces(cell.cove, guess) { :guessed_line } else { :guessed_bare }
}

// Names the followed duck if it's one of these, or else the first. A ? is a pencil mark, and a +
// says that there are more. The followed duck's ? comes first, so the pencil is seen to work.
fn label(numbers: [Number], cell: Cell, look: Look, book: Notebook, sea: Sea) -> Text? {
  shown = try (numbers.first_where(number => number == book.following) else numbers.first())
  is_marked = book.mark(shown, sea) == cell
  shows_mark = is_marked and (numbers.size == 1 or shown == book.following)
  sign = if shows_mark { "?" } else if numbers.size > 1 { "+" } else { " " }
  if look is :bare or not is_marked { return "{shown}{sign}".pad_start(3) }

  // Other ducks are traced through this cell, so it has to show under a mark, even in place of
  // the sign. A sighting needs none of it, since no duck is sighted where a line was left.
  if shown < 10 { "{look.remnant}{shown}{sign}" } else { "{shown}{look.remnant}" }
}

fn draw_cell(edit frame: Frame, row: Int, cell: Cell, book: Notebook, game: Game, inks: Inks) {
  sea = game.sea
  var here = List<Number>()
  for number, sighting in leads(sea) {
    if cell_of(sighting) == cell or book.mark(number, sea) == cell { here.push(number) }
  }

  look = look_of(cell, book, game)
  is_followed = here.any(number => number == book.following)
  tint = tint_of(cell.tide, book.cursor, inks)
  under = if is_followed { duck_yellow } else if look is :line { inks.weed } else { tint }
  column = cell_column(cell.cove)
  if label(here, cell, look, book, sea) is some(text) {
    frame.put(column + 1, row, text, ink.on(under, bold: true))
  } else {
    frame.put(column + 1, row, look.empty, inks.faint.on(under))
  }

  if cell == book.cursor {
    frame.put(column, row, "[", foam.on(scarlet, bold: true))
    frame.put(column + cell_width, row, "]", foam.on(scarlet, bold: true))
  }
}
