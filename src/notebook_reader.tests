// Reads the notebook from the screen, and finds a row by its keys, as a player does. Each column is
// found by its heading.
import ./app { App }
import ./island { Cove, Point }
import ./screens { Glyph, as_shown, frame_after, press, visible_text }

pub data Row {
  when: Text,
  height: Text,
  bar: List<Glyph>,
  has_cursor: Bool,
  // The rest is only written once the tide has come.
  is_past: Bool,
  wind: Text,
  arrows: Text,
  current: Int,
  cells: List<Text>,
  bracketed: Cove?,
}

// A red bar is heavier too, so that it shows without colors.
pub fn Row.has_red_bar(self) -> Bool { @bar.any(glyph => glyph.char == '■') }

pub fn Row.cursor_cell(self) -> Text? { @cells[Int(try @bracketed)] }

// Returns the wind and the cells, as in "N? | 9 ~~? ≈≈≈ ·? ·? ·? ·? ~~?".
pub fn Row.summary(self) -> Text { "{@wind} | {@cells.join(" ")}" }

// Returns the date and time of the red bar that the page has no room for.
pub fn red_bar_below(lines: [Text]) -> Text? { (try lines[1].cut_text("Red bar ↓").1).trim() }

fn text_at(row: [Glyph], column: Size, width: Size) -> Text {
  visible_text(row[min(column, row.size)..].first_items(width)).trim()
}

pub fn read_rows(screen: [List<Glyph>]) -> List<Row> {
  headings = visible_text(screen[2]) + " "
  clue_at = screen.find_where(row => text_at(row, 1, 5) == "Clue:")
  screen[3..(clue_at else screen.size - 3)]
    .filter(row => not text_at(row, 1, 3).is_empty())
    .map(row => read_row(row, headings))
}

fn column_of(heading: Str, headings: Str) -> Size {
  (headings.find_bytes(" {heading} ") else panic("no {heading} in {headings}")) + 1
}

fn read_row(row: [Glyph], headings: Str) -> Row {
  (height_at, wind_at) = (column_of("Height", headings), column_of("Wind", headings))

  // The last letter of a cove's heading is over the middle of its cells.
  middles = Point.all.map(cove => column_of(cove.letters, headings) + cove.letters.size - 1)
  cells = middles.map(middle => text_at(row, middle - 1, 3))
  arrows = text_at(row, column_of("Current", headings) + 1, 6)
  Row {
    when: text_at(row, 1, height_at - 1).words().list().join(" "),
    height: text_at(row, height_at, 5),
    bar: row.first_items(wind_at)[height_at + 5..].filter(glyph => glyph.is_visible()),
    has_cursor: text_at(row, 0, 1) == "›",
    is_past: cells.all(cell => not cell.is_empty()),
    wind: text_at(row, wind_at, 6),
    arrows,
    current: arrows.count("→") - arrows.count("←"),
    cells,
    bracketed: Point.all.first_where(cove => {
      text_at(row, middles[Int(cove)] - 2, 1) == "["
        and text_at(row, middles[Int(cove)] + 2, 1) == "]"
    }),
  }
}

// Returns the rows of the open notebook, on an 80 by 24 screen with no colors.
pub fn rows_shown(edit app: App) -> List<Row> {
  read_rows(as_shown(frame_after(edit app, ""), :no_color))
}

pub fn cursor_row(edit app: App) -> Row {
  rows_shown(edit app).first_where(row => row.has_cursor) else panic("there's no cursor")
}

// Opens the notebook if need be, and moves the cursor to this cove on a row such as "Sat 6 04:10".
pub fn go_to(edit app: App, when: Str, cove: Cove = :north) -> Row {
  if app.page is not :notebook { _ = press(edit app, "n") }
  across = (Int(cove) - Int(app.notebook.cursor.cove) + 8) % 8
  _ = press(edit app, "k".repeat(app.notebook.cursor.tide) + "l".repeat(across))
  loop {
    rows = rows_shown(edit app)
    cursor = rows.find_where(row => row.has_cursor) else panic("there's no cursor")
    if rows[cursor..].find_where(row => row.when == when) is some(down) {
      _ = press(edit app, "j".repeat(down))
      return cursor_row(edit app)
    }

    if cursor == rows.size - 1 { panic("no row for {when}") }
    _ = press(edit app, "j".repeat(rows.size - 1 - cursor))
  }
}
