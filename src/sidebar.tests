import ./almanac { sun }
import ./app { App }
import ./grid { Cell }
import ./notebook { Scatter, latest_tides, scatter_marks }
import ./notebook_reader { cursor_row, go_to }
import ./players { Move }
import ./screens { as_shown, frame_after, on_the_beach, palettes, press, visible_text }

// What the list should say of a mark. This reads only the diary, so it can't tell if a mark is
// right. A cell that's still unknown counts as a line.
fn note_for(mark: Cell, game: Game) -> Text {
  sea = game.sea
  tide = sea.diary[mark.tide]
  is_unknown = game.blots.get(mark.tide) is some(:wind(cells)) and not cells.has(mark.cove)
  if not is_unknown and not faces(mark.cove, tide.wind) { return "afloat?" }
  if sea.diary[mark.tide + 1..].any(later => later.height >= tide.height) { return "swept!" }
  "{mark.cove.letters} {tide_table.metres(tide.height)}?"
}

test "the list says what the diary says of each mark, and no more" (
  seed: Int,
  moves: List<Move>,
  marks: Scatter,
  guess: Point?,
) {
  var app = on_the_beach(seed, is_dry: each(false, true))
  for move in moves { players.make(edit app.game, move) }
  sea = app.game.sea
  scatter_marks(edit app.notebook, marks, latest_tides(sea, 16))
  for tide, blot in app.game.blots {
    if blot is :wind(_) { app.notebook.guesses[tide] = :wind(guess) }
  }

  screen = press(edit app, "")
  for duck in sea.ducks {
    mark = app.notebook.marks[duck.number]
    note = match duck.last_seen {
      none => "no word"
      some(_) if duck.place is :bagged => "✓ bagged"
      some(sighting) if sighting.tide > mark.tide => "sighted"
      some(_) => note_for(mark, app.game)
    }

    expect screen.contains(" {duck.number} {note}")
  }
}

test "a duck that nobody has seen isn't listed in bright black, which Solarized paints as black" {
  var app = App { ..on_the_beach(), palette: :ansi16 }
  rows = as_shown(frame_after(edit app, ""), app.palette)
  row = rows.first_where(each => visible_text(each).contains("12 no word")) else panic("no No. 12")
  expect row[67..77].all(glyph => glyph.style.color != :numbered(8))
}

test "the chart's arrows show the last tide's wind, in any palette" {
  var app = on_the_beach()
  app.palette = each(palettes)
  for _ in 0..30 {
    rows = as_shown(frame_after(edit app, "w"), app.palette)[1..1 + chart_rows]
    chart = rows.map(row => visible_text(row[min(80 - columns, row.size)..])).join("")
    for at, arrow in ["↓", "↙", "←", "↖", "↑", "↗", "→", "↘"] {
      expect chart.contains(arrow) == (app.game.sea.diary.last()?.wind == Point.all[at])
    }
  }
}

test "the chart lights up just the coves that faced the last tide's wind" (seed: Int) {
  game = Game(seed)
  var frame = Frame.new((columns, chart_rows))
  draw_chart(edit frame, game)
  lit = frame.runs().flat_map(row => row.filter(run => run.style.background == foam.color()))
  for cove in Point.all {
    is_windward = faces(cove, game.sea.diary.last()?.wind)
    expect lit.any(run => run.text == cove.letters) == (is_windward and cove != game.cove)
  }
}

test "the chart puts each cove on its own side of the island" {
  var frame = Frame.new((columns, chart_rows))
  draw_chart(edit frame, Game(1))
  for row, line in frame.text().lines() {
    for column, char in line.char_list() {
      match char {
        'N' => expect row < chart_rows / 3
        'S' => expect row > 2 * chart_rows / 3
        'W' => expect column < columns / 3
        'E' => expect column > 2 * columns / 3
        else => {}
      }
    }
  }
}

test "the sidebar shows where the player is, and gives no duck away" (seed: Int) {
  var app = on_the_beach(seed)
  screen = press(edit app, "l")
  expect screen.contains("[SE]") and screen.contains("In the bag: 0 of 12")
  for duck in app.game.sea.ducks {
    expect screen.contains(
      "{duck.number} {if duck.last_seen is none { "no word" } else { "sighted" }}"
    )
  }
}

test "a pencil mark is listed by the beach, until its duck is bagged or its line is swept" {
  var app = on_the_beach()

  // No. 1 landed in the south-east, but the next tide was just as high, and took it two coves on.
  expect press(edit app, "njljl n").contains("1 swept!")
  expect press(edit app, "njll n").contains("1 SW 3.6 m?")
  (keys, note) = each(("lll  ", "1 ✓ bagged"), ("wwwwwwwwwwwwww", "1 swept!"))
  expect press(edit app, keys).contains(note)
}

test "a mark where no line was left is listed as afloat, until it's rubbed out" {
  var app = on_the_beach()
  expect press(edit app, each("n n", "njl n")).contains(" 1 afloat?")
  expect press(edit app, "n n").contains(" 1 sighted")
}

test "a mark on an unknown cell is listed as a line, until the cove is visited" {
  (cove, walk, afterward) = each((Point.west, "llll", "afloat?"), (:south_west, "lll", "SW 3.6 m?"))
  var app = on_the_beach()
  _ = go_to(edit app, sun, cove)
  expect not press(edit app, " ").contains("blew") and cursor_row(edit app).cursor_cell() == "░1?"
  expect press(edit app, "n").contains(" 1 {cove.letters} 3.6 m?")
  expect press(edit app, walk).contains(" 1 {afterward}")
}
