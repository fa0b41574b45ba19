// Draws a chart of the island, and under it what the player knows of each duck.
import math { tau }
import extra/tui { Frame }
import ./blots
import ./cargo { Duck, full_set }
import ./game { Game }
import ./island { Point, faces }
import ./known
import ./notebook { Notebook }
import ./paint { Rgb, deep, duck_yellow, faded, foam, grass, ink, paper, scarlet, shallows }
import ./tide_table

pub const columns = 27
const chart_rows = 13

// In 16 colors, `shallows` itself is the same as the deep water.
const spray = shallows.toward(foam, 35)

// In 16 colors `faded` is bright black, which some themes paint the same as the black behind it.
const pale = faded.toward(foam, 45)

// Where a cove's letters go, and how a wind from there is drawn.
data Bearing { column: Int, row: Int, arrow: Char }

table bearing(point: Point) -> Bearing {
  :north      => Bearing { column: 12, row: 1, arrow: '↓' }
  :north_east => Bearing { column: 19, row: 2, arrow: '↙' }
  :east       => Bearing { column: 22, row: 6, arrow: '←' }
  :south_east => Bearing { column: 19, row: 10, arrow: '↖' }
  :south      => Bearing { column: 12, row: 11, arrow: '↑' }
  :south_west => Bearing { column: 4, row: 10, arrow: '↗' }
  :west       => Bearing { column: 2, row: 6, arrow: '→' }
  :north_west => Bearing { column: 4, row: 2, arrow: '↘' }
}

pub fn draw(edit frame: Frame, game: Game, book: Notebook) {
  paint.fill(edit frame, ink)
  draw_chart(edit frame, game)
  tally = "In the bag: {game.sea.bagged_count()} of {full_set}"
  frame.put(2, chart_rows, tally, paper.on(ink, bold: true))

  rows = full_set / 2
  for at, duck in game.sea.ducks {
    (note, color) = known_of(duck, book, game)
    number = "{duck.number}".pad_start(2)
    frame.put(1 + 13 * (at / rows), chart_rows + 1 + at % rows, "{number} {note}", color.on(ink))
  }
}

// This must give away nothing of a missing duck's place, or of a blot. So a mark on an unknown cell
// is taken to be on a line.
fn known_of(duck: Duck, book: Notebook, game: Game) -> (Text, Rgb) {
  if duck.place is :bagged { return ("✓ bagged", duck_yellow) }
  if duck.last_seen is none { return ("no word", pale) }
  mark = book.mark(duck.number, game.sea) else return ("sighted", paper)
  if known.has_line(mark, game) == false { return ("afloat?", shallows) }
  if blots.is_swept(mark.tide, game.sea.diary) { return ("swept!", scarlet.toward(foam, 40)) }
  ("{mark.cove.letters} {tide_table.metres(game.sea.diary[mark.tide].height)}?", shallows)
}

// Returns the color of a pixel, which is half a cell tall. The coast dips in at each cove.
fn terrain(x: Int, y: Int) -> Rgb {
  (east, south) = (F64(x - columns / 2), F64(y - chart_rows) + 0.5)
  angle = south.atan2(east)
  radius = (east * east + south * south).sqrt()
  inland = 8.9 - 1.1 * (8.0 * angle).cos() - radius
  hill = radius + 0.9 * (3.0 * angle + tau / 5.0).sin()
  if inland < -1.2 { return deep }
  if inland < 0.0 { return deep.toward(shallows, 45) }
  if radius > 8.2 { return faded }
  if inland < 1.8 { return paper.toward(duck_yellow, 25) }
  grass.toward(ink, if hill < 2.5 { 40 } else if hill < 4.8 { 20 } else { 0 })
}

fn draw_chart(edit frame: Frame, game: Game) {
  tide = game.sea.diary.last() else panic("the ferry lands after the spill")
  gusts = " ".repeat(6) + if tide.wind is some(from) { "{bearing(from).arrow}" } else { "" }
  for row in 0..chart_rows {
    for column in 0..columns {
      (upper, lower) = (terrain(column, 2 * row), terrain(column, 2 * row + 1))
      if upper == deep and lower == deep {
        frame.put(column, row, paint.texture(gusts, row, column), spray.on(deep))
      } else {
        frame.put(column, row, if upper == lower { " " } else { "▀" }, upper.on(lower))
      }
    }
  }

  for cove in Point.all {
    at = bearing(cove)
    if cove == game.cove {
      frame.put(at.column, at.row, "[{cove.letters}]", foam.on(scarlet, bold: true))
    } else {
      style = if faces(cove, tide.wind) { deep.on(foam) } else { foam.on(deep) }
      frame.put(at.column + 1, at.row, cove.letters, style)
    }
  }
}
