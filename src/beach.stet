// Draws a cove as it looks from the sea. Each height that a high tide can have gets one row.
import colors { ColorSupport }
import extra/tui { Frame, Style }
import ./calendar { Time, dawn, day, dusk, hour }
import ./drift { Height, highest, lowest }
import ./flotsam { Kind }
import ./game { Game }
import ./island { cove_name }
import ./paint { Rgb, deep, foam, grass, ink, paper, scarlet, rgb, shallows, texture }
import ./scenery
import ./sea { Line }
import ./tide_table { is_under_water, low_water }

const line_rows = highest - lowest + 1
const landmark_rows = 3
const sea_rows = 2
const staff_columns = 5
const flotsam_column = 16
pub const min_rows = landmark_rows + line_rows + sea_rows + 1

const rock = rgb(0x5f5b57)

// `beat` counts up as real time passes, and moves the waves.
pub fn draw(edit frame: Frame, game: Game, standing: Height, beat: Size, palette: ColorSupport) {
  require frame.rows >= min_rows

  top = landmark_rows + (frame.rows - min_rows) / 2
  draw_skyline(edit frame, game, top)
  draw_sand_and_sea(edit frame, game, top, beat)
  for height in lowest..=highest {
    row = top + highest - height
    if game.line_at(height) is some(line) {
      draw_line(edit frame, row, game, height, line, palette)
    }

    if not is_under_water(height, game.now) { draw_rocks(edit frame, row, game, height) }
    draw_staff(edit frame, row, height, height == standing)
  }

  draw_beachcomber(edit frame, top + highest - standing, game, standing, palette)
  draw_signposts(edit frame, game)
}

fn is_twilight(time: Time) -> Bool { not dawn + hour <= time % day < dusk - 2 * hour }

// Returns how a color looks at this time of day.
fn lit(color: Rgb, time: Time) -> Rgb {
  if not calendar.is_daylight(time) { return color.toward(rgb(0x0c1a4c), 48) }
  if is_twilight(time) { color.toward(rgb(0xb4502d), 16) } else { color }
}

// Returns the sky's colors overhead and at the horizon.
fn sky(time: Time) -> (Rgb, Rgb) {
  if not calendar.is_daylight(time) { return (rgb(0x101a3c), rgb(0x3a4a7c)) }
  if is_twilight(time) { (rgb(0x7a6aa8), rgb(0xf7b27a)) } else { (rgb(0x7db8e8), rgb(0xcfe8f5)) }
}

fn draw_skyline(edit frame: Frame, game: Game, rows: Size) {
  (overhead, horizon) = sky(game.now)
  landmark = scenery.landmark(game.cove)
  for row in 0..rows {
    air = overhead.toward(horizon, 100 * (row + 1) / rows)
    (glyphs, color) = if row == rows - 1 {
      ("▁▂▂▃▂▁ψ", lit(grass, game.now))
    } else if calendar.is_daylight(game.now) {
      (" ", air)
    } else {
      ("·.                              ", foam)
    }

    for column in 0..frame.columns {
      frame.put(column, row, texture(glyphs, 8 * row + Int(game.cove), column), color.on(air))
    }

    if landmark.get(row - (rows - landmark_rows)) is some(slice) {
      column = frame.columns * (2 + Int(game.cove) * 3 % 8) / 18
      frame.put(column, row, slice, lit(rgb(0x39434a), game.now).on(air))
    }
  }
}

// Returns the color of the beach at this height, which is darker where the last tide wet it.
fn ground(game: Game, height: Int) -> Rgb {
  sand = scenery.sand(game.cove)
  is_wet = height <= tide_table.height_of(tide_table.latest(game.now))
  if is_under_water(height, game.now) { return lit(shallows, game.now) }
  lit(if is_wet { sand.toward(rock, 25) } else { sand }, game.now)
}

// Returns the height of a row, counted from the top of the beach. The rows below the lowest line
// share out the foreshore, and the last of them are never dry.
fn height_of_row(row: Int, rows: Int) -> Int {
  if row < line_rows { return highest - row }
  foreshore_rows = rows - line_rows - sea_rows
  lowest - 1 - (lowest - low_water) * (row - line_rows + 1) / (foreshore_rows + 1)
}

fn draw_sand_and_sea(edit frame: Frame, game: Game, top: Size, beat: Size) {
  var depth = 0
  for row in top..frame.rows {
    height = height_of_row(row - top, frame.rows - top)
    if is_under_water(height, game.now) {
      draw_waves(edit frame, row, depth, game.now, beat)
      depth += 1
      continue
    }

    sand = ground(game, height)
    for column in 0..frame.columns {
      grain = texture("·.                  ", 8 * height + Int(game.cove), column)
      frame.put(column, row, grain, sand.toward(ink, 18).on(sand))
    }
  }
}

// `depth` is how many rows of water lie between this one and the shore.
fn draw_waves(edit frame: Frame, row: Int, depth: Int, time: Time, beat: Size) {
  water = shallows.toward(deep, 100 * depth / (depth + 2))
  glyphs = if depth == 0 { "▔▔▔~≈" } else { "~~-             " }
  crest = if depth == 0 { foam } else { water.toward(foam, 40) }
  shift = if depth % 2 == 0 { beat } else { -beat }
  for column in 0..frame.columns {
    wave = texture(glyphs, depth, (column + shift).floor_div(2))
    frame.put(column, row, wave, lit(crest, time).on(lit(water, time)))
  }
}

// With only 16 colors, a thing's own color often rounds to that of the sand. So there it's black by
// day and white by night. It isn't bold, since many terminals show bold black as gray.
fn legible(style: Style, time: Time, palette: ColorSupport) -> Style {
  if palette is not :ansi16 { return style }
  color = if calendar.is_daylight(time) { ink } else { foam }
  Style { color: color.color(), background: style.background }
}

fn draw_line(
  edit frame: Frame,
  row: Int,
  game: Game,
  height: Height,
  line: Line,
  palette: ColorSupport,
) {
  wrack = scenery.wrack_of(line.tide)
  under = ground(game, height)
  color = lit(wrack.color, game.now)
  (glyphs, style) = if line.is_combed {
    ("_.. ", color.toward(under, 35).on(under))
  } else {
    (wrack.glyphs, color.on(under.toward(color, 8), bold: true))
  }

  for column in 0..frame.columns {
    debris = texture(glyphs, 8 * line.tide + Int(game.cove), column)
    frame.put(column, row, debris, legible(style, game.now, palette))
  }

  // Each kind has its own place along the line, so none hides another.
  for kind in game.flotsam_at(height) {
    (picture, paintwork) = scenery.picture(kind)
    column = flotsam_column + Int(kind) * ((frame.columns - flotsam_column - 3) / Kind.all.size)
    painted = lit(paintwork, game.now).on(under, bold: true)
    frame.put(column, row, " {picture} ", legible(painted, game.now, palette))
  }
}

// The headlands close in toward the top of the beach.
fn draw_rocks(edit frame: Frame, row: Int, game: Game, height: Height) {
  bulk = "█".repeat((height - lowest + (height + Int(game.cove)) % 3) / 5)
  style = lit(rock, game.now).on(ground(game, height))
  frame.put(staff_columns, row, "{bulk}▛", style)
  frame.put(frame.columns - bulk.char_count() - 1, row, "▜{bulk}", style)
}

fn draw_staff(edit frame: Frame, row: Int, height: Height, is_chosen: Bool) {
  style = if is_chosen { foam.on(scarlet, bold: true) } else { paper.toward(ink, 25).on(ink) }
  frame.put(0, row, tide_table.metres(height), style)
}

fn draw_beachcomber(
  edit frame: Frame,
  row: Int,
  game: Game,
  height: Height,
  palette: ColorSupport,
) {
  column = staff_columns + 6
  behind_head = if height == highest { sky(game.now).1 } else { ground(game, height + 1) }
  head = scarlet.on(behind_head, bold: true)
  body = scarlet.on(ground(game, height), bold: true)
  frame.put(column, row - 1, " O ", legible(head, game.now, palette))
  frame.put(column - 1, row, ` /█\ `, legible(body, game.now, palette))
}

fn draw_signposts(edit frame: Frame, game: Game) {
  left = " ← {cove_name(game.cove.turned(-1))} "
  right = " {cove_name(game.cove.turned(1))} → "
  frame.put(0, frame.rows - 1, left, foam.on(deep))
  frame.put(frame.columns - right.char_count(), frame.rows - 1, right, foam.on(deep))
}
