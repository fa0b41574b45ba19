// Draws the pages that interrupt the game: the rules, a find, and the full set.
import colors { ColorSupport }
import extra/tui { Frame, Style }
import ./cargo { Number, full_set }
import ./paint { Rgb, deep, duck_yellow, foam, ink, inks_for, paper, rgb, shallows }

const rules = """
  Twelve numbered bath ducks were lost at sea nine days before you came.
  They hide in lines of debris that tides leave on the island's beaches.

  At each high tide, in this order:
    1. The water LIFTS every line that's at its height or lower.
    2. The current CARRIES all that's afloat, one cove for each arrow.
    3. The wind STRANDS what's off the three coves that face it,
       in a new line at that tide's height.

  Combing a line takes four hours, so open your notebook first:
    • Start where a duck was sighted. Go down a row, then across as that
      row's current says. Repeat until you land on ≈≈≈. It was stranded.
    • It lies there until a tide as high or higher, shown by a red bar.
      If one has come, carry on from that row, with that row's current.
    • Or press d, and the cursor takes one such step for you.
    • Pencil it in, walk to that cove, and comb the line at that height.

  The tides are about to grow, and the lowest lines will go first.
  """

const wet_rules = """
  The water has blotted your diary. Recover each ▒▒ from the beaches.

  Three winds are blotted, so their cells are unknown, shown by ░░░:
    • Be on a cove, by day or night, and its cell is filled in for good.
      But once a later tide has been as high, there's nothing to see.
    • A wind leaves lines on three coves in a row, and a calm on none.

  Up to two currents are blotted. Put the cursor on one for its clue:
    • A big thing was afloat just before that tide. Find it on a beach,
      then trace it like a duck with each of ←, ·, → and →→. Only one
      leads to where it lay when you landed. Do the later blot first.

  With the cursor on a blotted row:
    • Press g to step through guesses. They show with ?, and are never
      judged. A guessed wind puts ~~? for a line, and ·? for none.
    • Press a to look it up in the harbor log, on Ferry Sands by day.
      That takes two hours, and counts like a line combed in vain.

  The d key won't step by a blot or a guess, so take those steps by hand.
  The list by the beach takes a mark on an unknown cell to be on a line.
  Walk round the island on landing, and you can work out every blot.
  """

fn put_centered(edit frame: Frame, row: Int, text: Str, style: Style) {
  frame.put((frame.columns - text.char_count()) / 2, row, text, style)
}

pub fn draw_rules(edit frame: Frame, is_dry: Bool, palette: ColorSupport) {
  turn_over = if is_dry {
    ""
  } else {
    "\n\nBut your diary got wet. Press → to read what to do about that."
  }

  draw_text(edit frame, "LINES ON THE BEACH", rules + turn_over, palette)
}

pub fn draw_wet_rules(edit frame: Frame, palette: ColorSupport) {
  draw_text(edit frame, "THE WET DIARY", wet_rules, palette)
}

fn draw_text(edit frame: Frame, title: Str, text: Str, palette: ColorSupport) {
  inks = inks_for(palette)
  lines = text.lines()
  (left, top) = ((frame.columns - 72) / 2, (frame.rows - lines.size - 2) / 2)
  paint.fill(edit frame, inks.page)
  put_centered(edit frame, top, "≈≈≈  {title}  ≈≈≈", inks.blue.on(inks.page, bold: true))
  for at, line in lines {
    frame.put(left, top + 2 + at, line, ink.on(inks.page, bold: line.ends_with(":")))
  }
}

// Each letter is a pixel, and a cell holds two, one above the other.
const big_duck = """
  ..............yyyyy.......
  ............yyyyyyyyy.....
  ...........yyyyyyyyyyy....
  ...........yyyyyywkyyy....
  ...........yyyyyykkyyoooo.
  ...........yyyyyyyyyoooooo
  y...........yyyyyyyyyoooo.
  yy...........yyyyyyy......
  yyyy......yyyyyyyyyyy.....
  yyyyyyyyyyyyyyyyyyyyyyy...
  yyyyyyyyyyyyyyyyyyyyyyyy..
  .yyyysyyyyyyyyyysyyyyyyy..
  .yyyyyssyyyyyyssyyyyyyyy..
  ..yyyyyyssssssyyyyyyyyy...
  ...ssyyyyyyyyyyyyyyyss....
  .....sssssssssssssss......
  """

const small_duck = """
  .....yyy..
  .....ykyoo
  y....yyy..
  yyyyyyyyy.
  yyyyyyyyy.
  .yyyyyyy..
  """

fn pixel(letter: u8) -> Rgb {
  match letter {
    'y' => duck_yellow
    's' => rgb(0xe0a410)
    'o' => rgb(0xf26a10)
    'k' => ink
    'w' => foam
    else => deep
  }
}

fn draw_sprite(edit frame: Frame, left: Int, top: Int, sprite: Str) {
  lines = sprite.lines()
  for row in 0..lines.size / 2 {
    for column, letter in lines[2 * row].bytes {
      (upper, lower) = (pixel(letter), pixel(lines[2 * row + 1][column]))

      // The water is always the background, so that the shape shows without colors too.
      if upper != deep {
        frame.put(left + column, top + row, if upper == lower { "█" } else { "▀" }, upper.on(lower))
      } else if lower != deep {
        frame.put(left + column, top + row, "▄", lower.on(deep))
      }
    }
  }
}

fn draw_water(edit frame: Frame, beat: Size) {
  for row in 0..frame.rows {
    for column in 0..frame.columns {
      frame.put(
        column,
        row,
        paint.texture("~                   ", row, (column + beat) / 2),
        shallows.on(deep),
      )
    }
  }
}

pub fn draw_find(edit frame: Frame, found: [Number], beat: Size) {
  width = 26
  shown = found.first_items(frame.columns / width)
  draw_water(edit frame, beat)
  for at, number in shown {
    left = (frame.columns - width * shown.size) / 2 + width * at
    top = frame.rows / 2 - 5 + (beat + at) % 2
    draw_sprite(edit frame, left, top, big_duck)
    frame.put(left + 8, top + 5, "No. {number}", ink.on(duck_yellow, bold: true))
  }
}

pub fn draw_full_set(edit frame: Frame, beat: Size) {
  (width, per_row) = (12, full_set / 2)
  draw_water(edit frame, beat)
  put_centered(
    edit frame,
    frame.rows / 2 - 7,
    "   A  F U L L  S E T   ",
    deep.on(paper, bold: true),
  )
  for at in 0..full_set {
    left = (frame.columns - width * per_row) / 2 + width * (at % per_row)
    top = frame.rows / 2 - 4 + 6 * (at / per_row) + (beat + at) % 2
    draw_sprite(edit frame, left, top, small_duck)
    frame.put(left + 3, top + 2, "{at + 1}".pad_start(2), ink.on(duck_yellow, bold: true))
  }
}
