// Draws the pages that interrupt the game.
import extra/tui { Frame, Style }
import ./paint { deep, ink, paper }

const rules = """
  Twelve numbered bath ducks were lost off the island nine days ago.
  They hide in the lines of debris that the tides leave on its beaches.

  At each high tide, in this order:
    1. The water LIFTS every line that's at its height or lower.
    2. The current CARRIES all that's afloat, one cove for each arrow.
    3. The wind STRANDS what's off the three coves that face it,
       in a new line at that tide's height.

  Combing a line takes four hours, so open your notebook first:
    • Start where a duck was sighted. Go down a row, then across as that
      row's current says. Repeat until you land on ≈≈≈. It was stranded.
    • It lies there until a tide as high or higher, shown by a red bar.
      If one has come, carry on from that row, with that row's current.
    • Pencil it in, walk to that cove, and comb the line at that height.

  The tides are about to grow, and the lowest lines will go first.
  """

fn put_centered(edit frame: Frame, row: Int, text: Str, style: Style) {
  frame.put((frame.columns - text.char_count()) / 2, row, text, style)
}

pub fn draw_rules(edit frame: Frame) {
  lines = rules.lines()
  (left, top) = ((frame.columns - 72) / 2, (frame.rows - lines.size - 2) / 2)
  paint.fill(edit frame, paper)
  put_centered(edit frame, top, "≈≈≈  LINES ON THE BEACH  ≈≈≈", deep.on(paper, bold: true))
  for at, line in lines {
    frame.put(left, top + 2 + at, line, ink.on(paper, bold: line.ends_with(":")))
  }
}
