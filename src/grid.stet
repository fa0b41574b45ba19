// The notebook's grid, which has a row for each tide and a column for each cove.
import ./blots
import ./cargo { Sighting }
import ./game { Game }
import ./island { Cove, faces }
import ./sea { Sea }
import ./tide_table { height_of }

// The printed tide table runs this many tides ahead, which reaches the next springs.
const tides_ahead = 29

pub data Cell { tide: Size, cove: Cove }

pub fn row_count(sea: Sea) -> Size { sea.diary.size + tides_ahead }

// Whether the tide in this cell left a line, or none if the player can't tell. Pages ask this, and
// not the diary's wind, so that they give no blot away.
pub fn Cell.has_line(self, game: Game) -> Bool? {
  // The answer is true, and a blotted wind gives one just for the cells that are filled in.
  claim if result is some(answer) { answer == faces(@cove, game.sea.diary[@tide].wind) }
  claim (result is none)
    == (@tide >= game.sea.diary.size
      or (game.blots.get(@tide) is some(:wind(seen)) and not seen.has(@cove)))

  blots.has_line(try game.sea.diary.get(@tide), game.blots.get(@tide), @cove)
}

pub fn cell_of(seen: Sighting) -> Cell { Cell { tide: seen.tide, cove: seen.cove } }

// Whether this tide comes after the cursor's, and would reach its line.
pub fn is_threat(tide: Size, cursor: Cell) -> Bool {
  tide > cursor.tide and height_of(tide) >= height_of(cursor.tide)
}

// Returns the first such tide, among those before `end`.
pub fn first_threat(cursor: Cell, end: Size) -> Size? {
  claim if result is some(tide) {
    cursor.tide < tide < end and height_of(tide) >= height_of(cursor.tide)
  }

  claim every tide in cursor.tide + 1..(result else end) {
    height_of(tide) < height_of(cursor.tide)
  }

  for tide in cursor.tide..end {
    if is_threat(tide, cursor) { return tide }
  }

  none
}
