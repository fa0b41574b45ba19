// The notebook's grid, which has a row for each tide and a column for each cove.
import ./cargo { Sighting }
import ./island { Cove }
import ./sea { Sea }
import ./tide_table { height_of }

// The printed tide table runs this many tides ahead, which reaches the next springs.
const tides_ahead = 29

pub data Cell { tide: Size, cove: Cove }

pub fn row_count(sea: Sea) -> Size { sea.diary.size + tides_ahead }

pub fn cell_of(sighting: Sighting) -> Cell { Cell { tide: sighting.tide, cove: sighting.cove } }

// Whether this tide comes after the cursor's, and would reach its line.
pub fn is_threat(tide: Size, cursor: Cell) -> Bool {
  tide > cursor.tide and height_of(tide) >= height_of(cursor.tide)
}

// Returns the first such tide, among those before `end`.
pub fn first_threat(cursor: Cell, end: Size) -> Size? {
  claim if result is some(tide) {
    cursor.tide < tide < end and height_of(tide) >= height_of(cursor.tide)
  }

  claim every tide in cursor.tide + 1..(result else end) {
    height_of(tide) < height_of(cursor.tide)
  }

  for tide in cursor.tide..end {
    if is_threat(tide, cursor) { return tide }
  }

  none
}
