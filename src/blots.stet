// What the water has taken from the diary, and what the player has recovered from the beaches.
import ./calendar { Time }
import ./cargo { Duck }
import ./clues { Clue }
import ./drift { Tide }
import ./flotsam { Flotsam }
import ./island { Cove, faces }
import ./sea { Sea, Spot, is_unreached }

// These are the morning tides of Sat 6, Sun 7 and Mon 8.
const blotted_winds: [Size; 3] = [10, 12, 14]

// A blotted wind comes with the coves that a visit or a sighting has settled, and whether each had
// its line.
pub type Blot = wind(Map<Cove, Bool>) | current(Clue)

// Whether each blot is on a tide that has come, and each cell that's been filled in is right.
pub spec fn are_true(blots: Map<Size, Blot>, diary: [Tide]) -> Bool {
  every number, blot in blots { number < diary.size and is_true(blot, diary[number]) }
}

spec fn is_true(blot: Blot, tide: Tide) -> Bool {
  :wind(cells) = blot else return true
  every cove, was_line in cells { was_line == faces(cove, tide.wind) }
}

// Whether this tide's wind is blotted, and this cove's cell hasn't been filled in.
pub spec fn is_unknown(blots: Map<Size, Blot>, tide: Size, cove: Cove) -> Bool {
  blots.get(tide) is some(:wind(cells)) and not cells.has(cove)
}

// Whether `blot` is `earlier` with just what a player on this cove can add to it.
spec fn is_visited(
  blot: Blot,
  earlier: Blot,
  number: Size,
  sea: Sea,
  cove: Cove,
  time: Time,
) -> Bool {
  match earlier {
    :current(before) =>
      blot is :current(clue) and clues.is_noted(clue, before, sea.flotsam, cove, time)
    :wind(before) => blot is :wind(cells) and every each: Cove {
      cells.get(each)
        == if each == cove and number < sea.diary.size and is_unreached(number, sea.diary) {
          some(faces(cove, sea.diary[number].wind))
        } else {
          before.get(each)
        }
    }
  }
}

// Whether a visit to this cove explains every blot, and all that has been added to it.
pub spec fn are_visited(
  blots: Map<Size, Blot>,
  earlier: Map<Size, Blot>,
  sea: Sea,
  cove: Cove,
  time: Time,
) -> Bool {
  every number, blot in blots {
    earlier.get(number) is some(before) and is_visited(blot, before, number, sea, cove, time)
  }
}

spec fn are_sighted(cells: Map<Cove, Bool>, number: Size, ducks: [Duck]) -> Bool {
  every cove: Cove {
    is_sighted = any duck in ducks {
      duck.last_seen is some(sighting) and sighting.tide == number and sighting.cove == cove
    }

    cells.get(cove) == if is_sighted { some(false) } else { none }
  }
}

// Where the sightings have been filled in, none is on an unknown cell.
pub proof fn sightings_are_known(blots: Map<Size, Blot>, ducks: [Duck]) {
  require every number, blot in blots {
    if blot is :wind(cells) { are_sighted(cells, number, ducks) }
  }

  claim every duck in ducks {
    if duck.last_seen is some(sighting) { not is_unknown(blots, sighting.tide, sighting.cove) }
  }
}

// A duck that was seen afloat shows that its tide left no line on that cove. Sightings after the
// landing are on later rows, so they have nothing to fill in.
fn sighted_cells(number: Size, ducks: [Duck]) -> Map<Cove, Bool> {
  claim are_sighted(result, number, ducks)

  var cells = Map<Cove, Bool>()
  for duck in ducks {
    if duck.last_seen is some(sighting) and sighting.tide == number { cells[sighting.cove] = false }
  }

  cells
}

// Returns the blots of a wet diary, by tide. `spilled` is the flotsam before the first tide.
pub fn at_landing(sea: Sea, spilled: [Flotsam]) -> Map<Size, Blot> {
  require blotted_winds.all(tide => tide < sea.diary.size)
  claim are_true(result, sea.diary)

  // The cells that are filled in are just those with a duck's last sighting.
  claim every number, blot in result {
    if blot is :wind(cells) { are_sighted(cells, number, sea.ducks) }
  }

  var blots = Map.of(blotted_winds, tide => (tide, Blot.wind(sighted_cells(tide, sea.ducks))))
  var qualifying = List<(Size, Clue)>()
  for number in 0..sea.diary.size {
    if not blots.has(number) and clues.find(number, sea, spilled) is some(clue) {
      qualifying.push((number, clue))
    }
  }

  if qualifying.first() is some((number, clue)) { blots[number] = :current(clue) }
  if qualifying.last() is some((number, clue)) { blots[number] = :current(clue) }
  blots
}

// Whether a tide has come since this one that was as high, and so took any line that it left.
pub fn is_swept(number: Size, diary: [Tide]) -> Bool {
  require number < diary.size
  claim result == not is_unreached(number, diary)

  diary[number + 1..].any(later => later.reaches(diary[number].height))
}

// The player is on this cove. They go by what's on the beach, and never by the blotted entry.
pub fn Blot.after_visit(self, number: Size, sea: Sea, cove: Cove, time: Time) -> Blot {
  require number < sea.diary.size
  claim is_visited(result, self, number, sea, cove, time)

  match self {
    :current(clue) => :current(clue.after_visit(sea.flotsam, cove, time))
    :wind(_) if is_swept(number, sea.diary) => self
    :wind(before) => {
      var cells = copy before
      cells[cove] = sea.lines.has(Spot { cove, height: sea.diary[number].height })
      :wind(cells)
    }
  }
}
