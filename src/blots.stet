// What the water has taken from the diary, and what the player has recovered from the beaches.
import ./calendar { Time }
import ./clues { Clue }
import ./drift { Tide }
import ./flotsam { Flotsam }
import ./island { Cove, faces }
import ./sea { Sea, Spot, is_unreached }

// These are the morning tides of Sat 6, Sun 7 and Mon 8.
const blotted_winds: [Size; 3] = [10, 12, 14]

// A blotted wind comes with the coves that have been seen in time, and whether each had its line.
pub type Blot = wind(Map<Cove, Bool>) | current(Clue)

// Returns the blots of a wet diary, by tide. `spilled` is the flotsam before the first tide.
pub fn at_landing(sea: Sea, spilled: [Flotsam]) -> Map<Size, Blot> {
  var blots = Map.of(blotted_winds, tide => (tide, Blot.wind(Map())))
  var qualifying = List<(Size, Clue)>()
  for number in 0..sea.diary.size {
    if not blots.has(number) and clues.find(number, sea, spilled) is some(clue) {
      qualifying.push((number, clue))
    }
  }

  if qualifying.first() is some((number, clue)) { blots[number] = :current(clue) }
  if qualifying.last() is some((number, clue)) { blots[number] = :current(clue) }
  blots
}

// Whether a tide has come since this one that was as high, and so took any line that it left.
pub fn is_swept(number: Size, diary: [Tide]) -> Bool {
  require number < diary.size
  claim result == not is_unreached(number, diary)

  diary[number + 1..].any(later => later.reaches(diary[number].height))
}

// The player is on this cove. They go by what's on the beach, and never by the blotted entry.
pub fn Blot.after_visit(self, number: Size, sea: Sea, cove: Cove, time: Time) -> Blot {
  match self {
    :current(clue) => :current(clue.after_visit(sea.flotsam, cove, time))
    :wind(_) if is_swept(number, sea.diary) => self
    :wind(seen) => {
      var cells = copy seen
      cells[cove] = sea.lines.has(Spot { cove, height: sea.diary[number].height })
      :wind(cells)
    }
  }
}

// Whether this tide left a line on the cove, or none if the player can't tell yet.
pub fn has_line(tide: Tide, blot: Blot?, cove: Cove) -> Bool? {
  if blot is some(:wind(seen)) { seen.get(cove) } else { faces(cove, tide.wind) }
}
