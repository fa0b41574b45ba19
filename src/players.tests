// Two players for tests. Both read the game's state, but never look at where a missing duck is.
import ./calendar
import ./cargo { Sighting }
import ./drift { Current, Height, Tide, highest, lowest }
import ./game { Game }
import ./island { Cove, Point }
import ./sea { Spot }

pub type Move = left | right | wait | comb(Height)

pub fn make(edit game: Game, move: Move) {
  match move {
    :left => game.walk(:anticlockwise)
    :right => game.walk(:clockwise)
    :wait => game.wait()
    :comb(height) => _ = game.comb(height) catch _ {}
  }
}

// Works out where a sighted duck is stranded, or none if it's afloat. This is written from the
// rules in README.md, and shares no code with the sea.
pub fn deduce(sighting: Sighting, diary: [Tide]) -> Spot? {
  var cove = Int(sighting.cove), stranded_at: Height? = none
  for tide in diary[sighting.tide + 1..] {
    if stranded_at is some(height) and tide.height < height { continue }
    cove = (cove + tide.current + 8) % 8
    is_onshore = tide.wind is some(wind) and (cove - Int(wind) + 9) % 8 <= 2
    stranded_at = if is_onshore { tide.height } else { none }
  }

  Spot { cove: Point.all[cove], height: try stranded_at }
}

// Works out a wind from the coves where it left a line. It blew from the middle one.
pub fn deduce_wind(lines: [Cove]) -> Point? {
  lines.first_where(cove => lines.has(cove.turned(-1)) and lines.has(cove.turned(1)))
}

// Returns each current that would have taken a thing from off a cove, at this tide, to this spot.
pub fn deduce_currents(number: Size, off: Cove, spot: Spot, diary: [Tide]) -> List<Current> {
  var trial = copy diary, fitting = List<Current>()
  for current in -1..=2 {
    trial[number].current = current
    if deduce(Sighting { tide: number - 1, cove: off }, trial) == spot { fitting.push(current) }
  }

  fitting
}

// Negative if the shorter way is anticlockwise.
fn steps_to(game: Game, spot: Spot) -> Int { (Int(spot.cove) - Int(game.cove) + 12) % 8 - 4 }

// Goes to the nearest line that the notebook says has a duck in it.
pub fn reader(game: Game) -> Move {
  missing = game.sea.ducks.filter(duck => duck.place is not :bagged)
  spots = missing.filter_map(duck => deduce(try duck.last_seen, game.sea.diary))
  spot = spots.min_by(each => steps_to(game, each).abs()) else return :wait
  steps = steps_to(game, spot)
  if steps < 0 { return :left }
  if steps > 0 { return :right }
  if game.comb_refusal(spot.height) is none { :comb(spot.height) } else { :wait }
}

// Walks round the island by day, and combs every line.
pub fn plodder(game: Game) -> Move {
  if not calendar.is_daylight(game.now) { return :wait }
  for height in lowest..=highest {
    if game.comb_refusal(height) is none { return :comb(height) }
  }

  :right
}
