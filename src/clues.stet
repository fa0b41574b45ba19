// Finds the tides whose current can be worked out from where a big thing has ended up, and notes
// what the player has seen of that thing.
import ./calendar { Time, arrival }
import ./cargo { Duck }
import ./drift { Current, Place, Tide, drifted }
import ./flotsam { Flotsam, Kind }
import ./island { Cove }
import ./sea { Sea, Spot }
import ./tide_table

pub const currents: [Current; 4] = [-1, 0, 1, 2]

// The player saw the thing lying here, at this time.
pub data Glimpse { spot: Spot, time: Time }

// The thing was afloat off this cove just after the previous tide.
pub data Clue { kind: Kind, off: Cove, first_seen: Glimpse? = none }

// Where a thing is now, if it was at `place` just before tide number `first`.
fn replay(place: Place, diary: [Tide], first: Size) -> Place {
  require first <= diary.size
  claim result == drifted(place, diary, first)

  var now = place
  for number in first..diary.size { now = now.after(diary[number]) }

  now
}

// Where a thing that this tide found afloat off a cove would be now, given this current.
fn outcome(off: Cove, number: Size, current: Current, diary: [Tide]) -> Place {
  replay(Place.afloat(off, 0).after(Tide { ..diary[number], current }), diary, number + 1)
}

// A drift can be split at any tide.
proof fn drifts_on(place: Place, diary: [Tide], number: Size) {
  require number < diary.size
  claim drifted(place, diary, 0)
    == drifted(drifted(place, diary[..number], 0).after(diary[number]), diary, number + 1)

  if diary.size > number + 1 { drifts_on(place, diary[..diary.size - 1], number) }
}

// `spilled` is the thing as it was before the first tide.
fn clue_from(spilled: Flotsam, number: Size, diary: [Tide]) -> Clue? {
  require number < diary.size

  // A clue is true, and its thing is ashore where the true current alone would have left it.
  claim if result is some(clue) {
    now = drifted(spilled.place, diary, 0)
    clue.kind == spilled.kind
      and drifted(spilled.place, diary[..number], 0) == :afloat(clue.off, 0)
      and now is :ashore(_, _)
      and every current: Current {
        tide = Tide { ..diary[number], current }
        (drifted(Place.afloat(clue.off, 0).after(tide), diary, number + 1) == now)
          == (current == diary[number].current)
      }
  }

  :afloat(off, 0) = replay(spilled.place, diary[..number], 0) else return none
  place = outcome(off, number, diary[number].current, diary)
  proof drifts_on(spilled.place, diary, number)
  ways_there = currents.count(current => outcome(off, number, current, diary) == place)
  if place is :ashore(_, _) and ways_there == 1 { Clue { kind: spilled.kind, off } } else { none }
}

// Whether the duck was afloat or lifted at this tide, after its last sighting.
fn was_adrift(duck: Duck, number: Size, diary: [Tide]) -> Bool {
  sighting = duck.last_seen else return false
  if sighting.tide >= number { return false }
  place = replay(:afloat(sighting.cove, 0), diary[..number], sighting.tide + 1)
  if place is :ashore(_, height) { diary[number].reaches(height) } else { true }
}

// Returns a clue to this tide's current, if there is one and a duck's trail depends on it.
pub fn find(number: Size, sea: Sea, spilled: [Flotsam]) -> Clue? {
  if not sea.ducks.any(duck => was_adrift(duck, number, sea.diary)) { return none }
  spilled.filter_map(thing => clue_from(thing, number, sea.diary)).first()
}

// Whether `clue` is `earlier`, apart from a first and true sight of its thing on this cove.
pub spec fn is_noted(clue: Clue, earlier: Clue, things: [Flotsam], cove: Cove, time: Time) -> Bool {
  clue == earlier
    or (earlier.first_seen is none
      and clue.kind == earlier.kind
      and clue.off == earlier.off
      and clue.first_seen is some(glimpse)
      and glimpse.time == time
      and glimpse.spot.cove == cove
      and any thing in things {
        thing.kind == clue.kind and thing.place == :ashore(cove, glimpse.spot.height)
      })
}

// The player is on this cove, and notes the thing if it's lying there and they haven't yet.
pub fn Clue.after_visit(self, things: [Flotsam], cove: Cove, time: Time) -> Clue {
  claim is_noted(result, self, things, cove, time)

  if @first_seen is not none { return self }
  place = things.first_where(thing => thing.kind == @kind)?.place
  some(:ashore(on, height)) = place else return self
  if on != cove { return self }
  Clue { ..self, first_seen: Glimpse { spot: Spot { cove, height }, time } }
}

// Whether the line in which this thing was seen had been left after the landing. A line goes at the
// next tide that's as high, so any such tide since the landing means that it had.
pub fn Glimpse.had_moved(self, diary: [Tide]) -> Bool {
  require arrival <= @time, tide_table.latest(@time) < diary.size

  spec until_seen = diary[..tide_table.latest(@time) + 1]
  spec there = Place.ashore(@spot.cove, @spot.height)

  // If it hadn't, then whatever was seen there lay just there at the landing too.
  claim every at_landing: Place {
    if not result and drifted(at_landing, until_seen, tide_table.latest(arrival) + 1) == there {
      at_landing == there
    }
  }

  tides_between = diary[tide_table.latest(arrival) + 1..tide_table.latest(@time) + 1]
  tides_between.any(tide => tide.reaches(@spot.height))
}
