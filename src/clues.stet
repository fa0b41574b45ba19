// Finds the tides whose current can be worked out from where a big thing has ended up.
import ./calendar { Time }
import ./cargo { Duck }
import ./drift { Current, Place, Tide, drifted }
import ./flotsam { Flotsam, Kind }
import ./island { Cove }
import ./sea { Sea, Spot }

pub const currents: [Current; 4] = [-1, 0, 1, 2]

// The player saw the thing lying here, at this time.
pub data Glimpse { spot: Spot, time: Time }

// The thing was afloat off this cove just after the previous tide.
pub data Clue { kind: Kind, off: Cove, first_seen: Glimpse? = none }

// Where a thing is now, if it was at `place` just before tide number `first`.
fn replay(place: Place, diary: [Tide], first: Size) -> Place {
  require first <= diary.size
  claim result == drifted(place, diary, first)

  var now = place
  for number in first..diary.size {
    invariant now == drifted(place, diary[..number], first)

    now = now.after(diary[number])
  }

  now
}

// Where a thing that this tide found afloat off a cove would be now, given this current.
fn outcome(off: Cove, number: Size, current: Current, diary: [Tide]) -> Place {
  replay(Place.afloat(off, 0).after(Tide { ..diary[number], current }), diary, number + 1)
}

// `spilled` is the thing as it was before the first tide.
fn clue_from(spilled: Flotsam, number: Size, diary: [Tide]) -> Clue? {
  :afloat(off, 0) = replay(spilled.place, diary[..number], 0) else return none
  place = replay(spilled.place, diary, 0)
  ways_there = currents.count(current => outcome(off, number, current, diary) == place)
  if place is :ashore(_, _) and ways_there == 1 { Clue { kind: spilled.kind, off } } else { none }
}

// Whether the duck was afloat or lifted at this tide, after its last sighting.
fn was_adrift(duck: Duck, number: Size, diary: [Tide]) -> Bool {
  seen = duck.last_seen else return false
  if seen.tide >= number { return false }
  place = replay(:afloat(seen.cove, 0), diary[..number], seen.tide + 1)
  if place is :ashore(_, height) { diary[number].reaches(height) } else { true }
}

// Returns a clue to this tide's current, if there is one and a duck's trail depends on it.
pub fn find(number: Size, sea: Sea, spilled: [Flotsam]) -> Clue? {
  if not sea.ducks.any(duck => was_adrift(duck, number, sea.diary)) { return none }
  spilled.filter_map(thing => clue_from(thing, number, sea.diary)).first()
}

// The player is on this cove, and notes the thing if it's lying there and they haven't yet.
pub fn Clue.after_visit(self, things: [Flotsam], cove: Cove, time: Time) -> Clue {
  if @first_seen is not none { return self }
  place = things.first_where(thing => thing.kind == @kind)?.place
  some(:ashore(on, height)) = place else return self
  if on != cove { return self }
  Clue { ..self, first_seen: Glimpse { spot: Spot { cove, height }, time } }
}
