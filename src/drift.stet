// What one high tide does to one floating or stranded thing.
import ./island { Cove, Point, faces }

// Heights are in tenths of a metre. These are the poorest neap tide and the biggest spring tide.
pub const lowest = 30
pub const highest = 43
pub type Height = Int where lowest <= it <= highest

// How many coves clockwise the water moves in one tide.
pub type Current = Int where -1 <= it <= 2

// One high tide, as the diary records it. There's no wind in a calm.
pub data Tide { height: Height, wind: Point?, current: Current }

pub type Place = afloat(off: Cove, miles_out: Size) | ashore(on: Cove, height: Height) | bagged

pub fn Place.is_far_out(self) -> Bool { self is :afloat(_, miles_out) and miles_out > 0 }

pub fn Tide.reaches(self, height: Height) -> Bool { @height >= height }

// The water lifts what it reaches, the current carries it, and then the wind may strand it.
pub fn Place.after(self, tide: Tide) -> Place {
  // What the water doesn't reach stays put, and nothing is left below the new line.
  claim if self is :ashore(_, height) and height > tide.height { result == self }
  claim if result is :ashore(_, height) { height >= tide.height }

  // Whatever lands does so at this tide's height, on a beach that faces the wind.
  claim if result != self and result is :ashore(cove, height) {
    height == tide.height and faces(cove, tide.wind)
  }

  // Whatever is loose inshore goes just as far as the current, and lands if the wind lets it.
  claim every from: Cove {
    if is_loose(self, from, tide) {
      to = from.turned(tide.current)
      result == if faces(to, tide.wind) { :ashore(to, tide.height) } else { :afloat(to, 0) }
    }
  }

  // Whatever is far out goes with the current too, and comes a mile closer. Only an onshore wind
  // holds it off, and only at the last mile.
  claim if self is :afloat(from, miles_out) and miles_out > 0 {
    to = from.turned(tide.current)
    result == :afloat(to, miles_out - 1)
      or (miles_out == 1 and faces(to, tide.wind) and result == :afloat(to, 1))
  }

  // Nothing is left floating just off a beach that faces the wind.
  claim if result is :afloat(cove, 0) { not faces(cove, tide.wind) }

  // The sea neither fills the bag nor robs it.
  claim (result is :bagged) == (self is :bagged)

  match self {
    :afloat(cove, 0) => carried(cove, tide)
    :afloat(cove, miles_out) => circled(cove, miles_out, tide)
    :ashore(cove, height) if tide.reaches(height) => carried(cove, tide)
    :ashore(_, _) | :bagged => self
  }
}

spec fn is_loose(place: Place, cove: Cove, tide: Tide) -> Bool {
  match place {
    :afloat(off, miles_out) => off == cove and miles_out == 0
    :ashore(on, height) => on == cove and height <= tide.height
    :bagged => false
  }
}

// Where a thing is now, if it was at `place` just before tide number `first`.
pub spec fn drifted(place: Place, diary: [Tide], first: Int) -> Place {
  // However long it lies there, a stranded thing stays put until a tide reaches it.
  claim if place is :ashore(_, height)
      and every at in max(first, 0)..diary.size { diary[at].height < height } {
    result == place
  }

  // Nothing comes to lie above the highest of those tides.
  claim if result is :ashore(_, height)
      and every at in max(first, 0)..diary.size { diary[at].height < height } {
    result == place
  }

  claim (result is :bagged) == (place is :bagged)

  if diary.size <= max(first, 0) { return place }
  drifted(place, diary[..diary.size - 1], first).after(diary[diary.size - 1])
}

// The last mile is only crossed in the island's lee. Otherwise a duck could be sighted afloat just
// where the notebook says that everything was stranded.
fn circled(from: Cove, miles_out: Size, tide: Tide) -> Place {
  cove = from.turned(tide.current)
  :afloat(cove, if miles_out == 1 and faces(cove, tide.wind) { 1 } else { miles_out - 1 })
}

fn carried(from: Cove, tide: Tide) -> Place {
  cove = from.turned(tide.current)
  if faces(cove, tide.wind) { :ashore(cove, tide.height) } else { :afloat(cove, 0) }
}
