// Things that drift as the ducks do, but are too big to hide in a line. One that was seen beside a
// duck goes wherever that duck goes.
import ./drift { Place, Tide }

pub table Kind | title: Str {
  buoy         | "an orange buoy"
  crate        | "a fish crate"
  lifebelt     | "a lifebelt"
  oar          | "an oar"
  barrel       | "a blue barrel"
  bottle       | "a green bottle"
}

pub data Flotsam { kind: Kind, place: Place }

pub fn Flotsam.after(self, tide: Tide) -> Flotsam { Flotsam { ..self, place: @place.after(tide) } }

pub fn kinds_at(place: Place, things: [Flotsam]) -> List<Kind> {
  things.filter(thing => thing.place == place).map(thing => thing.kind)
}
