// One numbered duck, and what the islanders have seen of it.
import ./drift { Place, Tide, drifted }
import ./flotsam { Flotsam, Kind }
import ./island { Cove }

pub const full_set = 12
pub type Number = Int where 1 <= it <= full_set

// The duck was afloat off this cove just after this tide.
pub data Sighting { tide: Size, cove: Cove, beside: Kind? = none }

// What the islanders can see just after a tide. One of them is watching the water off `lookout`.
pub data Watch { tide: Size, lookout: Cove, flotsam: List<Flotsam> }

pub data Duck { number: Number, place: Place, last_seen: Sighting? = none }

// A duck is always noticed as it comes inshore, and after that only if it floats past the lookout.
pub fn Duck.after(self, tide: Tide, watch: Watch) -> Duck {
  place = @place.after(tide)
  if place is :afloat(cove, 0) and (@place.is_far_out() or cove == watch.lookout) {
    beside = watch.flotsam.first_where(thing => thing.place == place)?.kind
    Duck { ..self, place, last_seen: Sighting { tide: watch.tide, cove, beside } }
  } else {
    Duck { ..self, place }
  }
}

// Where a reader of the diary would say that a sighted duck is now.
pub spec fn traced(sighting: Sighting, diary: [Tide]) -> Place {
  drifted(:afloat(sighting.cove, 0), diary, sighting.tide + 1)
}

// Whether the diary accounts for the duck. One that nobody has seen must still be far out.
pub spec fn is_traceable(duck: Duck, diary: [Tide]) -> Bool {
  sighting = duck.last_seen else return duck.place is :afloat(_, miles_out) and miles_out > 0
  sighting.tide < diary.size and (duck.place is :bagged or duck.place == traced(sighting, diary))
}

pub spec fn is_with_escort(duck: Duck, flotsam: [Flotsam]) -> Bool {
  kind = duck.last_seen?.beside else return true
  duck.place is :bagged or any thing in flotsam { thing.kind == kind and thing.place == duck.place }
}
