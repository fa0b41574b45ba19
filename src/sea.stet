// Everything that the tides move, and the diary of those tides. The claims here hold for any
// weather, since the caller supplies it.
import ./drift { Height, Place, Tide }
import ./cargo { Duck, Number, full_set, is_traceable, stays_traceable }
import ./island { Cove, Point, faces }

// Where a thing is floating when the diary begins.
pub data Start { off: Cove, miles_out: Size } where miles_out >= 1

pub type Sea {
  // Every high tide since the spill, in order.
  pub readonly diary: List<Tide> = [],
  pub readonly ducks: List<Duck>,
}
  // Each numbered duck exists exactly once.
  claim @ducks.size == full_set
  claim every at, duck in @ducks { duck.number == at + 1 }

  // The notebook never lies.
  claim every duck in @ducks { is_traceable(duck, @diary) }

pub fn Sea.new(starts: [Start; full_set]) -> Sea {
  ducks = List.filled_by(full_set, at => Duck {
    number: at + 1,
    place: :afloat(starts[at].off, starts[at].miles_out),
  })

  Sea { ducks }
}

pub fn Sea.duck(self, number: Number) -> Duck { @ducks[number - 1] }

// Someone is watching the water off `lookout`, and reports the ducks that are floating there.
pub fn Sea.high_tide(edit self, tide: Tide, lookout: Cove) {
  claim @diary == old @diary + [tide]
  claim every at, duck in @ducks { duck.place == (old @ducks)[at].place.after(tide) }

  number = @diary.size
  prove every duck in @ducks {
    is_traceable(duck.after(tide, number, lookout), @diary + [tide])
  } by {
    stays_traceable(duck, @diary, tide, number, lookout)
  }

  @ducks = @ducks.map(duck => duck.after(tide, number, lookout))
  @diary.push(tide)
}
