// Everything that the tides move, and the diary of those tides. The claims here hold for any
// weather, since the caller supplies it.
import ./drift { Height, Place, Tide, drifted }
import ./cargo { Duck, Number, Watch, full_set, is_traceable, is_with_escort }
import ./flotsam { Flotsam }
import ./island { Cove, Point, faces }

// Where a thing is floating when the diary begins.
pub data Start { off: Cove, miles_out: Size } where miles_out >= 1

// A line of debris. A tide that reaches a line sweeps it away, so a cove has at most one at each
// height.
pub data Line { tide: Size, is_combed: Bool = false }
pub data Spot { cove: Cove, height: Height }

pub type Sea {
  // Every high tide since the spill, in order.
  pub readonly diary: List<Tide> = [],
  pub readonly ducks: List<Duck>,
  pub readonly flotsam: List<Flotsam>,
  pub readonly lines: Map<Spot, Line> = Map(),
}
  // Each numbered duck exists exactly once.
  claim @ducks.size == full_set
  claim every at, duck in @ducks { duck.number == at + 1 }

  // The notebook never lies.
  claim every duck in @ducks { is_traceable(duck, @diary) }

  // No duck is reported afloat where that tide stranded everything.
  claim every duck in @ducks {
    if duck.last_seen is some(sighting) { not faces(sighting.cove, @diary[sighting.tide].wind) }
  }

  // Every stranded duck lies in a line that hasn't been combed.
  claim every duck in @ducks { can_be_found(duck.place, @lines) }

  // Each line was left by the tide that it names, and lasts just until a later one is as high.
  claim every spot, line in @lines {
    line.tide < @diary.size and @diary[line.tide].height == spot.height
  }
  claim every number, tide in @diary {
    every cove: Cove {
      (@lines.get(Spot { cove, height: tide.height })?.tide == number)
        == (faces(cove, tide.wind) and is_unreached(number, @diary))
    }
  }

  // A duck stays with whatever it was last seen beside, until it's bagged.
  claim every duck in @ducks { is_with_escort(duck, @flotsam) }

  // What's in the bag stays there.
  claim every method {
    every at, duck in old @ducks { duck.place is not :bagged or @ducks[at].place is :bagged }
  }

spec fn can_be_found(place: Place, lines: Map<Spot, Line>) -> Bool {
  :ashore(cove, height) = place else return true
  lines.get(Spot { cove, height }) is some(line) and not line.is_combed
}

pub spec fn is_unreached(number: Int, diary: [Tide]) -> Bool {
  0 <= number
    and every later in number + 1..diary.size { diary[later].height < diary[number].height }
}

pub fn Sea.new(starts: [Start; full_set], take flotsam: List<Flotsam> = []) -> Sea {
  ducks = List.filled_by(full_set, at => Duck {
    number: at + 1,
    place: :afloat(starts[at].off, starts[at].miles_out),
  })

  Sea { ducks, flotsam }
}

pub fn Sea.duck(self, number: Number) -> Duck { @ducks[number - 1] }

// Someone is watching the water off `lookout`, and reports the ducks that are floating there.
pub fn Sea.high_tide(edit self, tide: Tide, lookout: Cove) {
  claim @diary == old @diary + [tide]
  claim is_redrawn(@lines, old @lines, tide, old @diary.size)
  claim every at, duck in @ducks { duck.place == (old @ducks)[at].place.after(tide) }
  claim @flotsam.size == old @flotsam.size
  claim every at, thing in @flotsam { thing.place == (old @flotsam)[at].place.after(tide) }
  claim every at, thing in @flotsam { thing.kind == (old @flotsam)[at].kind }

  // A duck is reported just when it comes inshore or floats past the lookout.
  claim every at, duck in @ducks {
    earlier = (old @ducks)[at]
    was_far_out = earlier.place is :afloat(_, miles_out) and miles_out > 0
    if duck.place is :afloat(cove, 0) and (was_far_out or cove == lookout) {
      duck.last_seen is some(sighting)
        and sighting.tide == old @diary.size
        and sighting.cove == cove
    } else {
      duck.last_seen == earlier.last_seen
    }
  }

  @flotsam = @flotsam.map(thing => thing.after(tide))
  watch = Watch { tide: @diary.size, lookout, flotsam: @flotsam }

  @ducks = @ducks.map(duck => duck.after(tide, watch))
  redraw_lines(edit @lines, tide, @diary.size)
  @diary.push(tide)
}

spec fn is_redrawn(
  lines: Map<Spot, Line>,
  earlier: Map<Spot, Line>,
  tide: Tide,
  number: Size,
) -> Bool {
  every spot: Spot {
    if spot.height > tide.height {
      lines.get(spot) == earlier.get(spot)
    } else if spot.height == tide.height and faces(spot.cove, tide.wind) {
      lines.get(spot) == Line { tide: number }
    } else {
      not lines.has(spot)
    }
  }
}

// What lies at this spot now, if `line` lay there just before tide number `first`.
pub spec fn line_now(line: Line?, spot: Spot, diary: [Tide], first: Size) -> Line? {
  if diary.size <= first { return line }
  tide = diary[diary.size - 1]
  if spot.height > tide.height { return line_now(line, spot, diary[..diary.size - 1], first) }
  if spot.height < tide.height or not faces(spot.cove, tide.wind) { return none }
  Line { tide: try Size.of(diary.size - 1) }
}

// Whether the tides that the diary has gained since `earlier` explain all that has changed.
pub spec fn has_only_drifted(sea: Sea, earlier: Sea) -> Bool {
  first = earlier.diary.size
  sea.diary.size >= first
    and sea.diary[..first] == earlier.diary
    and sea.ducks.size == earlier.ducks.size
    and every at, duck in earlier.ducks {
      sea.ducks[at].place == drifted(duck.place, sea.diary, first)
    }
    and sea.flotsam.size == earlier.flotsam.size
    and every at, thing in earlier.flotsam {
      sea.flotsam[at].place == drifted(thing.place, sea.diary, first)
    }
    and every spot: Spot {
      sea.lines.get(spot) == line_now(earlier.lines.get(spot), spot, sea.diary, first)
    }
}

fn redraw_lines(edit lines: Map<Spot, Line>, tide: Tide, number: Size) {
  claim is_redrawn(lines, old lines, tide, number)

  lines.retain((spot, _) => not tide.reaches(spot.height))
  for cove in Point.all {
    if faces(cove, tide.wind) {
      lines[Spot { cove, height: tide.height }] = Line { tide: number }
    }
  }
}

// Moves the ducks in this line to the bag, and returns their numbers.
pub fn Sea.comb(edit self, spot: Spot) -> List<Number> {
  require @lines.has(spot)

  spec here = Place.ashore(spot.cove, spot.height)
  claim every at, duck in old @ducks {
    @ducks[at] == if duck.place == here { Duck { ..duck, place: :bagged } } else { duck }
  }

  claim result == (old @ducks).filter(duck => duck.place == here).map(duck => duck.number)
  claim @diary == old @diary and @flotsam == old @flotsam

  // This line becomes combed, and the others stay as they were.
  claim @lines.get(spot) == Line { ..(old @lines)[spot], is_combed: true }
  claim every other: Spot {
    other == spot or @lines.get(other) == (old @lines).get(other)
  }

  place = Place.ashore(spot.cove, spot.height)
  found = @ducks.filter(duck => duck.place == place).map(duck => duck.number)
  @ducks =
    @ducks.map(duck => if duck.place == place { Duck { ..duck, place: :bagged } } else { duck })
  @lines[spot].is_combed = true
  found
}

pub fn Sea.bagged_count(self) -> Size { @ducks.count(duck => duck.place is :bagged) }
