// The beachcomber: where they are, what time it is, and what they can do about it.
import random
import ./blots { Blot, are_true, are_visited, is_unknown }
import ./calendar { Time, arrival, hour }
import ./cargo { Number, full_set }
import ./drift { Height, Place, drifted }
import ./flotsam { Flotsam, Kind }
import ./island { Cove, Point }
import ./sea { Line, Sea, Spot, Start, has_only_drifted, line_now }
import ./tide_table
import ./weather { Weather }

pub const walking_time = hour
pub const combing_time = 4 * hour
pub const lookup_time = 2 * hour

// The ferry lands here, and the harbor log is kept here.
pub const harbor: Cove = :east

// Most ducks come inshore on the falling tides before the ferry lands. If many came later, a good
// player would wait for them while a blind one caught up.
const distances: [Size; full_set] = [5, 7, 8, 9, 10, 11, 12, 13, 14, 16, 19, 21]

// This many ducks set out beside something big, which makes them easier to find.
const escorted_ducks = 2

pub table Direction | steps: Int {
  clockwise         | 1
  anticlockwise     | -1
}

pub type CombRefusal = no_line | already_combed | too_dark | under_water
pub type LookupRefusal = no_blot | away_from_harbor | too_dark

pub type Game {
  pub readonly seed: Int,
  pub readonly is_dry: Bool,
  pub readonly sea: Sea,
  // The diary's rows that can't be read in full, by tide.
  pub readonly blots: Map<Size, Blot> = Map(),
  pub readonly now: Time = 0,
  pub readonly cove: Cove = harbor,
  pub readonly combed_in_vain: Size = 0,
  pub readonly lookups: Size = 0,
  weather: Weather,
  lookouts: random.Rng,
}
  // Each tide comes at its time, and is as high as the tide table says.
  claim @sea.diary.size == tide_table.latest(@now) + 1
  claim every number, tide in @sea.diary { tide.height == tide_table.height_of(number) }

  // Nothing but combing moves a thing or changes a line, apart from the tides that fall meanwhile.
  claim every method except [comb] { has_only_drifted(@sea, old @sea) }
  claim every method except [comb] { @combed_in_vain == old @combed_in_vain }
  claim every method except [look_up] { @lookups == old @lookups }

  // What's been filled in is true, and only a lookup removes a blot. None is ever added.
  claim are_true(@blots, @sea.diary)
  claim every method except [look_up] {
    every tide: Size { @blots.has(tide) == (old @blots).has(tide) }
  }

  // No sighting is on an unknown cell, and a cell that's known never becomes unknown again.
  claim every duck in @sea.ducks {
    if duck.last_seen is some(sighting) { not is_unknown(@blots, sighting.tide, sighting.cove) }
  }
  claim every method {
    every tide: Size {
      every cove: Cove {
        if is_unknown(@blots, tide, cove) { is_unknown(old @blots, tide, cove) }
      }
    }
  }

pub fn Game.new(seed: Int, is_dry: Bool = false) -> Game {
  var sea = spill(seed)
  spilled = sea.flotsam
  var weather = Weather(random.stream(seed, 1)), lookouts = random.stream(seed, 2)

  // The clock starts at the high tide of the spill.
  sea.high_tide(weather.next_tide(0), any_cove(edit lookouts))
  var game = Game { seed, is_dry, sea, weather, lookouts }
  game.pass_time_until(arrival)
  if not is_dry { game.blots = blots.at_landing(game.sea, spilled) }
  proof blots.sightings_are_known(game.blots, game.sea.ducks)
  game.see_cove()
  game
}

fn any_cove(edit rng: random.Rng) -> Cove { Point.all[rng.below(Point.all.size)] }

fn spill(seed: Int) -> Sea {
  var rng = random.stream(seed, 0)
  var starts = [Start { off: :north, miles_out: 1 }; full_set]
  for at, miles_out in distances { starts[at] = Start { off: any_cove(edit rng), miles_out } }
  rng.shuffle(edit starts)

  var things = List<Flotsam>()
  for at, kind in rng.sample(Kind.all, Kind.all.size) {
    off = if at < escorted_ducks { starts[at].off } else { any_cove(edit rng) }
    things.push(Flotsam { kind, place: :afloat(off, starts[at].miles_out) })
  }

  Sea(starts, things)
}

// Random numbers are only drawn for tides, so nothing that the player does changes the weather.
fn Game.pass_time_until(edit self, time: Time) {
  proved require time >= @now
  claim @now == time
  claim are_visited(@blots, old @blots, @sea, @cove, @now)

  for number in @sea.diary.size..=tide_table.latest(time) {
    @sea.high_tide(@weather.next_tide(number), any_cove(edit @lookouts))
  }

  @now = time
  @see_cove()
}

fn Game.see_cove(edit self) {
  claim are_visited(@blots, old @blots, @sea, @cove, @now)

  for tide, edit blot in @blots { blot = blot.after_visit(tide, @sea, @cove, @now) }
}

pub fn Game.walk(edit self, direction: Direction) {
  claim @now == old @now + hour
  claim Int(@cove) == (Int(old @cove) + if direction is :clockwise { 1 } else { 7 }) % 8
  claim are_visited(@blots, old @blots, @sea, @cove, @now)

  @cove = @cove.turned(direction.steps)
  @pass_time_until(@now + walking_time)
}

// By day this waits for the next high tide, and by night for dawn.
pub fn Game.wait(edit self) {
  claim @cove == old @cove and @now > old @now
  claim are_visited(@blots, old @blots, @sea, @cove, @now)
  claim @now
    == if calendar.is_daylight(old @now) {
      tide_table.time_of(old @sea.diary.size)
    } else {
      calendar.next_dawn(old @now)
    }

  // A wait never skips a tide, so no line comes and goes unseen.
  claim @sea.diary.size <= old @sea.diary.size + 1

  if calendar.is_daylight(@now) {
    @pass_time_until(tide_table.time_of(@next_tide()))
  } else {
    @pass_time_until(calendar.next_dawn(@now))
  }
}

pub fn Game.next_tide(self) -> Size { tide_table.latest(@now) + 1 }

pub fn Game.line_at(self, height: Height) -> Line? { @sea.lines.get(Spot { cove: @cove, height }) }

// Returns the heights of this cove's lines, from the lowest.
pub fn Game.line_heights(self) -> List<Height> {
  @sea.lines.keys().filter(spot => spot.cove == @cove).map(spot => spot.height).sorted()
}

pub fn Game.flotsam_at(self, height: Height) -> List<Kind> {
  flotsam.kinds_at(:ashore(@cove, height), @sea.flotsam)
}

pub fn Game.comb_refusal(self, height: Height) -> CombRefusal? {
  line = @line_at(height) else return :no_line
  if line.is_combed { return :already_combed }
  if not calendar.is_daylight(@now) { return :too_dark }
  if tide_table.is_under_water(height, @now) { return :under_water }
  none
}

// Returns the ducks that were found. They're bagged before the time passes, so a tide that's still
// on its way can't take them.
pub fn Game.comb(edit self, height: Height) -> List<Number> {
  spec earlier = old @sea
  spec first = earlier.diary.size
  spec here = Place.ashore(old @cove, height)
  spec underfoot = Spot { cove: old @cove, height }

  // Any uncombed line can be combed by day, until the flood covers it. A refusal changes nothing.
  claim succeeds
    == (earlier.lines.get(underfoot)?.is_combed == false
      and calendar.is_daylight(old @now)
      and not tide_table.is_under_water(height, old @now))
  claim if fails { identical(self, old self) }

  claim if succeeds {
    result == earlier.ducks.filter(duck => duck.place == here).map(duck => duck.number)
  }

  claim if succeeds { @now == old @now + 4 * hour and @cove == old @cove }
  claim if succeeds { are_visited(@blots, old @blots, @sea, @cove, @now) }
  claim if succeeds {
    @combed_in_vain == old @combed_in_vain + if result.is_empty() { 1 } else { 0 }
  }

  // This line's ducks are bagged, and it becomes combed. Only the tides change anything else.
  claim @sea.diary.size >= first and @sea.diary[..first] == earlier.diary
  claim if succeeds {
    every at, duck in earlier.ducks {
      @sea.ducks[at].place
        == if duck.place == here { :bagged } else { drifted(duck.place, @sea.diary, first) }
    }
  }

  claim if succeeds {
    every spot: Spot {
      line = earlier.lines.get(spot)
      left = if spot == underfoot {
        line.map(each => Line { ..each, is_combed: true })
      } else {
        line
      }

      @sea.lines.get(spot) == line_now(left, spot, @sea.diary, first)
    }
  }

  claim @sea.flotsam.size == earlier.flotsam.size
  claim every at, thing in earlier.flotsam {
    @sea.flotsam[at].place == drifted(thing.place, @sea.diary, first)
  }

  if @comb_refusal(height) is some(reason) { fail reason }
  found = @sea.comb(Spot { cove: @cove, height })
  if found.is_empty() { @combed_in_vain += 1 }
  @pass_time_until(@now + combing_time)
  found
}

// Restores this tide's row of the diary from the harbor log.
pub fn Game.look_up(edit self, tide: Size) {
  // Any blot can be looked up on Ferry Sands by day. A refusal changes nothing.
  claim succeeds
    == ((old @blots).has(tide) and old @cove == :east and calendar.is_daylight(old @now))
  claim if fails { identical(self, old self) }
  claim if succeeds {
    @now == old @now + 2 * hour and @cove == old @cove and @lookups == old @lookups + 1
  }

  claim if succeeds { are_visited(@blots, old @blots, @sea, @cove, @now) }

  // This blot goes, and the others stay.
  claim if succeeds {
    every row: Size { @blots.has(row) == ((old @blots).has(row) and row != tide) }
  }

  if not @blots.has(tide) { fail LookupRefusal.no_blot }
  if @cove != harbor { fail LookupRefusal.away_from_harbor }
  if not calendar.is_daylight(@now) { fail LookupRefusal.too_dark }
  _ = @blots.swap_remove(tide)
  @lookups += 1
  @pass_time_until(@now + lookup_time)
}

pub fn Game.is_won(self) -> Bool {
  claim result == every duck in @sea.ducks { duck.place is :bagged }

  @sea.bagged_count() == full_set
}

pub fn Game.days_spent(self) -> Int { calendar.day_number(@now) - calendar.day_number(arrival) + 1 }
