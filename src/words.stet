// What the game tells the player.
import ./blots
import ./calendar
import ./cargo { Number }
import ./drift { Height }
import ./game { CombRefusal, Game, LookupRefusal }
import ./grid { Cell }
import ./island { cove_name }
import ./known
import ./pencil { PencilRefusal }
import ./scenery
import ./sea { Sea }
import ./tide_table { metres }
import ./tracing { DriftRefusal }

pub table comb_refusal(reason: CombRefusal) -> Str {
  :no_line        => "There's no line here to comb."
  :already_combed => "You've been through this line already."
  :too_dark       => "It's too dark to comb. You can walk on, or wait for dawn."
  :under_water    => "Too late: the flood has reached this line."
}

fn listed(numbers: [Number]) -> Text {
  var names = numbers.map(number => "{number}")
  last = names.pop() else panic("there's a duck to name")
  if names.is_empty() { "No. {last}" } else { "Nos. {names.join(", ")} and {last}" }
}

pub fn finds(found: [Number]) -> Text { "Something yellow! You bag {listed(found)}." }

pub fn latest_tide(sea: Sea) -> Text {
  number = sea.diary.size - 1
  tide = sea.diary[number]
  wind = if tide.wind is some(from) { "wind {from.letters}" } else { "calm" }
  sightings = match sea.ducks.filter(duck => duck.last_seen?.tide == number) {
    [] => ""
    [duck] => " No. {duck.number} sighted!"
    ducks => " {ducks.size} ducks sighted!"
  }

  "High tide: {metres(tide.height)}, {wind}.{sightings}"
}

pub fn underfoot(game: Game, height: Height) -> Text {
  line = game.line_at(height) else return "The sand is swept clean. There are no lines here."
  state = if line.is_combed {
    ", combed"
  } else if tide_table.is_under_water(height, game.now) {
    ", awash"
  } else {
    ""
  }

  things = match game.flotsam_at(height) {
    [] => ""
    [kind] => " with {kind.title}"
    [kind, ..] => " with {kind.title} and more"
  }

  "A line of {scenery.wrack_of(line.tide).title} at {metres(height)}{things}{state}."
}

const witnesses = ["The ferryman", "A crabber", "The vicar", "A painter", "A diver"]

// The witness goes unnamed if the report would otherwise be longer than `width`.
pub fn report(following: Number?, sea: Sea, width: Size) -> Text {
  number = following else return "Nobody has seen the missing ducks yet. They're still far out."
  sighting = sea.duck(number).last_seen else panic("only a sighted duck is followed")
  witness = witnesses[(sighting.tide + Int(sighting.cove)) % witnesses.size]
  date = calendar.date(tide_table.time_of(sighting.tide))
  company = if sighting.beside is some(kind) { ", beside {kind.title}" } else { "" }
  rest = " saw No. {number} off {cove_name(sighting.cove)} on {date}{company}."
  if witness.size + rest.size <= width { witness + rest } else { "Someone{rest}" }
}

pub table pencil_refusal(reason: PencilRefusal) -> Str {
  :no_duck         => "There's no duck to pencil in."
  :before_sighting => "This duck has been seen since then, so it can't be pencilled in here."
  :still_to_come   => "This tide is still to come, so nothing can be pencilled in here."
}

pub const nothing_to_guess = "There's no blot on this row, so there's nothing to guess."

pub table lookup_refusal(reason: LookupRefusal) -> Str {
  :no_blot          => "There's no blot on this row, so there's nothing to look up."
  :away_from_harbor => "The harbor log is kept at Ferry Sands (E), so walk there first."
  :too_dark         => "It's too dark to read the harbor log. Wait for dawn."
}

pub table drift_refusal(reason: DriftRefusal) -> Text {
  :still_to_come         => "This tide is still to come, so there's nothing here to trace."
  :no_next_tide          => "The next tide is still to come, so the trail ends here for now."
  :line_unreached        => "No tide has reached this line yet, so the trail ends here for now."
  :unknown_cell          => "The wind is blotted, so you can't be sure if this tide left a line here."
  :blotted_current(tide) => blotted_current(tide)
}

fn blotted_current(tide: Size) -> Text {
  time = tide_table.time_of(tide)
  "The current on {calendar.date(time)} at {calendar.clock(time)} is blotted, so take this step by hand."
}

pub fn about_cell(cell: Cell, game: Game) -> Text {
  tide = game.sea.diary.get(cell.tide)
    else return "This tide is still to come, and nobody knows its weather."
  (cove, height) = (cove_name(cell.cove), metres(tide.height))
  match known.has_line(cell, game) {
    some(true) => "The wind blew onto {cove}, and this tide left a line at {height}."
    some(false) => "No wind blew onto {cove}, so anything off it stayed afloat."
    none if blots.is_swept(cell.tide, game.sea.diary) =>
      "The wind is blotted, and a later tide has taken any line that this one left."
    none => "The wind is blotted. Visit {cove} to see if it has a line at {height}."
  }
}

// Returns the lines to show while the cursor is on this tide, which is none unless its current is
// blotted.
pub fn clue(tide: Size, game: Game) -> List<Text> {
  given = known.clue(tide, game) else return []
  start = "Clue: {given.kind.title} was afloat off {given.off.letters} just before this tide."
  glimpse = given.first_seen else return [start, "You haven't come across it on a beach yet."]
  place = "on {glimpse.spot.cove.letters} at {metres(glimpse.spot.height)}"
  time = "on {calendar.date(glimpse.time)} at {calendar.clock(glimpse.time)}"
  var lines: List<Text> = [start, "You first saw it {place}, {time}."]
  if glimpse.had_moved(game.sea.diary) {
    lines.push("It moved after you landed, so trace it to then. More than one current may fit.")
  }

  lines
}

// A lookup counts as much as a line combed in vain.
table rank(lapses: Size) -> Str {
  0      => "the Oceanographer"
  1..=3  => "the Reader of Tides"
  4..=11 => "a Proper Beachcomber"
  else   => "the Sandhoppers' Friend"
}

pub fn score(game: Game) -> Text {
  days = game.days_spent().with_noun("day", "days")
  lines = game.combed_in_vain.with_noun("line", "lines")
  lookups = if game.is_dry { "" } else { " and {game.lookups.with_noun("lookup", "lookups")}" }
  "Every duck in {days}, with {lines} combed in vain{lookups}."
}

pub fn farewell(game: Game) -> Text {
  "The islanders call you {rank(game.combed_in_vain + game.lookups)}. This was seed {game.seed}."
}

expect listed([3]) == "No. 3"
expect listed([3, 5, 12]) == "Nos. 3, 5 and 12"
