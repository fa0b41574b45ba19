import ./almanac { thu, tue }
import ./app { App }
import ./game { Game }
import ./notebook_reader { go_to }
import ./players { Move, deduce_currents, make }
import ./screens { on_the_beach, press }

const fri_5 = 9
const wed_10 = 18
const moved = "It moved after you landed, so trace it to then. More than one current may fit."

fn clues_of(game: Game) -> List<(Int, Clue)> {
  game.blots.filter_map((tide, blot) => if blot is :current(clue) {
    (Int(tide), clue)
  } else {
    none
  })
}

test "seed 1 has two blotted currents, and seed 63 has none" {
  [(7, first), (16, second)] = clues_of(Game(1)) else panic("those aren't the blots")
  expect first == Clue { kind: :barrel, off: :south_east }
  expect second.kind is :buoy | :bottle and second.off == :north
  expect Game(63).blots.keys() == [10, 12, 14]
}

test "a clue's thing is noted where and when it's first seen, even if a tide has moved it" (
  seed: Int,
  waits: u8,
  moves: List<Move>,
) {
  var game = Game(seed), glimpses = Map<Kind, Glimpse>()
  landing = clues_of(game)
  for move in List.filled(waits / 8, Move.wait) + moves + List.filled(8, Move.right) {
    for thing in game.sea.flotsam {
      if thing.place is :ashore(cove, height) and cove == game.cove {
        _ = glimpses.get_or_insert(thing.kind, Glimpse {
          spot: Spot { cove, height },
          time: game.now,
        })
      }
    }

    expect clues_of(game)
      == landing.map(((tide, clue)) => (tide, Clue { ..clue, first_seen: glimpses.get(clue.kind) }))
    make(edit game, move)
  }
}

// Opens the notebook at this tide, reads the lines of its clue from the screen, and closes it.
fn App.read_clue(edit self, tide: Size) -> List<Text> {
  when = almanac.when(tide)
  expect go_to(edit self, when).when == when
  lines = press(edit self, "").lines().map(line => Text(line.trim()))
  _ = press(edit self, "n")
  top = lines.find_where(line => line.starts_with("Clue:")) else panic("there's no clue")
  lines[top..lines.size - 3]
}

fn after_keys(seed: Int, keys: Str) -> App {
  var app = on_the_beach(seed)
  _ = press(edit app, keys)
  app
}

// Returns the currents that take a clue's thing to where it was first seen, by this time.
fn currents_that_fit(game: Game, tide: Size, time: Time) -> List<Current> {
  some(:current(clue)) = game.blots.get(tide) else panic("there's no clue")
  glimpse = clue.first_seen else panic("it hasn't been seen")
  deduce_currents(tide, clue.off, glimpse.spot, game.sea.diary[..almanac.latest(time) + 1])
}

test "a clue says if its thing had moved since the landing, and then it's traced to that time" {
  var app = after_keys(46, "wwwwwllllllll")
  expect app.read_clue(wed_10)[1..]
    == ["You first saw it on E at 3.1 m, on Thu 11 at 08:20.", moved]
  expect currents_that_fit(app.game, wed_10, almanac.time_of(20)) == [2]
  expect app.read_clue(fri_5)[1..] == ["You first saw it on NW at 3.6 m, on Fri 12 at 14:10."]
}

test "a move after the thing was first seen doesn't change its clue" {
  var app = after_keys(46, "llllllllwwwww")
  expect app.read_clue(wed_10)[1..] == ["You first saw it on SE at 3.1 m, on Wed 10 at 09:00."]
  expect not app.game.sea.flotsam.has(Flotsam { kind: :barrel, place: :ashore(:south_east, 31) })
}

test "a late clue may fit more than one current, and still says that it moved weeks later" {
  var app = after_keys(18, "wwwwwllllllll" + "w".repeat(each(0, 40)))
  expect app.read_clue(wed_10)[1..]
    == ["You first saw it on SE at 3.3 m, on Fri 12 at 10:10.", moved]
  expect currents_that_fit(app.game, wed_10, almanac.time_of(22)) == [1, 2]
}

// For each thing on this cove that hasn't been seen before, notes when its line was left.
fn note_lines(edit left_at: Map<Kind, Time>, game: Game) {
  for height in game.line_heights() {
    line = game.line_at(height) else panic("it was listed")
    for kind in game.flotsam_at(height) {
      _ = left_at.get_or_insert(kind, almanac.time_of(line.tide))
    }
  }
}

// Plays, walks round, and then traces each clue as its words say: to the landing, or to the time
// when its thing was first seen.
fn expect_clues_to_fit(seed: Int, moves: [Move]) {
  var app = on_the_beach(seed)
  landing = app.game.now
  var left_at = Map<Kind, Time>()
  note_lines(edit left_at, app.game)
  for move in moves + List.filled(8, Move.right) {
    make(edit app.game, move)
    note_lines(edit left_at, app.game)
  }

  for (tide, clue) in clues_of(app.game) {
    says_moved = app.read_clue(tide).has(moved)
    if clue.first_seen is some(glimpse) {
      fitting = currents_that_fit(app.game, tide, if says_moved { glimpse.time } else { landing })
      expect fitting.has(app.game.sea.diary[tide].current) and (says_moved or fitting.size == 1)
    }

    expect says_moved == (left_at.get(clue.kind) is some(time) and time > landing)
  }
}

test "a clue that's traced as it says always fits the true current" (
  seed: Int,
  waits: u8,
  moves: List<Move>,
) {
  expect_clues_to_fit(seed, List.filled(waits % 32, Move.wait) + moves)
}

test "a clue fits the true current for a player who first waits for a few tides" {
  expect_clues_to_fit(each(0..40), List.filled(each(1, 2, 5, 12), Move.wait))
}

test "a blotted current has a clue, which shows while the cursor is on its row" {
  var app = on_the_beach()
  expect go_to(edit app, thu).arrows == "▒▒"
  screen = press(edit app, "")
  expect screen.contains("Clue: a blue barrel was afloat off SE just before this tide.")
  expect screen.contains("haven't come across it") and screen.contains("onto Lantern Cove")
  expect not press(edit app, each("j", "k")).contains("Clue")
  expect go_to(edit app, tue).arrows == "▒▒"
  expect press(edit app, "").contains("Clue: an orange buoy was afloat off N just")
}

test "the barrel's first sighting is kept, and it leads to No. 4" {
  var app = on_the_beach()
  _ = press(edit app, each("ll", "lllh"))
  _ = go_to(edit app, thu)
  expect press(edit app, "").contains("You first saw it on S at 3.9 m, on Wed 10 at 10:00.")
  expect press(edit app, "nll" + "j".repeat(14)).contains("(W)")
  while app.standing < 41 { _ = press(edit app, "k") }
  expect press(edit app, "").contains("at 4.1 m")
    and press(edit app, " ").contains("You bag No. 4.")
}
