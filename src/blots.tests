import ./almanac { mon, sat, sun, thu, tue }
import ./app { App }
import ./calendar
import ./flotsam { Kind }
import ./game { Game, sea_at_spill }
import ./grid { Cell }
import ./island { Point }
import ./known
import ./notebook
import ./notebook_reader { cursor_row, go_to }
import ./players { Move, deduce_currents, make }
import ./screens { on_the_beach, press }
import ./tide_table

// Returns this cove's cells on the three rows.
fn cells_of(game: Game, cove: Cove) -> List<Bool?> {
  [10, 12, 14].map(tide => known.has_line(Cell { tide, cove }, game))
}

test "three morning winds are blotted, and their lines still stand at the landing" (seed: Int) {
  game = Game(seed)
  tides = game.blots.filter((_, blot) => blot is :wind(_)).keys()
  times = tides.map(tide => tide_table.time_of(tide))
  expect times.map(time => "{calendar.date(time)} {calendar.clock(time)}")
    == ["Sat 6 04:10", "Sun 7 05:00", "Mon 8 05:50"]
  expect tides.all(tide => not is_swept(tide, game.sea.diary))
}

test "a cove's cell is filled in only until a later tide is as high" {
  // The fifth wait ends at a tide of 3.3 m, as Mon 8's was.
  (waits, third) = each((4, some(true)), (5, none))
  var game = Game(1)
  for _ in 0..waits { game.wait() }
  game.walk(:clockwise)
  expect cells_of(game, :south_east) == [true, true, third]
}

test "a tide that falls during a walk takes the next cove's line before it's seen" {
  var game = Game(1)
  for _ in 0..4 { game.wait() }
  for _ in 0..4 { game.walk(:clockwise) }
  expect calendar.clock(game.now) == "10:00"
  expect cells_of(game, :south_west) == [true, true, false]
  expect cells_of(game, :west) == [false, false, none]
}

test "a cell is known just if its cove was visited in time or it has shown a sighting, and it's true" (
  seed: Int,
  moves: List<Move>,
) {
  var game = Game(seed)
  var visits: List<(Cove, Int)> = [(game.cove, game.now)]
  var shown = notebook.leads(game.sea).values()
  for move in moves {
    make(edit game, move)
    visits.push((game.cove, game.now))
    shown += notebook.leads(game.sea).values()
  }

  for at, tide in [10, 12, 14] {
    var sweeper = tide + 1
    while tide_table.height_of(sweeper) < tide_table.height_of(tide) { sweeper += 1 }
    for cove in Point.all {
      was_seen =
        visits.any(((visited, time)) => visited == cove and time < almanac.time_of(sweeper))
      was_shown = shown.any(sighting => sighting.tide == tide and sighting.cove == cove)
      truth = faces(cove, game.sea.diary[tide].wind)
      expect cells_of(game, cove)[at] == if was_seen or was_shown { truth } else { none }
    }
  }
}

test "a dry game has no blots, and the same sea as a wet one" (seed: Int, moves: List<Move>) {
  var wet = Game(seed), dry = Game(seed, is_dry: true)
  for move in moves {
    make(edit wet, move)
    make(edit dry, move)
  }

  expect dry.blots.is_empty() and dry.sea == wet.sea and dry.now == wet.now
}

// Returns the wind and the cells of the three rows, and closes the notebook.
fn App.three_rows(edit self) -> List<Text> {
  rows = [sat, sun, mon].map(when => go_to(edit self, when).summary())
  _ = press(edit self, "n")
  rows
}

test "the three rows start with their sightings and the landing's cove, and each visit fills in more" {
  var app = on_the_beach()
  expect app.three_rows() == [
    "▒▒▒▒ | 7 ░░░ · ░░░ ░░░ ░░░ 10 ░░░",
    "▒▒▒▒ | 3 ░░░ · ░░░ ░░░ ░░░ ░░░ ░░░",
    "▒▒▒▒ | 9 ░░░ ≈≈≈ ░░░ ░░░ ░░░ ░░░ ░░░",
  ]

  expect press(edit app, "lll").contains("Wed 10, 11:00")
  expect app.three_rows() == [
    "▒▒▒▒ | 7 ░░░ · ≈≈≈ ≈≈≈ ≈≈≈ 10 ░░░",
    "▒▒▒▒ | 3 ░░░ · ≈≈≈ ≈≈≈ ≈≈≈ ░░░ ░░░",
    "▒▒▒▒ | 9 ░░░ ≈≈≈ ≈≈≈ ≈≈≈ · ░░░ ░░░",
  ]
}

test "a sighting on a blotted row says that there's no line, under a mark or a guess too" {
  is_dry = each(false, true)
  var app = on_the_beach(1, is_dry)
  expect go_to(edit app, sat, :north).cursor_cell() == "7"
  expect press(edit app, "")
    .contains("No wind blew onto Lantern Cove, so anything off it stayed afloat.")
  expect press(edit app, " n").contains(" 1 afloat?") and go_to(edit app, sat).cursor_cell() == "1?"
  if not is_dry {
    _ = press(edit app, "g")
    expect cursor_row(edit app).summary() == "N? | 1? ~~? · ·? ·? ·? 10 ~~?"
  }
}

test "a sighting's cell stays filled in once its duck is seen again, and no other cell is" {
  var app = on_the_beach()

  // No. 11 came inshore here unshown.
  expect go_to(edit app, mon, :south_west).cursor_cell() == "░░░"
  expect press(edit app, "nwwwww").contains("No. 3 sighted!")
  expect go_to(edit app, sun, :north).summary() == "▒▒▒▒ | · ░░░ · ░░░ ░░░ ░░░ ░░░ ░░░"
  _ = press(edit app, "d")
  expect cursor_row(edit app).when == "Sun 7 17:25"
    and cursor_row(edit app).bracketed == :north_east
}

test "a sighting at the landing fills in its cell, even if the notebook isn't opened" {
  var app = on_the_beach()
  expect press(edit app, "wwwww").contains("No. 3 sighted!")
  expect go_to(edit app, sun).cells[..2] == ["·", "░░░"]
}

test "a line that's swept before its cove is visited leaves its cell unknown" {
  (waits, clock, third) = each((5, "09:10", "░░░"), (4, "06:00", "≈≈≈"))
  var app = on_the_beach()
  expect press(edit app, "w".repeat(waits)).contains("Fri 12, {clock}")
  _ = press(edit app, "l")
  expect [sat, sun, mon].map(when => go_to(edit app, when, :south_east).cursor_cell())
    == ["≈≈≈", "≈≈≈", third]
  expect press(edit app, "").contains("a later tide has taken any line") == (waits == 5)
}

test "a calm stays blotted, even when every cove has been seen" {
  var app = on_the_beach(5)
  _ = press(edit app, "l".repeat(8))
  row = go_to(edit app, each(sat, sun))
  expect row.wind == "▒▒▒▒" and not row.cells.any(cell => cell.contains("░") or cell.contains("≈"))
}

test "No. 1 is in the same line, wet or dry" {
  var app = on_the_beach(is_dry: each(false, true))
  expect press(edit app, "lll").contains("at 3.6 m")
    and press(edit app, " ").contains("You bag No. 1.")
}

test "a dry diary has every wind and current" {
  var app = on_the_beach(is_dry: true)
  expect [sat, sun, mon].map(when => go_to(edit app, when).wind) == ["S", "S", "SE"]
  expect [thu, tue].map(when => go_to(edit app, when).arrows) == ["←", "→"]
  expect not press(edit app, "").contains("Clue")
}

// Returns the kind and the cove of each clue to this tide, or nothing if the tide doesn't qualify.
// This is written from the rules in NOTES.md, and shares no code with clues.stet.
fn model_clues(game: Game, number: Size) -> List<(Kind, Cove)> {
  diary = game.sea.diary
  var before = sea_at_spill(game.seed)
  for tide in diary[..number] { before.high_tide(tide, :north) }
  moves_a_duck = before.ducks.any(duck => {
    is_out_of_reach = duck.place is :ashore(_, height) and height > diary[number].height
    not is_out_of_reach
      and game.sea.duck(duck.number).last_seen is some(sighting)
      and sighting.tide < number
  })

  var found = List<(Kind, Cove)>()
  if number is 10 | 12 | 14 or not moves_a_duck { return found }
  for at, thing in before.flotsam {
    :afloat(off, 0) = thing.place else continue
    :ashore(cove, height) = game.sea.flotsam[at].place else continue
    if deduce_currents(number, off, Spot { cove, height }, diary).size == 1 {
      found.push((thing.kind, off))
    }
  }

  found
}

test "the earliest and the latest qualifying tide have their currents blotted, each with a clue" {
  var counts = Set<Int>()
  for seed in 0..150 {
    game = Game(seed)
    var qualifying = List<Size>()
    for number in 0..19 {
      if not model_clues(game, number).is_empty() { qualifying.push(number) }
    }

    for number in 0..19 {
      clue = if game.blots.get(number) is some(:current(it)) { (it.kind, it.off) } else { none }
      expect (clue is not none) == (number == qualifying.first() or number == qualifying.last())
      if clue is some(named) { expect model_clues(game, number).has(named) }
    }

    counts.add(game.blots.size - 3)
  }

  expect counts == Set.of([0, 1, 2])
}
