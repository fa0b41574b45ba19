import ./almanac
import ./calendar
import ./game { Game }
import ./island { Point }
import ./notebook
import ./players { Move, make }
import ./tide_table

// Returns this cove's cells on the three rows.
fn cells_of(game: Game, cove: Cove) -> List<Bool?> {
  [10, 12, 14].map(tide => has_line(game.sea.diary[tide], game.blots.get(tide), cove))
}

test "three morning winds are blotted, and their lines still stand at the landing" (seed: Int) {
  game = Game(seed)
  tides = game.blots.filter((_, blot) => blot is :wind(_)).keys()
  times = tides.map(tide => tide_table.time_of(tide))
  expect times.map(time => "{calendar.date(time)} {calendar.clock(time)}")
    == ["Sat 6 04:10", "Sun 7 05:00", "Mon 8 05:50"]
  expect tides.all(tide => not is_swept(tide, game.sea.diary))
}

test "a cove's cell is filled in only until a later tide is as high" {
  // The fifth wait ends at a tide of 3.3 m, as Mon 8's was.
  (waits, third) = each((4, some(true)), (5, none))
  var game = Game(1)
  for _ in 0..waits { game.wait() }
  game.walk(:clockwise)
  expect cells_of(game, :south_east) == [true, true, third]
}

test "a tide that falls during a walk takes the next cove's line before it's seen" {
  var game = Game(1)
  for _ in 0..4 { game.wait() }
  for _ in 0..4 { game.walk(:clockwise) }
  expect calendar.clock(game.now) == "10:00"
  expect cells_of(game, :south_west) == [true, true, false]
  expect cells_of(game, :west) == [false, false, none]
}

test "a cell is known just if its cove was visited in time or it has shown a sighting, and it's true" (
  seed: Int,
  moves: List<Move>,
) {
  var game = Game(seed)
  var visits: List<(Cove, Int)> = [(game.cove, game.now)]
  var shown = notebook.leads(game.sea).values()
  for move in moves {
    make(edit game, move)
    visits.push((game.cove, game.now))
    shown += notebook.leads(game.sea).values()
  }

  for at, tide in [10, 12, 14] {
    var sweeper = tide + 1
    while tide_table.height_of(sweeper) < tide_table.height_of(tide) { sweeper += 1 }
    for cove in Point.all {
      was_seen =
        visits.any(((visited, time)) => visited == cove and time < almanac.time_of(sweeper))
      was_shown = shown.any(seen => seen.tide == tide and seen.cove == cove)
      truth = faces(cove, game.sea.diary[tide].wind)
      expect cells_of(game, cove)[at] == if was_seen or was_shown { truth } else { none }
    }
  }
}

test "a dry game has no blots, and the same sea as a wet one" (seed: Int, moves: List<Move>) {
  var wet = Game(seed), dry = Game(seed, is_dry: true)
  for move in moves {
    make(edit wet, move)
    make(edit dry, move)
  }

  expect dry.blots.is_empty() and dry.sea == wet.sea and dry.now == wet.now
}
