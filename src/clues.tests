import ./game { Game }
import ./players { Move, make }

fn clues_of(game: Game) -> List<(Int, Clue)> {
  game.blots.filter_map((tide, blot) => if blot is :current(clue) {
    (Int(tide), clue)
  } else {
    none
  })
}

test "seed 1 has two blotted currents, and seed 63 has none" {
  [(7, first), (16, second)] = clues_of(Game(1)) else panic("those aren't the blots")
  expect first == Clue { kind: :barrel, off: :south_east }
  expect second.kind is :buoy | :bottle and second.off == :north
  expect Game(63).blots.keys() == [10, 12, 14]
}

test "a clue's thing is noted where and when it's first seen, even if a tide has moved it" (
  seed: Int,
  waits: u8,
  moves: List<Move>,
) {
  var game = Game(seed), seen = Map<Kind, Glimpse>()
  landing = clues_of(game)
  for move in List.filled(waits / 8, Move.wait) + moves + List.filled(8, Move.right) {
    for thing in game.sea.flotsam {
      if thing.place is :ashore(cove, height) and cove == game.cove {
        _ = seen.get_or_insert(thing.kind, Glimpse { spot: Spot { cove, height }, time: game.now })
      }
    }

    expect clues_of(game)
      == landing.map(((tide, clue)) => (tide, Clue { ..clue, first_seen: seen.get(clue.kind) }))
    make(edit game, move)
  }
}
