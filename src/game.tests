import ./drift { Current, Tide }
import ./players { Move, deduce, deduce_currents, deduce_wind, make, plodder, reader }
import ./sea { rewritten }

// Returns a game in daylight, and the height of a line that can be combed at its cove.
fn at_a_line() -> (Game, Height) {
  var game = Game(1)
  loop {
    move = plodder(game)
    if move is :comb(height) { return (game, height) }
    make(edit game, move)
  }
}

fn played_by(player: fn(Game) -> Move, seed: Int) -> Game {
  var game = Game(seed)
  while not game.is_won() and game.days_spent() < 365 { make(edit game, player(game)) }
  game
}

test "a walk to the next cove takes an hour" {
  var game = Game(1)
  game.walk(:anticlockwise)
  expect game.cove == :north_east and game.now == arrival + 60
}

test "waiting ends at high tide by day, and at dawn by night" {
  var game = Game(1)
  game.wait()
  expect calendar.clock(game.now) == "19:55" and game.sea.diary.size == 20
  for _ in 0..2 { game.walk(:clockwise) }
  game.wait()
  expect calendar.clock(game.now) == "06:00" and game.days_spent() == 2
}

test "combing takes four hours, and a line is only combed once" {
  var (game, height) = at_a_line()
  start = game.now
  _ = game.comb(height)
  expect game.now == start + 240
  expect game.comb(height) fails :already_combed
}

test "bare sand can't be combed, and nor can anything at night" {
  var (game, height) = at_a_line()
  expect game.comb(43) fails :no_line
  for _ in 0..16 { game.walk(:clockwise) }
  expect game.comb(height) fails :too_dark
}

test "a line that the flood has covered can't be combed" {
  var game = Game(1)
  game.pass_time_until(tide_table.time_of(24) - 10)
  height = tide_table.height_of(23)
  game.cove = game.sea.diary[23].wind else panic("this seed has wind then")
  expect game.comb(height) fails :under_water
}

test "the notebook leads to every duck, whatever the player does" (seed: Int, moves: List<Move>) {
  var game = Game(seed)
  for move in moves {
    make(edit game, move)
    expect game.sea.diary.size == game.next_tide()
    for duck in game.sea.ducks {
      deduced = if duck.last_seen is some(sighting) {
        deduce(sighting, game.sea.diary)
      } else {
        none
      }

      match duck.place {
        :ashore(cove, height) => expect deduced == Spot { cove, height }
        :afloat(_, _) => expect deduced is none
        :bagged => {}
      }
    }
  }
}

test "the weather depends only on the seed, and the tide table comes true" (
  seed: Int,
  moves: List<Move>,
) {
  var busy = Game(seed), idle = Game(seed)
  for move in moves { make(edit busy, move) }
  idle.pass_time_until(busy.now)
  expect busy.sea.diary == idle.sea.diary
  for number, tide in busy.sea.diary { expect tide.height == tide_table.height_of(number) }
}

test "a reader of the notebook gets the full set, and never combs in vain" (seed: Int) {
  game = played_by(reader, seed)
  expect game.is_won() and game.combed_in_vain == 0
}

test "reading is more than twice as quick as combing every line" {
  var reading = 0, plodding = 0
  for seed in 0..100 {
    reading += played_by(reader, seed).days_spent()
    plodding += played_by(plodder, seed).days_spent()
  }

  expect 2 * reading < plodding
}

test "a spill has one of each big thing, so that none can be mistaken for a duck's escort" (
  seed: Int,
) {
  things = Game(seed).sea.flotsam
  expect things.size == 6 and Kind.all.all(kind => things.any(thing => thing.kind == kind))
}

test "over a year, ducks are sighted again off every cove" {
  var game = Game(each(0..5)), coves = Set<Cove>()
  while game.sea.ducks.any(duck => duck.last_seen is none) { game.wait() }
  first = game.next_tide()
  while game.days_spent() < 365 {
    game.wait()
    for duck in game.sea.ducks {
      if duck.last_seen is some(sighting) and sighting.tide >= first { coves.add(sighting.cove) }
    }
  }

  expect coves.size == 8
}

test "a duck stays with whatever it was seen beside" (seed: Int) {
  var game = Game(seed)
  for _ in 0..60 {
    game.wait()
    for duck in game.sea.ducks {
      kind = duck.last_seen?.beside else continue
      expect game.sea.flotsam.has(Flotsam { kind, place: duck.place })
    }
  }

  expect game.sea.ducks.count(duck => duck.last_seen?.beside is not none) >= 2
}

test "a tide that falls while a line is being combed can't take its ducks" {
  var game = Game(1)
  for _ in 0..3 { game.walk(:clockwise) }
  var tide = game.next_tide()
  while tide_table.height_of(tide) < 36 { tide += 1 }
  game.pass_time_until(tide_table.time_of(tide) - 3 * hour)
  expect game.comb(36).has(1) and game.sea.duck(1).place is :bagged
  expect game.next_tide() == tide + 1 and game.line_at(36)?.is_combed != true
}

fn walked_round(seed: Int) -> Game {
  var game = Game(seed)
  for _ in 0..7 { game.walk(:clockwise) }
  game
}

// Wipes each blotted entry, and works it out again from the cells and the clues.
fn mended_diary(game: Game) -> List<Tide> {
  var diary = copy game.sea.diary
  for number, blot in game.blots {
    match blot {
      :wind(cells) => diary[number].wind = deduce_wind(Point.all.filter(cove => cells[cove]))
      :current(_) => diary[number].current = 0
    }
  }

  // The earlier clue may have drifted through the later blot.
  for number in reverse 0..diary.size {
    some(:current(clue)) = game.blots.get(number) else continue
    glimpse = clue.first_seen else panic("every cove has been visited")
    [current] =
      deduce_currents(number, clue.off, glimpse.spot, diary) else panic("it's not settled")
    diary[number].current = current
  }

  diary
}

test "a walk round the island settles every blot, and then the set needs no lookup or vain combing" (
  seed: Int,
) {
  var game = walked_round(seed)
  expect mended_diary(game) == game.sea.diary
  while not game.is_won() and game.days_spent() < 365 { make(edit game, reader(game)) }
  expect game.is_won() and game.combed_in_vain == 0 and game.lookups == 0
}

test "walking round first, reading takes under three fifths of the days of combing every line" {
  var reading = 0, plodding = 0
  for seed in 0..100 {
    var game = walked_round(seed)
    expect mended_diary(game) == game.sea.diary
    while not game.is_won() { make(edit game, reader(game)) }
    reading += game.days_spent()
    plodding += played_by(plodder, seed).days_spent()
  }

  // The walk takes half a day's light. These come to 619 and 1,171 days.
  expect 5 * reading < 3 * plodding
}

// Returns the game as it would be if its blots hid this wind and current.
pub fn with_other_secrets(game: Game, wind: Point?, current: Current) -> Game {
  var twin = copy game
  for number, blot in game.blots {
    tide = game.sea.diary[number]
    other = if blot is :wind(_) { Tide { ..tide, wind } } else { Tide { ..tide, current } }
    twin.sea = rewritten(twin.sea, number, other, game.cove)
  }

  twin
}

// Returns a seed's sea before its first tide.
pub fn sea_at_spill(seed: Int) -> Sea { spill(seed) }
