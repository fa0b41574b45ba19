// Steps between a cove's lines and combs them, by the beach's keys.
import random
import ./game { CombRefusal }
import ./players
import ./screens { on_the_beach, press }
import ./tide_table

test "up and down visit every line, and take no time" {
  var app = on_the_beach()
  _ = press(edit app, "l".repeat(each(0..8)) + "j".repeat(14))
  start = app.game.now
  for height in app.game.line_heights() {
    expect app.standing == height
    _ = press(edit app, "k")
  }

  expect app.game.now == start
}

test "space combs the line underfoot, and says why if it can't" {
  var app = on_the_beach()
  screen = press(edit app, " ")
  expect screen.contains("You bag No. 10") and press(edit app, " ").contains(", combed.")
  expect press(edit app, " ").contains("this line already")
  expect press(edit app, "llkkkk ").contains("no duck") and app.game.combed_in_vain == 1
}

// Walks round the island until the player is beside a line that the flood has covered, by day.
fn beside_a_flooded_line() -> App {
  var app = on_the_beach()
  while app.game.comb_refusal(app.standing) != :under_water {
    app.walk(:clockwise)
    app.step_down()
  }

  app
}

test "a line that the flood has covered is awash, can't be combed, and goes at high water" {
  var app = beside_a_flooded_line()
  (height, start) = (app.standing, app.game.now)
  screen = press(edit app, " ")
  expect screen.contains(", awash.") and screen.contains("Flood. Next high")
  expect screen.contains("Too late: the flood") and app.game.now == start
  expect not press(edit app, "w").contains("awash") and app.game.line_at(height) is none
}

test "only a line that the next tide will take is ever awash" (seed: Int) {
  var game = Game(seed)
  for _ in 0..24 * 15 {
    game.walk(:clockwise)
    for height in game.line_heights() {
      if words.underfoot(game, height).contains("awash") {
        expect tide_table.is_rising(game.now) and tide_table.height_of(game.next_tide()) > height
      }
    }
  }
}

test "space says that it's too dark, or that the cove has no line" {
  (reason, answer) =
    each((CombRefusal.too_dark, "too dark to comb"), (CombRefusal.no_line, "no line here to comb"))
  var app = on_the_beach()
  while app.game.comb_refusal(app.standing) != reason { app.walk(:clockwise) }
  screen = press(edit app, " ")
  expect screen.contains(answer) and screen.contains("swept clean") == (reason is :no_line)
}

test "a refusal doesn't follow the player to the next line" {
  var app = on_the_beach()
  expect press(edit app, "   ").contains("this line already")
  screen = press(edit app, "j")
  expect screen.contains("red dulse at 3.3 m.") and not screen.contains("this line already")
}

test "whatever the footer says of a line is true of the one underfoot" {
  seed = each(0..8)
  strokes = ["h", "l", "j", "k", "w", " \r", " \r", "nn"]
  var app = on_the_beach(seed), rng = random.new(seed)
  for _ in 0..150 {
    screen = press(edit app, strokes[rng.below(strokes.size)])
    for reason in CombRefusal.all {
      if screen.contains(words.comb_refusal(reason)) {
        expect app.game.comb_refusal(app.standing) == reason
      }
    }

    // A tide may have taken the line while it was being combed.
    if screen.contains("no duck") and not screen.contains("High tide:") {
      expect app.game.line_at(app.standing)?.is_combed == true
    }
  }
}

test "a cove is only called swept clean if it has no lines" (seed: Int, moves: List<players.Move>) {
  var app = on_the_beach(seed)
  for move in moves {
    match move {
      :left => app.walk(:anticlockwise)
      :right => app.walk(:clockwise)
      :wait => app.wait()
      :comb(_) => app.comb()
    }

    has_lines = app.game.sea.lines.any((spot, _) => spot.cove == app.game.cove)
    expect words.underfoot(app.game, app.standing).contains("swept clean") == not has_lines
  }
}
