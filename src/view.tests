import random
import ./drift { highest, lowest }
import ./game { Refusal }
import ./island { Point, faces }
import ./notebook { Cell }
import ./players
import ./scenery
import ./screens { as_shown, frame_after, on_the_beach, palettes, press, row_with }

test "arrows and letters walk round the island" {
  var app = on_the_beach()
  expect press(edit app, "").contains("Ferry Sands (E)")
  screen = press(edit app, each("\x1b[C", "l"))
  expect screen.contains("Chapel Bay (SE)") and screen.contains("Wed 10, 09:00")
  expect press(edit app, "h\x1b[D").contains("Gannet Gap (NE)")
}

test "each arrow does what its letter does, on the beach and in the notebook" {
  (arrow, letter) = each(("\x1b[A", "k"), ("\x1b[B", "j"), ("\x1b[C", "l"), ("\x1b[D", "h"))
  var app = on_the_beach()
  before = press(edit app, each("lllk", "n"))
  var twin = copy app
  after = press(edit app, arrow)
  expect after == press(edit twin, letter) and after != before
}

test "every line is drawn beside its height, and no other row has debris" {
  var app = on_the_beach()
  screen = press(edit app, "l".repeat(each(0..8)), each((80, 24), (131, 47)))
  for height in lowest..=highest {
    cells = row_with(screen, tide_table.metres(height)).char_list()[15..45]
    if not tide_table.is_under_water(height, app.game.now) {
      expect cells.any(cell => cell is not ' ' | '.' | '·')
        == (app.game.line_at(height) is not none)
    }
  }
}

test "up and down visit every line, and take no time" {
  var app = on_the_beach()
  _ = press(edit app, "l".repeat(each(0..8)) + "j".repeat(14))
  start = app.game.now
  for height in app.game.line_heights() {
    expect app.standing == height
    _ = press(edit app, "k")
  }

  expect app.game.now == start
}

test "space combs the line underfoot, and says why if it can't" {
  var app = on_the_beach()
  screen = press(edit app, " ")
  expect screen.contains("You bag No. 10") and press(edit app, " ").contains(", combed.")
  expect press(edit app, " ").contains("this line already")
  expect press(edit app, "llkkkk ").contains("no duck") and app.game.combed_in_vain == 1
}

// Walks round the island until the player is beside a line that the flood has covered, by day.
fn beside_a_flooded_line() -> App {
  var app = on_the_beach()
  while app.game.refusal(app.standing) != :under_water {
    app.walk(:clockwise)
    app.step_down()
  }

  app
}

test "a line that the flood has covered is awash, can't be combed, and goes at high water" {
  var app = beside_a_flooded_line()
  (height, start) = (app.standing, app.game.now)
  screen = press(edit app, " ")
  expect screen.contains(", awash.") and screen.contains("Flood. Next high")
  expect screen.contains("Too late: the flood") and app.game.now == start
  expect not press(edit app, "w").contains("awash") and app.game.line_at(height) is none
}

test "only a line that the next tide will take is ever awash" (seed: Int) {
  var game = Game(seed)
  for _ in 0..24 * 15 {
    game.walk(:clockwise)
    for height in game.line_heights() {
      if words.underfoot(game, height).contains("awash") {
        expect tide_table.is_rising(game.now) and tide_table.height_of(game.next_tide()) > height
      }
    }
  }
}

test "space says that it's too dark, or that the cove has no line" {
  (reason, answer) =
    each((Refusal.too_dark, "too dark to comb"), (Refusal.no_line, "no line here to comb"))
  var app = on_the_beach()
  while app.game.refusal(app.standing) != reason { app.walk(:clockwise) }
  screen = press(edit app, " ")
  expect screen.contains(answer) and screen.contains("swept clean") == (reason is :no_line)
}

test "a refusal doesn't follow the player to the next line" {
  var app = on_the_beach()
  expect press(edit app, "   ").contains("this line already")
  screen = press(edit app, "j")
  expect screen.contains("red dulse at 3.3 m.") and not screen.contains("this line already")
}

test "whatever the footer says of a line is true of the one underfoot" {
  seed = each(0..8)
  strokes = ["h", "l", "j", "k", "w", " \r", " \r", "nn"]
  var app = on_the_beach(seed), rng = random.new(seed)
  for _ in 0..150 {
    screen = press(edit app, strokes[rng.below(strokes.size)])
    for reason in Refusal.all {
      if screen.contains(words.refusal(reason)) { expect app.game.refusal(app.standing) == reason }
    }

    // A tide may have taken the line while it was being combed.
    if screen.contains("no duck") and not screen.contains("High tide:") {
      expect app.game.line_at(app.standing)?.is_combed == true
    }
  }
}

test "a cove is only called swept clean if it has no lines" (seed: Int, moves: List<players.Move>) {
  var app = on_the_beach(seed)
  for move in moves {
    match move {
      :left => app.walk(:anticlockwise)
      :right => app.walk(:clockwise)
      :wait => app.wait()
      :comb(_) => app.comb()
    }

    has_lines = app.game.sea.lines.any((spot, _) => spot.cove == app.game.cove)
    expect words.underfoot(app.game, app.standing).contains("swept clean") == not has_lines
  }
}

test "a terminal that's too small says so, and no time passes" {
  var app = on_the_beach()
  expect press(edit app, "w", each((79, 24), (80, 23))).contains("80 by 24")
  expect app.game.now == on_the_beach().game.now
}

test "a dry notebook shows each tide's height, wind, current and windward coves" (seed: Int) {
  var app = on_the_beach(seed, is_dry: true)
  screen = press(edit app, "n" + "k".repeat(20), (80, 30))
  for number, tide in app.game.sea.diary {
    row = screen.lines()[3 + number]
    [_, _, _, height, _, _, wind, current, ..] = row.words().list() else panic("a short row")
    expect height == "{tide.height / 10}.{tide.height % 10}"
    expect wind == (tide.wind?.letters else "calm")
    expect current.count("→") - current.count("←") == tide.current
    for cove in Point.all {
      expect (row.char_list().get(49 + 4 * Int(cove)) == '≈') == faces(cove, tide.wind)
    }
  }

  expect screen.lines()[3 + app.game.sea.diary.size].contains("the next tide")
}

test "the notebook names a red bar that's below the page" {
  var app = on_the_beach()

  // No. 2 was seen at 3.9 m on Fri 5, and the next tide that was as high came 19 tides later.
  screen = press(edit app, "w".repeat(30) + "n\t")
  expect screen.contains("›Fri 5  15:45  3.9 m") and not screen.contains("■")
  expect screen.contains("Red bar ↓ Mon 15 11:40")
}

test "Tab and Shift-Tab put the cursor on each sighting, and reading takes no time" {
  (is_dry, mark) = each((true, "[ 1?]"), (false, "[░1?]"))
  var app = on_the_beach(1, is_dry)
  first = press(edit app, "n")
  expect first.contains("saw No. 1 off") and first.contains("[ 1 ]")
  expect press(edit app, "\t").contains("[ 2 ]")
  expect press(edit app, "\x1b[Z") == first
  expect press(edit app, "j ").contains(mark) and press(edit app, "s").contains("[ 1 ]")
  screen = press(edit app, each("n", "\x1b"))
  expect screen.contains("Wed 10, 08:00") and screen.contains("A line of")
}

test "the sidebar shows where the player is, and gives no duck away" (seed: Int) {
  var app = on_the_beach(seed)
  screen = press(edit app, "l")
  expect screen.contains("[SE]") and screen.contains("In the bag: 0 of 12")
  for duck in app.game.sea.ducks {
    expect screen.contains(
      "{duck.number} {if duck.last_seen is none { "no word" } else { "sighted" }}"
    )
  }
}

test "a pencil mark is listed by the beach, until its duck is bagged or its line is swept" {
  var app = on_the_beach()

  // No. 1 landed in the south-east, but the next tide was just as high, and took it two coves on.
  expect press(edit app, "njljl n").contains("1 swept!")
  expect press(edit app, "njll n").contains("1 SW 3.6 m?")
  (keys, note) = each(("lll  ", "1 ✓ bagged"), ("wwwwwwwwwwwwww", "1 swept!"))
  expect press(edit app, keys).contains(note)
}

test "the pencil refuses a tide before the sighting or still to come, and the old mark stays" {
  var app = on_the_beach()
  expect press(edit app, "njljljll n").contains("1 SW 3.6 m?")
  (keys, reason) = each(("sk", "has been seen since"), ("j".repeat(9), "still to come, so nothing"))
  expect press(edit app, "n{keys} ").contains(reason)
  expect not press(edit app, each("j", "l", "s", "\t", "nn")).contains("pencilled in here")
  expect press(edit app, "n").contains("1 SW 3.6 m?")
}

test "a mark shows even in a cell that other ducks share" {
  var app = on_the_beach()
  _ = press(edit app, "n")
  app.notebook.marks[2] = Cell { tide: 18, cove: :north }
  app.notebook.cursor = Cell { tide: 18, cove: :north }
  expect press(edit app, " ").contains("[ 1?]")
}

test "one duck's mark doesn't hide the line from a player who is tracing another" {
  var app = on_the_beach()
  row = row_with(press(edit app, "njljl \t"), " Sat 6  16:35")
  expect row.char_list()[60..63] == ['≈', '1', '?']
}

test "a mark where no line was left is listed as afloat, until it's rubbed out" {
  var app = on_the_beach()
  expect press(edit app, each("n n", "njl n")).contains(" 1 afloat?")
  expect press(edit app, "n n").contains(" 1 sighted")
}

test "what was seen beside a duck shows in its line" {
  var app = on_the_beach()
  kind = app.game.sea.duck(1).last_seen?.beside else panic("No. 1 has an escort")
  expect press(edit app, "n").contains("beside {kind.title}")
  screen = press(edit app, "nlll")
  expect row_with(screen, "3.6 m").contains(scenery.picture(kind).0)
  expect screen.contains("at 3.6 m with a")
}

test "q asks first" {
  var app = on_the_beach()
  expect press(edit app, each("q", "?q")).contains("Take the ferry home?")
  expect press(edit app, "n").contains("A line of")
}

test "q leaves at once from the full set" {
  var app = App { ..App(1), page: :full_set }, session = ui.Session.new((80, 24))
  session.send_keys("q")
  _ = session.render((edit provider) => with ui.View = edit provider { show(edit app) })
  expect session.has_quit()
}

test "no keys break the screen or cut its words short" (
  seed: u32,
  choices: [u8; 30],
  extra: (u8, u8),
) {
  keys = "hjkl w nwsgad\t?q".char_list()
  var app = on_the_beach(seed)
  for group in choices.chunks(10) {
    typed = group.map(choice => "{keys[choice % keys.size]}").join("")
    expect not press(edit app, typed, (80 + extra.0 / 8, 24 + extra.1 / 16)).contains("…")
  }
}

test "every letter and digit can be read, on every page and in any palette" {
  var app = App { ..on_the_beach(), palette: each(palettes) }
  _ = press(edit app, "njljl \t \tjl n  ")  // This bags a duck, and makes three marks.

  // Two guesses, and a clue.
  _ = press(edit app, "n" + "k".repeat(20) + "j".repeat(7) + "gjjjgkkk")
  app.page = each(:rules, :wet_rules, :beach, :notebook, :find([1, 2]), :full_set, :leaving)
  for row in as_shown(frame_after(edit app, ""), app.palette) {
    lettering = row.filter(glyph => glyph.char is 'a'..='z' | 'A'..='Z' | '0'..='9')
    expect lettering.all(glyph => glyph.is_visible())
  }
}
