// What holds across the pages: their keys, their layout, and leaving the game.
import ./notebook_reader { cursor_row }
import ./screens { as_shown, frame_after, on_the_beach, palettes, press }

// Unlike `press`, this keeps one session, so that it can be resized or asked if it has quit.
fn render(edit session: ui.Session, edit app: App) -> Frame {
  session.render((edit provider) => with ui.View = edit provider { show(edit app) })
}

test "arrows and letters walk round the island" {
  var app = on_the_beach()
  expect press(edit app, "").contains("Ferry Sands (E)")
  screen = press(edit app, each("\x1b[C", "l"))
  expect screen.contains("Chapel Bay (SE)") and screen.contains("Wed 10, 09:00")
  expect press(edit app, "h\x1b[D").contains("Gannet Gap (NE)")
}

test "each arrow does what its letter does, on the beach and in the notebook" {
  (arrow, letter) = each(("\x1b[A", "k"), ("\x1b[B", "j"), ("\x1b[C", "l"), ("\x1b[D", "h"))
  var app = on_the_beach()
  before = press(edit app, each("lllk", "n"))
  var twin = copy app
  after = press(edit app, arrow)
  expect after == press(edit twin, letter) and after != before
}

test "a terminal that's too small says so, and no time passes" {
  var app = on_the_beach()
  expect press(edit app, "w", each((79, 24), (80, 23))).contains("80 by 24")
  expect app.game.now == on_the_beach().game.now
}

test "q asks first" {
  var app = on_the_beach()
  expect press(edit app, each("q", "?q")).contains("Take the ferry home?")
  expect press(edit app, "n").contains("A line of")
}

test "q leaves at once from the full set" {
  var app = App { ..App(1), page: :full_set }, session = ui.Session.new((80, 24))
  session.send_keys("q")
  _ = render(edit session, edit app)
  expect session.has_quit()
}

test "no keys break the screen or cut its words short" (
  seed: u32,
  choices: [u8; 30],
  extra: (u8, u8),
) {
  keys = "hjkl w nwsgad\t?q".char_list()
  var app = on_the_beach(seed)
  for group in choices.chunks(10) {
    typed = group.map(choice => "{keys[choice % keys.size]}").join("")
    expect not press(edit app, typed, (80 + extra.0 / 8, 24 + extra.1 / 16)).contains("…")
  }
}

test "every letter and digit can be read, on every page and in any palette" {
  var app = App { ..on_the_beach(), palette: each(palettes) }
  _ = press(edit app, "njljl \t \tjl n  ")  // This bags a duck, and makes three marks.

  // Two guesses, and a clue.
  _ = press(edit app, "n" + "k".repeat(20) + "j".repeat(7) + "gjjjgkkk")
  app.page = each(:rules, :wet_rules, :beach, :notebook, :find([1, 2]), :full_set, :leaving)
  for row in as_shown(frame_after(edit app, ""), app.palette) {
    lettering = row.filter(glyph => glyph.char is 'a'..='z' | 'A'..='Z' | '0'..='9')
    expect lettering.all(glyph => glyph.is_visible())
  }
}

test "the key bar lists d on every row, and all of it fits" {
  var app = on_the_beach()
  _ = press(edit app, "n" + "k".repeat(20))
  for tide in 0..48 {
    own = if app.game.blots.has(tide) { "g guess  a log 2h" } else { "s sighting" }
    expect press(edit app, "").lines()[23].trim()
      == "←↓↑→ trace  d drift  tab duck  space mark  {own}  ? rules  n close"
    _ = press(edit app, "j")
  }
}

test "q only closes the notebook, and Escape goes back from the rules or from leaving" {
  var app = App(1)
  beach = press(edit app, "\r")
  expect beach.contains("A line of") and beach.contains("Wed 10, 08:00")
  expect press(edit app, "n").contains("Ducks sighted") and press(edit app, "q") == beach
  expect press(edit app, "q").contains("Take the ferry home?") and press(edit app, "\x1b") == beach
  expect press(edit app, "?").contains("LINES ON THE BEACH") and press(edit app, "\x1b") == beach
}

test "keys do nothing while the terminal is too small, and then the notebook is as it was" {
  var app = App(1), session = ui.Session.new((80, 24))
  session.send_keys("n\x1b[Bg")
  before = render(edit session, edit app)
  session.resize((79, 24))
  expect render(edit session, edit app).text().contains("needs a terminal of 80 by 24")
  session.send_keys("\x1b[B\x1b[Bg")
  _ = render(edit session, edit app)
  session.resize((80, 24))
  expect render(edit session, edit app).runs() == before.runs()
  row = cursor_row(edit app)
  expect row.when == "Sat 6 04:10" and row.wind == "N?" and row.bracketed == :north_east
}
