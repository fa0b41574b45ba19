// A Session runs the view with no terminal.
import ./drift { highest, lowest }

fn press(edit app: App, keys: Str, size: (Int, Int) = (80, 24)) -> Text {
  var session = ui.Session.new(size)
  session.send_keys(keys)
  session.render((edit provider) => with ui.View = edit provider { show(edit app) }).text()
}

fn on_the_beach() -> App { App(1) }

fn row_with(screen: Str, start: Str) -> Text {
  screen.lines().first_where(line => line.starts_with(start)) else panic("no {start} in {screen}")
}

test "arrows and letters walk round the island" {
  var app = on_the_beach()
  expect press(edit app, "").contains("Ferry Sands (E)")
  screen = press(edit app, each("\x1b[C", "l"))
  expect screen.contains("Chapel Bay (SE)") and screen.contains("Wed 10, 09:00")
  expect press(edit app, "h\x1b[D").contains("Gannet Gap (NE)")
}

test "every line is drawn beside its height, and no other row has debris" {
  var app = on_the_beach()
  screen = press(edit app, "l".repeat(each(0..8)), each((80, 24), (131, 47)))
  for height in lowest..=highest {
    sand = row_with(screen, tide_table.metres(height)).char_list()[15..45].count(c => c == ' ')
    if not tide_table.is_under_water(height, app.game.now) {
      expect (sand < 10) == (app.game.line_at(height) is not none)
    }
  }
}

test "up and down visit every line, and take no time" {
  var app = on_the_beach()
  _ = press(edit app, "l".repeat(each(0..8)) + "j".repeat(14))
  start = app.game.now
  for height in app.game.line_heights() {
    expect app.standing == height
    _ = press(edit app, "k")
  }

  expect app.game.now == start
}

test "space combs the line underfoot, and says why if it can't" {
  var app = on_the_beach()
  screen = press(edit app, " ")
  expect screen.contains("You bag No. 10") and screen.contains("which you've combed")
  expect press(edit app, " ").contains("this line already")
  expect press(edit app, "llkkkk ").contains("no duck") and app.game.combed_in_vain == 1
}

test "a terminal that's too small says so, and no time passes" {
  var app = on_the_beach()
  expect press(edit app, "w", each((79, 24), (80, 23))).contains("80 by 24")
  expect app.game.now == on_the_beach().game.now
}
