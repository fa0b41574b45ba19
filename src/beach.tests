import ./screens { as_shown, frame_after, on_the_beach, palettes, press, row_with, visible_text }

const bare_sand = "·. "
const open_water = "▔~≈- "
const raked_debris = "_. "

fn is_made_of(text: Str, glyphs: Str) -> Bool { text.chars.all(char => glyphs.contains("{char}")) }

// Returns what's at this height between the beachcomber and the far headland, in 80 columns.
fn stretch_at(rows: [Text], height: Height) -> Text {
  row = rows.first_where(each => each.starts_with(tide_table.metres(height))) else panic("no staff")
  row.pad_end(49).char_list()[15..49].map(char => "{char}").join("")
}

test "from neaps to springs, each height shows its line and its flotsam, and nothing else" {
  var app = on_the_beach(each(1, 2))
  app.palette = each(palettes)
  for step in 0..70 {
    // Three hours a step brings each cove round at every time of day.
    frame = frame_after(edit app, if step % 7 == 6 { " \rlll" } else { "lll" })
    rows = as_shown(frame, app.palette).map(row => visible_text(row))
    game = app.game
    for height in lowest..=highest {
      var stretch = stretch_at(rows, height)
      for thing in game.sea.flotsam {
        picture = " {scenery.picture(thing.kind).0} "
        expect stretch.contains(picture) == (thing.place == :ashore(game.cove, height))
        stretch = stretch.replace(picture, "")
      }

      expect is_made_of(stretch, match game.line_at(height) {
        some(line) if line.is_combed => raked_debris
        some(line) => scenery.wrack_of(line.tide).glyphs
        none => if is_under_water(height, game.now) { open_water } else { bare_sand }
      })
    }

    expect rows.any(row => row.starts_with(tide_table.metres(app.standing)) and row.contains(`/█\`))
  }
}

test "every kind of debris can be seen on every sand, wet, dry or awash, at every hour" {
  (palette, is_combed) = (each(palettes), each(false, true))
  var game = Game(1), scenes = Set<(Int, Rgb)>()
  for step in 0..1000 {
    // Without the pause, each cove would come round at the same three hours.
    if step % 25 == 0 { game.wait() }
    game.walk(:clockwise)
    for height in [lowest, highest] {
      if scenes.has((Int(game.cove), ground(game, height))) { continue }
      scenes.add((Int(game.cove), ground(game, height)))

      var frame = Frame.new((flotsam_column, scenery.Wrack.all.size))
      for tide in 0..frame.rows {
        draw_line(edit frame, tide, game, height, Line { tide, is_combed }, palette)
      }

      for row in as_shown(frame, palette) {
        expect row.all(glyph => glyph.char == ' ' or glyph.is_visible())
        expect not is_made_of(visible_text(row), bare_sand)
        expect is_made_of(visible_text(row), raked_debris) == is_combed
      }
    }
  }

  // That's eight coves, three kinds of ground, and day, twilight and night.
  expect scenes.size == 8 * 3 * 3
}

test "every line is drawn beside its height, and no other row has debris" {
  var app = on_the_beach()
  screen = press(edit app, "l".repeat(each(0..8)), each((80, 24), (131, 47)))
  for height in lowest..=highest {
    cells = row_with(screen, tide_table.metres(height)).char_list()[15..45]
    if not tide_table.is_under_water(height, app.game.now) {
      expect cells.any(cell => cell is not ' ' | '.' | '·')
        == (app.game.line_at(height) is not none)
    }
  }
}

test "what was seen beside a duck shows in its line" {
  var app = on_the_beach()
  kind = app.game.sea.duck(1).last_seen?.beside else panic("No. 1 has an escort")
  expect press(edit app, "n").contains("beside {kind.title}")
  screen = press(edit app, "nlll")
  expect row_with(screen, "3.6 m").contains(scenery.picture(kind).0)
  expect screen.contains("at 3.6 m with a")
}

test "a line with two big things shows both, and the footer names the first" {
  var app = on_the_beach()
  screen = press(edit app, "h")
  expect screen.contains("A line of driftwood at 3.2 m with an orange buoy and more.")
  line = row_with(screen, "3.2 m")
  expect line.contains("◀█▶") and line.contains("■■╸")
}
