// What the screen shows, and what each key does.
import extra/term_ui as ui
import extra/tui { Frame, Key, Run }
import ./app { App }
import ./beach
import ./calendar
import ./cards
import ./cargo { Number, full_set }
import ./game { Game }
import ./island { cove_name }
import ./known
import ./notebook_page
import ./paint { duck_yellow, foam, ink, paper }
import ./sidebar
import ./tide_table
import ./words

const min_columns = 80
const min_rows = 24
const bar_rows = 4  // the title bar and the footer
const margin = 1    // on each side of a clue, and of the footer's words

// The footer's words are chosen to fit the narrowest terminal, so that they're the same on any.
pub const footer_width = min_columns - 2 * margin

const wave_period = 600ms

pub fn show(edit app: App) {
  ui.with_size((columns, rows) => {
    if columns < min_columns or rows < min_rows {
      ui.text(
        "The island needs a terminal of {min_columns} by {min_rows}. Enlarge this one, or press Ctrl-C to leave."
      )
    } else {
      match app.page {
        :rules => show_rules(edit app)
        :wet_rules => show_wet_rules(edit app)
        :find(found) => show_find(edit app, found)
        :full_set => show_full_set(app)
        :leaving => ask_to_leave(edit app)
        :beach => show_beach(edit app)
        // A clue shortens its canvas, so the beach mustn't start with that canvas's size.
        :notebook => ui.component("notebook", () => show_notebook(edit app, rows - bar_rows))
      }
    }
  })

  if ui.every("waves", wave_period) { app.beat += 1 }
}

// Each arrow has a letter as well, as in vi.
fn is_either_pressed(key: Key, letter: Char) -> Bool {
  ui.is_pressed(key) or ui.is_pressed(:char(letter))
}

fn is_dismissed() -> Bool { is_either_pressed(:enter, ' ') or ui.is_pressed(:escape) }

fn show_rules(edit app: App) {
  is_dry = app.game.is_dry
  ui.canvas((edit frame) => cards.draw_rules(edit frame, is_dry, app.palette))
  rules_keys(edit app, if is_dry { [] } else { [("→", "the wet diary")] })
  if not is_dry and is_either_pressed(:right, 'l') { app.turn_to(:wet_rules) }
}

fn show_wet_rules(edit app: App) {
  ui.canvas((edit frame) => cards.draw_wet_rules(edit frame, app.palette))
  rules_keys(edit app, [("←", "first page")])
  if is_either_pressed(:left, 'h') { app.turn_to(:rules) }
}

fn rules_keys(edit app: App, page_turn: List<(Str, Str)>) {
  key_bar(page_turn + [("space", "to the beach"), ("n", "notebook"), ("q", "quit")])
  if is_dismissed() { app.turn_to(:beach) }
  if ui.is_pressed(:char('n')) { app.open_notebook() }
  if ui.is_pressed(:char('q')) { app.turn_to(:leaving) }
}

fn show_find(edit app: App, found: [Number]) {
  title_bar(app.game)
  ui.canvas((edit frame) => cards.draw_find(edit frame, found, app.beat))
  tally = "That makes {app.game.sea.bagged_count()} of {full_set}."
  footer(words.finds(found), tally, [("space", "carry on")])
  if is_dismissed() { app.put_find_away() }
}

fn show_full_set(app: App) {
  ui.canvas((edit frame) => cards.draw_full_set(edit frame, app.beat))
  footer(words.score(app.game), words.farewell(app.game), [("q", "take the ferry home")])
  if ui.is_pressed(:char('q')) { ui.quit() }
}

fn ask_to_leave(edit app: App) {
  scene(app)
  footer("Take the ferry home?", "The game isn't saved.", [("y", "leave"), ("n", "stay")])
  if ui.is_pressed(:char('y')) { ui.quit() }
  if is_either_pressed(:escape, 'n') { app.turn_to(:beach) }
}

fn scene(app: App) {
  title_bar(app.game)
  ui.row(() => {
    ui.canvas((edit frame) => beach.draw(edit frame, app.game, app.standing, app.beat, app.palette))
    ui.canvas(width: :fixed(sidebar.columns), (edit frame) => {
      sidebar.draw(edit frame, app.game, app.notebook)
    })
  })
}

fn show_beach(edit app: App) {
  scene(app)
  footer(words.underfoot(app.game, app.standing), app.news, [
    ("←→", "walk 1h"),
    ("↑↓", "line"),
    ("space", "comb 4h"),
    ("w", "wait"),
    ("n", "notebook"),
    ("?", "rules"),
    ("q", "quit"),
  ])

  if is_either_pressed(:left, 'h') { app.walk(:anticlockwise) }
  if is_either_pressed(:right, 'l') { app.walk(:clockwise) }
  if is_either_pressed(:up, 'k') { app.step_up() }
  if is_either_pressed(:down, 'j') { app.step_down() }
  if ui.is_pressed(:char(' ')) { app.comb() }
  if ui.is_pressed(:char('w')) { app.wait() }
  if ui.is_pressed(:char('n')) { app.open_notebook() }
  if ui.is_pressed(:char('?')) { app.turn_to(:rules) }
  if ui.is_pressed(:char('q')) { app.turn_to(:leaving) }
}

// There's no room for every key, so on a blot its own take the place of s.
fn notebook_keys(is_on_blot: Bool) -> List<(Str, Str)> {
  var keys: List<(Str, Str)> = [
    ("←↓↑→", "trace"),
    ("d", "drift"),
    ("tab", "duck"),
    ("space", "mark"),
  ]
  keys += if is_on_blot { [("g", "guess"), ("a", "log 2h")] } else { [("s", "sighting")] }
  keys + [("?", "rules"), ("n", "close")]
}

fn show_notebook(edit app: App, rows: Size) {
  sea = app.game.sea
  edit book = app.notebook
  clue = words.clue(book.cursor.tide, app.game)

  // This is outside any handler, since a resize can hide the cursor too.
  book.scroll_to_cursor(rows - notebook_page.heading_rows - clue.size, sea)
  title_bar(app.game)
  ui.canvas((edit frame) => notebook_page.draw(edit frame, book, app.game, app.palette))
  ui.column(height: :fixed(clue.size), padding: (margin, 0), style: foam.on(ink), () => {
    for line in clue { ui.label(line, style: foam.on(ink)) }
  })

  keys = notebook_keys(known.is_blotted(book.cursor.tide, app.game))
  remark = app.notebook_refusal else words.about_cell(book.cursor, app.game)
  footer(words.report(book.following, sea, footer_width), remark, keys)

  if is_either_pressed(:left, 'h') { app.use_notebook(:move_across(:anticlockwise)) }
  if is_either_pressed(:right, 'l') { app.use_notebook(:move_across(:clockwise)) }
  if is_either_pressed(:up, 'k') { app.use_notebook(:move_down(-1)) }
  if is_either_pressed(:down, 'j') { app.use_notebook(:move_down(1)) }
  if ui.is_pressed(:char('d')) { app.use_notebook(:drift) }
  if ui.is_pressed(:tab) { app.use_notebook(:follow_next) }
  if ui.is_pressed(:tab, mods: :shift) { app.use_notebook(:follow_previous) }
  if ui.is_pressed(:char(' ')) { app.use_notebook(:toggle_mark) }
  if ui.is_pressed(:char('s')) { app.use_notebook(:back_to_sighting) }
  if ui.is_pressed(:char('g')) { app.use_notebook(:step_guess) }
  if ui.is_pressed(:char('a')) { app.use_notebook(:look_up) }
  if ui.is_pressed(:char('?')) { app.turn_to(:rules) }
  if is_either_pressed(:escape, 'n') or ui.is_pressed(:char('q')) { app.turn_to(:beach) }
}

fn title_bar(game: Game) {
  next = game.next_tide()
  place = " {cove_name(game.cove)} ({game.cove.letters})"
  time = "{calendar.date(game.now)}, {calendar.clock(game.now)}"
  flow = if tide_table.is_rising(game.now) { "Flood" } else { "Ebb" }
  height = tide_table.metres(tide_table.height_of(next))
  forecast = "{flow}. Next high {height} at {calendar.clock(tide_table.time_of(next))} "
  ui.canvas(height: :fixed(1), (edit frame) => {
    paint.fill(edit frame, ink)
    frame.put(0, 0, place, duck_yellow.on(ink, bold: true))
    frame.put(frame.columns / 2 - 12, 0, time, paper.on(ink, bold: true))
    frame.put(frame.columns - forecast.char_count(), 0, forecast, paper.on(ink))
  })
}

fn footer(first: Str, second: Str, keys: [(Str, Str)]) {
  ui.column(height: :fixed(2), padding: (margin, 0), style: paper.on(ink), () => {
    ui.label(first, style: paper.on(ink))
    ui.label(second, style: duck_yellow.on(ink))
  })

  key_bar(keys)
}

fn key_bar(keys: [(Str, Str)]) {
  bar = ink.toward(paper, 12)
  ui.canvas(height: :fixed(1), (edit frame) => {
    paint.fill(edit frame, bar)
    var runs = List<Run>()
    for (key, action) in keys {
      runs.push(Run { text: " {key} ", style: duck_yellow.on(bar, bold: true) })
      runs.push(Run { text: "{action} ", style: paper.on(bar) })
    }

    frame.put_row(0, 0, runs)
  })
}
