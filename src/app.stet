// A game, and what the player is looking at.
import colors { ColorSupport }
import ./cargo { Number }
import ./drift { Height, highest }
import ./game { Direction, Game }
import ./notebook { Notebook }
import ./words

pub type Page = rules | wet_rules | beach | notebook | find(List<Number>) | full_set | leaving

pub data App {
  game: Game,
  page: Page = :rules,
  notebook: Notebook = Notebook {},
  // The line that the player is beside. Moving between a cove's lines takes no time.
  standing: Height = highest,
  // What came of the last action. It may speak of "this line", so a step clears it.
  news: Text = "",
  // Whether a tide has come since the beach was last shown. All five lookups together take less
  // time than a tide, so there's never more than one to announce.
  has_unseen_tide: Bool = false,
  beat: Size = 0,
  palette: ColorSupport = :true_color,
}

pub fn App.new(seed: Int, is_dry: Bool = false) -> App {
  var app = App { game: Game(seed, is_dry) }
  app.step_to_nearest(_ => true)
  app
}

pub fn App.open_notebook(edit self) {
  @notebook.open(@game.sea)
  @page = :notebook
}

// Moves to the nearest line whose height is allowed, if there is one.
fn App.step_to_nearest(edit self, is_allowed: fn(Height) -> Bool) {
  heights = @game.line_heights().filter(is_allowed)
  if heights.min_by(height => (height - @standing).abs()) is some(nearest) { @standing = nearest }
}

pub fn App.step_up(edit self) {
  @news = ""
  from = @standing
  @step_to_nearest(height => height > from)
}

pub fn App.step_down(edit self) {
  @news = ""
  from = @standing
  @step_to_nearest(height => height < from)
}

// Time has passed. `coming` is the tide that was next before it did.
fn App.look_around(edit self, coming: Size, news: Str) {
  @news = news
  if @game.next_tide() > coming { @has_unseen_tide = true }
  if @has_unseen_tide { @news = "{news} {words.latest_tide(@game.sea)}".trim() }
  @step_to_nearest(_ => true)
  if @game.line_at(@standing) is none { @standing = highest }
}

pub fn App.walk(edit self, direction: Direction) {
  coming = @game.next_tide()
  @game.walk(direction)
  @look_around(coming, "")
}

pub fn App.wait(edit self) {
  coming = @game.next_tide()
  @game.wait()
  @look_around(coming, "You wait.")
}

pub fn App.comb(edit self) {
  coming = @game.next_tide()
  found = @game.comb(@standing) catch reason {
    @news = words.refusal(reason)
    return
  }

  @look_around(coming, if found.is_empty() { "Sandhoppers, but no duck." } else { "" })
  if not found.is_empty() { @page = :find(found) }
}

pub fn App.look_up(edit self) {
  coming = @game.next_tide()
  @game.look_up(@notebook.cursor.tide) catch reason {
    @notebook.refusal = :lookup(reason)
    return
  }

  @notebook.after_lookup(@game.sea)
  @look_around(coming, "You read the harbor log.")
}

pub fn App.put_find_away(edit self) {
  @page = if @game.is_won() { :full_set } else { :beach }
}
