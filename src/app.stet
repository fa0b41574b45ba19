// A game, and what the player is looking at.
import colors { ColorSupport }
import ./cargo { Number }
import ./drift { Height, highest }
import ./game { Direction, Game }
import ./guesses
import ./notebook { Notebook }
import ./pencil
import ./tracing
import ./words

pub type Page = rules | wet_rules | beach | notebook | find(List<Number>) | full_set | leaving

// All that the player can do in the notebook.
pub type NotebookAction =
  | open
  | move_across(Direction)
  | move_down(Int)
  | back_to_sighting
  | follow_next
  | follow_previous
  | drift
  | toggle_mark
  | step_guess
  | look_up

pub data App {
  game: Game,
  page: Page = :rules,
  notebook: Notebook = Notebook {},
  // Why the last action in the notebook was refused, if it was.
  notebook_refusal: Text? = none,
  // The line that the player is beside. Moving between a cove's lines takes no time.
  standing: Height = highest,
  // What came of the last action. It may speak of "this line", so a step clears it.
  news: Text = "",
  // Whether a tide has come since the beach was last shown. All five lookups together take less
  // time than a tide, so there's never more than one to announce.
  has_unseen_tide: Bool = false,
  beat: Size = 0,
  palette: ColorSupport = :true_color,
}

pub fn App.new(seed: Int, is_dry: Bool = false) -> App {
  var app = App { game: Game(seed, is_dry) }
  app.step_to_nearest(_ => true)
  app
}

// Moves to the nearest line whose height is allowed, if there is one.
fn App.step_to_nearest(edit self, is_allowed: fn(Height) -> Bool) {
  heights = @game.line_heights().filter(is_allowed)
  if heights.min_by(height => (height - @standing).abs()) is some(nearest) { @standing = nearest }
}

pub fn App.step_up(edit self) {
  @news = ""
  from = @standing
  @step_to_nearest(height => height > from)
}

pub fn App.step_down(edit self) {
  @news = ""
  from = @standing
  @step_to_nearest(height => height < from)
}

// Time has passed. `coming` is the tide that was next before it did.
fn App.look_around(edit self, coming: Size, news: Str) {
  @news = news
  if @game.next_tide() > coming { @has_unseen_tide = true }
  if @has_unseen_tide { @news = "{news} {words.latest_tide(@game.sea)}".trim() }
  @step_to_nearest(_ => true)
  if @game.line_at(@standing) is none { @standing = highest }
}

pub fn App.walk(edit self, direction: Direction) {
  coming = @game.next_tide()
  @game.walk(direction)
  @look_around(coming, "")
}

pub fn App.wait(edit self) {
  coming = @game.next_tide()
  @game.wait()
  @look_around(coming, "You wait.")
}

pub fn App.comb(edit self) {
  coming = @game.next_tide()
  found = @game.comb(@standing) catch reason {
    @news = words.refusal(reason)
    return
  }

  @look_around(coming, if found.is_empty() { "Sandhoppers, but no duck." } else { "" })
  if not found.is_empty() { @page = :find(found) }
}

pub fn App.put_find_away(edit self) {
  @page = if @game.is_won() { :full_set } else { :beach }
}

pub fn App.open_notebook(edit self) {
  @use_notebook(:open)
  @page = :notebook
}

pub fn App.use_notebook(edit self, action: NotebookAction) { @notebook_refusal = @attempt(action) }

// Returns why the action was refused, or none if it was done.
fn App.attempt(edit self, action: NotebookAction) -> Text? {
  match action {
    :open => @notebook.open(@game.sea)
    :move_across(direction) => @notebook.move_across(direction)
    :move_down(rows) => @notebook.move_down(rows, @game.sea)
    :back_to_sighting => @notebook.back_to_sighting(@game.sea)
    :follow_next => @notebook.follow_next(@game.sea)
    :follow_previous => @notebook.follow_previous(@game.sea)
    :drift => tracing.step(edit @notebook, @game) catch reason {
      return words.drift_refusal(reason)
    }
    :toggle_mark => pencil.toggle_mark(edit @notebook, @game.sea) catch reason {
      return words.pencil_refusal(reason)
    }
    :step_guess => guesses.step(edit @notebook, @game.blots) catch _ {
      return words.nothing_to_guess
    }
    :look_up => @look_up() catch reason { return words.lookup_refusal(reason) }
  }

  none
}

fn App.look_up(edit self) {
  coming = @game.next_tide()
  @game.look_up(@notebook.cursor.tide)
  @notebook.after_lookup(@game.sea)
  @look_around(coming, "You read the harbor log.")
}
