// A game, and what the player is looking at.
import colors { ColorSupport }
import ./cargo { Number }
import ./drift { Height, highest }
import ./game { Direction, Game }
import ./guesses
import ./notebook { Notebook }
import ./pencil
import ./tracing
import ./words

pub type Page = rules | wet_rules | beach | notebook | find(List<Number>) | full_set | leaving

// All that the player can do in the notebook.
pub type NotebookAction =
  | open
  | move_across(Direction)
  | move_down(Int)
  | back_to_sighting
  | follow_next
  | follow_previous
  | drift
  | toggle_mark
  | step_guess
  | look_up

pub data App {
  game: Game,
  page: Page = :rules,
  notebook: Notebook = Notebook {},
  // Why the last action in the notebook was refused, if it was.
  notebook_refusal: Text? = none,
  // The line that the player is beside. Moving between a cove's lines takes no time.
  standing: Height = highest,
  // What came of the last action, as the beach tells it. It may speak of "this line", so a step
  // clears it.
  news: Text = "",
  // The first tide that the news hasn't told of.
  unannounced_tide: Size,
  beat: Size = 0,
  palette: ColorSupport = :true_color,
}

pub fn App.new(seed: Int, is_dry: Bool = false) -> App {
  game = Game(seed, is_dry)
  var app = App { unannounced_tide: game.next_tide(), game }
  app.step_to_nearest(_ => true)
  app
}

// Each change of page ends here, and so does each action that takes time. Only the beach shows the
// news, so a tide is announced when one of those next leaves the player there. All five lookups
// together take less time than a tide, so there's never more than one to announce.
pub fn App.turn_to(edit self, take page: Page) {
  @page = page
  if @page is :beach and @unannounced_tide < @game.next_tide() {
    @news = "{@news} {words.latest_tide(@game.sea)}".trim()
    @unannounced_tide = @game.next_tide()
  }
}

// Moves to the nearest line whose height is allowed, if there is one.
fn App.step_to_nearest(edit self, is_allowed: fn(Height) -> Bool) {
  heights = @game.line_heights().filter(is_allowed)
  if heights.min_by(height => (height - @standing).abs()) is some(nearest) { @standing = nearest }
}

pub fn App.step_up(edit self) {
  @news = ""
  from = @standing
  @step_to_nearest(height => height > from)
}

pub fn App.step_down(edit self) {
  @news = ""
  from = @standing
  @step_to_nearest(height => height < from)
}

// Ends an action that took time, in which a tide may have changed the cove's lines.
fn App.finish(edit self, news: Str, take page: Page) {
  @news = news
  @step_to_nearest(_ => true)
  if @game.line_at(@standing) is none { @standing = highest }
  @turn_to(page)
}

pub fn App.walk(edit self, direction: Direction) {
  @game.walk(direction)
  @finish("", :beach)
}

pub fn App.wait(edit self) {
  @game.wait()
  @finish("You wait.", :beach)
}

pub fn App.comb(edit self) {
  found = @game.comb(@standing) catch reason {
    @news = words.comb_refusal(reason)
    return
  }

  if found.is_empty() {
    @finish("Sandhoppers, but no duck.", :beach)
  } else {
    @finish("", :find(found))
  }
}

pub fn App.put_find_away(edit self) {
  @turn_to(if @game.is_won() { :full_set } else { :beach })
}

pub fn App.open_notebook(edit self) {
  @use_notebook(:open)
  @turn_to(:notebook)
}

pub fn App.use_notebook(edit self, action: NotebookAction) {
  // A reason is shown just when this action was refused, and never for an earlier one.
  claim (@notebook_refusal is none) == match action {
    :drift => tracing.step returned _
    :toggle_mark => pencil.toggle_mark returned _
    :step_guess => guesses.step returned _
    :look_up => Game.look_up returned _
    else => true
  }

  claim action is :look_up or identical(@game, old @game)

  @notebook_refusal = @attempt(action)
}

// Returns why the action was refused, or none if it was done.
fn App.attempt(edit self, action: NotebookAction) -> Text? {
  match action {
    :open => @notebook.open(@game.sea)
    :move_across(direction) => @notebook.move_across(direction)
    :move_down(rows) => @notebook.move_down(rows, @game.sea)
    :back_to_sighting => @notebook.back_to_sighting(@game.sea)
    :follow_next => @notebook.follow_next(@game.sea)
    :follow_previous => @notebook.follow_previous(@game.sea)
    :drift => tracing.step(edit @notebook, @game) catch reason {
      return words.drift_refusal(reason)
    }
    :toggle_mark => pencil.toggle_mark(edit @notebook, @game.sea) catch reason {
      return words.pencil_refusal(reason)
    }
    :step_guess => guesses.step(edit @notebook, @game.blots) catch _ {
      return words.nothing_to_guess
    }
    :look_up => @look_up() catch reason { return words.lookup_refusal(reason) }
  }

  none
}

fn App.look_up(edit self) {
  @game.look_up(@notebook.cursor.tide)
  @notebook.after_lookup(@game.sea)
  @finish("You read the harbor log.", :notebook)
}
