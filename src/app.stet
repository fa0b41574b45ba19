// A game, and what the player is looking at.
import ./drift { Height, highest }
import ./game { Direction, Game }
import ./notebook { Notebook }
import ./words

pub type Page = rules | beach | notebook | leaving

pub data App {
  game: Game,
  page: Page = :rules,
  notebook: Notebook = Notebook {},
  // The line that the player is beside. Moving between a cove's lines takes no time.
  standing: Height = highest,
  // What came of the last action.
  news: Text = "",
  beat: Size = 0,
}

pub fn App.new(seed: Int) -> App {
  var app = App { game: Game(seed) }
  app.step_to_nearest(_ => true)
  app
}

pub fn App.open_notebook(edit self) {
  @notebook.open(@game.sea)
  @page = :notebook
}

// Moves to the nearest line whose height is allowed, if there is one.
fn App.step_to_nearest(edit self, is_allowed: fn(Height) -> Bool) {
  heights = @game.line_heights().filter(is_allowed)
  if heights.min_by(height => (height - @standing).abs()) is some(nearest) { @standing = nearest }
}

pub fn App.step_up(edit self) {
  from = @standing
  @step_to_nearest(height => height > from)
}

pub fn App.step_down(edit self) {
  from = @standing
  @step_to_nearest(height => height < from)
}

// Does something that takes time. `action` returns what to say about it.
fn App.act(edit self, action: fn(edit Game) -> Text) {
  coming = @game.next_tide()
  @news = action(edit @game)
  if @game.next_tide() > coming { @news = "{@news} {words.latest_tide(@game.sea)}".trim() }
  @step_to_nearest(_ => true)
  if @game.line_at(@standing) is none { @standing = highest }
}

pub fn App.walk(edit self, direction: Direction) {
  @act((edit game) => {
    game.walk(direction)
    ""
  })
}

pub fn App.wait(edit self) {
  @act((edit game) => {
    game.wait()
    "You wait."
  })
}

pub fn App.comb(edit self) {
  height = @standing
  @act((edit game) => {
    found = game.comb(height) catch reason { return words.refusal(reason) }
    words.finds(found)
  })
}
