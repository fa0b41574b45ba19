// The player's notebook, and their place in it: the duck that they follow, the cursor and the
// scroll. pencil.stet makes its marks, guesses.stet its guesses, and tracing.stet takes d's step.
import ./cargo { Number, Sighting }
import ./drift { Current }
import ./game { Direction }
import ./grid { Cell, cell_of, row_count }
import ./island { Point }
import ./sea { Sea }

// What a blot might hide. There's no wind in a calm.
pub type Guess = wind(Point?) | current(Current)

pub data Notebook {
  following: Number? = none,
  cursor: Cell = Cell { tide: 0, cove: :north },
  top_row: Size = 0,
  marks: Map<Number, Cell> = Map(),
  guesses: Map<Size, Guess> = Map(),
}

// Returns the last sighting of each duck that's still missing, in order of number.
pub fn leads(sea: Sea) -> Map<Number, Sighting> {
  missing = sea.ducks.filter(duck => duck.place is not :bagged)
  Map.of_pairs(missing.filter_map(duck => (duck.number, try duck.last_seen)))
}

// A mark no longer counts once its duck has been bagged, or seen at a later tide.
pub fn Notebook.mark(self, number: Number, sea: Sea) -> Cell? {
  mark = try @marks.get(number)
  if mark.tide >= (try leads(sea).get(number)).tide { mark } else { none }
}

// Puts the cursor on the followed duck's mark, or else on its sighting.
fn Notebook.follow(edit self, duck: Number?, sea: Sea) {
  @following = duck
  @back_to_sighting(sea)
  if duck is some(number) and @mark(number, sea) is some(mark) { @cursor = mark }

  // What matters is what happened next, so show as much of that as will fit.
  @top_row = max(@cursor.tide - 1, 0)
}

pub fn Notebook.back_to_sighting(edit self, sea: Sea) {
  number = @following else return
  if leads(sea).get(number) is some(sighting) { @cursor = cell_of(sighting) }
}

pub fn Notebook.follow_next(edit self, sea: Sea) {
  numbers = leads(sea).keys()
  later = numbers.filter(number => @following is some(current) and number > current)
  @follow(later.first() else numbers.first(), sea)
}

pub fn Notebook.follow_previous(edit self, sea: Sea) {
  numbers = leads(sea).keys()
  earlier = numbers.filter(number => @following is some(current) and number < current)
  @follow(earlier.last() else numbers.last(), sea)
}

// The notebook opens where it was left, unless that duck has been found since.
pub fn Notebook.open(edit self, sea: Sea) {
  if not (@following is some(number) and leads(sea).has(number)) { @follow_next(sea) }
}

pub fn Notebook.move_across(edit self, direction: Direction) {
  @cursor.cove = @cursor.cove.turned(direction.steps)
}

pub fn Notebook.move_down(edit self, rows: Int, sea: Sea) {
  @cursor.tide = (@cursor.tide + rows).clamp(0, row_count(sea) - 1)
}

pub fn Notebook.scroll_to_cursor(edit self, rows_shown: Size, sea: Sea) {
  rows_below = 3
  near_cursor = @top_row.clamp(@cursor.tide + rows_below + 1 - rows_shown, @cursor.tide)
  @top_row = near_cursor.clamp(0, max(row_count(sea) - rows_shown, 0))
}

// The cursor's row has been restored, and stays in view.
pub fn Notebook.after_lookup(edit self, sea: Sea) {
  _ = @guesses.swap_remove(@cursor.tide)

  // If there was no duck to follow, a tide may have brought one into sight meanwhile.
  if @following is none { @following = leads(sea).keys().first() }
}
