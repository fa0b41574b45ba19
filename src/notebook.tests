import ./cargo { full_set }
import ./drift { Tide }
import ./island { Cove }
import ./pencil
import ./screens { on_the_beach, press }
import ./sea { Spot, Start }

// A generated row and cove for each duck's pencil mark.
pub type Scatter = [(u8, Cove); full_set]

// Pencils every duck in on one of these tides, even where the pencil would refuse.
pub fn scatter_marks(edit book: Notebook, scatter: Scatter, tides: [Size]) {
  for at, (row, cove) in scatter {
    book.marks[at + 1] = Cell { tide: tides[row % tides.size], cove }
  }
}

// Returns this many tides, from the latest back.
pub fn latest_tides(sea: Sea, count: Size) -> List<Size> {
  List.filled_by(count, tides_ago => sea.diary.size - 1 - tides_ago)
}

const calm = Tide { height: 35, wind: none, current: 0 }

// Ducks 3 and 8 came inshore off the north cove at tide 0, and tide 1 stranded them.
fn two_ashore() -> Sea {
  var starts = [Start { off: :north, miles_out: 99 }; full_set]
  for at in [2, 7] { starts[at] = Start { off: :north, miles_out: 1 } }
  var sea = Sea(starts)
  sea.high_tide(calm, :south)
  sea.high_tide(Tide { ..calm, wind: :north }, :south)
  sea
}

fn with_a_mark(sea: Sea) -> Notebook {
  var book = Notebook {}
  book.open(sea)
  book.move_down(1, sea)
  pencil.toggle_mark(edit book, sea)
  book
}

test "following goes round the sighted ducks, and returns to a duck's mark" {
  sea = two_ashore()
  var book = with_a_mark(sea)
  book.follow_previous(sea)
  expect book.following == 8 and book.cursor.tide == 0
  book.follow_next(sea)
  expect book.following == 3 and book.cursor == Cell { tide: 1, cove: :north }
  pencil.toggle_mark(edit book, sea)
  expect book.mark(3, sea) is none
}

test "a later sighting replaces a mark" {
  var sea = two_ashore()
  book = with_a_mark(sea)
  sea.high_tide(calm, :south)
  expect book.mark(3, sea) is not none
  sea.high_tide(calm, :north)
  expect book.mark(3, sea) is none
}

test "with every sighted duck in the bag, there's none to follow" {
  var sea = two_ashore(), book = with_a_mark(sea)
  _ = sea.comb(Spot { cove: :north, height: 35 })
  book.open(sea)
  expect book.following is none and book.mark(3, sea) is none
  expect pencil.toggle_mark(edit book, sea) fails :no_duck
}

test "the cursor stays on the page, and in sight" (moves: List<i8>) {
  sea = two_ashore()
  var book = Notebook {}
  for rows in moves {
    book.move_down(rows, sea)
    book.scroll_to_cursor(18, sea)
    expect book.top_row <= book.cursor.tide < book.top_row + 18 <= row_count(sea)
  }
}

test "a duck that's sighted during a lookup is followed if no other was, and the cursor stays" {
  (before, after) = each((none, 3), (some(8), 8))
  cursor = Cell { tide: 1, cove: :west }
  var book = Notebook { following: before, cursor }
  book.after_lookup(two_ashore())
  expect book.following == after and book.cursor == cursor
}

test "Tab and Shift-Tab put the cursor on each sighting, and reading takes no time" {
  (is_dry, mark) = each((true, "[ 1?]"), (false, "[░1?]"))
  var app = on_the_beach(1, is_dry)
  first = press(edit app, "n")
  expect first.contains("saw No. 1 off") and first.contains("[ 1 ]")
  expect press(edit app, "\t").contains("[ 2 ]")
  expect press(edit app, "\x1b[Z") == first
  expect press(edit app, "j ").contains(mark) and press(edit app, "s").contains("[ 1 ]")
  screen = press(edit app, each("n", "\x1b"))
  expect screen.contains("Wed 10, 08:00") and screen.contains("A line of")
}
