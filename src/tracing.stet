// The step that d takes, from a cell to where a thing in it went next.
import ./drift { Place, Tide, drifted }
import ./game { Game }
import ./grid { Cell, first_threat }
import ./island { faces }
import ./known
import ./notebook { Notebook }

// Why the page can't say where a thing went next. A blotted current comes with its tide.
pub type DriftRefusal =
  | still_to_come
  | no_next_tide
  | line_unreached
  | unknown_cell
  | blotted_current(Size)

// Where a thing in this cell really was, just after its tide.
spec fn place_in(cell: Cell, diary: [Tide]) -> Place {
  tide = diary[cell.tide]
  if faces(cell.cove, tide.wind) { :ashore(cell.cove, tide.height) } else { :afloat(cell.cove, 0) }
}

// Whether `tide` is the next to carry a thing in this cell.
spec fn is_next_to_carry(tide: Int, cell: Cell, diary: [Tide]) -> Bool {
  :ashore(_, height) = place_in(cell, diary) else return tide == cell.tide + 1
  diary[tide].height >= height and every at in cell.tide + 1..tide { diary[at].height < height }
}

// This goes by what the page shows for certain, so it gives no blot away, and a wrong guess or mark
// can't lead it astray.
fn next_cell(from: Cell, game: Game) -> Cell {
  diary = game.sea.diary
  if from.tide >= diary.size { fail DriftRefusal.still_to_come }

  is_stranded = known.has_line(from, game) else fail DriftRefusal.unknown_cell
  tide = if is_stranded {
    first_threat(from, diary.size) else fail DriftRefusal.line_unreached
  } else if from.tide + 1 < diary.size {
    from.tide + 1
  } else {
    fail DriftRefusal.no_next_tide
  }

  :legible(current) = known.current(tide, game) else fail DriftRefusal.blotted_current(tide)
  Cell { tide, cove: from.cove.turned(current) }
}

// Moves the cursor to where a thing in its cell went next.
pub fn step(edit book: Notebook, game: Game) {
  spec from = old book.cursor
  spec diary = game.sea.diary

  // It steps just when the tide that carried the thing on has come, and no blot hides the way.
  claim succeeds
    == (from.tide < diary.size
      and known.has_line(from, game) is not none
      and any tide in from.tide + 1..diary.size {
        is_next_to_carry(tide, from, diary) and game.blots.get(tide) is not some(:current(_))
      })

  claim if succeeds {
    from.tide < book.cursor.tide < diary.size
      and is_next_to_carry(book.cursor.tide, from, diary)
      and Int(book.cursor.cove) == (Int(from.cove) + diary[book.cursor.tide].current).floor_mod(8)
  } else {
    book.cursor == from
  }

  // The player is never led astray: the sea itself took a thing from that cell to this one.
  claim if succeeds {
    drifted(place_in(from, diary), diary[..book.cursor.tide + 1], from.tide + 1)
      == place_in(book.cursor, diary)
  }

  claim identical(book, Notebook { ..old book, cursor: book.cursor })

  book.cursor = next_cell(book.cursor, game)
}
