// Makes and rubs out pencil marks. Nothing here says if a mark is right.
import ./cargo { Number }
import ./notebook { Notebook, leads }
import ./sea { Sea }

pub type PencilRefusal = no_duck | before_sighting | still_to_come

// Pencils the followed duck in at the cursor, or rubs it out if it's there already.
pub fn toggle_mark(edit book: Notebook, sea: Sea) {
  // The pencil works on every tide from a missing duck's last sighting until now.
  claim succeeds
    == (book.following is some(number)
      and sea.duck(number).place is not :bagged
      and sea.duck(number).last_seen is some(sighting)
      and sighting.tide <= book.cursor.tide < sea.diary.size)

  // A mark is only lost by rubbing it out, or to a new one that counts.
  claim every number: Number {
    was = (old book).mark(number, sea)
    if fails or number != book.following {
      book.mark(number, sea) == was
    } else {
      book.mark(number, sea) == if was == book.cursor { none } else { book.cursor }
    }
  }

  claim book.cursor == old book.cursor and book.following == old book.following

  number = book.following else fail PencilRefusal.no_duck
  sighting = leads(sea).get(number) else fail PencilRefusal.no_duck

  // A mark has to be where it will show, or it would take the old one's place unseen.
  if book.cursor.tide < sighting.tide { fail PencilRefusal.before_sighting }
  if book.cursor.tide >= sea.diary.size { fail PencilRefusal.still_to_come }
  if book.marks.get(number) == book.cursor {
    _ = book.marks.swap_remove(number)
  } else {
    book.marks[number] = book.cursor
  }
}
