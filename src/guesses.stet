// Steps through the guesses at a blot. Nothing here says if a guess is right.
import ./blots { Blot }
import ./clues
import ./island { Point }
import ./notebook { Guess, Notebook }

pub data NothingToGuess {}

fn possible_guesses(blot: Blot) -> List<Guess> {
  match blot {
    :wind(_) => Point.all.map(point => Guess.wind(point)) + [Guess.wind(none)]
    :current(_) => clues.currents.map(current => Guess.current(current))
  }
}

// Steps the cursor's blot to its next guess, or from the last one to none. This is given only the
// blots, so it can't judge a guess.
pub fn step(edit book: Notebook, blotted: Map<Size, Blot>) {
  claim succeeds == blotted.has(book.cursor.tide)
  claim every tide: Size {
    book.guesses.get(tide) == (old book.guesses).get(tide)
      or (tide == book.cursor.tide and succeeds)
  }

  claim book.cursor == old book.cursor and book.marks == old book.marks

  blot = blotted.get(book.cursor.tide) else fail NothingToGuess {}
  guesses = possible_guesses(blot)
  at = guesses.find_where(guess => guess == book.guesses.get(book.cursor.tide))
  if guesses.get(if at is some(current) { current + 1 } else { 0 }) is some(next) {
    book.guesses[book.cursor.tide] = next
  } else {
    _ = book.guesses.swap_remove(book.cursor.tide)
  }
}
