// What the player knows of a past tide's weather. The pages and d ask here, and never the diary or
// the blots themselves, so that they give no blot away.
import ./clues { Clue }
import ./drift { Current }
import ./game { Game }
import ./grid { Cell }
import ./island { Point, faces }

pub type Entry<T> = legible(T) | blotted

// Whether this tide's row has a blot, of either kind.
pub fn is_blotted(tide: Size, game: Game) -> Bool { game.blots.has(tide) }

// There's no wind in a calm.
pub fn wind(tide: Size, game: Game) -> Entry<Point?> {
  require tide < game.sea.diary.size

  if game.blots.get(tide) is some(:wind(_)) { return :blotted }
  :legible(game.sea.diary[tide].wind)
}

pub fn current(tide: Size, game: Game) -> Entry<Current> {
  require tide < game.sea.diary.size

  if game.blots.get(tide) is some(:current(_)) { return :blotted }
  :legible(game.sea.diary[tide].current)
}

// Only a blotted current has a clue.
pub fn clue(tide: Size, game: Game) -> Clue? {
  if game.blots.get(tide) is some(:current(given)) { given } else { none }
}

// Whether the tide in this cell left a line, or none if the player can't tell.
pub fn has_line(cell: Cell, game: Game) -> Bool? {
  // The answer is true, and a blotted wind gives one just for the cells that are filled in.
  claim if result is some(answer) { answer == faces(cell.cove, game.sea.diary[cell.tide].wind) }
  claim (result is none)
    == (cell.tide >= game.sea.diary.size
      or (game.blots.get(cell.tide) is some(:wind(cells)) and not cells.has(cell.cove)))

  tide = try game.sea.diary.get(cell.tide)
  if game.blots.get(cell.tide) is some(:wind(cells)) { return cells.get(cell.cove) }
  faces(cell.cove, tide.wind)
}
