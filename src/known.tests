// The pages show only what the player knows, and give no blot away.
import ./app { App }
import ./game { with_other_secrets }
import ./island { Cove }
import ./notebook { Scatter, scatter_marks }
import ./players { Move }
import ./screens { frame_after, on_the_beach }

data Secrets { wind: Point?, current: Current }

// Compares the beach, and each blotted row as it is, with a mark and with a guess. Then it drifts
// from that row, and from the one above.
fn expect_same_pages(take app: App, secrets: Secrets, cove: Cove) {
  var twin = App { ..app, game: with_other_secrets(app.game, secrets.wind, secrets.current) }
  var real = app
  expect frame_after(edit real, "").runs() == frame_after(edit twin, "").runs()
  for tide in real.game.blots.keys() {
    real.open_notebook()
    twin.open_notebook()
    (real.notebook.cursor, twin.notebook.cursor) = (Cell { tide, cove }, Cell { tide, cove })
    for keys in ["", " ", "g", "n"] {
      expect frame_after(edit real, keys).runs() == frame_after(edit twin, keys).runs()
    }

    for keys in ["nd", "kd"] {
      (real.notebook.cursor, twin.notebook.cursor) = (Cell { tide, cove }, Cell { tide, cove })
      expect frame_after(edit real, keys).runs() == frame_after(edit twin, keys).runs()
    }
  }
}

test "no page changes, in a letter or a color, with what the blots hide" (
  seed: Int,
  moves: List<Move>,
  marks: Scatter,
  secrets: Secrets,
  cove: Cove,
) {
  var app = on_the_beach(seed)
  for move in moves { players.make(edit app.game, move) }
  scatter_marks(edit app.notebook, marks, [10, 12, 14])
  expect_same_pages(app, secrets, cove)
}

test "on landing, no page tells seed 1's blots from a northerly or a calm with other currents" {
  secrets = each(Secrets { wind: :north, current: 2 }, Secrets { wind: none, current: 0 })
  expect_same_pages(on_the_beach(), secrets, each(:south, :north_west))
}
