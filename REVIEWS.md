# Reviews

## 2027-01-08, at 5241694
One small bug, and none in `d`. Keys below are for the built game, on a terminal of 80 by 24.

### Bug: a second lookup loses the news of a tide that fell during the first
- **Input:** `--seed 1`. Press Space, `w` four times, and `n`. It's Fri 12 at 06:00. Look up the three
  blotted winds with ↓ `a`, ↓ ↓ `a`, ↓ ↓ `a`. Press `n` to go back to the beach, at 12:00.
- **Right answer:** the beach announces the tide of 09:10, which fell during the second lookup.
  NOTES.md says of a lookup, "A tide in those hours is announced on the beach." Without the third
  lookup, it does: "You read the harbor log. High tide: 3.3 m, wind NE. No. 3 sighted!"
- **What it did:** it says only "You read the harbor log." Neither the tide nor No. 3's new sighting
  is ever announced. The notebook has both, so only the news is lost.

### For the owner to decide
NOTES.md allows each of these, but they could cost a player time.
1. **A clue that's first seen after a tide has moved it can mislead, or settle nothing.** The notebook
   doesn't say that it moved, and the rules say to trace it to "where it lay when you landed".
   Press Space, `w` five times and → eight times, and read the clue for Wed 10 07:30.
   - On seed 46, the barrel was first seen "on E at 3.1 m, on Thu 11 at 08:20". Only → leaves it there
     at the landing, but the current was →→. The tide of 08:20 moved it from SE, at the same height.
   - On seed 18, both → and →→ lead to where the bottle was seen.
   - With those keys on seeds 1 to 300, 453 clues were seen. Of those, 8 point to a wrong current in
     the first way, and 19 fit more than one.
2. **A mark on a blotted row is listed as a line, even where that duck was seen afloat.** On seed 1,
   follow No. 7 and press Space on its sighting, at N on Sat 6 04:10. The list by the beach says
   `N 3.8 m?`, and the notebook says to visit to see if there's a line. `d` knows that there's none.
3. **`d` can refuse a step that it took earlier.** On seed 1 it steps from N on Sun 7 05:00, where No. 3
   was sighted. After five waits No. 3 has been seen again, and `d` refuses from that cell.
4. **`d` never passes a blotted current that the player has worked out.** On seed 1, walk round the
   island, follow No. 4, and guess ← for Thu 4 14:55. `d` still refuses, as it does for any guess. This
   is the open question in NOTES.md.

### What else was tried, with nothing found
- The ticket's eight cases, and README.md's first two ducks.
- 350 random steps on each of 14 wet seeds, among them 0, -1 and the largest and smallest. They mixed
  `d`, marks, guesses, lookups, walks, waits and combing. Each `d`, each find, and which cells were
  filled in were compared with a separate model, whose weather came from the same seed's dry diary.
- Four whole games, traced by `d` alone: two dry, and two after looking up every blot. None combed in
  vain, and their counts and titles were right.
- 2,400 random keys and resizes, from 1 by 1 to 300 columns or 100 rows, and a few keys at 400 by 120.
- The colors of the rules and the notebook with none, 16 and 256. Bad seeds, and no terminal.

## 2027-01-08, at 63b848b
No new bug. The bug above is still there, with the same keys. This review looked at the terminal, the
beach, long games, and playing the wet diary without a lookup. Keys are for the built game at 80 by 24.

### For the owner to decide
None of these loses a duck or takes the cursor to a wrong cell.
1. **A mark hides another duck's sighting on a blotted row, and `d` still goes by that sighting.** On
   seed 1, press `n` ↓ ← Space, which pencils No. 1 in on No. 7's sighting. The cell now shows `░1?`,
   and after `g` it shows `~1?`, a guessed line. `d` then goes down one row, as for a thing afloat. The
   step is right, but the page no longer shows why. NOTES.md says that `d` refuses from an unknown cell
   "unless the page shows a sighting there", but also that marks make no difference to it.
2. **`d`'s reason can go before the cursor moves.** On seed 1, press `n` ↓ `d`, which refuses, and then
   `g`. The cursor is where it was, and the reason has gone. TICKET.md and NOTES.md say that it stays
   until the cursor next moves. That seems harmless, so it may be NOTES.md that should change.
3. **The last page can cut a long seed short.** With `--seed 1736370000123456789`, finish with 12 or more
   lines combed in vain. It says "This was seed 173637000012345…". A wider terminal shows it all, and
   the seeds that the game chooses are short enough.
4. **The rules never name the island on their first page.** They open with "lost at sea nine days
   before you came. They hide in the lines of debris that the tides leave on its beaches", where "its"
   has nothing to refer to.

### What else was tried, with nothing found
- Rule 9, on 600 random seeds: a walk round on landing, half of them each way, and then every blot
  worked out from the screen alone. Each had just one answer, which matched the same seed's dry diary.
- Sixteen whole wet games played that way, at 80 by 130. None needed a lookup or combed in vain, and
  each find held just the ducks that were traced to it. Three more were finished by combing blindly.
- Up to 220 random keys on the beach on each of 12 seeds, at four sizes from 80 by 24 to 200 by 60. The
  lines, where the big things went, the footer's height and "awash", the forecast and each tide's
  announced height and wind were compared with a separate model.
- 250 random keys typed one at a time and sent all at once, on 12 seeds. Both ended in the same state.
- Ctrl-Z and `fg` in tmux, Ctrl-L, four signals, closing the terminal, and a pipe in or out. Also a
  paste, control and function keys, bytes that aren't UTF-8, and keys while the terminal is too small.
- 3,000 waits, to day 1105, which took about a second and 3 MB. From day 1000 the notebook's time
  touches the height beside it. At 500 by 150, a key takes about 10 ms.
