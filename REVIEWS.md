# Reviews

## 2027-01-08, at 5241694
One small bug, and none in `d`. Keys below are for the built game, on a terminal of 80 by 24.

### Bug: a second lookup loses the news of a tide that fell during the first
- **Input:** `--seed 1`. Press Space, `w` four times, and `n`. It's Fri 12 at 06:00. Look up the three
  blotted winds with ↓ `a`, ↓ ↓ `a`, ↓ ↓ `a`. Press `n` to go back to the beach, at 12:00.
- **Right answer:** the beach announces the tide of 09:10, which fell during the second lookup.
  NOTES.md says of a lookup, "A tide in those hours is announced on the beach." Without the third
  lookup, it does: "You read the harbor log. High tide: 3.3 m, wind NE. No. 3 sighted!"
- **What it did:** it says only "You read the harbor log." Neither the tide nor No. 3's new sighting
  is ever announced. The notebook has both, so only the news is lost.

### For the owner to decide
NOTES.md allows each of these, but they could cost a player time.
1. **A clue that's first seen after a tide has moved it can mislead, or settle nothing.** The notebook
   doesn't say that it moved, and the rules say to trace it to "where it lay when you landed".
   Press Space, `w` five times and → eight times, and read the clue for Wed 10 07:30.
   - On seed 46, the barrel was first seen "on E at 3.1 m, on Thu 11 at 08:20". Only → leaves it there
     at the landing, but the current was →→. The tide of 08:20 moved it from SE, at the same height.
   - On seed 18, both → and →→ lead to where the bottle was seen.
   - With those keys on seeds 1 to 300, 453 clues were seen. Of those, 8 point to a wrong current in
     the first way, and 19 fit more than one.
2. **A mark on a blotted row is listed as a line, even where that duck was seen afloat.** On seed 1,
   follow No. 7 and press Space on its sighting, at N on Sat 6 04:10. The list by the beach says
   `N 3.8 m?`, and the notebook says to visit to see if there's a line. `d` knows that there's none.
3. **`d` can refuse a step that it took earlier.** On seed 1 it steps from N on Sun 7 05:00, where No. 3
   was sighted. After five waits No. 3 has been seen again, and `d` refuses from that cell.
4. **`d` never passes a blotted current that the player has worked out.** On seed 1, walk round the
   island, follow No. 4, and guess ← for Thu 4 14:55. `d` still refuses, as it does for any guess. This
   is the open question in NOTES.md.

### What else was tried, with nothing found
- The ticket's eight cases, and README.md's first two ducks.
- 350 random steps on each of 14 wet seeds, among them 0, -1 and the largest and smallest. They mixed
  `d`, marks, guesses, lookups, walks, waits and combing. Each `d`, each find, and which cells were
  filled in were compared with a separate model, whose weather came from the same seed's dry diary.
- Four whole games, traced by `d` alone: two dry, and two after looking up every blot. None combed in
  vain, and their counts and titles were right.
- 2,400 random keys and resizes, from 1 by 1 to 300 columns or 100 rows, and a few keys at 400 by 120.
- The colors of the rules and the notebook with none, 16 and 256. Bad seeds, and no terminal.
