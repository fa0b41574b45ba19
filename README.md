# Lines on the Beach

Lines on the Beach is a puzzle game for the terminal. Twelve numbered bath ducks are circling an
island, and they hide in the lines of debris that the tides leave on its eight coves. You have a
notebook with a tide table and a weather diary. Use it to work out which line each duck is in, and
comb that line before a bigger tide moves it on. The diary got wet, so you have to piece some of it
together from the beaches.

You win when all twelve ducks are in your bag. There's no deadline, and the game isn't saved.

## Building and starting
You need Stet, and a UTF-8 terminal of at least 80 by 24. The game looks best in full color. Run
these commands in this folder:

    stet build
    tmp/main --seed 1

A seed gives the same spill in the same weather every time. Leave `--seed 1` out to get a new spill,
and add `--dry` to play with no blots in the diary. The game opens on its rules. To quit
from there or from the beach, press `q` and then `y`.

## Finding your first duck
A high tide comes every 12 hours 25 minutes, and does three things in this order:
1. The water **lifts** every line at its height or lower.
2. The current **carries** all that's afloat, one cove for each arrow. → is clockwise.
3. The wind **strands** what's just off the three coves that face it, at that tide's height.

The notebook has a row for each tide and a column for each cove, so you can follow a duck through
those steps. Start the game with `tmp/main --seed 1`, and try it:
1. Press `n` to open the notebook. The cursor is on No. 1, which was seen off NE on Friday.
2. Press ↓ → ↓ →, to go as the next two currents did. You reach `≈≈≈`, which is a line, so the duck
   was stranded on SE at 3.6 m.
3. The next tide has a red bar, because it was just as high and lifted the duck again. Press ↓ → →
   to follow its current to SW.
4. That tide's wind is blotted, so the cell shows `░░░`, and the duck may have landed or drifted on.
   No tide has reached 3.6 m since, so the beach will tell. Press Space to pencil the duck in.
5. Press `n` to close the notebook, and → three times to walk to SW. There's a line at 3.6 m.
6. Press Space to comb it. The game says "You bag No. 1." Press Space again to carry on.

Next time, `d` can do the counting. Three presses of it take the place of steps 2 and 3.

## Keys
| Key | On the beach | In the notebook |
|-|-|-|
| ← → or h l | walk to the next cove (1 hour) | move across the coves |
| ↑ ↓ or k j | step to another line | move through the tides |
| Space | comb this line (4 hours) | pencil the duck in here, or rub it out |
| w | wait for high tide, or at night for dawn | |
| d | | drift one step, to where a thing in this cell went next |
| Tab, Shift-Tab | | follow another duck |
| s | | go back to its sighting |
| g | | step through guesses for this row's blot |
| a | | look the blot up, on Ferry Sands by day (2 hours) |
| n | open the notebook | close it |
| ? | read the rules (→ for their second page) | read the rules |
| q | quit | close it |

You can comb each line once, by day, until the flood covers it. You can pencil a duck in on any tide
from its last sighting until now. `d` goes only by what you know for certain, so take any step past a
blot with the arrows.

## The wet diary
Three winds and up to two currents are blotted, and show as `▒▒`. If you walk round the island on
landing, you can work out every one of them.

A blotted wind leaves its row's cells unknown. Being on a cove, by day or night, fills in its cells
for good, unless a later tide has already been as high. A blotted current has a clue, which shows
while the cursor is on its row. Guesses take no time, and are never judged. You can look a blot up
instead, but that counts toward your closing title like a line combed in vain.

Your second duck needs a clue. Carry on from the first:
1. Press `n`, and then Tab twice to follow No. 4.
2. Press ↓, to a blotted current. Its clue is a barrel that was off SE, and that you passed on S at
   3.9 m. Only ← leads there: to E, and then to SE and S with the next two tides, the second of which
   stranded it.
3. Press `g` to guess ←, and ← to take the duck to W. Press Space to pencil it in.
4. Press `n` and → to walk there. Press ↑ twice for the line at 4.1 m, and Space to comb it.

## Limits
- A clue that you find late may not settle its blot. If a tide has moved its thing since you landed,
  the clue says so. Trace it to when you first saw it, and more than one current may fit.
- At 80 columns, the last page can cut a very long seed short.

## What's proved
`stet prove` shows that these hold for any seed, whatever you do. They're about the game's state, and
not its screen or its keys. They cover calls that return, so they don't rule out a panic.

- **No duck is lost.** Each one exists exactly once, and stays in your bag once it's there. Every
  stranded duck is in a line that you haven't combed.
- **The sea keeps its rules.** Tides come as the tide table says. They lift, carry and strand things
  as described above, and each leaves lines that last until a later tide is as high.
- **A trail leads to its duck.** Replaying the true diary from a missing duck's last sighting gives
  where it is now. No duck lands without having been sighted.
- **Your actions are fair.** Walks, waits, combing and lookups take the stated time. Combing bags all
  of a line's ducks and no others. A refused combing or lookup changes nothing in the game. You've
  won just when every duck is in the bag.
- **The notebook doesn't lead you astray.** `d` goes to where the sea really took a thing next. It
  refuses only if the tide that moves it hasn't come, or a blot hides the way, and it changes no mark
  or guess. The pencil moves no other duck's mark, and `g` changes no other row's guess.
- **What you recover stays true.** A cell that's filled in is right, and never becomes unknown again.
  No last sighting is on an unknown cell. When a visit notes where you saw a clue's thing, that note
  is true and never changes. No blot is added after the landing, and only a lookup removes one.

## What's only tested
`stet test --scripts` tries these on examples and on generated games.

- **The keys do what they say.** That includes the reason that's given for a refusal.
- **The pages are true.** That covers the beach, its chart and list, the notebook, the forecast, each
  find and the closing title. Each tide is announced once.
- **The pages can be read.** They fit 80 by 24, apart from a very long seed. They're tried with no
  colors, 16, 256 and full color. The 16 are tried as xterm, VGA, Tango and Solarized paint them, and
  other themes may differ.
- **No page gives a blot away.** No letter or color of the beach, its list or the notebook changes
  when the hidden weather is swapped for another.
- **The blots can be solved.** The right rows are blotted, with true clues, and a walk round the
  island on landing settles them. A clue that's traced as it says fits the true current, however late
  it's found. A seed has the same sea, wet or dry.
- **The tides are sensible.** That covers the table's heights, and the water's level between high
  tides, which decides when the flood covers a line.
- **Reasoning wins.** A player who sees only the screen gets the set without combing in vain, on eight
  dry seeds, and on eight wet ones after a walk round the island. Over 100 seeds, tracing the ducks by
  the true diary takes under half the days of combing every line, or three fifths with that walk.
