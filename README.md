# Lines on the Beach

Twelve numbered bath ducks are circling an island. They hide in the lines of debris that the tides
leave on its eight coves. With a tide table and a weather diary, work out which line each one is in,
and comb it before a bigger tide moves it on. The diary got wet, so some of it has to be pieced
together from the beaches first.

    stet build
    tmp/main             # a new spill
    tmp/main --seed 1    # the same spill, in the same weather, every time
    tmp/main --dry       # with no blots in the diary

It needs a UTF-8 terminal of at least 80 by 24, and looks best in full color.

## Playing
At each high tide, in this order:
1. The water **lifts** every line at its height or lower.
2. The current **carries** all that's afloat, one cove for each arrow. → is clockwise.
3. The wind **strands** what's just off the three coves that face it, at that tide's height.

| Key | On the beach | In the notebook |
|-|-|-|
| ← → or h l | walk to the next cove (1 hour) | move across the coves |
| ↑ ↓ or k j | step to another line | move through the tides |
| Space | comb this line (4 hours) | pencil the duck in here, or rub it out |
| w | wait for high tide, or at night for dawn | |
| d | | drift one step, to where a thing in this cell went next |
| Tab, Shift-Tab | | follow another duck |
| s | | go back to its sighting |
| g | | step through guesses for this row's blot |
| a | | look the blot up, on Ferry Sands by day (2 hours) |
| n | open the notebook | close it |
| ? | read the rules (→ for their second page) | read the rules |
| q | quit | close it |

Three winds and up to two currents are blotted, and show as `▒▒`. Being on a cove fills in its unknown
cells, `░░░`, until a later tide is as high. A sighting fills in its own cell, since the duck was afloat.
A blotted current has a clue, which shows while the cursor is on its row. Guesses are free, and never
judged. A lookup counts toward your title like a line combed in vain.

If you walk round the island on landing, you can work out every blot without a lookup.
A clue that you find late may not settle its blot. If a tide has moved its thing since you landed, the
clue says so. Trace it to when you first saw it, and more than one current may fit.

`d` goes only by what you know for certain. It won't step from `░░░` or by a blotted current, even
with a guess, so take those steps with the arrows.

For a first duck, start seed 1 and press `n`. No. 1 was seen off NE on Friday. Press ↓ → ↓ →, to go
as the current did, and you reach `≈≈≈`: it was stranded on SE at 3.6 m. But the next tide has a red
bar, since it was just as high. Press ↓ → →, to SW. That tide's wind is blotted and the cell is `░░░`,
so the duck may have landed or drifted on. No tide has reached 3.6 m since, so the beach will tell.
Press Space to pencil it in, `n`, and → three times. There's a line at 3.6 m, and the cell is now
filled in. Press Space to comb, and Space to carry on. Next time, `d` can do the counting: three
presses take that same trail.

For a second, press `n`, and Tab until you follow No. 4. Press ↓, to a blotted current. Its clue is a
barrel that was off SE, and that you passed on S at 3.9 m. Only ← leads there: to E, then to SE
and S with the next two tides, the second of which stranded it. So press `g` to guess ←, and ← to take the
duck to W. Press Space, `n` and →, step to the line at 4.1 m with ↑, and comb it.

## What's proved
For any tides, wind and current:
- Each of the twelve numbers belongs to exactly one duck, which is afloat, ashore or in the bag. No
  tide puts a duck in the bag, and nothing takes one out.
- A tide leaves a stranded duck or piece of flotsam alone unless it reaches its height. Whatever is
  loose inshore goes just as far as the current, and lands at the tide's height exactly when that
  cove faces the wind.
- Whatever is far out goes with the current, and comes a mile closer with each tide. Only an onshore
  wind holds it off, at the last mile.
- A duck is sighted just when it comes inshore or is afloat inshore at that tide's watched cove,
  and never where that tide left a line.
- Replaying the diary from a missing duck's last sighting gives where it is now, and it's still with
  any flotsam that it was then seen beside. A duck that nobody has sighted is still far out.
- A tide leaves a line on each windward cove, which lasts just until a later tide is as high. There
  are no other lines. Every stranded duck is in a line that hasn't been combed.

For any seed, and whatever the player does:
- A high tide comes every 12 hours 25 minutes, at the height that the tide table gives.
- A walk takes an hour, to the next cove. A wait by day ends at the next high tide, and one by night
  ends at dawn. Meanwhile ducks, flotsam and lines change only by the tides that fall in that time.
- Combing works exactly when there's an uncombed line at that height on the player's cove, in
  daylight, that the water hasn't covered. Where the water is between high tides is only tested.
- It bags all of that line's ducks and no others, marks the line combed, and takes four hours. Any
  other change to ducks, flotsam or lines is by a tide in those hours. It counts as in vain just if
  the line had no duck. A refused combing changes nothing in the game, and costs no time.
- The game counts as won just when every duck is in the bag.
- The pencil works on just the tides from a missing duck's last sighting until now. It moves or rubs
  out that duck's mark alone, and when it refuses, every mark stays.
- As each walk, wait, combing or lookup ends, the player's cove is filled in on each row with a blotted
  wind, unless a later tide has been as high. No other cell changes, and every filled cell is right.
- No duck's last sighting is on an unknown cell, and a cell that's known never becomes unknown again.
- A clue always names the same big thing and cove. If it says where and when the player first saw that
  thing, they were both there then, and that note never changes. That the note is made the first time
  they meet is only tested.
- Unless the game finds that the thing had moved, it was first seen just where it lay at the landing.
  That there's no false alarm, and that the clue passes the warning on, is only tested.
- After the landing no blot is added or moved, and only a lookup removes one.
- A lookup works exactly on a blot, on Ferry Sands, in daylight. It takes two hours, removes that blot
  alone, and is counted once. A refused lookup changes nothing in the game.
- `g` refuses just the rows without a blot, and changes no mark and no other row's guess.
- `d` moves the cursor to where the sea really took a thing in that cell next: down to the tide that
  carried it, and across by that tide's current. It changes nothing in the game, and no mark, guess or
  followed duck.
- `d` leaves the cursor where it is in just three cases: that tide hasn't come, its current is blotted,
  or the cursor is on an unknown cell.

A clue should be true: its thing was afloat off the cove that it names, and only the true current
leads to where that thing lay at the landing. The check for this is proved. But setting up the wet
diary is only tested: which rows are blotted, what is filled in at the start, and that the check is given
the right thing and tide for each clue.

The proofs stop at the game's state. None is about the screen, or about which action a key calls and
for which line. They cover calls that return, so they don't rule out a panic.

## What's only tested
- That the keys do what they say.
- That from every cell `d` does just what a player could by hand from the screen, that the page
  scrolls to follow it, and that it gives the right reason when it refuses.
- That the beach shows each line and its flotsam at the right height, and that they stand out from
  every sand, by day and night, wet, dry or awash. That's tried with no colors, 16, 256 and full
  color. The 16 are tried as xterm, VGA, Tango and Solarized paint them. Other themes may differ.
- That the notebook's rows, red bars, sightings, marks and guesses are drawn as they should be, in
  each of those palettes, and the wording of two clues. The pages of rules have the same background,
  and fit 80 by 24.
- That the notebook's times stay in line, and that a sighting's report fits, on days of up to six
  digits.
- That the beach, its list and the notebook don't change, in a letter or a color, when the weather
  under the blots is swapped for another, even after `d`.
- That a clue says when its thing had moved, and that the true current fits a clue that's traced as
  it says, however late it's found.
- That the right rows are blotted, with true clues, on 150 seeds. Also the order of the guesses, and
  that a seed's sea is the same wet or dry.
- That the chart, the list by the beach, the forecast, the news, each find and the closing title are
  true.
- That each tide is announced once, when the beach is next seen, even after several lookups.
- That a spill has one of each big thing, and that every cove is watched at times.
- The tide table's heights, and the water's level between high tides.
- That a player who sees only the screen, and follows the rules, gets the full set without
  combing in vain. That's eight dry seeds, at 80 by 44 and 80 by 24, and also after idling for weeks.
  It's also eight wet seeds at 80 by 24, by walking round the island first, with no lookup.
- That one who reads the diary from the game's state does so for any seed tried, and on average in
  less than half the days that it takes to comb every line. With a wet diary, a walk round the island
  settles every blot, and it takes under three fifths of those days.

Indexes and arithmetic that the compiler can't prove safe are checked at run time, as is that each
height in the tide table is from 3.0 to 4.3 m.
