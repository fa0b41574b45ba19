# Lines on the Beach

Twelve numbered bath ducks are circling an island. They hide in the lines of debris that the tides
leave on its eight coves. With a tide table and a weather diary, work out which line each one is in,
and comb it before a bigger tide moves it on.

    stet build
    tmp/main             # a new spill
    tmp/main --seed 1    # the same spill, in the same weather, every time

It needs a UTF-8 terminal of at least 80 by 24, and looks best in full color.

## Playing
At each high tide, in this order:
1. The water **lifts** every line at its height or lower.
2. The current **carries** all that's afloat, one cove for each arrow. → is clockwise.
3. The wind **strands** what's just off the three coves that face it, at that tide's height.

| Key | On the beach | In the notebook |
|-|-|-|
| ← → or h l | walk to the next cove (1 hour) | move across the coves |
| ↑ ↓ or k j | step to another line | move through the tides |
| Space | comb this line (4 hours) | pencil the duck in here, or rub it out |
| w | wait for high tide, or at night for dawn | |
| Tab, Shift-Tab | | follow another duck |
| s | | go back to its sighting |
| n | open the notebook | close it |
| ? | read the rules | read the rules |
| q | quit | close it |

For a first duck, start seed 1 and press `n`. No. 1 was seen off NE on Friday. Press ↓ → ↓ →, to go
as the current did, and you reach `≈≈≈`: it was stranded on SE at 3.6 m. But the next tide has a red
bar, since it was just as high. Press ↓ → →, to SW. No tide has reached 3.6 m since. Press Space to
pencil that in, `n`, → three times, and Space to comb.

## What's proved
For any tides, wind and current:
- Each of the twelve numbers belongs to exactly one duck, which is afloat, ashore or in the bag. No
  tide puts a duck in the bag, and nothing takes one out.
- A tide leaves a stranded duck or piece of flotsam alone unless it reaches its height. Whatever is
  loose inshore goes just as far as the current, and lands at the tide's height exactly when that
  cove faces the wind.
- Whatever is far out goes with the current, and comes a mile closer with each tide. Only an onshore
  wind holds it off, at the last mile.
- A duck is sighted just when it comes inshore or is afloat inshore at that tide's watched cove,
  and never where that tide left a line.
- Replaying the diary from a missing duck's last sighting gives where it is now, and it's still with
  any flotsam that it was then seen beside. A duck that nobody has sighted is still far out.
- A tide leaves a line on each windward cove, which lasts just until a later tide is as high. There
  are no other lines. Every stranded duck is in a line that hasn't been combed.

For any seed, and whatever the player does:
- A high tide comes every 12 hours 25 minutes, at the height that the tide table gives.
- A walk takes an hour, to the next cove. A wait ends at the next high tide, or at night at dawn.
  Meanwhile ducks, flotsam and lines change only by the tides that fall in that time.
- Combing works exactly when there's an uncombed line at that height on the player's cove, in
  daylight, that the water hasn't covered. Where the water is between high tides is only tested.
- It bags all of that line's ducks and no others, marks the line combed, and takes four hours. Any
  other change to ducks, flotsam or lines is by a tide in those hours. It counts as in vain just if
  the line had no duck. A refused combing changes nothing in the game, and costs no time.
- The game counts as won just when every duck is in the bag.
- The pencil works on just the tides from a missing duck's last sighting until now. It moves or rubs
  out that duck's mark alone, and when it refuses, every mark stays.

The proofs stop at the game's state. None is about the screen, or about which action a key calls and
for which line. They cover calls that return, so they don't rule out a panic.

## What's only tested
- That the keys do what they say.
- That the beach shows each line and its flotsam at the right height, and that they stand out from
  every sand, by day and night, wet, dry or awash. That's tried with no colors, 16, 256 and full
  color. The 16 are tried as xterm, VGA, Tango and Solarized paint them. Other themes may differ.
- That the notebook's rows, red bars, sightings and marks are true, in each of those palettes.
- That the chart, the list by the beach, the forecast, the news, each find and the closing title are
  true.
- That a spill has one of each big thing, and that every cove is watched at times.
- The tide table's heights, and the water's level between high tides.
- That a player who sees only the screen, and follows the rules page, gets the full set without
  combing in vain. That's eight seeds, at 80 by 44 and 80 by 24, and also after idling for weeks.
- That one who reads the diary from the game's state does so for any seed tried, and on average in
  less than half the days that it takes to comb every line.

Indexes and arithmetic that the compiler can't prove safe are checked at run time, as is that each
height in the tide table is from 3.0 to 4.3 m.
