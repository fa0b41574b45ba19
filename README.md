# Lines on the Beach

Twelve numbered bath ducks are circling an island. They hide in the lines of debris that the tides
leave on its eight coves. With a tide table and a weather diary, work out which line each one is in,
and comb it before a bigger tide moves it on.

    stet build
    tmp/main             # a new spill
    tmp/main --seed 1    # the same spill, in the same weather, every time

It needs a UTF-8 terminal of at least 80 by 24, and looks best in full color.

## Playing
At each high tide, in this order:
1. The water **lifts** every line at its height or lower.
2. The current **carries** all that's afloat, one cove for each arrow. → is clockwise.
3. The wind **strands** what's just off the three coves that face it, at that tide's height.

| Key | On the beach | In the notebook |
|-|-|-|
| ← → or h l | walk to the next cove (1 hour) | move across the coves |
| ↑ ↓ or k j | step to another line | move through the tides |
| Space | comb this line (4 hours) | pencil the duck in here, or rub it out |
| w | wait for high tide, or at night for dawn | |
| Tab, Shift-Tab | | follow another duck |
| s | | go back to its sighting |
| n | open the notebook | close it |
| ? | read the rules | read the rules |
| q | quit | close it |

For a first duck, start seed 1 and press `n`. No. 1 was seen off NE on Friday. Go down and right
twice, as the current did, and you reach `≈≈≈`: it was stranded on SE at 3.6 m. But the next tide has
a red bar, since it was just as high. Go down, and right twice, to SW. No tide has reached 3.6 m
since. Press Space to pencil that in, `n`, → three times, and Space to comb.

## What's proved
For any tides, wind and current:
- Each of the twelve numbers belongs to exactly one duck, which is afloat, ashore or in the bag. No
  tide puts a duck in the bag or takes one out.
- A tide leaves a stranded duck or piece of flotsam alone unless it reaches its height. Whatever is
  loose inshore goes just as far as the current, and lands at the tide's height exactly when that
  cove faces the wind.
- Replaying the diary from a missing duck's last sighting gives where it is now. A duck that nobody
  has sighted is still far out.
- A tide removes just the lines that it reaches, and leaves one on each windward cove. Every stranded
  duck is in a line that hasn't been combed.
- Combing a line bags all of its ducks and moves no other duck or flotsam. A refused combing costs
  no time.

## What's only tested
- That the screen shows the diary and the lines truly, and that the keys do what they say.
- The tide table, the water's level, and that each tide comes at its time.
- That a duck stays with the flotsam that it was seen beside.
- That a player who reads the notebook gets the full set without combing in vain, on average in less
  than half the days that it takes to comb every line.

Indexes and arithmetic that the compiler can't prove safe are checked at run time.
