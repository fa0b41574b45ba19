# Notes

## Rules that must always hold
1. Each numbered duck exists exactly once: afloat, ashore or in my bag. What's in my bag stays there.
2. A stranded thing moves only when the water reaches its height again.
3. A tide strands things along its own height, and only on beaches that face the wind.
4. My notebook never lies: whatever it shows, other than my guesses and marks, is true. From a duck's
   last sighting, the tides, wind and current, blotted or not, lead to where it is now. No duck lands
   without having been sighted.
5. Every stranded duck lies in a line that I can see and haven't combed.
6. Combing a line gives me all the ducks in it, and no others.
7. I can finish the set by reasoning, and much sooner than by combing blindly.
8. No page gives away a blotted entry beyond what I've seen on the beaches, been told in sightings
   and clues, or looked up.
9. If I walk round the island on landing, I can work out every blot, and finish with no lookup and no
   combing in vain.
10. A seed has the same weather, ducks and sightings, wet or dry.
11. `d` never takes the cursor anywhere that I wouldn't reach by tracing that step correctly by hand.
    It costs nothing, and never changes a pencil mark or the duck that I follow.
12. If I trace a clue as the game tells me to, the true current is always among those that fit.
13. A cell that the notebook has once shown me to have no line never becomes unknown again.

## Other rules

### The sea
- High tides are from 3.0 to 4.3 m. The tide table is the same in every game, and the weather never
  changes a tide's height.
- The cargo starts miles out and circles a mile closer with each tide. It crosses the last mile only
  off a cove that's out of the wind, and only what has come inshore can be stranded.
- Every duck is sighted as it comes inshore. At each tide one cove, chosen at random, is watched too,
  and ducks afloat there are sighted again. The notebook keeps only a duck's last sighting.
- Six big things, such as a buoy, drift as the ducks do and show in their lines. They can't be taken.
  At least two ducks set out beside one.

### The beach
- I land at Ferry Sands at 08:00 on day 10, at neaps. Days count from the spill.
- Daylight is from 06:00 to 20:00. Combing or a lookup only has to start in it, and combing finds
  whatever was there, whatever the flood or the dusk then does. I can walk at any hour.
- A line that the flood has covered is shown awash, and moves at high water.
- I see a cove on landing, and as each walk, wait, combing or lookup ends. So a tide that falls during
  a walk comes first, and what a tide strands beside me is seen when I've finished.
- Each tide is announced once, when I next see the beach, however many lookups come in between.
- The list by the beach says "swept!" of a marked line once a later tide has been as high, but never
  whether a mark is right. It takes a mark on an unknown cell to be on a line, whatever the truth or
  my guess.
- A find names all of its ducks, and pictures as many as fit, which is three in 80 columns.

### The notebook
- From day 100 its rows have no weekday, so that their times stay in line.
- If a sighting's report would be too long for 80 columns, as it can be from day 1000, its witness is
  just "Someone".
- If the first red bar is below the page, the top right corner gives its date and time.
- A duck has at most one pencil mark. A sighting cancels a mark on an earlier tide.
- A cell shows `≈≈≈` if I know that its tide left a line, and `·` if I know that it didn't. An unknown
  cell shows `░░░`, or with a guessed wind `~~?` or `·?`. A mark leaves one sign of a line or of an
  unknown cell showing, as in `≈1?`, `░1?`, `~1?` and `·1?`. For Nos. 10 to 12 that sign follows the
  number, as in `10≈`, in place of the mark's ? or the + of a shared cell.
- `d` takes the cursor down one row from a cell with no line, and from a line to the first red bar.
  Then it goes across by that row's current. It refuses from an unknown cell, and if that tide hasn't
  come or its current is blotted. Guesses and pencil marks make no difference to it.
- When the pencil, `d`, `g` or `a` refuses, it costs nothing and changes nothing. The notebook says why
  until I next move the cursor, change duck, use one of those four, or open it again.
- The key bar lists `d` on every row. On a blotted row it lists `g` and `a` in place of `s`.

### The wet diary
- The wind is blotted for the morning tides of Sat 6, Sun 7 and Mon 8.
- A sighting that's in the notebook at the landing counts as shown, whether or not I open it. On one
  of those rows it fills in its cell as having no line, even once the duck is seen again or bagged.
  One that a later sighting had already replaced fills in nothing.
- Nothing is deduced for me, so a wind stays blotted even when all eight of its cells are known.
- A tide before the landing qualifies for a blotted current if its wind isn't blotted, some duck was
  afloat or lifted at it after its last sighting as of the landing, and it has a clue. A clue is a
  big thing that was afloat inshore just after the previous tide, and at the landing lies at a cove
  and height that only one of the four currents would have brought it to. The earliest and the latest
  qualifying tide are blotted, so two, one or none.
- The notebook names one clue and the cove that it was off, and adds where and when I first saw that
  thing on a beach. It says that the thing moved just if that line was left after my landing, even on
  the spot where the thing lay before.
- `g` steps a wind through N, NE and on to NW, calm and no guess, and a current through ←, ·, →, →→
  and no guess.
- A lookup restores the whole row, and replaces my guess.

### The other pages
- `--dry` has no second page of rules.
- The title at the end depends only on the lines combed in vain plus the lookups: 0, up to 3, up to
  11, or more. The last page gives the two counts separately, and with `--dry` only the first. No other
  page shows the seed.
- On a terminal of 16 colors, lines, flotsam and the player are black by day and white by night.
  The notebook and the pages of rules are black and blue on white.
