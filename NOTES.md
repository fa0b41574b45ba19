# Notes

## Open questions
- Does a sighting count as shown if I never opened the notebook while it was there? Here it does. The
  notebook has it from the landing, so what's filled in doesn't depend on when I first look.

## Rules that must always hold
1. Each numbered duck exists exactly once: afloat, ashore or in my bag. What's in my bag stays there.
2. A stranded thing moves only when the water reaches its height again.
3. A tide strands things along its own height, and only on beaches that face the wind.
4. My notebook never lies: whatever it shows, other than my guesses and marks, is true. From a duck's
   last sighting, the tides, wind and current, blotted or not, lead to where it is now. No duck lands
   without having been sighted.
5. Every stranded duck lies in a line that I can see and haven't combed.
6. Combing a line gives me all the ducks in it, and no others.
7. I can finish the set by reasoning, and much sooner than by combing blindly.
8. No page gives away a blotted entry beyond what I've seen on the beaches, been told in sightings
   and clues, or looked up.
9. If I walk round the island on landing, I can work out every blot, and finish with no lookup and no
   combing in vain.
10. A seed has the same weather, ducks and sightings, wet or dry.
11. `d` never takes the cursor anywhere that I wouldn't reach by tracing that step correctly by hand.
12. `d` costs nothing, and never changes a pencil mark or the duck that I follow.
13. If I trace a clue as the game tells me to, the true current is always among those that fit.
14. A cell that the notebook has once shown me to have no line never becomes unknown again.

## Other rules
- The cargo starts miles out and circles a mile closer with each tide. It crosses the last mile only
  off a cove that's out of the wind, and only what has come inshore can be stranded.
- There's no deadline and no saved game. Only the full set shows the seed.
- The player lands at Ferry Sands at 08:00 on day 10, at neaps. Days count from the spill.
- High tides are 12 hours 25 minutes apart, and from 3.0 to 4.3 m. The tide table is the same in
  every game, and the weather never changes a tide's height.
- Combing has to start between 06:00 and 20:00, on a line that the flood hasn't covered. Once
  started, it finds whatever was there, whatever the flood or the dusk does. Walking is always
  possible.
- A line that the flood has covered is shown awash, and moves at high water.
- On a terminal of 16 colors, lines, flotsam and the player are black by day and white by night.
  The notebook and the pages of rules are black and blue on white.
- Every duck is sighted as it comes inshore. At each tide one cove, chosen at random, is watched too,
  and ducks afloat there are sighted again. The notebook keeps only a duck's last sighting.
- From day 100 the notebook's rows have no weekday, so that their times stay in line. Other dates
  keep theirs.
- If a sighting's report would be too long for 80 columns, as it can be from day 1000, its witness is
  just "Someone".
- If the first red bar is below the notebook's page, the top right corner gives its date and time.
- `d` takes the cursor down one row from a cell with no line or with a sighting, and from a line to
  the first red bar. Then it goes across by that row's current. It refuses if that tide hasn't come.
  The cursor then stays, and the notebook says why until it next moves. The reason may also go when I
  guess, mark, look up or change duck.
- A duck has at most one pencil mark, on a tide from its last sighting until now. On any other tide
  the pencil refuses, says why, and leaves the old mark.
- A notebook cell shows ≈ wherever I know that its tide left a line, even under a mark, as in `≈1?`.
  For Nos. 10 to 12 that leaves no room for the mark's ? or the + of a shared cell, so they show as
  `10≈`.
- A sighting cancels a pencil mark on an earlier tide. The list by the beach says when a marked line
  has been swept away, but never whether a mark is right.
- Six big things, such as a buoy, drift as the ducks do and show in their lines. They can't be taken.
  At least two ducks set out beside one.
- A find names all of its ducks, and pictures as many as fit, which is three in 80 columns.
- The title at the end depends only on the lines combed in vain plus the lookups: 0, up to 3, up to
  11, or more. The last page gives the two counts separately.

### The wet diary
- The wind is blotted for the morning tides of Sat 6, Sun 7 and Mon 8. Being on a cove, by day or
  night, fills in its cell for good, if no later tide has yet been as high.
- A sighting that the notebook has on one of those rows when I land fills in that one cell as having
  no line, even once the duck is seen again or bagged. One that a later sighting had already replaced
  fills in nothing. Nothing else is deduced, so the wind stays blotted even when all eight cells are
  known.
- A tide before the landing qualifies for a blotted current if its wind isn't blotted, some duck was
  afloat or lifted at it after its last sighting as of the landing, and it has a clue. A clue is a
  big thing that was afloat inshore just after the previous tide, and at the landing lies at a cove
  and height that only one of the four currents would have brought it to.
- The earliest and the latest qualifying tide are blotted, so two, one or none. Blots never move.
- With the cursor on a blotted current, the notebook names one clue and the cove that it was off. It
  adds where and when I first saw that thing on a beach. Just if that line was left after my landing,
  even on the spot where the thing lay before, it also says that it moved, and to trace it to then.
  A move after I've seen it changes nothing.
- I see a cove on landing, and as each walk, wait, combing or lookup ends. So a tide that falls during
  a walk comes first, and what a tide strands beside me is seen when I've finished.
- `g` steps a wind through N, NE and on to NW, calm and no guess, and a current through ←, ·, →, →→
  and no guess. It takes no time and is never judged. A guessed wind fills only unknown cells.
- An unknown cell shows as `░░░`, or with a guessed wind as `~~?` or `·?`. Under a mark those become
  `░1?`, `~1?` and `·1?`, or `10░`, `10~` and `10·`.
- The list by the beach treats a mark on an unknown cell as if a line had been left there, whatever
  the truth or my guess. So it says "swept!" once a later tide has been as high.
- A lookup has to start on Ferry Sands between 06:00 and 20:00, on a blotted row. It takes two hours,
  restores the whole row and replaces my guess. A tide in those hours is announced when I next see the
  beach, however many lookups come in between. A later lookup doesn't repeat it.
- `g` and `a` say why they refuse, and a refusal costs nothing.
- `d` refuses from an unknown cell, and when the row that it would reach has a blotted current.
  It never goes by a guess, right or wrong, and pencil marks make no difference to it.
- The key bar lists `d` on every row. On a blotted row it lists `g` and `a` in place of `s`, which
  still works.
- `--dry` has no second page of rules, and its last page doesn't count lookups.
