# Notes

## Open questions
- The spec doesn't say how a player learns "the right day". Here, islanders report ducks that they
  see afloat, and the player traces each one forward from its report.
- Does a tide strand *everything* that floats off a windward beach? Here, only what has come
  inshore. The cargo starts miles out and circles a mile closer with each tide, or it would all
  land in the first day or two. It crosses the last mile only off a cove that's out of the wind.
- The spec has no way to lose and doesn't ask for saving, so there's no deadline and no saved game.
- Should the flood or the dusk cut a combing short? Here, one that has begun finds every duck in the
  line, even if the water covers it minutes later.
- Should a player who leaves early be told the seed? Here, only the full set shows it, so an
  unfinished game can be played again only if it was started with `--seed`.

## Rules that must always hold
1. Each numbered duck exists exactly once: afloat, ashore or in my bag. What's in my bag stays there.
2. A stranded thing moves only when the water reaches its height again.
3. A tide strands things along its own height, and only on beaches that face the wind.
4. My notebook never lies: from a duck's last sighting, the recorded tides, wind and current lead
   to where it is now. No duck lands without having been sighted.
5. Every stranded duck lies in a line that I can see and haven't combed.
6. Combing a line gives me all the ducks in it, and no others.
7. I can finish the set by reasoning, and much sooner than by combing blindly.

## Other rules
- The player lands at Ferry Sands at 08:00 on day 10, at neaps. Days count from the spill.
- High tides are 12 hours 25 minutes apart, and from 3.0 to 4.3 m. The tide table is the same in
  every game, and the weather never changes a tide's height.
- Combing has to start between 06:00 and 20:00, on a line that the flood hasn't covered. Once
  started, it finds whatever was there. Walking is always possible.
- A line that the flood has covered is shown awash, and moves at high water.
- On a terminal of 16 colors, lines, flotsam and the player are black by day and white by night.
- Every duck is sighted as it comes inshore. At each tide one cove, chosen at random, is watched too,
  and ducks afloat there are sighted again. The notebook keeps only a duck's last sighting.
- If the first red bar is below the notebook's page, the top right corner gives its date and time.
- A duck has at most one pencil mark, on a tide from its last sighting until now. On any other tide
  the pencil refuses, says why, and leaves the old mark.
- A notebook cell shows ≈ wherever its tide left a line, even under a mark, as in `≈1?`. For Nos. 10
  to 12 that leaves no room for the ? of a guess or the + of a shared cell, so they show as `10≈`.
- A sighting cancels a pencil mark on an earlier tide. The list by the beach says when a marked line
  has been swept away, but never whether a mark is right.
- Six big things, such as a buoy, drift as the ducks do and show in their lines. They can't be taken.
  At least two ducks set out beside one.
- A find names all of its ducks, and pictures as many as fit, which is three in 80 columns.
- The title at the end depends only on how many lines were combed in vain: 0, up to 3, up to 11, or
  more.
