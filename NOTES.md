# Notes

## Open questions
- The spec doesn't say how a player learns "the right day". Here, islanders report ducks that they
  see afloat, and the player traces each one forward from its report.
- Does a tide strand *everything* that floats off a windward beach? Here, only what has come
  inshore. The cargo starts miles out and circles a mile closer with each tide, or it would all
  land in the first day or two. It crosses the last mile only off a cove that's out of the wind.
- The spec has no way to lose and doesn't ask for saving, so there's no deadline and no saved game.

## Rules that must always hold
1. Each numbered duck exists exactly once: afloat, ashore or in my bag. What's in my bag stays there.
2. A stranded thing moves only when the water reaches its height again.
3. A tide strands things along its own height, and only on beaches that face the wind.
4. My notebook never lies: from a duck's last sighting, the recorded tides, wind and current lead
   to where it is now. No duck lands without having been sighted.
5. Every stranded duck lies in a line that I can see and haven't combed.
6. Combing a line gives me all the ducks in it, and no others.
7. I can finish the set by reasoning, and much sooner than by combing blindly.
