# Notes

## Open questions about the spec
- **Does any ranking need more than two paths?** An agent keeps its place on the two highest. Any
  lower one is joined afresh in each step, and can trap it where it comes back near itself. Room for
  any number would make `Agent` own memory, and some of today's programs would stop compiling.
- **Should an agent that has slowed to a stop see all around?** Only one whose velocity is zero does.
  One that stops at its goal keeps a speed of about 1e-13, so it still faces the way that it came, and
  ignores a shark behind it. The alternative is a speed under which it counts as at rest. The caller
  would have to give that, since a fraction of `max_speed` is wrong where that's set huge.
- **Should obstacles be solid?** They only push, so lower ranks can press an agent through a thin wall
  if its clearance is less than README.md asks. The alternative is to trim what lower ranks ask for
  near a wall, or to stop the move there, and then a step would no longer be just the sum of its
  behaviors.
- **Should behaviors share one cap on how much they correct in a step?** Each has its own, so four
  that are all at it overshoot together, and the agent shivers. Two are enough against a wall, and a
  sharp corner of many short walls can do it too. A behavior is at its cap once its weight times
  `max_force` times the step is half of `max_speed`. A shared cap would make what a behavior asks for
  depend on the rest of the ranking.

## Rules that must always hold
1. A lower-ranked behavior gets only the force that higher ones left over.
2. No agent is steered harder than its force limit, beyond rounding.
3. No agent exceeds its speed limit, beyond rounding. This outranks rule 2, so one that arrives too
   fast is slowed at once.
4. Every agent belongs to exactly one reported group.
5. Reordering the input list changes no group's membership.
6. An agent reacts only to the nearest agents that it can see.
7. Bad input is refused and changes nothing, so a NaN never spreads through a flock.
8. An agent that only follows a path takes every leg after the place where it joined, in order, and
   stays at the end unless the path is a loop.
9. Reordering the input list changes nobody's trip.
10. Lower ranks don't press an agent through a wall or a corner, given the clearance that README.md
    asks for, or further than that out of its area.

## Other rules that a user would notice
- All agents react to where the others were before the step. Groups are found after it.
- Agents are linked into groups whichever way they face.
- A behavior is charged for the full length of its force, even if it opposes a higher one.
- Of two behaviors that got the same force, the higher-ranked one dominates. If no force was spent,
  none does.
- An agent with no velocity sees all around. The edges of a field of view, and its range, count as
  inside.
- Of two agents at the same distance, the one with the lower id counts as nearer.
- Obstacles don't block sight. Obstacles, edges, paths and points are known even when out of view.
- Agents on one spot, and cruising agents at rest, set off in directions that come from their ids.
- However large its weight, a behavior closes at most half of its gap in velocity in one step.
  Avoiding obstacles may close all of it, for one that's dead ahead.
- Obstacles that face the same way, such as the pieces of one wall, brake an agent about as hard as
  the nearest would alone.
- An agent that's new to a path, and more than one width from its first point, joins it at the
  nearest place, preferring a leg that runs the way it's going.
- An agent cuts corners by up to the distance that it needs to turn at full speed, or a quarter of
  the path's length if that's less. It stops within half of the width of the path's end.
- If a loop is opened while an agent is on its closing leg, the agent goes back to the last point.
- If a ranking has the same points twice, the agent has one place on them, and the higher behavior
  says whether they're a loop. While it's on the closing leg, an open path below pulls it to the last
  point.
- A step of no time moves nothing, but still applies speed limits and reports forces and groups.
- An agent with no `group` is new, so any group that it's in is reported as formed. A group whose
  members were all removed just isn't listed.
- The largest parts of old groups pass their ids on first, and of two that tie, the one with the
  lowest member id. So if a group's largest part joins a larger one, its next part keeps the id.
- A new group gets the lowest id from 0 up that no agent came in with, so ids are reused once a group
  is gone.
