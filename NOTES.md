# Notes

## Open questions about the spec
None.

## Rules that must always hold
1. A lower-ranked behavior gets only the force that higher ones left over.
2. No agent exceeds its speed limit or is steered harder than its force limit, beyond rounding. The
   speed limit comes first, so one that arrives too fast is slowed at once.
3. Every agent belongs to exactly one reported group, and never with another kind, even as a stray.
   The least size decides only groups, and nobody's steering, motion or touching.
4. Reordering the input list changes no group's membership, and nobody's trip.
5. An agent reacts only to the nearest agents that it can see. If it's faster than its rest speed,
   those are in its field of view, and widening that never hides one that was in it.
6. Bad input is refused and changes nothing, so a NaN never spreads through a flock.
7. An agent is reported as touching just when its body overlaps another's, and the one named is the
   deepest.
8. Lower ranks don't press an agent's body into a wall or a corner, given the clearance and the
   room that README.md asks for, or further than that clearance out of its area. Walls and edges
   hold it together, whichever is ranked first.
9. An agent that only heads for its goal, and is held back by walls or edges, comes to rest if it has
   the room that README.md asks for. That's with the default weights and steps from 16,667
   microseconds to 50 ms, for speed limit 10, force 20 and clearance 1, or for 1.4, 3 and 0.3.
10. Two agents on their own that see each other, rank giving way first, and have the clearance, force
    and room that README.md asks for, never overlap. Giving way asks for nothing unless a companion is
    within the clearance, or on course to be.
11. A packed crowd that gives way, and only wants its goals, settles, in the open, against a barrier
    or around a rock of any size. That's if each agent sees all that press on it.
12. An agent that only follows a path takes every leg after the place where it joined, in order, and
    stays at the end unless the path is a loop. Undisturbed, it comes out of a corner as far to the
    left or right as it went in, lap after lap.
13. An agent keeps its place on every path that it follows. `Agent` is a plain value with room for
    two, so a ranking with more is refused.
14. A lone agent that ranks avoiding obstacles above a path gets around those that leave room for
    its body and its clearance beside the path's whole width. Its trip isn't done on the wrong side.
    The one known exception is a very short wall, which README.md warns of.

## Other rules that a user would notice
Steps and sight:
- All agents react to where the others were before the step. Groups are found after it.
- A step of no time moves nothing, but still applies speed limits and reports forces and groups.
- A behavior is charged for the full length of its force, even if it opposes a higher one.
- However large its weight, a behavior closes at most half of its gap in velocity in one step.
  Avoiding obstacles may close all of it, for one that's dead ahead.
- The edges of a field of view, and its range, count as inside.
- Of two agents at the same distance, the one with the lower id counts as nearer.
- Obstacles don't block sight. Obstacles, edges, paths and points are known even when out of view.
- Agents on one spot, and cruising agents at rest, set off in directions that come from their ids.

Walls and edges:
- Obstacles that face the same way, such as the pieces of one wall, brake an agent about as hard as
  the nearest would alone.
- The higher of two barriers (`avoid_obstacles` or `stay_within`) asks for what it would alone. Below
  half of the speed limit, the lower asks only for what that leaves undone, and doesn't turn the agent
  aside while the higher is pushing. It doesn't make up for one that pushes the other way.
- The lower also brakes for the corners of two areas. An agent slows a little to pass between an
  obstacle and an edge, and if the two leave it no room, the higher one wins.
- An agent is hemmed in if it's below half of its speed limit, inside the clearance of one obstacle,
  within one and a half clearances of another, and inside none. Then it doesn't turn aside, there's
  a slight drag on it, and a wall in many pieces holds it about as a whole one would.

Giving way:
- A course is judged by the two velocities, each cut to its speed limit, however far off the meeting
  is. Two that aren't exactly head-on pass on the side that they're already on.
- An agent has a slight drag on it while another is within its clearance. It brakes less for those
  that press on it if it's below half of its speed limit, and inside the clearance of an obstacle that
  it avoids at a higher rank.

Paths:
- An agent that joins a path at the nearest place prefers a leg that runs the way it's going, and one
  that no obstacle is in the way of.
- An agent cuts corners by up to the distance that it needs to turn at full speed, plus its lane's
  offset if that's on the inside, or a quarter of the path's length if that's less. It stops within
  half of the width of the path's end.
- An agent that's pushed aside on a straight path takes up its new lane. In a bend or just after one,
  it comes back by as much as cutting the corner could have moved it, unless it's held up.
- Left and right go by the way that the path runs, so an agent crosses over where a path doubles back.
- An agent slows to turn around an obstacle that leaves its path room, and may leave its lane to do
  so. Near one that leaves no room, its path takes no notice of any, and only avoiding them does. Of
  several clearances that are ranked above the path, the widest counts.
- If a loop is opened while an agent is on its closing leg, the agent goes back to the last point.
- If a ranking has the same points twice, the agent has one place on them, and the higher behavior
  says whether they're a loop. While it's on the closing leg, an open path below pulls it to the last
  point.

Groups:
- Agents are linked whichever way they face.
- If several members of a chain are equally close to some strays, the lowest of their ids stands for
  it in a tie with another chain. The strays' own ids play no part.
- An agent with no `group` is new, so any group that it's in is reported as formed. A group whose
  members were all removed just isn't listed.
- The largest parts of old groups pass their ids on first, and of two that tie, the one with the
  lowest member id. So if a group's largest part joins a larger one, its next part keeps the id.
- A new group gets the lowest id from 0 up that no agent came in with, so ids are reused once a group
  is gone.
