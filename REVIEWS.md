# Reviews

## 2027-01-07, at f7393b1
Two bugs, both seen from a caller that isn't committed. Below, a fish has speed limit 10, force 20,
radius 0 and a range of 30, and starts at rest. Weights are the defaults, and steps are 20 ms.

### Bug 1. Where a wall meets the edge of an area, an agent goes through the wall or far out of the area
**Input.** One fish at (30, 30), with the goal (-30, -30). One wall, from (0, -50) to (0, 100). The
ranking is `stay_within((-100, 0), (100, 100))`, `avoid_obstacles(1.0)`, `reach_goal()`. So it heads
into a square corner, with 30 units in which to brake.

**Right answer.** It stays on its own side of the wall, no more than about 0.25 outside its area, and
rests near (1, 0). That's rules 10 and 12 of NOTES.md, and "Obstacles and edges" in README.md. Both
barriers outrank the goal, and the clearance is four times what README.md asks for. With a second wall
along y = -1 in place of the area, it does rest there, and never goes below y = -0.011.

**What it did.** It crossed the wall in step 247, and ended at (-30, -0.016), on the far side.

Swapping the two barriers, as the demo ranks them, saves the wall, but then it's pressed out of its
area. A sharper corner is worse. For the slanted walls here, the fish starts halfway between the wall
and the edge at x = 60, with the goal (-50, 5):

| Wall | With the area ranked first | With the wall ranked first |
|-|-|-|
| The square corner above | Goes through the wall | 1.2 outside the area |
| (-100, -100) to (100, 100) | Goes through, at speed 6.2 | 1.9 outside |
| (-100, -50) to (100, 50) | Goes through, at speed 8.9 | 4.6 outside |
| (-100, -20) to (100, 20) | Goes through, at speed 7.2 | 7.1 outside |

- **It needs no goal.** Take the area (-50, -30) to (50, 30), divided by a wall from (-20, -60) to
  (20, 60). Fish `i`, from 0 to 29, starts at (35 + 2 * (i % 5), 2 * (i / 5)). Under the two barriers
  are `separate(3.0)`, `align()`, `cohere()` and `cruise(1.0)`. In five minutes, 20 of the 30 go
  through the wall if the area is first. If the wall is first, they get 2.5 outside the area.
- **In a thin corner it may not rest.** Rank `avoid_obstacles(1.0)`, `stay_within((-300, 0), (300, 300))`
  and `reach_goal()`, with a wall from (-200, -10) to (200, 10), and a fish at (60, 2) whose goal is
  (-50, -2). After an hour it still reaches full speed, swinging between x = -83 and 22, and up to 5
  outside its area. With a second wall in place of the area, it rests after 32 s.

### Bug 2. A view of just under 360 degrees is blind straight ahead
This is minor, since it takes a view within about 1e-7 of 360, and another agent exactly in line. A
view that's eased open gets there and stays: `degrees += (360 - degrees) * 0.1` ends at
359.9999999999998.

**Input.** A fish at (0, 0), with the velocity (5, 0) and `degrees: 359.9999999`, flees a shark at
(5, 0), with a distance of 15.

**Right answer.** The force is (-20, 0), as it is at 90, 359, 359.999999 and 360 degrees. A view is
centered on the way that the agent is moving, so widening it can't hide what's dead ahead.

**What it did.** The force was (0, 0). Two of README.md's walkers who swap (-5, 0) and (5, 0) with the
eased view pass through each other, with their centers 0.02 apart. At 359 or 360 they keep 0.6 apart.

### For the owner to decide
Each of these was tried, and could hurt a user. README.md gives all but the first.
- **Pausing one of two paths forgets it.** A fish has finished a tour that ends at its start, and has
  a second path in its ranking. After one step with the tour at weight 0, it takes the whole tour
  again. README.md says that a path is forgotten "when another replaces it", and here none was added.
- **A kind with no chain that's large enough still announces splits.** At a least size of 3, a group
  of three that drifts apart is reported as splitting into three groups of one. This is the open
  question in NOTES.md.
- **Narrow places fail with no sign.** At a clearance of 1, a fish is pressed through the side of a
  corridor that's 0.6 wide, and all of 21 stop in front of a doorway that's 1.8 wide.
- **At the default rest speed,** a fish with a 300 degree view that has stopped at its goal ignores a
  shark 3 behind it.
- **Strays at the center of a ring take quadratic time.** 25,000 in a ring of 25,000 took 0.8 s, and
  twice as many of each took 3.6 s, against 0.16 s at a least size of 1.

### Also tried, with no bug found
- Groups, strays, group ids, `formed` and `splits` matched a separate model in 3,000 shuffled worlds
  on small grids, with many ties, two kinds, old groups and split distances.
- Steps of 200,000 agents in seven layouts, such as diagonal lines, piles and far-off strays, took
  1 s at most.
- 3,000 open paths, including spirals, repeated laps, noisy traces and zigzags. All but eight agents
  stopped at the end, and those were on the last few of 299 legs when their 1,000 s ran out.
- 6,000 pairs that give way, at the least clearance and with goals that keep changing, never touched.
  Crowds of 24 to 400 with one goal settled without touching.
- 1,500 clusters of rocks with the goal among or inside them, cruising in pens of 3 to 256 sides, and
  doorways two clearances wide in thick and thin walls.
- No agents, extreme ids and counts, both examples in README.md, and the demo.
