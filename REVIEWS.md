# Reviews

## 2027-01-07, at f7393b1
Two bugs, both seen from a caller that isn't committed. Below, a fish has speed limit 10, force 20,
radius 0 and a range of 30, and starts at rest. Weights are the defaults, and steps are 20 ms.

### Bug 1. Where a wall meets the edge of an area, an agent goes through the wall or far out of the area
**Input.** One fish at (30, 30), with the goal (-30, -30). One wall, from (0, -50) to (0, 100). The
ranking is `stay_within((-100, 0), (100, 100))`, `avoid_obstacles(1.0)`, `reach_goal()`. So it heads
into a square corner, with 30 units in which to brake.

**Right answer.** It stays on its own side of the wall, no more than about 0.25 outside its area, and
rests near (1, 0). That's rules 10 and 12 of NOTES.md, and "Obstacles and edges" in README.md. Both
barriers outrank the goal, and the clearance is four times what README.md asks for. With a second wall
along y = -1 in place of the area, it does rest there, and never goes below y = -0.011.

**What it did.** It crossed the wall in step 247, and ended at (-30, -0.016), on the far side.

Swapping the two barriers, as the demo ranks them, saves the wall, but then it's pressed out of its
area. A sharper corner is worse. For the slanted walls here, the fish starts halfway between the wall
and the edge at x = 60, with the goal (-50, 5):

| Wall | With the area ranked first | With the wall ranked first |
|-|-|-|
| The square corner above | Goes through the wall | 1.2 outside the area |
| (-100, -100) to (100, 100) | Goes through, at speed 6.2 | 1.9 outside |
| (-100, -50) to (100, 50) | Goes through, at speed 8.9 | 4.6 outside |
| (-100, -20) to (100, 20) | Goes through, at speed 7.2 | 7.1 outside |

- **It needs no goal.** Take the area (-50, -30) to (50, 30), divided by a wall from (-20, -60) to
  (20, 60). Fish `i`, from 0 to 29, starts at (35 + 2 * (i % 5), 2 * (i / 5)). Under the two barriers
  are `separate(3.0)`, `align()`, `cohere()` and `cruise(1.0)`. In five minutes, 20 of the 30 go
  through the wall if the area is first. If the wall is first, they get 2.5 outside the area.
- **In a thin corner it may not rest.** Rank `avoid_obstacles(1.0)`, `stay_within((-300, 0), (300, 300))`
  and `reach_goal()`, with a wall from (-200, -10) to (200, 10), and a fish at (60, 2) whose goal is
  (-50, -2). After an hour it still reaches full speed, swinging between x = -83 and 22, and up to 5
  outside its area. With a second wall in place of the area, it rests after 32 s.

### Bug 2. A view of just under 360 degrees is blind straight ahead
This is minor, since it takes a view within about 1e-7 of 360, and another agent exactly in line. A
view that's eased open gets there and stays: `degrees += (360 - degrees) * 0.1` ends at
359.9999999999998.

**Input.** A fish at (0, 0), with the velocity (5, 0) and `degrees: 359.9999999`, flees a shark at
(5, 0), with a distance of 15.

**Right answer.** The force is (-20, 0), as it is at 90, 359, 359.999999 and 360 degrees. A view is
centered on the way that the agent is moving, so widening it can't hide what's dead ahead.

**What it did.** The force was (0, 0). Two of README.md's walkers who swap (-5, 0) and (5, 0) with the
eased view pass through each other, with their centers 0.02 apart. At 359 or 360 they keep 0.6 apart.

### For the owner to decide
Each of these was tried, and could hurt a user. README.md gives all but the first.
- **Pausing one of two paths forgets it.** A fish has finished a tour that ends at its start, and has
  a second path in its ranking. After one step with the tour at weight 0, it takes the whole tour
  again. README.md says that a path is forgotten "when another replaces it", and here none was added.
- **A kind with no chain that's large enough still announces splits.** At a least size of 3, a group
  of three that drifts apart is reported as splitting into three groups of one. This is the open
  question in NOTES.md.
- **Narrow places fail with no sign.** At a clearance of 1, a fish is pressed through the side of a
  corridor that's 0.6 wide, and all of 21 stop in front of a doorway that's 1.8 wide.
- **At the default rest speed,** a fish with a 300 degree view that has stopped at its goal ignores a
  shark 3 behind it.
- **Strays at the center of a ring take quadratic time.** 25,000 in a ring of 25,000 took 0.8 s, and
  twice as many of each took 3.6 s, against 0.16 s at a least size of 1.

### Also tried, with no bug found
- Groups, strays, group ids, `formed` and `splits` matched a separate model in 3,000 shuffled worlds
  on small grids, with many ties, two kinds, old groups and split distances.
- Steps of 200,000 agents in seven layouts, such as diagonal lines, piles and far-off strays, took
  1 s at most.
- 3,000 open paths, including spirals, repeated laps, noisy traces and zigzags. All but eight agents
  stopped at the end, and those were on the last few of 299 legs when their 1,000 s ran out.
- 6,000 pairs that give way, at the least clearance and with goals that keep changing, never touched.
  Crowds of 24 to 400 with one goal settled without touching.
- 1,500 clusters of rocks with the goal among or inside them, cruising in pens of 3 to 256 sides, and
  doorways two clearances wide in thick and thin walls.
- No agents, extreme ids and counts, both examples in README.md, and the demo.

## 2027-01-07, at 69ed88f
A second review of the same code, which looked where the one above didn't. It found two more bugs,
both from a caller that isn't committed, and the two above are still open. A fish is as above. A
walker has speed limit 1.4, force 3, radius 0.25 and a range of 8, and starts at rest.

### Bug 3. Agents lose their lanes at a path's first corner, and go on in single file
**Input.** Five fish at (0, -8), (0, -4), (0, 0), (0, 4) and (0, 8). Their only behavior is
`follow_path`, through (0, 0), (100, 0) and (100, 100), with a width of 20. Run it for 100 s.

**Right answer.** They're still about 4 apart on the second leg, and stop spread from about x = 92 to
108. README.md says that an agent cuts corners "and keeps its lane within the width". With the last
point at (200, 0), they do keep their lanes, and stop at y = -8, -4, 0, 4 and 8.

**What it did.** They stopped on y = 100, at x = 101.013, 101.013, 100.967, 100.366 and 99.958. So a
spread of 16 became 1.05, and two that began 4 apart ended on one spot.

- Widths of 4 and 8 do the same, with the lanes scaled to fit.
- On a square loop with sides of 100, all five are within 0.01 of one line by the second lap.
- A gentle curve does it slowly. On a loop of 100 points around a circle of radius 50, the spread
  falls from 16 to 6 in 90 s.

### Bug 4. A crowd that gives way around a rock never settles
**Input.** 24 walkers, with walker `i` at (-4 - i / 5, i % 5 - 2), and all with the goal (0, 0). There's
a circle of radius 0.5 on that spot, like a fountain. The ranking is `avoid_obstacles(0.3)`,
`give_way(0.25)`, `reach_goal()`, and steps are 50 ms.

**Right answer.** They come to rest, by rule 16 of NOTES.md. They're of one size and see all around,
their clearance is over three times what two need, and the step is well under the 117 ms at which
README.md says that shivering can begin. With no rock they rest in 20 s, and with a long wall through
the goal in 26 s.

**What it did.** After an hour they were still shivering, at up to 5% of their speed limit, and each
reversed ten times a second on average. It's a tremble on the spot, so it matters most to a caller
who draws headings, or waits for the crowd to be still.

- Steps of 20 ms and 16,667 microseconds do it too, at 2% and 1% of the limit. So do fish of radius 2,
  with the layout and the rock eight times as large, and both clearances at 1.
- More companions don't cure it. With 30, crowds of 24 to 100 were still moving after 20 minutes in
  20 of 48 scenes with a rock of radius 0.5 to 2. All 48 with a wall, an edge or nothing came to rest.

### For the owner to decide
Each of these was tried, and could hurt a user. None is plainly ruled out.
- **A path around a wall can leave an agent on the wrong side, with its trip counted as done.**
  README.md advises such a path, and doesn't warn that cutting a corner can defeat it. Take a wall
  from (-300, 0) to (0, 0), and a path of width 2 through (-200, 2), (2, 2), (2, -2) and (-200, -2).
  Fish `i`, from 0 to 19, starts at (-20 - 3 * i, 2), and ranks `avoid_obstacles(1.0)`, `separate(3.0)`
  and the path. One never goes around, and ends near (-200, 1.4) with its `progress` at the path's
  end. A lone fish with a force of 2 does the same on a shorter path of that shape.
- **On a narrow path, someone standing in the way stops a walker for good.** A walker with
  `give_way(0.3)` above a path of width 0, from (0, 0) to (20, 0), stops at x = 9.2 if another stands
  at (10, 0). With `reach_goal()` in place of the path, it goes around. Bodies of radius 1 are stopped
  at a width of 1, and two of them that meet head-on lock together at a width of 0.25. README.md only
  warns of "a large obstacle".
- **Agents that `separate` around a goal may swing for good.** Fish `i`, from 0 to 6, starts at
  (4 * (i % 5) - 30, 4 * (i / 5) + 1), and ranks `separate(10.0)` and `seek((0, 0))`. After an hour they
  still reach a speed of 3.2, or 1.5 with a distance of 5. The step is a third of the one at which
  shivering can begin.
- **A fish that's exactly in line between two sharks only escapes from the very middle.** The sharks
  close in from (-10, 0) and (10, 0) at a speed of 2, and it flees at a distance of 15. From (0, 0) it
  keeps 9 away from both. From (0.1, 0) it's run down.

### Also tried, with no bug found
- 4,000 convex pens with changing goals, some with their sides cut unevenly into up to 200 pieces,
  with rocks inside, or with steps that vary from 0 to 20 ms. No fish got out.
- 16,000 runs at doorways, funnels, fences of posts and the ends of walls, with bodies, down to the
  least clearance. None was pressed in. In 30,000 jumbles of up to four walls, every agent came to rest.
- 4,000 pairs that give way while they chase each other, with uneven steps and the least clearance and
  range. None touched.
- Crowds with mixed speeds and forces, scattered goals, goals in one line, shuffled places on a grid,
  or a body that can't move. They settled. Of 200 crowds each with two clearances, in a small area, and
  at the end of a path, 2, 3 and 7 were still moving after 40,000 steps, at under 1% of their limit.
- 3,000 small loops, with drawn widths and forces. No agent stalled. Chasers caught all slower prey.
- A scene with every behavior but `seek`, scaled by powers of two from 2^-60 to 2^40, gave the same
  positions, scaled, after 1,000 steps.
- A step took 0.2 s for 100,000 kinds with a path each, and at most 1.7 s for 100,000 agents with
  partial views, in a ring or a line. It took 21 ms for 100 agents on a loop of 100,000 points.
