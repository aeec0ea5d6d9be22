// Tries the rule that an agent gets around obstacles, through the gaps between them, and out of any
// that it starts in.

import flock { Agent, Behavior, Obstacle, vector }
import random
import ../helpers { Kind, fish, in_either_order, is_near, pieces, run, scene_of }
import ./tanks { floor }

test "an agent goes around a rock that's dead ahead, and reaches its goal" {
  goal = vector(60.0, 0.0)
  rock = Obstacle.circle(vector(30.0, 0.0), 8.0)
  scene = scene_of([Behavior.avoid_obstacles(1.0), Behavior.seek(goal)], [rock])
  frames = run([fish(1, 0.0, each(0.0, 0.1, -3.0))], scene, 25s, 50ms).list()
  expect frames.all(frame => not is_near(frame.agents[0].position, vector(30.0, 0.0), 8.5))
  expect is_near(frames[frames.size - 1].agents[0].position, goal, 0.1)
}

test "an agent gets along a corridor or through a doorway that's too narrow for its clearance" {
  goal = vector(60.0, 0.0)
  walls: List<Obstacle> = each(
    [0.75, -0.75].map(y => Obstacle.wall(vector(-9.0, y), vector(90.0, y))),
    [0.25, -0.25].map(y => Obstacle.wall(vector(-9.0, y), vector(90.0, y))),
    [0.9, -0.9].map(y => Obstacle.wall(vector(30.0, y), vector(30.0, y * 90.0))),
  )

  scene = scene_of([Behavior.avoid_obstacles(1.0), Behavior.seek(goal)], walls)
  expect is_near(
    run([fish(1, 0.0, each(0.0, 0.1))], scene, 90s, 50ms).ending()[0].position,
    goal,
    0.1,
  )
}

test "every agent gets through a doorway that's two clearances wider than its body" {
  set_time_limit(120s)
  radius = each(0.0, 0.5, 2.0, 8.0)
  (spacing, count, elapsed) = if radius == 0.0 {
    (1, each(1, 100), each(16_667us, 20ms, 50ms))
  } else {
    (2, each(1, 30), each(16_667us, 50ms))
  }

  walls = [1.0, -1.0].flat_map(y => {
    pieces(vector(0.0, y * (radius + 1.0)), vector(0.0, y * 30.0), count)
  })

  // They start in a row that's 20 wide, as far in front of the doorway as their goal is behind it.
  goal = vector(10.0 * F64(spacing), 0.0)
  agents = List.filled_by(20 / spacing, id => {
    Agent { ..fish(id, -goal.x, (F64(id) + 0.5) * F64(spacing) - 10.0), radius, goal }
  })

  scene = scene_of([Behavior.avoid_obstacles(1.0), Behavior.reach_goal()], walls)
  ending = run(agents, scene, elapsed * 1500, elapsed).ending()
  expect ending.all(agent => is_near(agent.position, goal, 0.1))
}

test "a fish gets between an edge and an obstacle that leaves it its clearance" {
  y = each(1.1, 2.0)
  obstacle = each(
    Obstacle.wall(vector(0.0, y), vector(each(-40.0, 0.0, 40.0), 90.0)),
    Obstacle.circle(vector(0.0, y + 8.0), 8.0),
  )

  barriers = in_either_order(floor(), Behavior.avoid_obstacles(1.0))
  scene = scene_of(barriers + [Behavior<Kind>.seek(vector(40.0, 0.0))], [obstacle])
  expect is_near(
    run([fish(1, -40.0, 0.0)], scene, 20s, 50ms).ending()[0].position,
    vector(40.0, 0.0),
    0.1,
  )
}

test "an agent that starts in the very middle of a rock gets out" {
  scene = scene_of([Behavior.avoid_obstacles(1.0)], [Obstacle.circle(vector(0.0, 0.0), 8.0)])
  expect run([fish(1, 0.0, 0.0)], scene, 4s, 50ms).ending()[0].position.length() > 8.0
}

test "an agent that starts where two rocks overlap gets out" {
  rocks = [-3.0, 3.0].map(x => Obstacle.circle(vector(x, 0.0), 5.0))
  scene = scene_of([Behavior.avoid_obstacles(1.0)], rocks)
  expect run([fish(1, each(0.0, 1.0), 0.0)], scene, 4s, 50ms).ending()[0].position.length() > 8.0
}

// Its id sends it along the walls, so only swerving takes it off their middle line.
test "an agent that starts on the middle line of two thick walls gets out" {
  walls =
    [-7.0, -6.0].map(x => Obstacle.wall(vector(x, 0.0), vector(x + 12.0, 0.0), thickness: 8.0))
  scene = scene_of([Behavior.avoid_obstacles(1.0)], walls)
  expect run([fish(0, 0.0, 0.0)], scene, 15s, 50ms).ending()[0].position.length() > 15.0
}

// Whole coordinates often put the agent on a spine, or exactly between two. A wall with no length
// is a circle.
test "an agent gets out of any two obstacles" (seed: u32) {
  var rng = random.new(seed)
  spines = List.filled_by(2, _ => {
    middle = vector(F64(rng.below(5) - 2), F64(rng.below(3) - 1))
    half = vector(F64(rng.below(2)), F64(rng.below(2))) * 6.0
    (middle - half, middle + half)
  })

  walls = spines.map(((start, end)) => Obstacle.wall(start, end, thickness: 8.0))
  scene = scene_of([Behavior.avoid_obstacles(1.0)], walls)

  // Nothing brakes it once it's out, and no obstacle reaches this far.
  expect run([fish(rng.below(9), 0.0, 0.0)], scene, 15s, 50ms).ending()[0].position.length() > 15.0
}
