import flock { Agent, Behavior, Obstacle, vector }
import random
import ./helpers { Kind, first_steering, fish, is_near, pieces, run, scene_of }

test "an agent goes around a rock that's dead ahead, and reaches its goal" {
  goal = vector(60.0, 0.0)
  rock = Obstacle.circle(vector(30.0, 0.0), 8.0)
  scene = scene_of([Behavior.avoid_obstacles(1.0), Behavior.seek(goal)], [rock])
  frames = run([fish(1, 0.0, each(0.0, 0.1, -3.0))], scene, 25s, 50ms).list()
  expect frames.all(frame => not is_near(frame.agents[0].position, vector(30.0, 0.0), 8.5))
  expect is_near(frames[frames.size - 1].agents[0].position, goal, 0.1)
}

test "moving along a wall or away from it costs no force" {
  wall = Obstacle.wall(vector(-50.0, 0.0), vector(50.0, 0.0), thickness: 2.0)
  scene = scene_of([Behavior.avoid_obstacles(1.0)], [wall])
  agent = fish(1, 0.0, 2.5, each(vector(10.0, 0.0), vector(0.0, 10.0)))
  expect first_steering([agent], scene).dominant is none
}

test "an agent whose goal is behind a wall comes to rest at the clearance" {
  wall = Obstacle.wall(vector(-90.0, 0.0), vector(90.0, 0.0), thickness: 2.0)
  scene = scene_of([Behavior.avoid_obstacles(1.0), Behavior.seek(vector(0.0, -9.0))], [wall])
  agent = run([fish(1, 0.0, 20.0)], scene, 30s, 50ms).ending()[0]
  expect is_near(agent.position, vector(0.0, 2.0), 0.2) and agent.velocity.length() < 0.01
}

test "an agent that starts in the very middle of a rock gets out" {
  scene = scene_of([Behavior.avoid_obstacles(1.0)], [Obstacle.circle(vector(0.0, 0.0), 8.0)])
  expect run([fish(1, 0.0, 0.0)], scene, 4s, 50ms).ending()[0].position.length() > 8.0
}

test "a lower-ranked goal can't drag an agent out of a pen, even at a sharp corner" (seed: u32) {
  var rng = random.new(seed)
  corners = [vector(-20.0, -12.0), vector(40.0, 0.0), vector(-20.0, 12.0)]
  walls = List.filled_by(3, i => Obstacle.wall(corners[i], corners[(i + 1) % 3]))
  lure = vector(rng.normal(), rng.normal()) * 200.0
  scene = scene_of([Behavior.avoid_obstacles(1.0), Behavior.seek(lure, weight: 50.0)], walls)
  for frame in run([fish(1, 0.0, 0.0, vector(rng.normal(), rng.normal()) * 9.0)], scene, 8s, 50ms) {
    for i, corner in corners {
      expect (corners[(i + 1) % 3] - corner).cross(frame.agents[0].position - corner) > 0.0
    }
  }
}

test "cruising agents stay in their area, and don't stall at its edges or corners" {
  area = Behavior<Kind>.stay_within(vector(20.0, -20.0), vector(-20.0, 20.0))
  velocity = each(vector(10.0, 0.0), vector(7.0, 7.0), vector(-3.0, 9.0), vector(1.0, -9.0))
  frames =
    run([fish(1, 0.0, 0.0, velocity)], scene_of([area, Behavior.cruise(1.0)]), 30s, 50ms).list()
  expect frames.all(frame => frame.agents[0].position.max_abs_component() < 20.5)
  expect frames.count(frame => frame.agents[0].velocity.length() < 3.0) < frames.size / 5
}

test "an agent outside its area comes back" {
  area = Behavior<Kind>.stay_within(vector(-20.0, -20.0), vector(20.0, 20.0))
  expect run([fish(1, 70.0, -50.0)], scene_of([area]), 10s, 50ms)
      .ending()[0].position
      .max_abs_component()
    < 20.5
}

test "an obstacle's bad argument is refused" {
  expect Obstacle.circle(vector(0.0, 0.0), -1.0) fails :bad_argument("radius")
  expect Obstacle.wall(vector(0.0, 0.0), vector(F64.infinity(), 0.0)) fails :bad_argument("end")
}

// Obstacles are skipped by their bounds, which are tight for a level wall and loose for a slanted
// one. So this fails if one is skipped while it still matters.
test "a wall ahead brakes an agent just as hard, whichever way the scene is turned" {
  (gap, weight) = (F64(each(1..25)), each(1.0, 16.0))
  forces = [vector(1.0, 0.0), vector(0.6, 0.8)].map(ahead => {
    (middle, half) = (ahead * gap, ahead.perpendicular() * 90.0)
    wall = Obstacle.wall(middle - half, middle + half)
    scene = scene_of([Behavior.avoid_obstacles(1.0, weight)], [wall])
    first_steering([fish(1, 0.0, 0.0, ahead * 10.0)], scene).shares[0].asked
  })

  expect forces[0].is_near(forces[1], 1e-9)
}

// The wedges are from 1 to 33 degrees.
test "an agent that's lured at full speed into a wedge comes to rest inside it" {
  (tip, opening) = (vector(100.0, 0.0), each(1.0, 4.0, 8.0, 30.0))
  walls = [opening, -opening].map(y => Obstacle.wall(vector(0.0, y), tip))
  lure = Behavior<Kind>.seek(vector(900.0, 0.0), weight: each(2.0, 50.0))
  scene = scene_of([Behavior.avoid_obstacles(1.0), lure], walls)
  frames = run([fish(1, 0.0, 0.0, vector(10.0, 0.0))], scene, 120s, 50ms).list()
  for frame in frames {
    expect frame.agents[0].position.y.abs() < opening * (1.0 - frame.agents[0].position.x / 100.0)
  }

  expect frames[frames.size - 1].agents[0].velocity.length() < 0.01
}

test "a wall across the tip of a very thin wedge holds an agent" {
  opening = each(2.0, 4.0)
  sides = [opening, -opening].map(y => Obstacle.wall(vector(0.0, y), vector(100.0, 0.0)))
  cap = Obstacle.wall(vector(90.0, -1.0), vector(90.0, 1.0))
  lure = Behavior<Kind>.seek(vector(900.0, 0.0), weight: each(2.0, 50.0))
  scene = scene_of([Behavior.avoid_obstacles(1.0), lure], sides + [cap])
  for frame in run([fish(1, 0.0, 0.0, vector(10.0, 0.0))], scene, 120s, 50ms) {
    expect frame.agents[0].position.x < 90.0
    expect frame.agents[0].position.y.abs() < opening * (1.0 - frame.agents[0].position.x / 100.0)
  }
}

test "two lower ranks can't drag a nimble agent through a wall, or out of its area" {
  lure = vector(900.0, 0.0)
  wall = Obstacle.wall(vector(25.0, -900.0), vector(25.0, 900.0))
  barrier: Behavior<Kind> = each(
    Behavior.avoid_obstacles(5.0),
    Behavior.stay_within(vector(-20.0, -20.0), vector(20.0, 20.0)),
  )

  scene = scene_of([barrier, Behavior.seek(lure), Behavior.reach_goal()], [wall])
  agent = Agent { ..fish(1, 0.0, 0.0), max_force: 400.0, goal: lure }
  for frame in run([agent], scene, 20s, 50ms) { expect frame.agents[0].position.x < 25.0 }
}

test "an agent comes to rest at the joint of two walls, as it does at one wall" {
  halves = [-90.0, 90.0].map(x => Obstacle.wall(vector(0.0, 0.0), vector(x, 0.0)))
  scene = scene_of([Behavior.avoid_obstacles(1.0), Behavior.seek(vector(0.0, -9.0))], halves)
  for frame in run([fish(1, 0.0, 20.0)], scene, 30s, 50ms).list().last_items(20) {
    expect frame.agents[0].velocity.length() < 0.01
  }
}

test "an agent gets along a corridor or through a doorway that's too narrow for its clearance" {
  goal = vector(60.0, 0.0)
  walls: List<Obstacle> = each(
    [0.75, -0.75].map(y => Obstacle.wall(vector(-9.0, y), vector(90.0, y))),
    [0.25, -0.25].map(y => Obstacle.wall(vector(-9.0, y), vector(90.0, y))),
    [0.9, -0.9].map(y => Obstacle.wall(vector(30.0, y), vector(30.0, y * 90.0))),
  )

  scene = scene_of([Behavior.avoid_obstacles(1.0), Behavior.seek(goal)], walls)
  expect is_near(
    run([fish(1, 0.0, each(0.0, 0.1))], scene, 90s, 50ms).ending()[0].position,
    goal,
    0.1,
  )
}

test "an agent that starts where two rocks overlap gets out" {
  rocks = [-3.0, 3.0].map(x => Obstacle.circle(vector(x, 0.0), 5.0))
  scene = scene_of([Behavior.avoid_obstacles(1.0)], rocks)
  expect run([fish(1, each(0.0, 1.0), 0.0)], scene, 4s, 50ms).ending()[0].position.length() > 8.0
}

// Its id sends it along the walls, so only swerving takes it off their middle line.
test "an agent that starts on the middle line of two thick walls gets out" {
  walls =
    [-7.0, -6.0].map(x => Obstacle.wall(vector(x, 0.0), vector(x + 12.0, 0.0), thickness: 8.0))
  scene = scene_of([Behavior.avoid_obstacles(1.0)], walls)
  expect run([fish(0, 0.0, 0.0)], scene, 15s, 50ms).ending()[0].position.length() > 15.0
}

test "farther walls don't weaken the braking for the nearest" {
  walls = ([2.0] + List.filled_by(20, i => 4.0 + F64(i) / 10.0)).map(x => {
    Obstacle.wall(vector(x, -50.0), vector(x, 50.0))
  })

  agent = fish(1, 0.0, 0.0, vector(10.0, 0.0))
  ranking: List<Behavior<Kind>> = [Behavior.avoid_obstacles(1.0)]
  alone = first_steering([agent], scene_of(ranking, walls[..1])).shares[0].asked
  together = first_steering([agent], scene_of(ranking, walls)).shares[0].asked
  expect alone.is_near(260.6, 0.05) and together.is_near(alone, 1e-9)
}

test "every agent gets through a doorway that's two clearances wide" {
  (count, elapsed) = (each(1, 100), each(16_667us, 20ms, 50ms))
  walls = [1.0, -1.0].flat_map(y => pieces(vector(0.0, y), vector(0.0, y * 30.0), count))
  scene = scene_of([Behavior.avoid_obstacles(1.0), Behavior.reach_goal()], walls)
  goal = vector(10.0, 0.0)
  agents = List.filled_by(20, id => Agent { ..fish(id, -10.0, F64(id) - 9.5), goal })
  expect run(agents, scene, elapsed * 1500, elapsed)
    .ending()
    .all(agent => is_near(agent.position, goal, 0.1))
}
