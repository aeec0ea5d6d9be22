// Tries the rule that a path leads an agent around an obstacle, if its width leaves room.

import flock { Agent, Behavior, Obstacle, Vector, vector }
import math { tau }
import random
import ../helpers {
  Kind, any_power_of_ten, between, direction_at, divided, first_steering, fish, is_near, pieces,
  points, run, scene_of,
}
import ./tours { passes, stays_at, tour }

fn long_wall() -> Obstacle { Obstacle.wall(vector(-300.0, 0.0), vector(0.0, 0.0)) }

// Goes along the top of the long wall, around its end, and back below it.
fn way_around(x: Int) -> Behavior<Kind> {
  Behavior.follow_path(points([(x, 2), (2, 2), (2, -2), (x, -2)]), width: 2.0)
}

// Runs for five minutes, and expects that nobody crosses the long wall.
fn round_the_wall(start: [Agent<Kind>], lower: [Behavior<Kind>]) -> List<Agent<Kind>> {
  scene = scene_of([Behavior<Kind>.avoid_obstacles(1.0)] + lower, [long_wall()])
  run(start, scene, 300s).ending_with(frame => {
    for i, agent in frame.agents {
      expect agent.position.x > 0.0 or agent.position.y * frame.before[i].position.y > 0.0
    }
  })
}

test "twenty fish follow a path around the end of a wall" {
  set_time_limit(120s)
  school = List.filled_by(20, i => fish(i, F64(-20 - 3 * i), 2.0))
  for agent in round_the_wall(school, [Behavior.separate(3.0), way_around(-200)]) {
    expect agent.position.y < 0.0 and is_near(agent.position, vector(-200.0, -2.0), 12.0)
  }
}

test "a fish that turns slowly follows a path around the end of a wall" {
  agents = round_the_wall([Agent { ..fish(1, -50.0, 2.0), max_force: 2.0 }], [way_around(-50)])
  expect is_near(agents[0].position, vector(-50.0, -2.0), 1.1)
}

// The path winds through a row of walls, which stand out from either side in turn. Its whole width
// has just the room for the body and its clearance, or more.
test "a lone agent gets around every obstacle that its path leaves room for" (seed: u32) {
  var rng = random.new(seed)
  (radius, width) = ([0.0, 2.0][rng.below(2)], [0.0, 2.0, 12.0][rng.below(3)])
  thickness = [0.0, 0.0, 6.0][rng.below(3)]
  room = (thickness + width) / 2.0 + radius + [1.0, between(edit rng, 1.0, 4.0)][rng.below(2)]
  (length, turn) = (between(edit rng, 2.0, 60.0), direction_at(rng.float() * tau))

  var corners: List<Vector> = [vector(-length, -room)]
  var walls = List<Obstacle>(), tips = List<Vector>()
  for i in 0..1 + rng.below(3) {
    (y, side) = (2.0 * room * F64(i), if i % 2 == 0 { 1.0 } else { -1.0 })

    // A turn can swing it wide of its path, so only the first wall is short enough to miss.
    foot = vector(if i == 0 { between(edit rng, -length, length) } else { side * -200.0 }, y)
    tip = vector(side * length, y)
    corners.extend([-room, room].map(dy => tip + vector(side * room, dy)))
    tips.push(tip.rotate(turn))
    if thickness == 0.0 and rng.chance(0.3) {
      walls.append(pieces(foot.rotate(turn), tip.rotate(turn), 20))
    } else {
      walls.push(Obstacle.wall(foot.rotate(turn), tip.rotate(turn), thickness))
    }
  }

  corners.push(vector(0.0, corners[corners.size - 1].y))
  path = divided(corners.map(corner => corner.rotate(turn)), [1, 10][rng.below(2)])
  scene = scene_of([Behavior.avoid_obstacles(1.0), Behavior.follow_path(path, width)], walls)
  start = path[0] + turn.perpendicular() * width * [-0.5, 0.0, 0.5][rng.below(3)]
  max_force = any_power_of_ten(edit rng, 0.0, 1.6)
  agent = Agent { ..fish(1, start.x, start.y), radius, max_force }

  // It passes beyond the tip of each wall in turn, and then comes to the end.
  var trip = run([agent], scene, 300s, 50ms)
  for i, tip in tips {
    outward = if i % 2 == 0 { turn } else { -turn }
    loop {
      frame = trip.wait()
      (from, to) = (frame.before[0].position - tip, frame.agents[0].position - tip)
      if to.dot(outward) > 0.0 and turn.cross(from) < 0.0 <= turn.cross(to) { break }
    }
  }

  end = path[path.size - 1]
  while not is_near(trip.agents[0].position, end, width / 2.0 + 0.1) { _ = trip.wait() }
}

test "a fish that's put behind a wall stays there, and its trip isn't done" {
  scene = scene_of([Behavior.avoid_obstacles(1.0), way_around(-200)], [long_wall()])
  returning = run([fish(1, -20.0, 2.0)], scene, 10s, 50ms).ending()[0]
  stuck = run(
    [Agent { ..returning, position: vector(returning.position.x, 2.0) }],
    scene,
    60s,
    50ms,
  ).ending()[0]
  expect returning.position.y < 0.0 and stuck.position.y > 0.0
  expect stuck.progress?.first.place == returning.progress?.first.place
}

test "a fish that's new to a path doesn't join it across a wall, whichever way it's heading" {
  scene = scene_of([Behavior.avoid_obstacles(1.0), way_around(-200)], [long_wall()])
  agent = fish(1, -100.0, each(1.0, 3.0), vector(each(-10.0, 0.0, 10.0), 0.0))
  expect is_near(run([agent], scene, 60s, 50ms).ending()[0].position, vector(-200.0, -2.0), 1.1)
}

test "a path takes no notice of obstacles unless they're avoided at a higher rank" {
  (path, avoid) = (way_around(-50), Behavior<Kind>.avoid_obstacles(1.0))
  ranking: List<Behavior<Kind>> =
    each([path], [path, avoid], [Behavior.avoid_obstacles(1.0, weight: 0.0), path])

  agents = [Agent { ..fish(1, -10.0, 2.0, vector(9.0, 0.0)), max_force: 2.0 }]
  [walled, open] = [1, 0].map(count => {
    flock.step(agents, scene_of(ranking, [long_wall()][..count]), 20ms)
  }) else panic("there are two")

  rank = ranking.find_where(behavior => behavior.need() == :follow_path) else panic("it has one")
  expect walled.steering[0].shares[rank] == open.steering[0].shares[rank]
}

test "a fish gets past a short wall that slants across its path, whole or in pieces" {
  wall = pieces(vector(20.0, -1.0), vector(23.0, 2.0), each(1, 12))
  path = divided(points([(0, 0), (60, 0)]), each(1, 60))
  scene = scene_of([Behavior.avoid_obstacles(1.0), Behavior.follow_path(path, 1.0)], wall)
  expect is_near(
    run([fish(1, 0.0, 0.0)], scene, 30s, 50ms).ending()[0].position,
    vector(60.0, 0.0),
    0.6,
  )
}

test "a lone agent goes lap after lap around any obstacle that its loop leaves room for" (
  seed: u32,
) {
  var rng = random.new(seed)
  (max_speed, clearance) = if rng.chance(0.5) { (10.0, 1.0) } else { (1.4, 0.3) }
  max_force = max_speed * any_power_of_ten(edit rng, -0.7, 0.3)
  (half, size) = ([0.0, between(edit rng, 0.0, 20.0)][rng.below(2)], [0.0, 4.0][rng.below(2)])
  obstacle =
    Obstacle.wall(vector(-half, 0.0) * clearance, vector(half, 0.0) * clearance, size * clearance)

  // The loop has two sides along the obstacle, and a few or many around each end.
  (width, sides) = ([0.0, 2.0, 8.0][rng.below(3)], [4, 8, 40][rng.below(3)])
  radius = (size / 2.0 + width / 2.0 + 1.0) / (tau / 2.0 / F64(sides)).cos()
  path = List.filled_by(sides, i => {
    outward = direction_at(tau * (F64(i) + 0.5) / F64(sides))
    (vector(half.copysign(outward.x), 0.0) + outward * radius) * clearance
  })

  follow = Behavior<Kind>.follow_path(path, width * clearance, is_loop: true)
  scene = scene_of([Behavior.avoid_obstacles(clearance), follow], [obstacle])
  agent = Agent { ..fish(1, path[0].x, path[0].y), max_speed, max_force }
  var trip = run([agent], scene, 400s, 50ms), angle = 0.0
  while angle < 3.0 * tau {
    frame = trip.wait()
    (from, to) = (frame.before[0].position, frame.agents[0].position)
    angle += from.cross(to).atan2(from.dot(to))
  }
}

test "a path goes by the widest clearance above it, unless that leaves it no room" {
  (clearances, asked): (List<F64>, F64) = each(
    (List<F64>(), 1.334),
    ([0.2], 1.6935),
    ([1.0], 1.660),
    ([0.2, 1.0], 1.660),
    ([1.0, 0.2], 1.660),
    ([1.0, 1.5], 1.334),
    ([1.5, 1.0], 1.334),
  )

  ranking = clearances.map(clearance => Behavior<Kind>.avoid_obstacles(clearance))
  scene = scene_of(ranking + [way_around(-50)], [long_wall()])
  agent = Agent { ..fish(1, -10.0, 2.0, vector(9.0, 0.0)), max_force: 2.0 }
  expect first_steering([agent], scene).shares[clearances.size].asked.is_near(asked, 0.001)
}

test "an agent gets past a small obstacle on a corner" {
  rock = Obstacle.circle(vector(49.0, 2.0), radius: 6.0)
  path = Behavior<Kind>.follow_path(divided(tour, each(1, 40)), width: 4.0)
  frames =
    run([fish(1, 0.0, 0.0)], scene_of([Behavior.avoid_obstacles(1.0), path], [rock]), 120s).list()
  expect passes(frames, tour[2..4]) == tour[2..4] and stays_at(frames, tour[4])
}
