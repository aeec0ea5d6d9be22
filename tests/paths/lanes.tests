// Tries the rule that an undisturbed agent keeps its lane through a path's corners.

import flock { Agent, Behavior, Vector, vector }
import math { tau }
import random
import ../helpers {
  Kind, any_power_of_ten, between, direction_at, divided, fish, following, is_near, points, run,
  scene_of, walker,
}

const lanes = [-8.0, -4.0, 0.0, 4.0, 8.0]

fn abreast() -> List<Agent<Kind>> { List.filled_by(5, id => fish(id, 0.0, lanes[id])) }

// A circle that sets off from the origin toward +x, and turns left.
fn ring(radius: F64) -> List<Vector> {
  List.filled_by(100, i => vector(0.0, radius) + direction_at(tau * F64(i - 25) / 100.0) * radius)
}

test "agents keep their lanes within the path's width" {
  scene = following(points([(0, 0), (500, 0)]), width: 8.0)
  agents =
    run([fish(1, 1.0, 3.0), fish(2, 1.0, -2.0), fish(3, 1.0, 15.0)], scene, 10s, 50ms).ending()
  expect agents.all(agent => agent.position.x > 80.0)
  expect agents[0].position.y.is_near(3.0, 1e-9) and agents[1].position.y.is_near(-2.0, 1e-9)
  expect agents[2].position.y.is_near(4.0, 0.5)
}

test "five fish come to the end of a path as far apart as they set off" {
  (end, left, tolerance) = each(
    (vector(100.0, 100.0), vector(-1.0, 0.0), 1.5),
    (vector(100.0, -100.0), vector(1.0, 0.0), 1.5),
    (vector(200.0, 0.0), vector(0.0, 1.0), 1e-6),
  )

  scene = following(points([(0, 0), (100, 0)]) + [end], width: 20.0)
  agents = run(abreast(), scene, 300s).ending_with(frame => {
    if frame.time >= 180s {
      expect frame.agents.all(agent => agent.velocity.length() < 0.01)
    }
  })

  for i, agent in agents {
    expect is_near(agent.position, end + left * lanes[i], tolerance)
  }
}

test "five fish keep their lanes on a square, lap after lap" {
  scene = following(points([(0, 0), (100, 0), (100, 100), (0, 100)]), width: 20.0, is_loop: true)
  var crossings = 0
  for frame in run(abreast(), scene, 300s) {
    for i, agent in frame.agents {
      if frame.before[i].position.x < 50.0 <= agent.position.x {
        expect agent.position.y.is_near(lanes[i], 2.0)
        crossings += 1
      }
    }
  }

  expect crossings >= 5 * 6
}

test "five fish keep their lanes on a circle" {
  scene = following(ring(50.0), width: 20.0, is_loop: true)
  for i, agent in run(abreast(), scene, 300s).ending() {
    expect (agent.position - vector(0.0, 50.0)).length().is_near(50.0 - lanes[i], 0.5)
  }
}

// The corners are up to a full about-turn, and the legs are long enough to settle on.
test "an agent comes out of any corner in the lane that it went in by" (seed: u32) {
  var rng = random.new(seed)
  max_force = any_power_of_ten(edit rng, 0.3, 2.0)
  width = between(edit rng, 1.0, 40.0)
  length = 8.0 * (max(100.0 / max_force, 2.0) + width / 2.0)
  var corners = points([(0, 0)]), heading = vector(1.0, 0.0)
  for _ in 0..2 + rng.below(4) {
    corners.push(corners[corners.size - 1] + heading * length)
    heading = heading.rotate(direction_at(tau * [0.5, rng.float(), rng.float()][rng.below(3)]))
  }

  lane = width * between(edit rng, -0.5, 0.5)
  scene = following(divided(corners, [1, 40][rng.below(2)]), width)
  steps = (4.0 * length * F64(corners.size)).ceil().to_int() else panic("it's a few thousand")
  var trip = run([Agent { ..fish(1, 0.0, lane), max_force }], scene, 50ms * steps, 50ms)

  // It passes a point in that lane, late on each leg.
  for i in 1..corners.size {
    left = (corners[i] - corners[i - 1]).perpendicular() / length
    mark = corners[i - 1].mix(corners[i], 0.75) + left * lane
    while not is_near(trip.agents[0].position, mark, 0.3 + length / 400.0) { _ = trip.wait() }
  }
}

test "an agent that's moved aside takes up its new lane, on a straight or a curve" {
  (path, tolerance) = each((points([(0, 0), (900, 0)]), 1e-6), (ring(200.0), 1.0))
  scene = following(path, width: 20.0)
  var agent = run([fish(1, 0.0, 4.0)], scene, 3s, 50ms).ending()[0]
  agent.position -= agent.velocity.perpendicular().normalize_or_zero() * 9.0
  offset = run([agent], scene, 20s, 50ms).ending()[0].progress?.first.lane.offset
  expect offset is some(left) and left.is_near(-5.0, tolerance)
}

fn bystander_at(x: F64, y: F64) -> Agent<Kind> {
  Agent { ..walker(2, x, y, range: 30.0), kind: :crab }
}

test "a walker on a wide curve gets by someone who stands in its lane" {
  radius = each(5.0, 10.0, 50.0)
  path = Behavior<Kind>.follow_path(ring(radius)[..60], width: 4.0)
  scene = scene_of([Behavior.give_way(0.3), path])
  lane = each(-1.0, 0.0, 1.0)
  pair = [walker(1, 0.0, lane, range: 30.0), bystander_at(radius - lane, radius)]
  expect is_near(run(pair, scene, 200s, 50ms).ending()[0].position, ring(radius)[59], 2.1)
}

test "someone who stands on a path stops a walker, unless it's wide enough for them to pass" {
  (width, end) = each((0.0, 9.2), (1.6, 20.0))
  path = Behavior<Kind>.follow_path(points([(0, 0), (20, 0)]), width)
  pair = [walker(1, 0.0, 0.0, range: 30.0), bystander_at(10.0, 0.0)]
  agents = run(pair, scene_of([Behavior.give_way(0.3), path]), 60s, 50ms).ending()
  expect agents[0].position.x.is_near(end, 0.1)
}

// The legs may be far too short for it to get back into its lane between corners.
test "an agent is still meant for the lane that it set off in, after laps of any loop" (seed: u32) {
  var rng = random.new(seed)
  corners = points([(0, 0), (30, 0)])
    + List.filled_by(rng.below(6), _ => vector(rng.normal(), rng.normal()) * 40.0)

  (width, max_force) = (between(edit rng, 1.0, 20.0), between(edit rng, 4.0, 40.0))
  lane = width * between(edit rng, -0.5, 0.5)
  path = divided(corners + corners[..1], [1, 20][rng.below(2)])
  scene = following(path, width, is_loop: true)
  agent = run([Agent { ..fish(1, 0.0, lane), max_force }], scene, 100s, 50ms).ending()[0]
  expect agent.progress is some(progress) and progress.first.lane.offset.is_near(lane, 0.05)
}

test "a fish keeps to the left both ways where a path doubles back" {
  scene = following(points([(0, 0), (100, 0), (0, 0)]), width: 20.0)
  agents = run([fish(1, 0.0, 4.0)], scene, 60s).ending()
  expect is_near(agents[0].position, vector(0.0, -4.0), 0.01)
}
