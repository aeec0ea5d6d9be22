// Tries fleeing and chasing.

import flock { Agent, Behavior, Dominant, View, vector }
import ./helpers { Kind, first_steering, fish, is_near, run, scene_of, shark }

test "fear takes over from a goal as a shark closes in" {
  scene = scene_of([Behavior.flee([Kind.shark], 16.0), Behavior.seek(vector(0.0, 900.0))])
  (x, force, dominant) = each(
    (17.0, vector(0.0, 20.0), Dominant { rank: 1, need: :seek }),
    (15.0, vector(-5.0, 15.0), Dominant { rank: 1, need: :seek }),
    (4.0, vector(-20.0, 0.0), Dominant { rank: 0, need: :flee }),
  )

  steering = first_steering([fish(1, 0.0, 0.0), shark(2, x, 0.0)], scene)
  expect is_near(steering.force, force) and steering.dominant == dominant
}

test "a fish midway between two sharks escapes sideways" {
  agents = [fish(1, 0.0, 0.0), shark(2, 4.0, 0.0), shark(3, -4.0, 0.0)]
  force = first_steering(agents, scene_of([Behavior.flee([Kind.shark], 16.0)])).force
  expect is_near(force.abs(), vector(0.0, 20.0))
}

test "a fish that's in line between two sharks, but not midway, never leaves the line" {
  sharks = [shark(2, -10.0, 0.0, vector(2.0, 0.0)), shark(3, 10.0, 0.0, vector(-2.0, 0.0))]
  scene = scene_of([Behavior.flee([Kind.shark], 15.0)])
  agents = [fish(1, 0.1, 0.0)] + sharks[..]
  expect is_near(first_steering(agents, scene).force, vector(-20.0, 0.0))
  expect run(agents, scene, 10s).all(frame => frame.agents[0].position.y == 0.0)
}

test "a point scares agents within the distance, even one that's right on it" {
  scene = scene_of([Behavior.flee_point(vector(0.0, 0.0), 8.0, weight: 1.0)])
  expect first_steering([fish(1, 0.0, 4.0)], scene).force == vector(0.0, 10.0)
  expect first_steering([fish(1, 0.0, 8.0)], scene).dominant is none
  expect first_steering([fish(1, 0.0, 0.0)], scene).force.length().is_near(20.0, 1e-9)
}

test "a chaser aims ahead of the nearest prey, and catches it" {
  agents = [fish(1, 0.0, 0.0), shark(2, -25.0, 0.0), shark(3, 20.0, 0.0, vector(0.0, 6.0))]
  scene = scene_of([Behavior.chase([Kind.shark], weight: 1.0)])
  expect is_near(first_steering(agents, scene).force, vector(16.0, 12.0))
  expect run(agents, scene, 4s, 50ms)
    .any(frame => is_near(frame.agents[0].position, frame.agents[2].position, 0.5))
}

test "a fish runs mostly from the nearer shark, however often their kind is listed" {
  watcher = Agent { ..fish(1, 0.0, 0.0), view: View { range: 30.0, companions: 2 } }
  kinds: List<Kind> = each([:shark], [:shark, :shark])
  agents = [watcher, shark(2, -8.0, 0.0), shark(3, 0.0, -10.0)]
  force = first_steering(agents, scene_of([Behavior.flee(kinds, 16.0, weight: 1.0)])).force
  expect is_near(force, vector(8.0, 6.0))
}

test "of two prey at the same distance, a chaser takes the one with the lower id" {
  x = each(5.0, -5.0)
  agents = [fish(1, 0.0, 0.0), shark(3, -x, 0.0), shark(2, x, 0.0)]
  force = first_steering(agents, scene_of([Behavior.chase([Kind.shark], weight: 1.0)])).force
  expect force == vector(4.0 * x, 0.0)
}

test "a chaser still closes in on prey that's crossing too fast to match" {
  agents = [fish(1, 0.0, 0.0), shark(2, 20.0, 0.0, vector(0.0, 900.0))]
  force = first_steering(agents, scene_of([Behavior.chase([Kind.shark], weight: 1.0)])).force
  expect is_near(force, vector(12.0, 16.0))
}
