import flock { Agent, Behavior, Dominant, Scene, View, vector }
import ./helpers { Kind, first_steering, fish, is_near, run, scene_of, shark }

test "fear takes over from a goal as a shark closes in" {
  scene = scene_of([Behavior.flee([Kind.shark], 16.0), Behavior.seek(vector(0.0, 900.0))])
  (x, force, dominant) = each(
    (17.0, vector(0.0, 20.0), Dominant { rank: 1, need: :seek }),
    (15.0, vector(-5.0, 15.0), Dominant { rank: 1, need: :seek }),
    (4.0, vector(-20.0, 0.0), Dominant { rank: 0, need: :flee }),
  )

  steering = first_steering([fish(1, 0.0, 0.0), shark(2, x, 0.0)], scene)
  expect is_near(steering.force, force) and steering.dominant == dominant
}

test "a shark isn't hidden by nearer fish, but is in a blind spot" {
  watcher = Agent {
    ..fish(1, 0.0, 0.0, vector(1.0, 0.0)),
    view: View { range: 30.0, degrees: 270.0, companions: 1 },
  }

  scene = scene_of([Behavior.flee([Kind.shark], 16.0)])
  expect first_steering([watcher, fish(2, 1.0, 0.0), shark(3, 8.0, 0.0)], scene).force.x < 0.0
  expect first_steering([watcher, shark(3, -8.0, 0.0)], scene).dominant is none
}

test "a fish midway between two sharks escapes sideways" {
  agents = [fish(1, 0.0, 0.0), shark(2, 4.0, 0.0), shark(3, -4.0, 0.0)]
  force = first_steering(agents, scene_of([Behavior.flee([Kind.shark], 16.0)])).force
  expect is_near(force.abs(), vector(0.0, 20.0))
}

test "a fish that's in line between two sharks, but not midway, never leaves the line" {
  sharks = [shark(2, -10.0, 0.0, vector(2.0, 0.0)), shark(3, 10.0, 0.0, vector(-2.0, 0.0))]
  scene = scene_of([Behavior.flee([Kind.shark], 15.0)])
  agents = [fish(1, 0.1, 0.0)] + sharks[..]
  expect is_near(first_steering(agents, scene).force, vector(-20.0, 0.0))
  expect run(agents, scene, 10s).all(frame => frame.agents[0].position.y == 0.0)
}

test "a point scares agents within the distance, even one that's right on it" {
  scene = scene_of([Behavior.flee_point(vector(0.0, 0.0), 8.0, weight: 1.0)])
  expect first_steering([fish(1, 0.0, 4.0)], scene).force == vector(0.0, 10.0)
  expect first_steering([fish(1, 0.0, 8.0)], scene).dominant is none
  expect first_steering([fish(1, 0.0, 0.0)], scene).force.length().is_near(20.0, 1e-9)
}

test "a chaser aims ahead of the nearest prey, and catches it" {
  agents = [fish(1, 0.0, 0.0), shark(2, -25.0, 0.0), shark(3, 20.0, 0.0, vector(0.0, 6.0))]
  scene = scene_of([Behavior.chase([Kind.shark], weight: 1.0)])
  expect is_near(first_steering(agents, scene).force, vector(16.0, 12.0))
  expect run(agents, scene, 4s, 50ms)
    .any(frame => is_near(frame.agents[0].position, frame.agents[2].position, 0.5))
}

test "a fish runs mostly from the nearer shark, however often their kind is listed" {
  watcher = Agent { ..fish(1, 0.0, 0.0), view: View { range: 30.0, companions: 2 } }
  kinds: List<Kind> = each([:shark], [:shark, :shark])
  agents = [watcher, shark(2, -8.0, 0.0), shark(3, 0.0, -10.0)]
  force = first_steering(agents, scene_of([Behavior.flee(kinds, 16.0, weight: 1.0)])).force
  expect is_near(force, vector(8.0, 6.0))
}

test "of two prey at the same distance, a chaser takes the one with the lower id" {
  x = each(5.0, -5.0)
  agents = [fish(1, 0.0, 0.0), shark(3, -x, 0.0), shark(2, x, 0.0)]
  force = first_steering(agents, scene_of([Behavior.chase([Kind.shark], weight: 1.0)])).force
  expect force == vector(4.0 * x, 0.0)
}

test "a chaser still closes in on prey that's crossing too fast to match" {
  agents = [fish(1, 0.0, 0.0), shark(2, 20.0, 0.0, vector(0.0, 900.0))]
  force = first_steering(agents, scene_of([Behavior.chase([Kind.shark], weight: 1.0)])).force
  expect is_near(force, vector(12.0, 16.0))
}

const fish_view = View { range: 30.0, degrees: 300.0 }

fn wary_scene() -> Scene<Kind> {
  scene_of([Behavior.flee([Kind.shark], 15.0), Behavior.reach_goal()])
}

test "a fish that has stopped at its goal sees a shark behind it, if it has a rest speed" {
  view = each(View { ..fish_view, rest_speed: 0.01 }, fish_view)
  scene = wary_scene()
  start = Agent { ..fish(1, 0.0, 0.0), view, goal: vector(20.0, 0.0) }
  agent = run([start], scene, 30s).ending()[0]

  steering = first_steering([agent, shark(2, 10.0, 0.0)], scene)
  if view == fish_view {
    expect steering.shares[0].asked == 0.0
  } else {
    expect steering.shares[0].asked.is_near(26.67, 0.005) and steering.dominant?.need == :flee
  }
}

test "a fish looks behind it up to its rest speed, and only within its range" {
  (speed, range, does_flee) = each((0.5, 30.0, true), (0.51, 30.0, false), (0.5, 9.0, false))
  agent = Agent {
    ..fish(1, 20.0, 0.0, vector(speed, 0.0)),
    view: View { ..fish_view, range, rest_speed: 0.5 },
    goal: vector(20.0, 0.0),
  }

  steering = first_steering([agent, shark(2, 10.0, 0.0)], wary_scene())
  expect (steering.shares[0].asked > 0.0) == does_flee
}

test "a fish that comes in over its rest speed doesn't look behind, even if its limit is lower" {
  agent = Agent {
    ..fish(1, 20.0, 0.0, vector(12.0, 0.0)),
    view: View { ..fish_view, rest_speed: 11.0 },
  }

  expect first_steering([agent, shark(2, 10.0, 0.0)], wary_scene()).dominant is none
}

test "a fish flees a shark that's dead ahead, however wide its view" {
  view = View { range: 30.0, degrees: each(90.0, 359.0, 359.9999999, 359.9999999999998, 360.0) }
  agents = [Agent { ..fish(1, 0.0, 0.0, vector(5.0, 0.0)), view }, shark(2, 5.0, 0.0)]
  steering = first_steering(agents, scene_of([Behavior.flee([Kind.shark], 15.0)]))
  expect is_near(steering.force, vector(-20.0, 0.0))
}
