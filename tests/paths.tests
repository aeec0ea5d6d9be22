import flock { Behavior, vector }
import random
import ./helpers { Kind, first_steering, fish, following, is_near, points, run, scene_of, visits }

test "an agent joins a path, takes its corners in order and stops at its end" {
  route = points([(0, 0), (40, 0), (40, 0), (40, 40), (0, 30)])
  scene = following(route, width: each(0.0, 2.0))
  frames = run([fish(1, -10.0, -10.0)], scene, 30s, 50ms).list()
  last = frames[frames.size - 1].agents[0]
  expect visits(frames, route[1..], 5.0)
  expect is_near(last.position, vector(0.0, 30.0), 1.1) and last.velocity.length() < 0.01
}

test "agents keep their lanes within the path's width" {
  scene = following(points([(0, 0), (500, 0)]), width: 8.0)
  agents =
    run([fish(1, 1.0, 3.0), fish(2, 1.0, -2.0), fish(3, 1.0, 15.0)], scene, 10s, 50ms).ending()
  expect agents.all(agent => agent.position.x > 80.0)
  expect agents[0].position.y.is_near(3.0, 1e-9) and agents[1].position.y.is_near(-2.0, 1e-9)
  expect agents[2].position.y.is_near(4.0, 0.5)
}

test "an agent goes straight on where a loop crosses itself, lap after lap" {
  eight = points([(-30, -30), (30, 30), (30, -30), (-30, 30)])
  scene = following(eight, width: 4.0, is_loop: true)
  expect visits(
    run([fish(1, -30.0, -28.0)], scene, 65s, 50ms).list(),
    eight + eight + eight[..1],
    7.0,
  )
}

test "a loop of two points is a patrol, there and back" {
  ends = points([(0, 0), (50, 0)])
  scene = following(ends, width: each(0.0, 4.0), is_loop: true)
  expect visits(run([fish(1, 0.0, 0.0)], scene, 30s, 50ms).list(), ends + ends + ends[..1], 5.0)
}

test "a path needs two different points" {
  route = points([(1, 1), (1, 1)])
  count = each(0, 1, 2)
  expect Behavior<Kind>.follow_path(route[..count], 1.0, each(true, false)) fails :path_too_short
}

test "an agent reaches the end of any path that keeps heading east" (seed: u32) {
  var rng = random.new(seed), route = points([(0, 0)])
  for _ in 0..1 + rng.below(6) {
    route.push(route[route.size - 1] + vector(rng.float() * 20.0, rng.float() * 60.0 - 30.0))
  }

  width = each(0.0, 3.0, 20.0)
  start = fish(1, rng.normal() * 20.0, rng.normal() * 20.0)
  last = run([start], following(route, width), 60s, 50ms).ending()[0]
  expect is_near(last.position, route[route.size - 1], width / 2.0 + 0.1)
  expect last.velocity.length() < 0.01
}

test "an agent keeps going around any loop" (seed: u32) {
  var rng = random.new(seed)
  route = List.filled_by(2 + rng.below(5), _ => vector(rng.normal(), rng.normal()) * 40.0)
  scene = following(route, each(0.0, 3.0, 20.0), is_loop: true)
  frames = run([fish(1, 0.0, 0.0)], scene, 40s, 50ms).list()
  span = (route[0] - route[1]).length()
  last = frames[frames.size - 1].agents[0].position
  expect frames.last_items(200)
    .any(frame => not is_near(frame.agents[0].position, last, min(span / 8.0, 5.0)))
}

test "an agent that's new to a path joins the nearby leg that runs its way" {
  there_and_back = points([(0, 0), (100, 0), (100, 2), (0, 2)])
  scene = following(there_and_back, width: 4.0)
  (speed, leg) = each((8.0, 0), (-8.0, 2))
  agent = fish(1, 50.0, each(0.5, 1.5), vector(speed, 0.0))
  expect flock.step([agent], scene, 20ms).agents[0].progress?.first.place.leg == leg
}

test "an agent looks past a wiggle that fits in the width, and takes one that doesn't" {
  wiggly = points([(0, 0), (0, 1), (0, 0), (50, 0)])
  (width, force) = each((4.0, vector(20.0, 0.0)), (1.0, vector(0.0, 20.0)))
  scene = following(wiggly, width)
  expect is_near(first_steering([fish(1, 0.0, 0.0)], scene).force, force)
}

test "an open path pulls to its last point while a loop above it is on the closing leg" {
  square = points([(0, 0), (50, 0), (50, 50), (0, 50)])
  faint_loop = Behavior<Kind>.follow_path(square, width: 0.0, is_loop: true, weight: 1e-12)
  scene = scene_of([faint_loop, Behavior.follow_path(square, width: 0.0)])
  expect is_near(first_steering([fish(1, 0.0, 25.0)], scene).force, vector(0.0, 20.0))
}
