// Tries the rule that an agent takes every leg of its path in order, and stays at the end.

import flock { Agent, Scene, Vector, vector }
import random
import ../helpers { Kind, divided, first_steering, fish, following, is_near, points, run, visits }
import ./tours { block, passes, stays_at, tour }

test "an agent joins a path, takes its corners in order and stops at its end" {
  route = points([(0, 0), (40, 0), (40, 0), (40, 40), (0, 30)])
  scene = following(route, width: each(0.0, 2.0))
  frames = run([fish(1, -10.0, -10.0)], scene, 30s, 50ms).list()
  last = frames[frames.size - 1].agents[0]
  expect visits(frames, route[1..], 5.0)
  expect is_near(last.position, vector(0.0, 30.0), 1.1) and last.velocity.length() < 0.01
}

test "an agent goes straight on where a loop crosses itself, lap after lap" {
  eight = points([(-30, -30), (30, 30), (30, -30), (-30, 30)])
  scene = following(eight, width: 4.0, is_loop: true)
  expect visits(
    run([fish(1, -30.0, -28.0)], scene, 65s, 50ms).list(),
    eight + eight + eight[..1],
    7.0,
  )
}

test "a loop of two points is a patrol, there and back" {
  ends = points([(0, 0), (50, 0)])
  scene = following(ends, width: each(0.0, 4.0), is_loop: true)
  expect visits(run([fish(1, 0.0, 0.0)], scene, 30s, 50ms).list(), ends + ends + ends[..1], 5.0)
}

test "an agent reaches the end of any path that keeps heading east" (seed: u32) {
  var rng = random.new(seed), route = points([(0, 0)])
  for _ in 0..1 + rng.below(6) {
    route.push(route[route.size - 1] + vector(rng.float() * 20.0, rng.float() * 60.0 - 30.0))
  }

  width = each(0.0, 3.0, 20.0)
  start = fish(1, rng.normal() * 20.0, rng.normal() * 20.0)
  last = run([start], following(route, width), 60s, 50ms).ending()[0]
  expect is_near(last.position, route[route.size - 1], width / 2.0 + 0.1)
  expect last.velocity.length() < 0.01
}

test "an agent keeps going around any loop" (seed: u32) {
  var rng = random.new(seed)
  route = List.filled_by(2 + rng.below(5), _ => vector(rng.normal(), rng.normal()) * 40.0)
  scene = following(route, each(0.0, 3.0, 20.0), is_loop: true)
  frames = run([fish(1, 0.0, 0.0)], scene, 40s, 50ms).list()
  span = (route[0] - route[1]).length()
  last = frames[frames.size - 1].agents[0].position
  expect frames.last_items(200)
    .any(frame => not is_near(frame.agents[0].position, last, min(span / 8.0, 5.0)))
}

test "an agent looks past a wiggle that fits in the width, and takes one that doesn't" {
  wiggly = points([(0, 0), (0, 1), (0, 0), (50, 0)])
  (width, force) = each((4.0, vector(20.0, 0.0)), (1.0, vector(0.0, 20.0)))
  scene = following(wiggly, width)
  expect is_near(first_steering([fish(1, 0.0, 0.0)], scene).force, force)
}

test "a tour that ends at its entrance is taken once, from within one width of there" {
  frames = run([fish(1, 0.0, each(0.0, 3.0, 4.0))], following(tour), 120s).list()
  expect passes(frames, tour[1..4]) == tour[1..4] and stays_at(frames, tour[4])
}

test "an agent goes around a block once, even if the scene is built afresh for each step" {
  frames = run([fish(1, 0.0, 0.0)], following(block), 120s).list()
  expect passes(frames, block[2..4]) == block[2..4] and stays_at(frames, block[5])
  for frame in frames {
    expect flock.step(frame.before, following(block), 20ms).agents == frame.agents
  }
}

test "an agent goes out to the tip of a hairpin" {
  hairpin = points([(26, 72), (60, 89), (71, 10), (69, 90), (16, 2)])
  frames = run([fish(1, 26.0, 72.0)], following(hairpin), 120s).list()

  // The second and fourth points are so close that the way to either may pass the other.
  expect passes(frames, hairpin[..3]).first_items(3) == hairpin[..3]
  expect passes(frames, hairpin[2..]).last_items(3) == hairpin[2..]
  expect passes(frames, hairpin[2..3]).size == 1 and stays_at(frames, hairpin[4])
}

test "a loop with a block in it is taken whole, lap after lap" {
  lap = block + points([(100, -40), (0, -40)])
  frames = run([fish(1, 0.0, 0.0)], following(lap, is_loop: true), 120s).list()

  // The stretch from (20, 0) to (60, 0) is taken twice in a lap.
  passed = [0, 4, 1, 2, 3, 4, 1, 5, 6, 7].map(i => lap[i])
  expect passes(frames, lap).first_items(20) == passed + passed
}

test "an agent that turns slowly cuts corners, but leaves out no leg" {
  path = each(tour, block)
  frames = run([Agent { ..fish(1, 0.0, 0.0), max_speed: 40.0 }], following(path), 120s).list()
  middles = List.filled_by(path.size - 1, i => path[i].mix(path[i + 1], 0.5))
  expect visits(frames, middles, 10.0) and stays_at(frames, path[path.size - 1])
}

// Draws a path on a small grid, so that its legs often cross, touch, double back or share a
// stretch. In half of all paths the points are nudged, so that they only nearly do.
fn any_corners(edit rng: random.Rng) -> List<Vector> {
  nudge = if rng.chance(0.5) { 3.0 } else { 0.0 }
  var cell = rng.below(9)
  List.filled_by(2 + rng.below(7), _ => {
    cell = (cell + 1 + rng.below(8)) % 9
    vector(F64(cell % 3), F64(cell / 3)) * 40.0 + vector(rng.float(), rng.float()) * nudge
  })
}

fn length_of(path: [Vector]) -> F64 {
  var length = 0.0
  for i in 1..path.size { length += (path[i] - path[i - 1]).length() }
  length
}

// Runs one agent until it has come near each of the stops in their order, and returns it then. It
// mustn't go further than the limit on the way, as it would if it took a stretch twice or came back
// for one that it had left out.
fn visiting(
  start: Agent<Kind>,
  scene: Scene<Kind>,
  stops: [Vector],
  tolerance: F64,
  limit: F64,
) -> Agent<Kind> {
  var trip = run([start], scene, 1000s, 50ms), traveled = 0.0
  for stop in stops {
    while not is_near(trip.agents[0].position, stop, tolerance) {
      traveled += trip.wait().agents[0].velocity.length() * 0.05
      expect traveled <= limit
    }
  }

  trip.agents[0]
}

test "an agent takes every leg of any path in order, and stays at the end" (seed: u32) {
  var rng = random.new(seed)
  corners = any_corners(edit rng)
  width = [0.0, 4.0, 12.0][rng.below(3)]
  scene = following(divided(corners, [1, 1, 40][rng.below(3)]), width)
  start = corners[0] + vector(rng.float() - 0.5, rng.float() - 0.5) * width
  tolerance = width / 2.0 + 5.0
  limit = length_of(corners) + F64(corners.size) * tolerance
  agent = visiting(fish(1, start.x, start.y), scene, divided(corners, 4), tolerance, limit)

  end = corners[corners.size - 1]
  settling = run([agent], scene, 15s, 50ms).list()
  expect settling.all(frame => is_near(frame.agents[0].position, end, tolerance + 5.0))
  expect settling.last_items(100)
    .all(frame => is_near(frame.agents[0].position, end, width / 2.0 + 0.1))
}

test "an agent takes every leg of any loop in order, lap after lap" (seed: u32) {
  var rng = random.new(seed)
  corners = any_corners(edit rng)
  width = [0.0, 4.0, 12.0][rng.below(3)]
  path = divided(corners, [1, 1, 40][rng.below(3)])
  scene = following(path, width, is_loop: true)
  laps = corners + corners + corners[..2]
  tolerance = width / 2.0 + 5.0
  limit = length_of(laps) + F64(laps.size) * tolerance
  _ = visiting(fish(1, corners[0].x, corners[0].y), scene, divided(laps, 4), tolerance, limit)
}
