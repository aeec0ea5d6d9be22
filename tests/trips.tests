// Whole trips along paths that come back near themselves.

import flock { Agent, Behavior, Obstacle, Scene, Vector, vector }
import json { Json }
import parallel
import random
import ./helpers { Frame, Kind, divided, fish, following, is_near, points, run, scene_of, visits }

const tour = points([(0, 0), (50, 0), (50, 50), (0, 50), (0, 0)])
const block = points([(0, 0), (60, 0), (60, 40), (20, 40), (20, 0), (100, 0)])

// Lists one of the stops each time that an agent comes within 8 of it.
fn passes(frames: [Frame], stops: [Vector], slot: Size = 0) -> List<Vector> {
  var passed = stops.filter(stop => is_near(frames[0].before[slot].position, stop, 8.0))
  for frame in frames {
    for stop in stops {
      was_near = is_near(frame.before[slot].position, stop, 8.0)
      if is_near(frame.agents[slot].position, stop, 8.0) and not was_near { passed.push(stop) }
    }
  }

  passed
}

// Whether the first agent is at a point from 60 seconds on.
fn stays_at(frames: [Frame], point: Vector) -> Bool {
  frames[frames.size - 1].time >= 60s
    and frames.all(frame => frame.time < 60s or is_near(frame.agents[0].position, point, 2.1))
}

test "a tour that ends at its entrance is taken once, from within one width of there" {
  frames = run([fish(1, 0.0, each(0.0, 3.0, 4.0))], following(tour), 120s).list()
  expect passes(frames, tour[1..4]) == tour[1..4] and stays_at(frames, tour[4])
}

test "an agent goes around a block once, even if the scene is built afresh for each step" {
  frames = run([fish(1, 0.0, 0.0)], following(block), 120s).list()
  expect passes(frames, block[2..4]) == block[2..4] and stays_at(frames, block[5])
  for frame in frames {
    expect flock.step(frame.before, following(block), 20ms).agents == frame.agents
  }
}

test "an agent goes out to the tip of a hairpin" {
  hairpin = points([(26, 72), (60, 89), (71, 10), (69, 90), (16, 2)])
  frames = run([fish(1, 26.0, 72.0)], following(hairpin), 120s).list()

  // The second and fourth points are so close that the way to either may pass the other.
  expect passes(frames, hairpin[..3]).first_items(3) == hairpin[..3]
  expect passes(frames, hairpin[2..]).last_items(3) == hairpin[2..]
  expect passes(frames, hairpin[2..3]).size == 1 and stays_at(frames, hairpin[4])
}

test "a loop with a block in it is taken whole, lap after lap" {
  lap = block + points([(100, -40), (0, -40)])
  frames = run([fish(1, 0.0, 0.0)], following(lap, is_loop: true), 120s).list()

  // The stretch from (20, 0) to (60, 0) is taken twice in a lap.
  passed = [0, 4, 1, 2, 3, 4, 1, 5, 6, 7].map(i => lap[i])
  expect passes(frames, lap).first_items(20) == passed + passed
}

test "twelve agents that keep apart each make the trip once, however they're listed" {
  (path, far) = each((tour, tour[2]), (points([(0, 0), (50, 0), (0, 0)]), vector(50.0, 0.0)))
  scene = scene_of([Behavior.separate(2.0), Behavior.follow_path(path, width: 4.0)])
  visitors = List.filled_by(12, id => fish(id, F64(1 + id % 4), F64(id / 4 - 1)))
  frames = run(visitors, scene, 120s).list()
  for slot, visitor in frames[frames.size - 1].agents {
    expect passes(frames, [far], slot) == [far] and is_near(visitor.position, path[0], 10.0)
  }

  var rng = random.new(1)
  for frame in frames {
    var shuffled = copy frame.before
    rng.shuffle(edit shuffled)
    expect flock.step(shuffled, scene, 20ms).agents.sorted_by(agent => agent.id) == frame.agents
  }
}

test "an agent that starts partway along takes only the rest" {
  frames = run([fish(1, 50.0, 25.0)], following(tour), 120s).list()
  expect passes(frames, tour[1..4]) == tour[2..4] and stays_at(frames, tour[4])
}

test "an agent that has finished one path follows the next" {
  finished = run([fish(1, 0.0, 0.0)], following(tour), 120s).ending()
  expect stays_at(
    run(finished, following(points([(0, 0), (-50, 0)])), 120s).list(),
    vector(-50.0, 0.0),
  )
}

test "an agent that's scared back to the start doesn't start over" {
  scene = following(tour)
  late = run([fish(1, 0.0, 0.0)], scene, 9s).ending()
  expect is_near(late[0].position, vector(50.0, 35.0), 5.0)

  // The path may be outranked meanwhile, or have no weight, or be left out.
  home = Behavior<Kind>.seek(tour[0], weight: 100.0)
  scare: List<Behavior<Kind>> = each(
    [home, Behavior.follow_path(tour, width: 4.0)],
    [home, Behavior.follow_path(tour, width: 4.0, weight: 0.0)],
    [home],
  )
  scared = run(late, scene_of(scare), 15s).ending()
  expect is_near(scared[0].position, tour[0], 4.0)

  frames = run(scared, scene, 120s).list()
  expect passes(frames, tour[1..4]) == tour[2..4] and stays_at(frames, tour[4])
}

test "an agent that's moved onto a later leg comes back for the ones before it" {
  scene = following(divided(tour, each(1, 40)))
  early = run([fish(1, 0.0, 0.0)], scene, 2s).ending()[0]
  position = each(vector(50.0, 40.0), vector(25.0, 50.0), vector(0.0, 20.0))
  frames = run([Agent { ..early, position }], scene, 120s).list()
  expect passes(frames, tour[1..4]) == tour[1..4] and stays_at(frames, tour[4])
}

test "an agent that's pushed off the end comes straight back" {
  finished = run([fish(1, 0.0, 0.0)], following(tour), 30s).ending()[0]
  position = each(vector(20.0, 0.0), vector(50.0, 30.0), vector(-30.0, -30.0))
  frames = run([Agent { ..finished, position }], following(tour), 120s).list()
  expect passes(frames, tour[1..4]).is_empty() and stays_at(frames, tour[4])
}

test "an agent whose progress is cleared, or that has followed another path, goes again" {
  finished = run([fish(1, 0.0, 0.0)], following(tour), 30s).ending()[0]
  errand = following(points([(0, 0), (-20, 0), (0, 0)]))
  agent = each(Agent { ..finished, progress: none }, run([finished], errand, 10s).ending()[0])
  expect passes(run([agent], following(tour), 120s).list(), tour[1..4]) == tour[1..4]
}

test "a path is the same whatever its width, weight and rank, and the sign of its zeros" {
  finished = run([fish(1, 0.0, 0.0)], following(tour), 30s).ending()
  same = Behavior<Kind>.follow_path([-tour[0]] + tour[1..], width: 3.0, weight: 3.0)
  frames = run(finished, scene_of([Behavior.separate(2.0), same]), 120s).list()
  expect frames.all(frame => is_near(frame.agents[0].position, tour[4], 2.1))
}

test "a path is a new one if any coordinate differs" {
  finished = run([fish(1, 0.0, 0.0)], following(tour), 30s).ending()
  var other = copy tour
  other[each(0, 2, 4)] += each(vector(0.001, 0.0), vector(0.0, 0.001))
  expect passes(run(finished, following(other), 30s).list(), tour[1..4]) == tour[1..4]
}

test "an agent stops at the last point if its loop is opened, even on the way to the first" {
  square = tour[..4]
  looping = run([fish(1, 0.0, 0.0)], following(square, is_loop: true), each(2s, 18s)).ending()
  frames = run(looping, following(square), 120s).list()
  expect passes(frames, square[..1]).is_empty() and stays_at(frames, square[3])
}

test "the higher of a loop and an open path through the same points decides the trip" {
  square = tour[..4]
  (is_loop, weight) = (each(true, false), 1e-6)
  lower = Behavior<Kind>.follow_path(square, width: 4.0, is_loop: not is_loop, weight)
  scene = scene_of([Behavior.follow_path(square, width: 4.0, is_loop), lower])
  frames = run([fish(1, 0.0, 0.0)], scene, 120s).list()
  if is_loop {
    expect passes(frames, square).first_items(8) == square + square
  } else {
    expect passes(frames, square) == square and stays_at(frames, square[3])
  }
}

test "an agent keeps its place on each of two paths" {
  main = Behavior<Kind>.follow_path(tour, width: 4.0)
  faint = Behavior<Kind>.follow_path(block, width: 4.0, weight: 1e-6)
  frames = run([fish(1, 0.0, 0.0)], scene_of(each([main, faint], [faint, main])), 120s).list()
  expect passes(frames, tour[1..4]) == tour[1..4] and stays_at(frames, tour[4])
}

test "pausing one of two paths forgets it" {
  faint = Behavior<Kind>.follow_path(block, width: 4.0, weight: 1e-6)
  [both, paused] = [2.0, 0.0].map(weight => {
    scene_of([Behavior.follow_path(tour, width: 4.0, weight: weight), faint])
  }) else panic("there are two")

  finished = run([fish(1, 0.0, 0.0)], both, 30s).ending()
  resumed = run(flock.step(finished, paused, 20ms).agents, both, 30s).list()
  expect passes(resumed, tour[1..4]) == tour[1..4]
}

fn parallel_path(number: Int, weight: F64 = 2.0, is_loop: Bool = false) -> Behavior<Kind> {
  Behavior.follow_path(points([(0, number * 10), (50, number * 10)]), width: 4.0, is_loop, weight)
}

test "a ranking with three paths is refused, even if no agent has its kind" {
  var scene = scene_of([])
  scene.rankings[each(Kind.fish, Kind.crab)] = [
    parallel_path(0),
    parallel_path(1),
    parallel_path(2),
  ]
  agents: List<Agent<Kind>> = each([fish(1, 0.0, 0.0)], [])
  expect flock.step(agents, scene, 20ms) fails :bad_argument("rankings")
}

test "a path doesn't count if it has no weight, repeats another, or is in another ranking" {
  (own, other): (List<Behavior<Kind>>, List<Behavior<Kind>>) = each(
    ([parallel_path(0, weight: 0.0), parallel_path(1), parallel_path(2)], []),
    ([parallel_path(0), parallel_path(1, weight: 0.0), parallel_path(2)], []),
    ([parallel_path(0), parallel_path(1), parallel_path(2, weight: 0.0)], []),
    ([parallel_path(0), parallel_path(1), parallel_path(0, is_loop: true)], []),
    ([parallel_path(0), parallel_path(1)], [parallel_path(1), parallel_path(2)]),
  )

  var scene = scene_of(own)
  scene.rankings[:shark] = other
  expect flock.step([fish(1, 0.0, 0.0)], scene, 20ms) succeeds
}

test "an agent that turns slowly cuts corners, but leaves out no leg" {
  path = each(tour, block)
  frames = run([Agent { ..fish(1, 0.0, 0.0), max_speed: 40.0 }], following(path), 120s).list()
  middles = List.filled_by(path.size - 1, i => path[i].mix(path[i + 1], 0.5))
  expect visits(frames, middles, 10.0) and stays_at(frames, path[path.size - 1])
}

test "an agent gets past a small obstacle on a corner" {
  rock = Obstacle.circle(vector(49.0, 2.0), radius: 6.0)
  path = Behavior<Kind>.follow_path(divided(tour, each(1, 40)), width: 4.0)
  frames =
    run([fish(1, 0.0, 0.0)], scene_of([Behavior.avoid_obstacles(1.0), path], [rock]), 120s).list()
  expect passes(frames, tour[2..4]) == tour[2..4] and stays_at(frames, tour[4])
}

test "a caller that keeps only positions and velocities can still follow a simple path" {
  scene = following(divided(tour[..3], each(1, 40)), each(4.0, 40.0))
  var trip = run([fish(1, 0.0, 0.0)], scene, 120s), frames = List<Frame>()
  while trip.next() is some(frame) {
    moved = frame.agents[0]
    trip.agents = [fish(1, moved.position.x, moved.position.y, moved.velocity)]
    frames.push(frame)
  }

  expect passes(frames, tour[1..3]) == tour[1..3] and stays_at(frames, tour[2])
}

data SavedAgents { agents: List<Agent<Kind>> }
SavedAgents is Json

test "a caller can save agents partway, and sort them as plain values" {
  agents = run([fish(2, 0.0, 0.0), fish(1, 9.0, 0.0)], following(tour), 9s).ending()
  var loaded = json.decode<SavedAgents>(json.encode(SavedAgents { agents })).agents
  parallel.sort_by_int(edit loaded, agent => agent.id)
  expect loaded == agents.reversed()
}

// Draws a path on a small grid, so that its legs often cross, touch, double back or share a
// stretch. In half of all paths the points are nudged, so that they only nearly do.
fn any_corners(edit rng: random.Rng) -> List<Vector> {
  nudge = if rng.chance(0.5) { 3.0 } else { 0.0 }
  var cell = rng.below(9)
  List.filled_by(2 + rng.below(7), _ => {
    cell = (cell + 1 + rng.below(8)) % 9
    vector(F64(cell % 3), F64(cell / 3)) * 40.0 + vector(rng.float(), rng.float()) * nudge
  })
}

fn length_of(path: [Vector]) -> F64 {
  var length = 0.0
  for i in 1..path.size { length += (path[i] - path[i - 1]).length() }
  length
}

// Runs one agent until it has come near each of the stops in their order, and returns it then. It
// mustn't go further than the limit on the way, as it would if it took a stretch twice or came back
// for one that it had left out.
fn visiting(
  start: Agent<Kind>,
  scene: Scene<Kind>,
  stops: [Vector],
  tolerance: F64,
  limit: F64,
) -> Agent<Kind> {
  var trip = run([start], scene, 1000s, 50ms), traveled = 0.0
  for stop in stops {
    while not is_near(trip.agents[0].position, stop, tolerance) {
      traveled += trip.wait().agents[0].velocity.length() * 0.05
      expect traveled <= limit
    }
  }

  trip.agents[0]
}

test "an agent takes every leg of any path in order, and stays at the end" (seed: u32) {
  var rng = random.new(seed)
  corners = any_corners(edit rng)
  width = [0.0, 4.0, 12.0][rng.below(3)]
  scene = following(divided(corners, [1, 1, 40][rng.below(3)]), width)
  start = corners[0] + vector(rng.float() - 0.5, rng.float() - 0.5) * width
  tolerance = width / 2.0 + 5.0
  limit = length_of(corners) + F64(corners.size) * tolerance
  agent = visiting(fish(1, start.x, start.y), scene, divided(corners, 4), tolerance, limit)

  end = corners[corners.size - 1]
  settling = run([agent], scene, 15s, 50ms).list()
  expect settling.all(frame => is_near(frame.agents[0].position, end, tolerance + 5.0))
  expect settling.last_items(100)
    .all(frame => is_near(frame.agents[0].position, end, width / 2.0 + 0.1))
}

test "an agent takes every leg of any loop in order, lap after lap" (seed: u32) {
  var rng = random.new(seed)
  corners = any_corners(edit rng)
  width = [0.0, 4.0, 12.0][rng.below(3)]
  path = divided(corners, [1, 1, 40][rng.below(3)])
  scene = following(path, width, is_loop: true)
  laps = corners + corners + corners[..2]
  tolerance = width / 2.0 + 5.0
  limit = length_of(laps) + F64(laps.size) * tolerance
  _ = visiting(fish(1, corners[0].x, corners[0].y), scene, divided(laps, 4), tolerance, limit)
}
