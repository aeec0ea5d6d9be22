// Tries what an agent remembers of its paths: where it joins one, when it keeps its place, and when
// it's new to one again.

import flock { Agent, Behavior, Progress, vector }
import json { Json }
import parallel
import ../helpers {
  Frame, Kind, divided, first_steering, fish, following, is_near, points, run, scene_of,
}
import ./tours { block, passes, stays_at, tour }

test "an agent that starts partway along takes only the rest" {
  frames = run([fish(1, 50.0, 25.0)], following(tour), 120s).list()
  expect passes(frames, tour[1..4]) == tour[2..4] and stays_at(frames, tour[4])
}

test "an agent that's new to a path joins the nearby leg that runs its way" {
  there_and_back = points([(0, 0), (100, 0), (100, 2), (0, 2)])
  scene = following(there_and_back, width: 4.0)
  (speed, leg) = each((8.0, 0), (-8.0, 2))
  agent = fish(1, 50.0, each(0.5, 1.5), vector(speed, 0.0))
  expect flock.step([agent], scene, 20ms).agents[0].progress?.first.place.leg == leg
}

test "an agent that has finished one path follows the next" {
  finished = run([fish(1, 0.0, 0.0)], following(tour), 120s).ending()
  expect stays_at(
    run(finished, following(points([(0, 0), (-50, 0)])), 120s).list(),
    vector(-50.0, 0.0),
  )
}

test "an agent that's scared back to the start doesn't start over" {
  scene = following(tour)
  late = run([fish(1, 0.0, 0.0)], scene, 9s).ending()
  expect is_near(late[0].position, vector(50.0, 35.0), 5.0)

  // The path may be outranked meanwhile, or have no weight, or be left out.
  home = Behavior<Kind>.seek(tour[0], weight: 100.0)
  scare: List<Behavior<Kind>> = each(
    [home, Behavior.follow_path(tour, width: 4.0)],
    [home, Behavior.follow_path(tour, width: 4.0, weight: 0.0)],
    [home],
  )
  scared = run(late, scene_of(scare), 15s).ending()
  expect is_near(scared[0].position, tour[0], 4.0)

  frames = run(scared, scene, 120s).list()
  expect passes(frames, tour[1..4]) == tour[2..4] and stays_at(frames, tour[4])
}

test "an agent that's moved onto a later leg comes back for the ones before it" {
  scene = following(divided(tour, each(1, 40)))
  early = run([fish(1, 0.0, 0.0)], scene, 2s).ending()[0]
  position = each(vector(50.0, 40.0), vector(25.0, 50.0), vector(0.0, 20.0))
  frames = run([Agent { ..early, position }], scene, 120s).list()
  expect passes(frames, tour[1..4]) == tour[1..4] and stays_at(frames, tour[4])
}

test "an agent that's pushed off the end comes straight back" {
  finished = run([fish(1, 0.0, 0.0)], following(tour), 30s).ending()[0]
  position = each(vector(20.0, 0.0), vector(50.0, 30.0), vector(-30.0, -30.0))
  frames = run([Agent { ..finished, position }], following(tour), 120s).list()
  expect passes(frames, tour[1..4]).is_empty() and stays_at(frames, tour[4])
}

test "an agent whose progress is cleared, or that has followed another path, goes again" {
  finished = run([fish(1, 0.0, 0.0)], following(tour), 30s).ending()[0]
  errand = following(points([(0, 0), (-20, 0), (0, 0)]))
  agent = each(Agent { ..finished, progress: none }, run([finished], errand, 10s).ending()[0])
  expect passes(run([agent], following(tour), 120s).list(), tour[1..4]) == tour[1..4]
}

test "a path is the same whatever its width, weight and rank, and the sign of its zeros" {
  finished = run([fish(1, 0.0, 0.0)], following(tour), 30s).ending()
  same = Behavior<Kind>.follow_path([-tour[0]] + tour[1..], width: 3.0, weight: 3.0)
  frames = run(finished, scene_of([Behavior.separate(2.0), same]), 120s).list()
  expect frames.all(frame => is_near(frame.agents[0].position, tour[4], 2.1))
}

test "a path is a new one if any coordinate differs" {
  finished = run([fish(1, 0.0, 0.0)], following(tour), 30s).ending()
  var other = copy tour
  other[each(0, 2, 4)] += each(vector(0.001, 0.0), vector(0.0, 0.001))
  expect passes(run(finished, following(other), 30s).list(), tour[1..4]) == tour[1..4]
}

test "an agent stops at the last point if its loop is opened, even on the way to the first" {
  square = tour[..4]
  looping = run([fish(1, 0.0, 0.0)], following(square, is_loop: true), each(2s, 18s)).ending()
  frames = run(looping, following(square), 120s).list()
  expect passes(frames, square[..1]).is_empty() and stays_at(frames, square[3])
}

test "the higher of a loop and an open path through the same points decides the trip" {
  square = tour[..4]
  (is_loop, weight) = (each(true, false), 1e-6)
  lower = Behavior<Kind>.follow_path(square, width: 4.0, is_loop: not is_loop, weight)
  scene = scene_of([Behavior.follow_path(square, width: 4.0, is_loop), lower])
  frames = run([fish(1, 0.0, 0.0)], scene, 120s).list()
  if is_loop {
    expect passes(frames, square).first_items(8) == square + square
  } else {
    expect passes(frames, square) == square and stays_at(frames, square[3])
  }
}

test "an open path pulls to its last point while a loop above it is on the closing leg" {
  square = points([(0, 0), (50, 0), (50, 50), (0, 50)])
  faint_loop = Behavior<Kind>.follow_path(square, width: 0.0, is_loop: true, weight: 1e-12)
  scene = scene_of([faint_loop, Behavior.follow_path(square, width: 0.0)])
  expect is_near(first_steering([fish(1, 0.0, 25.0)], scene).force, vector(0.0, 20.0))
}

test "an agent keeps its place on each of two paths" {
  main = Behavior<Kind>.follow_path(tour, width: 4.0)
  faint = Behavior<Kind>.follow_path(block, width: 4.0, weight: 1e-6)
  frames = run([fish(1, 0.0, 0.0)], scene_of(each([main, faint], [faint, main])), 120s).list()
  expect passes(frames, tour[1..4]) == tour[1..4] and stays_at(frames, tour[4])
}

test "pausing one of two paths forgets it" {
  faint = Behavior<Kind>.follow_path(block, width: 4.0, weight: 1e-6)
  [both, paused] = [2.0, 0.0].map(weight => {
    scene_of([Behavior.follow_path(tour, width: 4.0, weight: weight), faint])
  }) else panic("there are two")

  finished = run([fish(1, 0.0, 0.0)], both, 30s).ending()
  resumed = run(flock.step(finished, paused, 20ms).agents, both, 30s).list()
  expect passes(resumed, tour[1..4]) == tour[1..4]
}

test "a caller that keeps only positions and velocities can still follow a simple path" {
  scene = following(divided(tour[..3], each(1, 40)), each(4.0, 40.0))
  var trip = run([fish(1, 0.0, 0.0)], scene, 120s), frames = List<Frame>()
  while trip.next() is some(frame) {
    moved = frame.agents[0]
    trip.agents = [fish(1, moved.position.x, moved.position.y, moved.velocity)]
    frames.push(frame)
  }

  expect passes(frames, tour[1..3]) == tour[1..3] and stays_at(frames, tour[2])
}

data SavedAgents { agents: List<Agent<Kind>> }
SavedAgents is Json

test "a caller can save agents partway, and sort them as plain values" {
  agents = run([fish(2, 0.0, 0.0), fish(1, 9.0, 0.0)], following(tour), 9s).ending()
  var loaded = json.decode<SavedAgents>(json.encode(SavedAgents { agents })).agents
  parallel.sort_by_int(edit loaded, agent => agent.id)
  expect loaded == agents.reversed()
}

data SavedProgress { progress: Progress }
SavedProgress is json.Json

test "progress that was saved without a lane still opens, and the agent stays in its own" {
  scene = following(points([(0, 0), (100, 0), (100, 100)]), width: 20.0)
  agent = run([fish(1, 0.0, -6.0)], scene, 5s, 50ms).ending()[0]
  trip = agent.progress?.first else panic("it's on the path")
  saved = `{"progress":{"first":{"path":` + "{trip.path}" + `,"place":{"leg":0,"fraction":0.4}}}}`
  progress = json.decode<SavedProgress>(saved).progress
  expect is_near(
    run([Agent { ..agent, progress }], scene, 30s, 50ms).ending()[0].position,
    vector(106.0, 100.0),
    0.1,
  )
}
