// Tries the rule that bad input is refused by name, and that good input isn't. Each argument is
// tried on both sides of each end of its range.

import flock {
  Agent, Behavior, Lane, Obstacle, Place, Problem, Progress, Scene, Trip, Vector, View, vector,
}
import ./helpers { Kind, fish, points, scene_of }
import ./worlds { World, any_world }

const origin = vector(0.0, 0.0)
const line = points([(0, 0), (9, 0)])

// This is the next number after 1e15.
const too_large = 1_000_000_000_000_000.125

const good_amounts = [0.0, -0.0, 5e-324, 1e15]
const good_coordinates = [0.0, 1e15, -1e15]

fn bad_coordinates() -> List<F64> {
  [F64.nan(), F64.infinity(), -F64.infinity(), too_large, -too_large]
}

fn bad_amounts() -> List<F64> { bad_coordinates() + [-1.0, -5e-324] }

// Expects a function to accept every amount, and to refuse any other number by the given name.
fn takes_amount<T>(name: Str, make: fn(F64) -> T fails flock.Problem) {
  for good in good_amounts { expect make(good) succeeds }
  for bad in bad_amounts() { expect make(bad) fails :bad_argument(name) }
}

fn takes_point<T>(name: Str, make: fn(Vector) -> T fails flock.Problem) {
  for good in good_coordinates { expect make(vector(good, -good)) succeeds }
  for bad in bad_coordinates() {
    expect make(vector(bad, 1.0)) fails :bad_argument(name)
    expect make(vector(1.0, bad)) fails :bad_argument(name)
  }
}

test "every behavior checks its weight" {
  takes_amount("weight", weight => Behavior<Kind>.avoid_obstacles(1.0, weight))
  takes_amount("weight", weight => Behavior<Kind>.stay_within(line[0], line[1], weight))
  takes_amount("weight", weight => Behavior<Kind>.give_way(1.0, weight))
  takes_amount("weight", weight => Behavior<Kind>.separate(1.0, weight))
  takes_amount("weight", weight => Behavior<Kind>.align(weight))
  takes_amount("weight", weight => Behavior<Kind>.cohere(weight))
  takes_amount("weight", weight => Behavior.flee([Kind.shark], 1.0, weight))
  takes_amount("weight", weight => Behavior<Kind>.flee_point(origin, 1.0, weight))
  takes_amount("weight", weight => Behavior.chase([Kind.shark], weight))
  takes_amount("weight", weight => Behavior<Kind>.follow_path(line, 1.0, false, weight))
  takes_amount("weight", weight => Behavior<Kind>.seek(origin, weight))
  takes_amount("weight", weight => Behavior<Kind>.reach_goal(weight))
  takes_amount("weight", weight => Behavior<Kind>.cruise(0.5, weight))
}

test "every behavior checks its distances" {
  takes_amount("clearance", clearance => Behavior<Kind>.avoid_obstacles(clearance))
  takes_amount("clearance", clearance => Behavior<Kind>.give_way(clearance))
  takes_amount("distance", distance => Behavior<Kind>.separate(distance))
  takes_amount("distance", distance => Behavior.flee([Kind.shark], distance))
  takes_amount("distance", distance => Behavior<Kind>.flee_point(origin, distance))
  takes_amount("width", width => Behavior<Kind>.follow_path(line, width))
}

test "every behavior checks its points" {
  takes_point("corner", corner => Behavior<Kind>.stay_within(corner, origin))
  takes_point("opposite", opposite => Behavior<Kind>.stay_within(origin, opposite))
  takes_point("point", point => Behavior<Kind>.flee_point(point, 1.0))
  takes_point("point", point => Behavior<Kind>.seek(point))

  (at, is_loop) = (each(0, 1, 2), each(true, false))
  takes_point("points", point => {
    Behavior<Kind>.follow_path(line[..at] + [point] + line[at..], 1.0, is_loop)
  })
}

test "a pace is from 0 to 1" {
  for good in [0.0, 1.0] { expect Behavior<Kind>.cruise(good) succeeds }
  for bad in bad_amounts() + [1.0 + F64.epsilon(), 1.5] {
    expect Behavior<Kind>.cruise(bad) fails :bad_argument("pace")
  }
}

test "a path needs two different points" {
  route = points([(1, 1), (1, 1)])
  count = each(0, 1, 2)
  expect Behavior<Kind>.follow_path(route[..count], 1.0, each(true, false)) fails :path_too_short
}

test "every obstacle checks its points and its size" {
  takes_point("center", center => Obstacle.circle(center, 1.0))
  takes_amount("radius", radius => Obstacle.circle(origin, radius))
  takes_point("start", start => Obstacle.wall(start, origin))
  takes_point("end", end => Obstacle.wall(origin, end))
  takes_amount("thickness", thickness => Obstacle.wall(line[0], line[1], thickness))
}

test "a step checks the scene's distances" {
  agents: List<Agent<Kind>> = each([fish(1, 0.0, 0.0)], [])
  scene = Scene { ..scene_of([]), join_distance: 0.0 }
  takes_amount("join_distance", join_distance => {
    flock.step(agents, Scene { ..scene, join_distance }, 1s)
  })

  takes_amount("split_distance", split_distance => {
    flock.step(agents, Scene { ..scene, split_distance }, 1s)
  })
}

test "a split distance under the join distance is refused" {
  scene = Scene { ..scene_of([]), join_distance: 5.0, split_distance: each(4.0, F64.nan()) }
  expect flock.step([], scene, 1s) fails :bad_argument("split_distance")
}

fn parallel_path(number: Int, weight: F64 = 2.0, is_loop: Bool = false) -> Behavior<Kind> {
  Behavior.follow_path(points([(0, number * 10), (50, number * 10)]), width: 4.0, is_loop, weight)
}

test "a ranking with three paths is refused, even if no agent has its kind" {
  var scene = scene_of([])
  scene.rankings[each(Kind.fish, Kind.crab)] = [
    parallel_path(0),
    parallel_path(1),
    parallel_path(2),
  ]
  agents: List<Agent<Kind>> = each([fish(1, 0.0, 0.0)], [])
  expect flock.step(agents, scene, 20ms) fails :bad_argument("rankings")
}

test "a path doesn't count if it has no weight, repeats another, or is in another ranking" {
  (own, other): (List<Behavior<Kind>>, List<Behavior<Kind>>) = each(
    ([parallel_path(0, weight: 0.0), parallel_path(1), parallel_path(2)], []),
    ([parallel_path(0), parallel_path(1, weight: 0.0), parallel_path(2)], []),
    ([parallel_path(0), parallel_path(1), parallel_path(2, weight: 0.0)], []),
    ([parallel_path(0), parallel_path(1), parallel_path(0, is_loop: true)], []),
    ([parallel_path(0), parallel_path(1)], [parallel_path(1), parallel_path(2)]),
  )

  var scene = scene_of(own)
  scene.rankings[:shark] = other
  expect flock.step([fish(1, 0.0, 0.0)], scene, 20ms) succeeds
}

test "a repeated id, a kind with no ranking and negative time are refused" {
  var scene = scene_of([])
  twins = [fish(4, 0.0, 0.0), fish(5, 0.0, 0.0), fish(4, 1.0, 0.0)]
  expect flock.step(twins, scene, 1s) fails :duplicate_id(4)
  expect flock.step(twins[..1], scene, -1ms) fails :bad_argument("elapsed")
  _ = scene.rankings.swap_remove(:fish)
  expect flock.step(twins[..1], scene, 1s) fails :no_ranking(4)
}

test "a bad number in an agent is refused by name" {
  bad = each(F64.nan(), F64.infinity(), -2e15, 2e15)
  good = fish(7, 0.0, 0.0)
  trip = Trip { path: 1, place: Place { leg: 0, fraction: 0.5 } }
  bad_trip = Trip { path: 2, place: Place { leg: 0, fraction: bad } }
  (agent, field) = each(
    (Agent { ..good, position: vector(bad, 0.0) }, "position"),
    (Agent { ..good, velocity: vector(0.0, bad) }, "velocity"),
    (Agent { ..good, max_speed: bad }, "max_speed"),
    (Agent { ..good, max_force: bad }, "max_force"),
    (Agent { ..good, view: View { range: bad } }, "view.range"),
    (Agent { ..good, view: View { range: 1.0, degrees: bad } }, "view.degrees"),
    (Agent { ..good, goal: vector(bad, 0.0) }, "goal"),
    (Agent { ..good, progress: Progress { first: bad_trip } }, "progress"),
    (Agent { ..good, progress: Progress { first: trip, second: bad_trip } }, "progress"),
  )

  expect flock.step([agent], scene_of([]), 1s) fails Problem.bad_agent(7, field)
}

test "a step refuses an agent's limit that's only just out of range" {
  good = fish(7, 0.0, 0.0)
  (agent, field) = each(
    (Agent { ..good, max_speed: -5e-324 }, "max_speed"),
    (Agent { ..good, max_force: -5e-324 }, "max_force"),
    (Agent { ..good, view: View { range: -5e-324 } }, "view.range"),
    (Agent { ..good, view: View { range: 1.0, degrees: -5e-324 } }, "view.degrees"),
    (Agent { ..good, view: View { range: 1.0, degrees: 360.000001 } }, "view.degrees"),
  )

  expect flock.step([fish(1, 0.0, 0.0), agent], scene_of([]), 1s) fails :bad_agent(7, field)
}

test "a step checks an agent's radius" {
  (agent, scene) = (fish(7, 0.0, 0.0), scene_of([]))
  for radius in good_amounts {
    expect flock.step([Agent { ..agent, radius }], scene, 1s) succeeds
  }

  for radius in bad_amounts() {
    expect flock.step([Agent { ..agent, radius }], scene, 1s) fails :bad_agent(7, "radius")
  }
}

test "a step checks a view's rest speed" {
  (agent, scene) = (fish(7, 0.0, 0.0), scene_of([]))
  for rest_speed in good_amounts {
    view = View { range: 1.0, rest_speed }
    expect flock.step([Agent { ..agent, view }], scene, 1s) succeeds
  }

  for rest_speed in bad_amounts() {
    view = View { range: 1.0, rest_speed }
    expect flock.step([Agent { ..agent, view }], scene, 1s) fails :bad_agent(7, "view.rest_speed")
  }
}

test "a step checks the lanes in an agent's progress" {
  good = Trip { path: 1, place: Place { leg: 0, fraction: 0.0 } }
  lanes =
    bad_coordinates().map(offset => Lane { offset }) + bad_amounts().map(slack => Lane { slack })
  for lane in lanes {
    bad = Trip { ..good, lane }
    for progress in [Progress { first: bad }, Progress { first: good, second: bad }] {
      agents = [Agent { ..fish(7, 0.0, 0.0), progress }]
      expect flock.step(agents, scene_of([]), 1s) fails :bad_agent(7, "progress")
    }
  }
}

// A step refuses a NaN, so this also shows that none comes out.
test "a step accepts the agents that the last one returned, until one strays too far" (seed: u32) {
  World { agents, scene, elapsed } = any_world(seed)
  var now = copy agents
  for _ in 0..10 {
    now = flock.step(now, scene, elapsed).agents
    expect now.all(agent => agent.position.is_finite())
    now.retain(agent => agent.position.max_abs_component() <= 1e15)
  }
}

test "an agent that moves out of range is returned, and the next step refuses it" {
  agents = flock.step([fish(7, 1e15, 0.0, vector(10.0, 0.0))], scene_of([]), 1s).agents
  expect agents[0].position == vector(1e15 + 10.0, 0.0)
  expect flock.step(agents, scene_of([]), 1s) fails :bad_agent(7, "position")
}

test "a problem says what's wrong" {
  expect "{Problem.bad_argument("pace")}" == "pace is out of range"
  expect "{Problem.bad_argument("rankings")}" == "a ranking may have at most two paths"
  expect "{Problem.path_too_short}" == "a path needs two different points"
  expect "{Problem.bad_agent(7, "goal")}" == "agent 7's goal is out of range"
  expect "{Problem.duplicate_id(7)}" == "two agents have the id 7"
  expect "{Problem.no_ranking(7)}" == "the scene has no ranking for agent 7's kind"
}
