// Tries how an agent moves on its own.

import flock { Agent, Behavior, Place, Problem, Progress, Trip, View, vector }
import ./helpers { Kind, first_steering, fish, is_near, points, run, scene_of }

test "an agent with no behaviors coasts, and nothing dominates it" {
  step = flock.step([fish(1, 1.0, 2.0, vector(4.0, -2.0))], scene_of([]), 500ms)
  expect step.agents == [Agent { ..fish(1, 3.0, 1.0, vector(4.0, -2.0)), group: 0 }]
  expect step.steering[0].dominant is none
}

test "an agent that comes in too fast is slowed to its limit at once" {
  step = flock.step([fish(1, 0.0, 0.0, vector(0.0, 500.0))], scene_of([]), 1s)
  expect step.agents == [Agent { ..fish(1, 0.0, 10.0, vector(0.0, 10.0)), group: 0 }]
}

test "a behavior spends no force on slowing an agent to its speed limit" {
  agent = fish(1, 0.0, 0.0, vector(500.0, 0.0))
  expect first_steering([agent], scene_of([Behavior.cruise(1.0)])).dominant is none
}

test "an agent stops at its goal without overshooting" {
  start = Agent { ..fish(1, 0.0, 0.0), goal: vector(40.0, 0.0) }
  frames = run([start], scene_of([Behavior.reach_goal(each(2.0, 10.0, 1e6))]), 12s, 50ms).list()
  expect frames.all(frame => frame.agents[0].position.x <= 40.0 + 1e-9)
  expect is_near(frames[frames.size - 1].agents[0].position, vector(40.0, 0.0), 0.01)
}

test "cruising agents reach their pace, and those at rest set off in different directions" {
  agents =
    run([fish(1, 0.0, 0.0), fish(2, 0.0, 0.0)], scene_of([Behavior.cruise(0.5)]), 5s, 50ms).ending()
  expect agents.all(agent => agent.velocity.length().is_near(5.0, 0.01))
  expect agents[0].velocity.dot(agents[1].velocity) < 0.0
}

test "a step of no time moves nothing" {
  agents = [Agent { ..fish(1, 1.0, 2.0, vector(3.0, 4.0)), group: 0 }]
  expect flock.step(agents, scene_of([Behavior.cruise(1.0)]), 0s).agents == agents
}

test "a step of no time still applies speed limits and reports forces" {
  step = flock.step([fish(1, 1.0, 2.0, vector(0.0, 500.0))], scene_of([Behavior.cruise(0.5)]), 0s)
  expect step.agents == [Agent { ..fish(1, 1.0, 2.0, vector(0.0, 10.0)), group: 0 }]
  expect step.steering[0].force == vector(0.0, -10.0)
}

test "a bad number in an agent is refused by name" {
  bad = each(F64.nan(), F64.infinity(), -2e15, 2e15)
  good = fish(7, 0.0, 0.0)
  trip = Trip { path: 1, place: Place { leg: 0, fraction: 0.5 } }
  bad_trip = Trip { path: 2, place: Place { leg: 0, fraction: bad } }
  (agent, field) = each(
    (Agent { ..good, position: vector(bad, 0.0) }, "position"),
    (Agent { ..good, velocity: vector(0.0, bad) }, "velocity"),
    (Agent { ..good, max_speed: bad }, "max_speed"),
    (Agent { ..good, max_force: bad }, "max_force"),
    (Agent { ..good, view: View { range: bad } }, "view.range"),
    (Agent { ..good, view: View { range: 1.0, degrees: bad } }, "view.degrees"),
    (Agent { ..good, goal: vector(bad, 0.0) }, "goal"),
    (Agent { ..good, progress: Progress { first: bad_trip } }, "progress"),
    (Agent { ..good, progress: Progress { first: trip, second: bad_trip } }, "progress"),
  )

  expect flock.step([agent], scene_of([]), 1s) fails Problem.bad_agent(7, field)
}

test "an agent that moves out of range is returned, and the next step refuses it" {
  agents = flock.step([fish(7, 1e15, 0.0, vector(10.0, 0.0))], scene_of([]), 1s).agents
  expect agents[0].position == vector(1e15 + 10.0, 0.0)
  expect flock.step(agents, scene_of([]), 1s) fails :bad_agent(7, "position")
}

test "a repeated id, a kind with no ranking and negative time are refused" {
  var scene = scene_of([])
  twins = [fish(4, 0.0, 0.0), fish(5, 0.0, 0.0), fish(4, 1.0, 0.0)]
  expect flock.step(twins, scene, 1s) fails :duplicate_id(4)
  expect flock.step(twins[..1], scene, -1ms) fails :bad_argument("elapsed")
  _ = scene.rankings.swap_remove(:fish)
  expect flock.step(twins[..1], scene, 1s) fails :no_ranking(4)
}

test "a behavior's bad argument is refused as it's made" {
  expect Behavior<Kind>.cruise(1.5) fails :bad_argument("pace")
  expect Behavior<Kind>.reach_goal(-1.0) fails :bad_argument("weight")
  expect Behavior<Kind>.seek(vector(F64.nan(), 0.0)) fails :bad_argument("point")
}

test "a problem says what's wrong" {
  expect "{Problem.bad_argument("pace")}" == "pace is out of range"
  expect "{Problem.bad_argument("rankings")}" == "a ranking may have at most two paths"
  expect "{Problem.path_too_short}" == "a path needs two different points"
  expect "{Problem.bad_agent(7, "goal")}" == "agent 7's goal is out of range"
  expect "{Problem.duplicate_id(7)}" == "two agents have the id 7"
  expect "{Problem.no_ranking(7)}" == "the scene has no ranking for agent 7's kind"
}
