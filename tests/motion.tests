// Tries how an agent moves on its own.

import flock { Agent, Behavior, vector }
import ./helpers { first_steering, fish, is_near, run, scene_of }

test "an agent with no behaviors coasts, and nothing dominates it" {
  step = flock.step([fish(1, 1.0, 2.0, vector(4.0, -2.0))], scene_of([]), 500ms)
  expect step.agents == [Agent { ..fish(1, 3.0, 1.0, vector(4.0, -2.0)), group: 0 }]
  expect step.steering[0].dominant is none
}

test "an agent that comes in too fast is slowed to its limit at once" {
  step = flock.step([fish(1, 0.0, 0.0, vector(0.0, 500.0))], scene_of([]), 1s)
  expect step.agents == [Agent { ..fish(1, 0.0, 10.0, vector(0.0, 10.0)), group: 0 }]
}

test "a behavior spends no force on slowing an agent to its speed limit" {
  agent = fish(1, 0.0, 0.0, vector(500.0, 0.0))
  expect first_steering([agent], scene_of([Behavior.cruise(1.0)])).dominant is none
}

test "an agent stops at its goal without overshooting" {
  start = Agent { ..fish(1, 0.0, 0.0), goal: vector(40.0, 0.0) }
  frames = run([start], scene_of([Behavior.reach_goal(each(2.0, 10.0, 1e6))]), 12s, 50ms).list()
  expect frames.all(frame => frame.agents[0].position.x <= 40.0 + 1e-9)
  expect is_near(frames[frames.size - 1].agents[0].position, vector(40.0, 0.0), 0.01)
}

test "cruising agents reach their pace, and those at rest set off in different directions" {
  agents =
    run([fish(1, 0.0, 0.0), fish(2, 0.0, 0.0)], scene_of([Behavior.cruise(0.5)]), 5s, 50ms).ending()
  expect agents.all(agent => agent.velocity.length().is_near(5.0, 0.01))
  expect agents[0].velocity.dot(agents[1].velocity) < 0.0
}

test "a step of no time moves nothing" {
  agents = [Agent { ..fish(1, 1.0, 2.0, vector(3.0, 4.0)), group: 0 }]
  expect flock.step(agents, scene_of([Behavior.cruise(1.0)]), 0s).agents == agents
}

test "a step of no time still applies speed limits and reports forces" {
  step = flock.step([fish(1, 1.0, 2.0, vector(0.0, 500.0))], scene_of([Behavior.cruise(0.5)]), 0s)
  expect step.agents == [Agent { ..fish(1, 1.0, 2.0, vector(0.0, 10.0)), group: 0 }]
  expect step.steering[0].force == vector(0.0, -10.0)
}
