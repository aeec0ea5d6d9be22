// Sends walkers through each other to their goals, and expects them not to touch.

import flock { Agent, Behavior, Obstacle, Scene, View, vector }
import math { tau }
import ../helpers { Kind, direction_at, run, scene_of }
import ./crowds { expect_no_touch, is_home, walking }

fn first_walker() -> Agent<Kind> { walking(1, vector(0.0, 0.0), vector(10.0, 0.0)) }

fn street(walls: [Obstacle] = []) -> Scene<Kind> {
  scene_of([Behavior.avoid_obstacles(0.1), Behavior.give_way(0.1), Behavior.reach_goal()], walls)
}

test "two walkers who meet head-on each keep right, and get home" {
  other = walking(2, vector(10.0, 0.0), vector(0.0, 0.0))
  walk = run([first_walker(), other], street(), 15s, each(20ms, 16_667us, 50ms))
  expect walk.ending_with(expect_no_touch).all(agent => is_home(agent))
  passing = walk.first_where(frame => frame.agents[0].position.x >= frame.agents[1].position.x)
  expect passing is some(frame) and frame.agents[0].position.y < 0.0 < frame.agents[1].position.y
}

test "two walkers whose views are just under 360 degrees swap places" {
  view = View { range: 8.0, degrees: 359.9999999999998 }
  walkers = [(1, -5.0), (2, 5.0)].map(((id, x)) => {
    Agent { ..walking(id, vector(x, 0.0), vector(-x, 0.0)), view }
  })

  expect run(walkers, street(), 300s)
    .ending_with(expect_no_touch)
    .all(agent => is_home(agent, 0.01))
}

test "two walkers who start face to face within the clearance keep right too" {
  other = walking(2, vector(each(0.51, 0.59, 0.6), 0.0), vector(-10.0, 0.0))
  walk = run([first_walker(), other], street(), 15s, each(20ms, 50ms))
  expect walk.ending_with(expect_no_touch).all(agent => is_home(agent))
  passing = walk.first_where(frame => frame.agents[0].position.x >= frame.agents[1].position.x)
  expect passing is some(frame) and frame.agents[0].position.y < 0.0 < frame.agents[1].position.y
}

test "two walkers in lanes that are apart don't give way" {
  other = walking(2, vector(10.0, 2.0), vector(0.0, 2.0))
  for frame in run([first_walker(), other], street(), 15s) {
    expect_no_touch(frame)
    expect frame.steering.all(steering => steering.shares[1].asked == 0.0)
  }
}

test "two walkers whose ways cross get home" {
  walk = run([first_walker(), walking(2, vector(5.0, -5.0), vector(5.0, 5.0))], street(), 15s)
  expect walk.ending_with(expect_no_touch).all(agent => is_home(agent))
}

fn cart_at(x: F64) -> Agent<Kind> {
  Agent { ..first_walker(), id: 2, kind: :crab, position: vector(x, 0.0), radius: 1.0, goal: none }
}

test "a walker goes around a cart that stands in the way" {
  walk = run([first_walker(), cart_at(5.0)], street(), 15s)
  agents = walk.ending_with(expect_no_touch)
  expect is_home(agents[0]) and agents[1].position == vector(5.0, 0.0)
  expect walk.any(frame => frame.steering[0].dominant?.need == :give_way)
}

test "a walker goes around a cart that comes at it and doesn't give way" {
  cart = Agent { ..cart_at(12.0), velocity: vector(-1.0, 0.0) }
  expect is_home(run([first_walker(), cart], street(), 15s).ending_with(expect_no_touch)[0])
}

// Whether any bodies overlap in the next ten seconds.
fn ever_touch(agents: [Agent<Kind>]) -> Bool {
  run(agents, street(), 10s).any(frame => frame.touching.any(id => id is not none))
}

test "walkers who drift together side by side touch, if each is in the other's blind spot" {
  degrees = each(150.0, 360.0)
  walkers = [(1, 1.0), (2, -1.0)].map(((id, y)) => {
    Agent {
      ..walking(id, vector(0.0, y), vector(20.0, -y * 3.0)),
      view: View { range: 8.0, degrees },
    }
  })

  expect ever_touch(walkers) == (degrees < 360.0)
}

test "a walker with too few companions misses a large body behind a small one" {
  companions = each(1, 2)
  watcher = Agent { ..first_walker(), view: View { range: 8.0, companions } }
  bystander = Agent { ..cart_at(1.0), id: 3, position: vector(1.0, 0.7), radius: 0.1 }
  cart = Agent { ..cart_at(5.0), radius: 3.5 }
  expect ever_touch([watcher, bystander, cart]) == (companions == 1)
}

test "twelve walkers cross a circle through its middle" {
  walkers = List.filled_by(12, id => {
    start = direction_at(F64(id) * tau / 12.0) * 6.0
    walking(id, start, -start)
  })

  expect run(walkers, street(), 40s).ending_with(expect_no_touch).all(agent => is_home(agent))
}

test "forty walkers each way get along a corridor, and touch neither each other nor a wall" {
  set_time_limit(120s)
  var agents = List<Agent<Kind>>()
  for i in 0..10 {
    for y in 1..=4 {
      (west, east) = (vector(1.2 * F64(i), F64(y)), vector(28.0 + 1.2 * F64(i), F64(y)))
      agents.push(walking(agents.size, west, east))
      agents.push(walking(agents.size, east, west))
    }
  }

  scene = street([0.0, 5.0].map(y => Obstacle.wall(vector(-10.0, y), vector(50.0, y))))
  ending = run(agents, scene, 120s).ending_with(frame => {
    expect_no_touch(frame)
    expect frame.agents.all(agent => 0.25 < agent.position.y < 4.75)
  })

  expect ending.all(agent => is_home(agent))
}
