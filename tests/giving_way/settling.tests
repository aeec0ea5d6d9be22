// Tries the rule that a packed crowd settles, if it only gives way and heads for its goals.

import flock { Agent, Behavior, Obstacle, View, vector }
import math { tau }
import random { Rng }
import ../helpers {
  Kind, any_power_of_ten, between, clearance_for, direction_at, fish, run, scene_of, walker,
}
import ./crowds { any_crowd, expect_no_touch, is_home, overlaps_at_rest, walking }

test "walkers who gather at a fountain come to rest, and never touch" {
  set_time_limit(120s)
  (count, radius, elapsed) =
    each((24, 0.5, 50ms), (24, 0.5, 20ms), (24, 0.5, 16_667us), (40, 1.0, 50ms))

  middle = vector(0.0, 0.0)
  agents = List.filled_by(count, i => walking(i, vector(F64(-4 - i / 5), F64(i % 5 - 2)), middle))
  ranking: List<Behavior<Kind>> = [
    Behavior.avoid_obstacles(0.3),
    Behavior.give_way(0.25),
    Behavior.reach_goal(),
  ]

  scene = scene_of(ranking, [Obstacle.circle(middle, radius)])
  for frame in run(agents, scene, 300s, elapsed) {
    expect_no_touch(frame)
    if frame.time >= 180s {
      expect frame.agents.all(agent => agent.velocity.length() < 0.01)
    }
  }
}

test "markers of three sizes settle near goals that are too close together" {
  agents = List.filled_by(40, id => Agent {
    id,
    kind: Kind.fish,
    position: vector(20.0 * F64(id), if id % 2 == 0 { -100.0 } else { 100.0 }),
    radius: F64(4 + 2 * (id % 3)),
    max_speed: 200.0,
    max_force: 800.0,
    view: View { range: 100.0 },
    goal: vector(300.0 + 3.0 * F64(id), 0.0),
  })

  scene = scene_of([Behavior.give_way(4.0), Behavior.reach_goal()])
  elapsed = 16_667us
  for frame in run(agents, scene, elapsed * 2400, elapsed) {
    if frame.time >= elapsed * 1799 {
      expect_no_touch(frame)
      expect frame.agents.all(agent => is_home(agent, 50.0) and agent.velocity.length() < 1.0)
    }
  }
}

// Returns a large fish or a walker, and its clearance.
fn any_model(walkers_clearance: F64, edit rng: Rng) -> (Agent<Kind>, F64) {
  if rng.chance(0.5) { return (Agent { ..fish(0, 0.0, 0.0), radius: 2.0 }, 1.0) }
  (walker(0, 0.0, 0.0, range: 30.0), walkers_clearance)
}

fn expect_to_settle(seed: u32) {
  var rng = random.new(seed)
  (model, clearance) = any_model(walkers_clearance: 0.1, rng: edit rng)
  var agents = any_crowd(model, edit rng)

  // Larger bodies have room for more around them, so they need more companions.
  if rng.chance(0.5) {
    for edit agent in agents {
      agent.radius *= between(edit rng, 0.6, 1.4)
      agent.view = View { ..agent.view, companions: 12 }
    }
  }

  // There's nothing at the goal, or an edge, a wall or a corner.
  avoid = Behavior<Kind>.avoid_obstacles(clearance)
  (barrier, walls): (Behavior<Kind>, List<Obstacle>) = match rng.below(4) {
    0 => (avoid, [])
    1 => (Behavior.stay_within(vector(-900.0, -900.0), vector(0.0, 900.0)), [])
    2 => (avoid, [Obstacle.wall(vector(0.0, -900.0), vector(0.0, 900.0))])
    else => (avoid, [-900.0, 900.0].map(y => Obstacle.wall(vector(0.0, 0.0), vector(-150.0, y))))
  }

  scene = scene_of([barrier, Behavior.give_way(clearance), Behavior.reach_goal()], walls)
  elapsed = [16_667us, 20ms, 50ms][rng.below(3)]
  overlaps = overlaps_at_rest(agents, scene, elapsed)
  expect overlaps is not none

  // README.md says that a crowd of this size needs three times the clearance that two do.
  if clearance >= 3.0 * clearance_for(model, elapsed.float_seconds(), 3) {
    expect overlaps == false
  }
}

test "a crowd with one goal settles, in the open or against a barrier" (seed: u32) {
  set_time_limit(120s)
  expect_to_settle(seed)
}

test "a crowd settles around a rock of any size, round or with sides" (seed: u32) {
  set_time_limit(120s)
  var rng = random.new(seed)
  (model, clearance) = any_model(walkers_clearance: 0.25, rng: edit rng)

  // The rock is from a tenth of a body's width to ten times it. The crowd starts clear of it.
  size = model.radius * any_power_of_ten(edit rng, -1.0, 1.0)
  var agents = any_crowd(model, edit rng)
  for edit agent in agents { agent.position.x -= size }

  sides = 3 + rng.below(6)
  corners = List.filled_by(sides + 1, i => direction_at(tau * F64(i) / F64(sides)) * size)
  rock: List<Obstacle> = if rng.chance(0.7) {
    [Obstacle.circle(vector(0.0, 0.0), size)]
  } else {
    List.filled_by(sides, i => Obstacle.wall(corners[i], corners[i + 1]))
  }

  ranking: List<Behavior<Kind>> = [
    Behavior.avoid_obstacles(clearance),
    Behavior.give_way(clearance),
    Behavior.reach_goal(),
  ]

  elapsed = [16_667us, 20ms, 50ms][rng.below(3)]
  expect overlaps_at_rest(agents, scene_of(ranking, rock), elapsed) is not none
}

// With no drag, these swayed along the barrier for good.
test "a crowd of mixed sizes that's pinned to a barrier settles" {
  expect_to_settle(each(15, 17, 42, 408))
}
