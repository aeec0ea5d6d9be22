// Tries the rule that a packed crowd settles, if it only gives way and heads for its goals.

import flock { Agent, Behavior, Obstacle, Scene, View, vector }
import math { tau }
import random { Rng }
import ./helpers {
  Kind, any_power_of_ten, between, clearance_for, direction_at, fish, run, scene_of, walker,
}

// Returns a large fish or a walker, and its clearance.
fn any_model(walkers_clearance: F64, edit rng: Rng) -> (Agent<Kind>, F64) {
  if rng.chance(0.5) { return (Agent { ..fish(0, 0.0, 0.0), radius: 2.0 }, 1.0) }
  (walker(0, 0.0, 0.0, range: 30.0), walkers_clearance)
}

// Up to two dozen agents in loose rows to the left of the origin, which is their goal.
fn any_crowd(model: Agent<Kind>, edit rng: Rng) -> List<Agent<Kind>> {
  List.filled_by(3 + rng.below(22), id => {
    place = vector(F64(id % 5 - 6), F64(id / 5 - 2)) + vector(rng.float(), rng.float()) * 0.3
    Agent { ..model, id, position: place * model.radius * 5.0, goal: vector(0.0, 0.0) }
  })
}

// Waits until the crowd has been still for a while, and returns whether any bodies then overlap. A
// slow slide can take minutes to end.
fn overlaps_at_rest(start: [Agent<Kind>], scene: Scene<Kind>, elapsed: Duration) -> Bool? {
  var rested = 0s
  for frame in run(start, scene, elapsed * 30_000, elapsed) {
    is_still = frame.agents.all(agent => agent.velocity.length() < agent.max_speed / 1000.0)
    rested = if is_still { rested + elapsed } else { 0s }
    if rested >= 1s and rested >= elapsed * 20 { return frame.touching.any(id => id is not none) }
  }

  none
}

fn expect_to_settle(seed: u32) {
  var rng = random.new(seed)
  (model, clearance) = any_model(walkers_clearance: 0.1, rng: edit rng)
  var agents = any_crowd(model, edit rng)

  // Larger bodies have room for more around them, so they need more companions.
  if rng.chance(0.5) {
    for edit agent in agents {
      agent.radius *= between(edit rng, 0.6, 1.4)
      agent.view = View { ..agent.view, companions: 12 }
    }
  }

  // There's nothing at the goal, or an edge, a wall or a corner.
  avoid = Behavior<Kind>.avoid_obstacles(clearance)
  (barrier, walls): (Behavior<Kind>, List<Obstacle>) = match rng.below(4) {
    0 => (avoid, [])
    1 => (Behavior.stay_within(vector(-900.0, -900.0), vector(0.0, 900.0)), [])
    2 => (avoid, [Obstacle.wall(vector(0.0, -900.0), vector(0.0, 900.0))])
    else => (avoid, [-900.0, 900.0].map(y => Obstacle.wall(vector(0.0, 0.0), vector(-150.0, y))))
  }

  scene = scene_of([barrier, Behavior.give_way(clearance), Behavior.reach_goal()], walls)
  elapsed = [16_667us, 20ms, 50ms][rng.below(3)]
  overlaps = overlaps_at_rest(agents, scene, elapsed)
  expect overlaps is not none

  // README.md says that a crowd of this size needs three times the clearance that two do.
  if clearance >= 3.0 * clearance_for(model, elapsed.float_seconds(), 3) {
    expect overlaps == false
  }
}

test "a crowd with one goal settles, in the open or against a barrier" (seed: u32) {
  set_time_limit(120s)
  expect_to_settle(seed)
}

test "a crowd settles around a rock of any size, round or with sides" (seed: u32) {
  set_time_limit(120s)
  var rng = random.new(seed)
  (model, clearance) = any_model(walkers_clearance: 0.25, rng: edit rng)

  // The rock is from a tenth of a body's width to ten times it. The crowd starts clear of it.
  size = model.radius * any_power_of_ten(edit rng, -1.0, 1.0)
  var agents = any_crowd(model, edit rng)
  for edit agent in agents { agent.position.x -= size }

  sides = 3 + rng.below(6)
  corners = List.filled_by(sides + 1, i => direction_at(tau * F64(i) / F64(sides)) * size)
  rock: List<Obstacle> = if rng.chance(0.7) {
    [Obstacle.circle(vector(0.0, 0.0), size)]
  } else {
    List.filled_by(sides, i => Obstacle.wall(corners[i], corners[i + 1]))
  }

  ranking: List<Behavior<Kind>> = [
    Behavior.avoid_obstacles(clearance),
    Behavior.give_way(clearance),
    Behavior.reach_goal(),
  ]

  elapsed = [16_667us, 20ms, 50ms][rng.below(3)]
  expect overlaps_at_rest(agents, scene_of(ranking, rock), elapsed) is not none
}

// With no drag, these swayed along the barrier for good.
test "a crowd of mixed sizes that's pinned to a barrier settles" {
  expect_to_settle(each(15, 17, 42, 408))
}

test "giving way doesn't make a crowd shiver at the step that README.md gives" (seed: u32) {
  set_time_limit(120s)
  var rng = random.new(seed)
  weights = List.filled_by(1 + rng.below(4), _ => between(edit rng, 1.0, 4.0))
  max_force = any_power_of_ten(edit rng, 0.0, 3.0)
  seconds = 10.0 / (2.0 * max_force * weights.sum())
  elapsed = 1us * (seconds * 1e6).to_int_clamped(1, 10_000_000)

  point = Agent { ..fish(0, 0.0, 0.0), max_force, view: View { range: 1e9 } }
  clearance = 3.0 * clearance_for(point, seconds, 1 + weights.size)
  lures = weights.map(weight => Behavior<Kind>.reach_goal(weight))
  scene = scene_of([Behavior<Kind>.give_way(clearance)] + lures)
  crowd = any_crowd(Agent { ..point, radius: clearance }, edit rng)
  expect overlaps_at_rest(crowd, scene, elapsed) == false
}
