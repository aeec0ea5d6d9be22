// Tries the rule that nothing shivers at the step that README.md gives.

import flock { Agent, Behavior, Obstacle, View, vector }
import random
import ./giving_way/crowds { any_crowd, overlaps_at_rest }
import ./helpers { Kind, any_power_of_ten, between, clearance_for, fish, run, scene_of }

test "several behaviors don't make an agent shiver at the step that README.md gives" (seed: u32) {
  var rng = random.new(seed)
  weights = List.filled_by(1 + rng.below(8), _ => between(edit rng, 1.0, 4.0))
  max_force = any_power_of_ten(edit rng, 0.0, 3.0)
  seconds = 10.0 / (2.0 * max_force * weights.sum())
  elapsed = 1us * (seconds * 1e6).to_int_clamped(1, 10_000_000)

  // The lures are within 20 steps of the start, and may be behind the barrier, which is halfway.
  (stride, clearance) = (10.0 * seconds, 40.0 * seconds + 0.4 / max_force)
  barrier: Behavior<Kind> = each(
    Behavior.avoid_obstacles(clearance),
    Behavior.stay_within(vector(-1e4, -1e4), vector(stride * 10.0, 1e4)),
  )

  x = stride * 10.0 + clearance
  lures = weights.map(weight => {
    Behavior<Kind>.seek(vector(rng.float() * 20.0, rng.float() * 5.0) * stride, weight)
  })

  scene = scene_of([barrier] + lures, [Obstacle.wall(vector(x, -1e4), vector(x, 1e4))])
  for frame in run([Agent { ..fish(1, 0.0, 0.0), max_force }], scene, elapsed * 3000, elapsed) {
    if frame.time > elapsed * 2900 { expect frame.agents[0].velocity.length() < 0.01 }
  }
}

test "giving way doesn't make a crowd shiver at the step that README.md gives" (seed: u32) {
  set_time_limit(120s)
  var rng = random.new(seed)
  weights = List.filled_by(1 + rng.below(4), _ => between(edit rng, 1.0, 4.0))
  max_force = any_power_of_ten(edit rng, 0.0, 3.0)
  seconds = 10.0 / (2.0 * max_force * weights.sum())
  elapsed = 1us * (seconds * 1e6).to_int_clamped(1, 10_000_000)

  point = Agent { ..fish(0, 0.0, 0.0), max_force, view: View { range: 1e9 } }
  clearance = 3.0 * clearance_for(point, seconds, 1 + weights.size)
  lures = weights.map(weight => Behavior<Kind>.reach_goal(weight))
  scene = scene_of([Behavior<Kind>.give_way(clearance)] + lures)
  crowd = any_crowd(Agent { ..point, radius: clearance }, edit rng)
  expect overlaps_at_rest(crowd, scene, elapsed) == false
}
