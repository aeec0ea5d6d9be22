// What the tests of crowds share.

import flock { Agent, Scene, Vector, vector }
import random { Rng }
import ../helpers { Frame, Kind, is_near, run, walker }

pub fn walking(id: Int, from: Vector, goal: Vector) -> Agent<Kind> {
  Agent { ..walker(id, from.x, from.y), goal }
}

pub fn is_home(agent: Agent<Kind>, tolerance: F64 = 0.5) -> Bool {
  agent.goal is some(goal) and is_near(agent.position, goal, tolerance)
}

pub fn expect_no_touch(frame: Frame) { expect frame.touching.all(id => id is none) }

// Up to two dozen agents in loose rows to the left of the origin, which is their goal.
pub fn any_crowd(model: Agent<Kind>, edit rng: Rng) -> List<Agent<Kind>> {
  List.filled_by(3 + rng.below(22), id => {
    place = vector(F64(id % 5 - 6), F64(id / 5 - 2)) + vector(rng.float(), rng.float()) * 0.3
    Agent { ..model, id, position: place * model.radius * 5.0, goal: vector(0.0, 0.0) }
  })
}

// Waits until the crowd has been still for a while, and returns whether any bodies then overlap. A
// slow slide can take minutes to end.
pub fn overlaps_at_rest(start: [Agent<Kind>], scene: Scene<Kind>, elapsed: Duration) -> Bool? {
  var rested = 0s
  for frame in run(start, scene, elapsed * 30_000, elapsed) {
    is_still = frame.agents.all(agent => agent.velocity.length() < agent.max_speed / 1000.0)
    rested = if is_still { rested + elapsed } else { 0s }
    if rested >= 1s and rested >= elapsed * 20 { return frame.touching.any(id => id is not none) }
  }

  none
}
