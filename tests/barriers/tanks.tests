// An area with a wall in it, for the tests of the corner that they make.

import flock { Agent, Behavior, Obstacle, Vector, vector }
import ../helpers { Kind, fish, in_either_order, is_near, run, scene_of }

// An area, and a wall that the fish start to the right of.
pub data Tank { low: Vector, high: Vector, start: Vector, end: Vector }

// Runs for five minutes. Expects that no fish crosses the wall, or is further outside than the
// margin. Returns where the first one ends, if they all rest from three minutes on.
pub fn Tank.hold(self, school: [Agent<Kind>], lower: [Behavior<Kind>], margin: F64) -> Vector? {
  barriers = in_either_order(Behavior.stay_within(@low, @high), Behavior.avoid_obstacles(1.0))
  scene = scene_of(barriers + lower, [Obstacle.wall(@start, @end)])
  var has_rested = true
  agents = run(school, scene, 300s).ending_with(frame => {
    for agent in frame.agents {
      expect (@end - @start).cross(agent.position - @start) < 0.0
      expect is_near(agent.position, agent.position.max(@low).min(@high), margin)
      if frame.time >= 180s and agent.velocity.length() >= 0.01 { has_rested = false }
    }
  })

  if has_rested { agents[0].position } else { none }
}

pub fn Tank.resting_place(self, start: Vector, goal: Vector, margin: F64) -> Vector? {
  @hold([Agent { ..fish(1, start.x, start.y), goal }], [Behavior.reach_goal()], margin)
}

pub fn tank_with_wall(start: Vector, end: Vector) -> Tank {
  Tank { low: vector(-100.0, 0.0), high: vector(100.0, 100.0), start, end }
}

pub fn floor() -> Behavior<Kind> {
  Behavior.stay_within(vector(-100.0, 0.0), vector(100.0, 100.0))
}
