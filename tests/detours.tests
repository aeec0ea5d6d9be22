// Tries the rule that a path leads an agent around an obstacle, if its width leaves room.

import flock { Agent, Behavior, Obstacle, Vector, vector }
import ./helpers { Kind, fish, is_near, points, scene_of }

fn long_wall() -> Obstacle { Obstacle.wall(vector(-300.0, 0.0), vector(0.0, 0.0)) }

// Goes along the top of the long wall, around its end, and back below it.
fn way_around(x: Int) -> Behavior<Kind> {
  Behavior.follow_path(points([(x, 2), (2, 2), (2, -2), (x, -2)]), width: 2.0)
}

// Runs for five minutes, and expects that nobody crosses the long wall.
fn round_the_wall(start: [Agent<Kind>], lower: [Behavior<Kind>]) -> List<Agent<Kind>> {
  scene = scene_of([Behavior<Kind>.avoid_obstacles(1.0)] + lower, [long_wall()])
  var agents = copy start
  for _ in 0..15_000 {
    moved = flock.step(agents, scene, 20ms).agents
    for i, agent in moved {
      expect agent.position.x > 0.0 or agent.position.y * agents[i].position.y > 0.0
    }

    agents = moved
  }

  agents
}

test "twenty fish follow a path around the end of a wall" {
  set_time_limit(120s)
  school = List.filled_by(20, i => fish(i, F64(-20 - 3 * i), 2.0))
  for agent in round_the_wall(school, [Behavior.separate(3.0), way_around(-200)]) {
    expect agent.position.y < 0.0 and is_near(agent.position, vector(-200.0, -2.0), 12.0)
  }
}

test "a fish that turns slowly follows a path around the end of a wall" {
  agents = round_the_wall([Agent { ..fish(1, -50.0, 2.0), max_force: 2.0 }], [way_around(-50)])
  expect is_near(agents[0].position, vector(-50.0, -2.0), 1.1)
}
