// How much force each behavior asks for.

import flock { Agent, Behavior, Obstacle, vector }
import ./helpers { Kind, first_steering, fish, is_near, points, scene_of }

test "each behavior has the default weight that README.md gives" {
  (low, high, path) = (vector(-9.0, -9.0), vector(2.0, 9.0), points([(0, 0), (0, 50)]))
  (default, explicit): (Behavior<Kind>, Behavior<Kind>) = each(
    (Behavior.avoid_obstacles(1.0), Behavior.avoid_obstacles(1.0, weight: 16.0)),
    (Behavior.stay_within(low, high), Behavior.stay_within(low, high, weight: 16.0)),
    (Behavior.give_way(4.0), Behavior.give_way(4.0, weight: 16.0)),
    (Behavior.flee([Kind.fish], 9.0), Behavior.flee([Kind.fish], 9.0, weight: 4.0)),
    (Behavior.flee_point(high, 20.0), Behavior.flee_point(high, 20.0, weight: 4.0)),
    (Behavior.separate(9.0), Behavior.separate(9.0, weight: 2.0)),
    (Behavior.align(), Behavior.align(weight: 1.5)),
    (Behavior.cohere(), Behavior.cohere(weight: 0.3)),
    (Behavior.chase([Kind.fish]), Behavior.chase([Kind.fish], weight: 2.0)),
    (Behavior.follow_path(path, 1.0), Behavior.follow_path(path, 1.0, weight: 2.0)),
    (Behavior.seek(low), Behavior.seek(low, weight: 2.0)),
    (Behavior.reach_goal(), Behavior.reach_goal(weight: 2.0)),
    (Behavior.cruise(0.5), Behavior.cruise(0.5, weight: 1.0)),
  )

  // The step is short, so that no weight is capped.
  agents = [Agent { ..fish(1, 0.0, 0.0, vector(8.0, 0.0)), goal: low }, fish(2, 0.0, 3.0)]
  rocks = [Obstacle.circle(vector(3.0, 1.0), 1.0)]
  [a, b] = [default, explicit].map(behavior => {
    flock.step(agents, scene_of([behavior], rocks), 1ms).steering[0].shares[0].asked
  }) else panic("there are two")

  expect a == b and a > 0.0
}

test "however large its weight, a behavior closes half of its gap in velocity in a step" {
  agent = Agent { ..fish(1, 0.0, 0.0, vector(2.0, 0.0)), max_force: 1e15 }
  scene = scene_of([Behavior.cruise(1.0, weight: each(1.0, 1e15))])
  step = flock.step([agent], scene, each(1us, 100us, 20ms, 1h))
  expect is_near(step.agents[0].velocity, vector(6.0, 0.0))
}

test "a crush of neighbors, or a fast one, asks for no more than the whole speed limit" {
  others = List.filled_by(7, i => fish(2 + i, 0.0, -1.0, vector(0.0, 900.0)))
  behavior: Behavior<Kind> = each(Behavior.separate(4.0, weight: 0.5), Behavior.align(weight: 0.5))
  steering = first_steering([fish(1, 0.0, 0.0)] + others, scene_of([behavior]))
  expect is_near(steering.force, vector(0.0, 10.0))
}

test "far outside its area, an agent asks for all of its force, or a low weight's part of it" {
  (weight, max_force) = (each(0.25, 1.0), each(20.0, 1e4))
  area = Behavior<Kind>.stay_within(vector(-9.0, -9.0), vector(9.0, 9.0), weight)
  steering = first_steering([Agent { ..fish(1, 900.0, 0.0), max_force }], scene_of([area]))
  expect is_near(steering.force, vector(-max_force * weight, 0.0))
}
