// Tries the rule that obstacles and edges hold an agent's whole body, and that the other behaviors
// go by its center.

import flock { Agent, Behavior, Obstacle, Vector, vector }
import random { Rng }
import ./helpers { Kind, between, first_steering, fish, is_near, pieces, run, scene_of }

fn any_point(edit rng: Rng) -> Vector { vector(rng.normal(), rng.normal()) * 6.0 }

test "a body is steered as a point would be if the obstacles were larger" (seed: u32) {
  var rng = random.new(seed)
  (point, radius) = (fish(1, 0.0, 0.0, any_point(edit rng)), between(edit rng, 0.0, 6.0))
  shapes = List.filled_by(4, _ => (any_point(edit rng) * 2.0, any_point(edit rng), rng.float()))
  [plain, larger] = [0.0, radius].map(more => {
    shapes.flat_map(((start, along, size)) => [
      Obstacle.circle(-start, size + more),
      Obstacle.wall(start, start + along, thickness: 2.0 * (size + more)),
    ])
  }) else panic("there are two")

  ranking: List<Behavior<Kind>> = [Behavior.avoid_obstacles(1.0)]
  expect first_steering([Agent { ..point, radius }], scene_of(ranking, plain))
    == first_steering([point], scene_of(ranking, larger))
}

test "a body is steered as a point would be if its area were smaller" (seed: u32) {
  var rng = random.new(seed)
  point = Agent { ..fish(1, 0.0, 0.0, any_point(edit rng)), position: any_point(edit rng) }

  // Whole numbers don't round, and often make the area too narrow, one way or both.
  (middle, radius) = (vector(3.0, -2.0), F64(rng.below(12)))
  half = vector(F64(rng.below(16)), F64(rng.below(16)))
  less = vector(max(half.x - radius, 0.0), max(half.y - radius, 0.0))
  plain = scene_of([Behavior.stay_within(middle - half, middle + half)])
  smaller = scene_of([Behavior.stay_within(middle - less, middle + less)])
  expect first_steering([Agent { ..point, radius }], plain) == first_steering([point], smaller)
}

test "sight, groups and the other behaviors go by centers" (seed: u32) {
  var rng = random.new(seed)
  points = List.filled_by(30, id => {
    Agent { ..fish(id, 0.0, 0.0, any_point(edit rng)), position: any_point(edit rng) * 3.0 }
  })

  bodies = points.map(agent => Agent { ..agent, radius: between(edit rng, 0.0, 20.0) })
  scene = scene_of([
    Behavior.separate(6.0),
    Behavior.align(),
    Behavior.cohere(),
    Behavior.flee([Kind.fish], 9.0),
    Behavior.flee_point(vector(1.0, 2.0), 20.0),
    Behavior.chase([Kind.fish]),
    Behavior.follow_path([vector(0.0, 0.0), vector(50.0, 9.0)], 4.0),
    Behavior.seek(vector(9.0, 9.0)),
  ])

  (a, b) = (flock.step(points, scene, 20ms), flock.step(bodies, scene, 20ms))
  expect a.steering == b.steering and a.groups == b.groups
}

test "every body gets through a doorway that's two clearances wider than it" {
  set_time_limit(120s)
  (radius, count, elapsed) = (each(0.5, 2.0, 8.0), each(1, 30), each(16_667us, 50ms))
  walls = [1.0, -1.0].flat_map(y => {
    pieces(vector(0.0, y * (radius + 1.0)), vector(0.0, y * 30.0), count)
  })

  scene = scene_of([Behavior.avoid_obstacles(1.0), Behavior.reach_goal()], walls)
  goal = vector(20.0, 0.0)
  agents = List.filled_by(10, id => Agent { ..fish(id, -20.0, F64(id * 2 - 9)), radius, goal })
  expect run(agents, scene, elapsed * 1500, elapsed)
    .ending()
    .all(agent => is_near(agent.position, goal, 0.1))
}
