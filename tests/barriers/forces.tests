// Tries what avoiding obstacles and staying within an area ask for, in one step.

import flock { Agent, Behavior, Obstacle, vector }
import math { tau }
import random
import ../helpers {
  Kind, any_point, between, direction_at, first_steering, fish, in_either_order, pieces, scene_of,
}
import ./tanks { floor }

test "moving along a wall or away from it costs no force" {
  wall = Obstacle.wall(vector(-50.0, 0.0), vector(50.0, 0.0), thickness: 2.0)
  scene = scene_of([Behavior.avoid_obstacles(1.0)], [wall])
  agent = fish(1, 0.0, 2.5, each(vector(10.0, 0.0), vector(0.0, 10.0)))
  expect first_steering([agent], scene).dominant is none
}

// Obstacles are skipped by their bounds, which are tight for a level wall and loose for a slanted
// one. So this fails if one is skipped while it still matters.
test "a wall ahead brakes an agent just as hard, whichever way the scene is turned" {
  (gap, weight) = (F64(each(1..25)), each(1.0, 16.0))
  forces = [vector(1.0, 0.0), vector(0.6, 0.8)].map(ahead => {
    (middle, half) = (ahead * gap, ahead.perpendicular() * 90.0)
    wall = Obstacle.wall(middle - half, middle + half)
    scene = scene_of([Behavior.avoid_obstacles(1.0, weight)], [wall])
    first_steering([fish(1, 0.0, 0.0, ahead * 10.0)], scene).shares[0].asked
  })

  expect forces[0].is_near(forces[1], 1e-9)
}

test "farther walls don't weaken the braking for the nearest" {
  walls = ([2.0] + List.filled_by(20, i => 4.0 + F64(i) / 10.0)).map(x => {
    Obstacle.wall(vector(x, -50.0), vector(x, 50.0))
  })

  agent = fish(1, 0.0, 0.0, vector(10.0, 0.0))
  ranking: List<Behavior<Kind>> = [Behavior.avoid_obstacles(1.0)]
  alone = first_steering([agent], scene_of(ranking, walls[..1])).shares[0].asked
  together = first_steering([agent], scene_of(ranking, walls)).shares[0].asked
  expect alone.is_near(260.6, 0.05) and together.is_near(alone, 1e-9)
}

// The pieces may be of any length, and may overlap or repeat.
test "a wall brakes an agent just as hard, however many pieces it's made of" (seed: u32) {
  var rng = random.new(seed)
  heading = direction_at(rng.float() * tau)
  (middle, along) = (heading * (0.5 + rng.float() * 3.0), heading.perpendicular())
  whole = Obstacle.wall(middle - along * 90.0, middle + along * 90.0)
  pieces = List.filled_by(1 + rng.below(20), _ => {
    Obstacle.wall(middle + along * rng.normal(), middle + along * rng.normal())
  })

  agent = fish(1, 0.0, 0.0, heading * (rng.float() * 10.0))
  ranking: List<Behavior<Kind>> = [Behavior.avoid_obstacles(1.0)]
  alone = first_steering([agent], scene_of(ranking, [whole])).shares[0].asked
  pieced = first_steering([agent], scene_of(ranking, pieces + [whole])).shares[0].asked

  // A piece's end pushes aslant, which turns the push, and so changes the total a little.
  expect 0.75 * alone <= pieced <= 1.1 * alone
}

test "walls that face the same way brake an agent as the nearest would alone" (seed: u32) {
  var rng = random.new(seed)
  heading = direction_at(rng.float() * tau)
  gaps = List.filled_by(2 + rng.below(20), _ => 0.5 + rng.float() * 5.5).sorted_by(gap => gap)
  half = heading.perpendicular() * 90.0
  var walls = gaps.map(gap => Obstacle.wall(heading * gap - half, heading * gap + half))

  agent = fish(1, 0.0, 0.0, heading * (rng.float() * 10.0))
  ranking: List<Behavior<Kind>> = [Behavior.avoid_obstacles(1.0)]
  alone = first_steering([agent], scene_of(ranking, walls[..1])).shares[0].asked
  rng.shuffle(edit walls)
  together = first_steering([agent], scene_of(ranking, walls)).shares[0].asked

  // An agent that's hemmed in doesn't swerve, and so asks for a little less.
  may_be_hemmed_in = gaps[0] < 1.0 and agent.velocity.length() < 5.0
  expect together.is_near(alone, if may_be_hemmed_in { alone / 5.0 } else { 1e-9 })
}

test "the lower of a wall and an edge brakes for their corner, where neither would alone" {
  barriers = in_either_order(floor(), Behavior.avoid_obstacles(1.0))
  walls = [Obstacle.wall(vector(0.0, -50.0), vector(0.0, 100.0))]
  agents = [fish(1, 4.0, 3.0, vector(-7.0, -7.0))]
  expect first_steering(agents, scene_of(barriers[..1], walls)).shares[0].asked == 0.0
  shares = first_steering(agents, scene_of(barriers, walls)).shares
  expect shares[0].asked == 0.0 and shares[1].asked.is_near(84.6485, 0.001)
}

test "an area with no weight makes no corner" {
  area = Behavior<Kind>.stay_within(vector(-100.0, 0.0), vector(100.0, 100.0), weight: 0.0)
  (avoid, walls) = (Behavior<Kind>.avoid_obstacles(1.0), [Obstacle.circle(vector(0.0, 2.0), 1.0)])
  agents = [fish(1, 5.0, 1.0, vector(-7.0, -7.0))]
  expect first_steering(agents, scene_of([area, avoid], walls)).force
    == first_steering(agents, scene_of([avoid], walls)).force
}

// Barriers that outbid each other would never let an agent rest.
fn expect_repeats_to_ask_for_nothing(seed: u32) {
  var rng = random.new(seed)
  heading = direction_at(rng.float() * tau)
  (middle, half) = (heading * (0.6 + rng.float()), heading.perpendicular() * 90.0)
  areas = List.filled_by(1 + rng.below(3), _ => {
    corner = vector(rng.normal(), rng.normal()) / 10.0
    Behavior<Kind>.stay_within(corner, direction_at(rng.float() * tau) * 900.0)
  })

  var ranking = areas + [Behavior<Kind>.avoid_obstacles(1.0)]
  rng.shuffle(edit ranking)
  scene = scene_of(ranking + areas, [Obstacle.wall(middle - half, middle + half)])

  // It's at rest, so nothing turns it aside.
  for share in first_steering([fish(1, 0.0, 0.0)], scene).shares[ranking.size..] {
    expect share.asked < 1e-9
  }
}

test "a slow agent's barrier asks for nothing if it's a repeat of a higher one" (seed: u32) {
  expect_repeats_to_ask_for_nothing(seed)
}

test "a repeat asks for nothing where the agent is in more than one corner" {
  expect_repeats_to_ask_for_nothing(each(1, 3_932_895_242))
}

test "a body is steered as a point would be if the obstacles were larger" (seed: u32) {
  var rng = random.new(seed)
  (point, radius) = (fish(1, 0.0, 0.0, any_point(edit rng)), between(edit rng, 0.0, 6.0))
  shapes = List.filled_by(4, _ => (any_point(edit rng) * 2.0, any_point(edit rng), rng.float()))
  [plain, larger] = [0.0, radius].map(more => {
    shapes.flat_map(((start, along, size)) => [
      Obstacle.circle(-start, size + more),
      Obstacle.wall(start, start + along, thickness: 2.0 * (size + more)),
    ])
  }) else panic("there are two")

  ranking: List<Behavior<Kind>> = [Behavior.avoid_obstacles(1.0)]
  expect first_steering([Agent { ..point, radius }], scene_of(ranking, plain))
    == first_steering([point], scene_of(ranking, larger))
}

test "a body is steered as a point would be if its area were smaller" (seed: u32) {
  var rng = random.new(seed)
  point = Agent { ..fish(1, 0.0, 0.0, any_point(edit rng)), position: any_point(edit rng) }

  // Whole numbers don't round, and often make the area too narrow, one way or both.
  (middle, radius) = (vector(3.0, -2.0), F64(rng.below(12)))
  half = vector(F64(rng.below(16)), F64(rng.below(16)))
  less = vector(max(half.x - radius, 0.0), max(half.y - radius, 0.0))
  plain = scene_of([Behavior.stay_within(middle - half, middle + half)])
  smaller = scene_of([Behavior.stay_within(middle - less, middle + less)])
  expect first_steering([Agent { ..point, radius }], plain) == first_steering([point], smaller)
}
