// Tries what giving way asks for, in one step.

import flock { Agent, Behavior, Obstacle, Steering, Vector, View, vector }
import math { tau }
import random { Rng }
import ../helpers {
  Kind, between, direction_at, first_steering, fish, is_near, run, scene_of, shark, walker,
}

fn round_fish(id: Int, position: Vector, velocity: Vector = vector(0.0, 0.0)) -> Agent<Kind> {
  Agent { ..fish(id, position.x, position.y, velocity), radius: 1.0 }
}

fn giving_way(agents: [Agent<Kind>]) -> Steering {
  first_steering(agents, scene_of([Behavior.give_way(0.5)]))
}

fn any_body(id: Int, edit rng: Rng) -> Agent<Kind> {
  position = direction_at(rng.float() * tau) * between(edit rng, 0.0, 12.0)
  velocity = direction_at(rng.float() * tau) * between(edit rng, 0.0, 10.0)
  Agent { ..round_fish(id, position, velocity), radius: between(edit rng, 0.0, 2.0) }
}

// The least gap between two bodies from now on, if neither is steered.
fn least_gap(a: Agent<Kind>, b: Agent<Kind>) -> F64 {
  (offset, drift) = (b.position - a.position, b.velocity - a.velocity)
  time = max(-offset.dot(drift) / drift.length_squared(), 0.0)
  (offset + drift * time).length() - a.radius - b.radius
}

test "it asks for force just when another is within the clearance, or on course to be" (seed: u32) {
  var rng = random.new(seed)
  agent = any_body(0, edit rng)
  others = List.filled_by(7, i => any_body(1 + i, edit rng))
  for other in others {
    steering = giving_way([agent, other])
    expect (steering.dominant?.need == :give_way) == (least_gap(agent, other) < 0.5)

    // It never steers toward the other.
    expect steering.force.dot(other.position - agent.position) <= 0.0
  }

  threats = others.filter(other => least_gap(agent, other) < 0.5)
  expect is_near(giving_way([agent] + others).force, giving_way([agent] + threats).force)
}

test "an agent that meets another head-on brakes and keeps right, whichever way it's heading" {
  (ahead, start) = (direction_at(F64(each(0..24)) * tau / 24.0), vector(each(0.0, 1e4), 0.3))
  (distance, other_speed) = (each(2.4, 6.0, 29.0), each(-8.0, 0.0, 3.0))
  other = round_fish(each(0, 2), start + ahead * distance, ahead * other_speed)
  force = giving_way([round_fish(1, start, ahead * 8.0), other]).force
  expect force.dot(ahead) < 0.0 and ahead.cross(force) < -0.01
}

test "an agent that's already to one side of another passes on that side" {
  y = each(-1.0, -0.01, 0.01, 1.0)
  force = giving_way([
    round_fish(1, vector(0.0, y), vector(8.0, 0.0)),
    round_fish(2, vector(9.0, 0.0)),
  ]).force
  expect force.y * y > 0.0
}

test "an agent at rest steps aside for one that's coming at it" {
  force = giving_way([
    round_fish(1, vector(0.0, 0.0)),
    round_fish(2, vector(9.0, 0.5), vector(-8.0, 0.0)),
  ]).force
  expect force.y < 0.0
}

test "a course is judged at the speed limit, for one that arrives too fast" {
  // At its limit of 10 the other is too slow to catch up.
  agent = round_fish(1, vector(0.0, 0.0), vector(10.0, 0.0))
  expect giving_way([agent, round_fish(2, vector(-5.0, 0.0), vector(500.0, 0.0))]).dominant is none
}

test "agents on one spot move apart, until all have their clearance" {
  radius = each(0.0, 1.0)
  pile = List.filled_by(each(2, 3, 30), id => Agent { ..fish(id, 4.0, 4.0), radius })
  agents = run(pile, scene_of([Behavior.give_way(0.5), Behavior.cruise(0.0)]), 10s, 50ms).ending()
  for i, agent in agents {
    for other in agents[..i] {
      expect (agent.position - other.position).length() > 2.0 * radius + 0.499
    }
  }
}

test "it watches every kind, or just the kinds that are listed" {
  shark = Agent { ..round_fish(2, vector(2.0, 0.0)), kind: :shark }
  (kinds, is_watched): (List<Kind>, Bool) =
    each(([Kind.shark], true), ([Kind.fish, Kind.crab], false), (List<Kind>(), false))

  agents = [round_fish(1, vector(0.0, 0.0)), shark]
  listed = first_steering(agents, scene_of([Behavior.give_way(0.5, to: kinds)]))
  expect (listed.dominant is not none) == is_watched
  expect giving_way(agents).dominant?.need == :give_way
}

test "it doesn't see a body whose center is out of range" {
  agent = Agent { ..round_fish(1, vector(0.0, 0.0)), view: View { range: 5.0 } }
  expect giving_way([agent, Agent { ..round_fish(2, vector(6.0, 0.0)), radius: 9.0 }]).dominant
    is none
}

test "a walker brakes less for another only if it leans on a wall that it avoids at a higher rank" {
  (give_way, avoid) = (Behavior<Kind>.give_way(0.25), Behavior<Kind>.avoid_obstacles(0.3))
  (ranking, rank, asked): (List<Behavior<Kind>>, Size, F64) = each(
    ([give_way], 0, 17.9015),
    ([avoid, give_way], 1, 16.652),
    ([give_way, avoid], 0, 17.9015),
    ([Behavior.avoid_obstacles(0.3, weight: 0.0), give_way], 1, 17.9015),
  )

  leaning = Agent { ..walker(1, 0.0, 0.5), velocity: vector(0.2, 0.0) }
  standing = walker(2, 0.7, 0.5)
  scene = scene_of(ranking, [Obstacle.wall(vector(-50.0, 0.0), vector(50.0, 0.0))])
  expect first_steering([leaning, standing], scene).shares[rank].asked.is_near(asked, 0.001)
}
