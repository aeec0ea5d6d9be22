// Tries separating, aligning and cohering.

import flock { Agent, Behavior, vector }
import ./helpers { Kind, first_steering, fish, run, scene_of }

test "separation grows as a neighbor comes closer, and ends at the distance" {
  scene = scene_of([Behavior.separate(4.0, weight: 1.0)])
  (x, force) = each((1.0, -15.0), (3.0, -5.0), (4.0, 0.0), (5.0, 0.0))
  expect first_steering([fish(1, 0.0, 0.0), fish(2, x, 0.0)], scene).force == vector(force, 0.0)
}

test "separation heeds every kind, or those that are listed, once each" {
  agents = [fish(1, 0.0, 0.0), Agent { ..fish(2, 3.0, 0.0), kind: :crab }]
  any_kind = scene_of([Behavior.separate(4.0, 1.0)])
  crabs = scene_of([Behavior.separate(4.0, 1.0, [Kind.crab, :shark, :crab])])
  own_kind = scene_of([Behavior.separate(4.0, 1.0, [Kind.fish])])
  expect first_steering(agents, each(any_kind, crabs)).force == vector(-5.0, 0.0)
  expect first_steering(agents, own_kind).dominant is none
}

test "a pile of agents on one spot spreads out" {
  pile = List.filled_by(30, id => fish(id, 5.0, 5.0))
  agents = run(pile, scene_of([Behavior.separate(2.0), Behavior.cruise(0.0)]), 10s, 50ms).ending()
  expect agents.all(a => agents.all(b => a.id == b.id or (a.position - b.position).length() > 1.5))
}

test "alignment matches the mean velocity of its own kind" {
  agents = [
    fish(1, 0.0, 0.0, vector(1.0, 0.0)),
    fish(2, 5.0, 0.0, vector(0.0, 4.0)),
    fish(3, 0.0, 9.0, vector(4.0, 2.0)),
    Agent { ..fish(4, 1.0, 1.0, vector(-9.0, 0.0)), kind: :crab },
  ]

  expect first_steering(agents, scene_of([Behavior.align(1.0)])).force == vector(2.0, 6.0)
}

test "cohesion pulls an agent on the edge, and not one in the middle" {
  scene = scene_of([Behavior.cohere(0.5)])
  agents = [fish(1, 0.0, 0.0), fish(2, 5.0, 0.0), fish(3, 10.0, 0.0)]
  forces = flock.step(agents, scene, 20ms).steering.map(steering => steering.force.x)
  expect forces == [10.0, 0.0, -10.0]
}

test "a jumble becomes a flock that's headed one way, with room between its members" {
  jumble = List.filled_by(25, id => fish(id, F64(id % 5) * 3.0, F64(id / 5) * 3.0))
  ranking: List<Behavior<Kind>> = [
    Behavior.separate(4.0),
    Behavior.align(),
    Behavior.cohere(),
    Behavior.cruise(0.7),
  ]
  agents = run(jumble, scene_of(ranking), 20s, 50ms).ending()
  for a in agents {
    expect a.velocity.dot(agents[0].velocity) > 0.9 * 7.0 * 7.0
    expect agents.all(b => a.id == b.id or 2.0 < (a.position - b.position).length() < 40.0)
  }
}
