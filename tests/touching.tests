// Tries the rule that an agent is reported as touching the one that it overlaps most deeply.

import flock { Agent, View, vector }
import random { Rng }
import ./helpers { Kind, fish, scene_of }

fn disc(id: Int, x: F64, y: F64, radius: F64, kind: Kind = :fish) -> Agent<Kind> {
  Agent { ..fish(id, x, y), radius, kind, view: View { range: 0.0 } }
}

fn touching(agents: [Agent<Kind>]) -> List<Int?> { flock.step(agents, scene_of([]), 0s).touching }

test "each agent touches the one that it overlaps most deeply, whatever its kind or view" {
  agents = [
    disc(1, 0.0, 0.0, 1.0),
    disc(2, 1.5, 0.0, 1.0, :shark),
    disc(3, -1.5, 0.0, 1.0),
    disc(4, 3.5, 0.0, 1.0),
    disc(5, 0.0, 20.0, 19.25, :shark),
    disc(6, 0.0, 30.0, 0.0),
  ]

  expect touching(agents) == [2, 1, 1, none, 6, 5]
  expect touching(agents.reversed()) == [5, 6, none, 1, 1, 2]
  expect touching(agents[..5])[4] == 1
}

test "points don't touch, even on one spot, and nor does a body on its own" {
  expect touching([]).is_empty()
  expect touching([disc(1, 0.0, 0.0, 5.0)]) == [none]
  points = [disc(1, 0.0, 0.0, 0.0), disc(2, 0.0, 0.0, 0.0)]
  expect touching(points) == [none, none]
  expect touching(points + [disc(3, 1.0, 0.0, 1.0)]) == [none, none, none]
}

test "the lowest and the highest id can both be named" {
  (low, high) = (Int.min_value(), Int.max_value())
  expect touching([disc(low, 0.0, 0.0, 1.0), disc(high, 1.0, 0.0, 1.0)]) == [high, low]
}

test "touching goes by the new positions" {
  mover = Agent { ..disc(1, 0.0, 0.0, 1.0), velocity: vector(10.0, 0.0) }
  agents = [mover, disc(2, 1.0, 0.0, 1.0), disc(3, 11.0, 0.0, 1.0)]
  expect flock.step(agents, scene_of([]), 1s).touching == [3, none, 1]
}

// Measures the overlap with every other agent.
fn plainly_touched(agent: Agent<Kind>, agents: [Agent<Kind>]) -> Int? {
  overlaps = agents.filter_map(other => {
    (distance, reach) = ((other.position - agent.position).length(), agent.radius + other.radius)
    if other.id != agent.id and distance < reach { (distance - reach, other.id) } else { none }
  })

  overlaps.min_by(overlap => overlap).map(((_, id)) => id)
}

// Whole numbers make for ties, piles and bodies that only just meet. At the smallest scale,
// rounding makes ties too.
fn any_discs(edit rng: Rng) -> List<Agent<Kind>> {
  (side, scale) = (1 + rng.below([3, 60][rng.below(2)]), [1.0, 1.0, 0.37, 1e-17][rng.below(4)])
  sizes = 1 + rng.below(4)
  List.filled_by(rng.below(200), i => {
    radius = if rng.chance(0.02) { F64(rng.below(40)) } else { F64(rng.below(sizes)) / 2.0 }
    (x, y) = (F64(rng.below(side)) * scale, F64(rng.below(side)) * scale)
    velocity = vector(F64(rng.below(3)), F64(rng.below(3))) * scale
    Agent { ..disc(i * 3 - 100, x, y, radius, Kind.all[rng.below(3)]), velocity }
  })
}

test "a step finds what measuring every pair does" (seed: u32) {
  var rng = random.new(seed)
  var agents = any_discs(edit rng)
  rng.shuffle(edit agents)
  step = flock.step(agents, scene_of([]), each(0s, 1s))
  expect step.touching == step.agents.map(agent => plainly_touched(agent, step.agents))
}
