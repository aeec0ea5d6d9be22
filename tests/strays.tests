// Tries the rule that a chain under the least size is counted with the nearest that's large enough.

import flock { Agent, Formed, Scene, Split, Step, View, vector }
import ./helpers { Kind, fish, scene_of }
import ./worlds { World, any_world }

// Fish at rest on a line, with ids from 1 up.
fn at(xs: [F64]) -> List<Agent<Kind>> { List.filled_by(xs.size, i => fish(i + 1, xs[i], 0.0)) }

// Two chains of three, and then some others.
fn two_chains_and(xs: [F64]) -> List<Agent<Kind>> { at([0.0, 1.0, 2.0, 20.0, 21.0, 22.0] + xs) }

fn count_strays(
  agents: [Agent<Kind>],
  least_size: Size = 3,
  split_distance: F64? = none,
) -> Step<Kind> {
  flock.step(agents, Scene { ..scene_of([]), join_distance: 2.0, split_distance, least_size }, 1s)
}

fn listed(step: Step<Kind>) -> List<(Int, List<Int>)> {
  step.groups.map(group => (group.id, group.members))
}

test "a stray is counted with a chain however far off, and whatever it can see" {
  view = each(View { range: 30.0 }, View { range: 0.0, degrees: 0.0, companions: 0 })
  step = count_strays(at([0.0, 1.0, 2.0, each(1000.0, 1e15)]).map(agent => Agent { ..agent, view }))
  expect listed(step) == [(0, [1, 2, 3, 4])] and step.agents.all(agent => agent.group == 0)
  expect step.formed == [Formed { group: 0, from: [] }] and step.splits.is_empty()
}

test "at a least size of 0, or the default of 1, a loner is a group" {
  expect scene_of([]).least_size == 1
  expect listed(count_strays(at([0.0, 1.0, 2.0, 1000.0]), each(0, 1))) == [(0, [1, 2, 3]), (1, [4])]
}

test "a chain of strays goes together, by its closest member" {
  expect listed(count_strays(two_chains_and([10.0, 11.5])))
    == [(0, [1, 2, 3, 7, 8]), (1, [4, 5, 6])]
}

test "one stray never draws another after it" {
  step = count_strays(two_chains_and([7.0, 10.0, 13.0]))
  expect listed(step) == [(0, [1, 2, 3, 7, 8]), (1, [4, 5, 6, 9])]
}

test "of two chains that tie, strays go with the one whose closest member has the lower id" {
  // Agents 1, 8 and 9 are the first chain.
  var agents = two_chains_and([11.0])
  (agents[1].id, agents[2].id) = (8, 9)
  expect listed(count_strays(agents)) == [(0, [1, 8, 9]), (1, [4, 5, 6, 7])]
}

test "a tie between the two ends of a chain of strays doesn't go by the strays' ids" {
  step = count_strays(two_chains_and(each([10.0, 12.0], [12.0, 10.0])))
  expect listed(step) == [(0, [1, 2, 3, 7, 8]), (1, [4, 5, 6])]
}

test "a stray passes over a nearer chain of another kind" {
  var agents = two_chains_and([19.0])
  for edit agent in agents[3..6] { agent.kind = :crab }
  expect listed(count_strays(agents)) == [(0, [1, 2, 3, 7]), (1, [4, 5, 6])]
}

test "a stray changes nothing while it's nearest to its own group, and then changes groups" {
  var agents = two_chains_and([10.0])
  for edit agent in agents {
    agent.group = if agent.id is 4..=6 { 9 } else { 5 }
  }

  still = count_strays(agents)
  expect listed(still) == [(5, [1, 2, 3, 7]), (9, [4, 5, 6])]
  expect still.formed.is_empty() and still.splits.is_empty()

  agents[6].velocity = vector(2.0, 0.0)
  moved = count_strays(agents)
  expect moved.agents[6].position == vector(12.0, 0.0) and moved.agents[6].group == 9
  expect moved.formed == [Formed { group: 9, from: [5, 9] }]
  expect moved.splits == [Split { group: 5, into: [5, 9] }]
}

test "strays that the split distance holds together can be enough for a group" {
  agents = at([0.0, 1.0, 2.0, 20.0, 23.0, 26.0]).map(agent => Agent { ..agent, group: 5 })
  loose = count_strays(agents)
  expect listed(loose) == [(5, [1, 2, 3, 4, 5, 6])]
  expect loose.formed.is_empty() and loose.splits.is_empty()

  held = count_strays(agents, split_distance: 4.0)
  expect listed(held) == [(5, [1, 2, 3]), (0, [4, 5, 6])]
  expect held.splits == [Split { group: 5, into: [0, 5] }] and held.formed.is_empty()
}

test "the split distance applies to a stray in the next step" {
  first = count_strays(at([0.0, 1.0, 2.0, 20.0, 23.0, 26.0]), split_distance: 4.0)
  expect listed(first) == [(0, [1, 2, 3, 4, 5, 6])]
  expect listed(count_strays(first.agents, split_distance: 4.0)) == [(0, [1, 2, 3]), (1, [4, 5, 6])]
}

test "if a kind has no chain that's large enough, its chains stay groups of their own" {
  var agents = at([0.0, 1.0, 2.0, 3.0, 10.0, 11.0, 20.0, 30.0])
  for edit agent in agents[3..7] { agent.kind = :shark }
  expect listed(count_strays(agents)) == [(0, [1, 2, 3, 8]), (1, [4]), (2, [5, 6]), (3, [7])]
  expect count_strays(agents, each(4, 1 << 56)) == count_strays(agents, 1)
  expect count_strays([]).groups.is_empty()
}

test "no group mixes kinds, or is too small if its kind has a large enough chain" (seed: u32) {
  World { agents, scene, elapsed } = any_world(seed)
  kinds = Map.of(agents, agent => (agent.id, agent.kind))
  chains = flock.step(agents, Scene { ..scene, least_size: 1 }, elapsed).groups
  large = chains.filter(chain => chain.members.size >= scene.least_size)
  for group in flock.step(agents, scene, elapsed).groups {
    kind = kinds.get(group.members[0])
    expect group.members.all(id => kinds.get(id) == kind)
    if large.any(chain => kinds.get(chain.members[0]) == kind) {
      expect large.count(chain => chain.members.all(id => group.members.has(id))) == 1
    } else {
      expect chains.any(chain => chain.members == group.members)
    }
  }
}

test "the least size changes nobody's steering, motion or touching, step after step" (seed: u32) {
  World { agents, scene, elapsed } = any_world(seed)
  var plain = copy agents, counted = copy agents
  for _ in 0..3 {
    a = flock.step(plain, Scene { ..scene, least_size: 1 }, elapsed)
    b = flock.step(counted, Scene { ..scene, least_size: scene.least_size + 2 }, elapsed)
    expect a.steering == b.steering and a.touching == b.touching
    for i, agent in a.agents {
      expect b.agents[i] == Agent { ..agent, group: b.agents[i].group }
    }

    plain = a.agents.filter(agent => agent.position.max_abs_component() <= 1e15)
    counted = b.agents.filter(agent => agent.position.max_abs_component() <= 1e15)
  }
}
