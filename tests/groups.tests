// Tries who is grouped with whom, the groups' ids, and what's reported to have formed or split.

import flock { Agent, Behavior, Formed, Scene, Split, Step, View, vector }
import random
import ./helpers { Kind, fish, scene_of }
import ./worlds { World, any_world }

fn members(agents: [Agent<Kind>], scene: Scene<Kind>) -> List<List<Int>> {
  flock.step(agents, scene, 1s).groups.map(group => group.members)
}

test "a chain of short gaps is one group, and a loner or another kind is its own" {
  crab = Agent { ..fish(2, 1.0, 0.0), kind: :crab }
  agents = [fish(9, 0.0, 0.0), fish(-4, 50.0, 0.0), crab, fish(3, 8.0, 4.0), fish(5, 3.0, 4.0)]
  expect members(agents, scene_of([])) == [[-4], [2], [3, 5, 9]]
  expect members([], scene_of([])).is_empty()
}

test "groups are found where the agents end the step" {
  agents = [fish(1, 0.0, 0.0), fish(2, 1.0, 0.0, vector(9.0, 0.0)), fish(3, 12.0, 0.0)]
  expect members(agents, scene_of([])) == [[1], [2, 3]]
}

fn plain_members(agents: [Agent<Kind>], scene: Scene<Kind>) -> List<List<Int>> {
  chains = plain_chains(agents, scene)
  var groups = List<List<Int>>.filled(chains.size, [])
  for place, chain in chains {
    home = if chain.size < scene.least_size { plain_host(chain, chains, scene) } else { none }
    groups[home else place].append(chain.map(agent => agent.id))
  }

  groups.filter(group => not group.is_empty()).map(group => group.sorted()).sorted()
}

// Finds the nearest chain of the strays' kind that's large enough, by trying every pair of agents.
fn plain_host(strays: [Agent<Kind>], chains: [List<Agent<Kind>>], scene: Scene<Kind>) -> Size? {
  var pairs = List<(F64, Int, Size)>()
  for place, chain in chains {
    if chain.size < scene.least_size or chain[0].kind != strays[0].kind { continue }
    for member in chain {
      for stray in strays {
        pairs.push(((member.position - stray.position).length(), member.id, place))
      }
    }
  }

  pairs.min_by(((distance, id, _)) => (distance, id)).map(((_, _, place)) => place)
}

// Grows each chain outward from its lowest id, by trying every other agent.
fn plain_chains(agents: [Agent<Kind>], scene: Scene<Kind>) -> List<List<Agent<Kind>>> {
  var left = agents.sorted_by(agent => agent.id), chains = List<List<Agent<Kind>>>()
  while not left.is_empty() {
    var chain: List<Agent<Kind>> = [left.remove(0)], done = 0
    while done < chain.size {
      member = chain[done]
      chain.append(left.filter(other => are_linked(member, other, scene)))
      left.retain(other => not are_linked(member, other, scene))
      done += 1
    }

    chains.push(chain)
  }

  chains
}

fn are_linked(a: Agent<Kind>, b: Agent<Kind>, scene: Scene<Kind>) -> Bool {
  gap = (a.position - b.position).length()
  were_together = a.group is not none and a.group == b.group
  is_held = were_together and scene.split_distance is some(distance) and gap <= distance
  a.kind == b.kind and (gap <= scene.join_distance or is_held)
}

// Whole coordinates make for piles, and for gaps of exactly the distance.
fn scattered(edit rng: random.Rng) -> List<Agent<Kind>> {
  (side, kinds) = (1 + rng.below(60), 1 + rng.below(3))
  var agents = List.filled_by(rng.below(150), i => {
    agent = fish(i * 3 - 40, F64(rng.below(side)), F64(rng.below(side)))
    Agent {
      ..agent,
      kind: Kind.all[rng.below(kinds)],
      group: rng.choice([none, some(0), 1, 3, -7]) else none,
    }
  })

  rng.shuffle(edit agents)
  agents
}

test "the groups are those that comparing every two agents gives" (seed: u32) {
  var rng = random.new(seed)
  agents = scattered(edit rng)
  join_distance = F64(rng.below(8))
  split_distance: F64? = if rng.chance(0.3) { none } else { join_distance + F64(rng.below(6)) }
  least_size = each(1, 2 + rng.below(7))
  scene = Scene { ..scene_of([]), join_distance, split_distance, least_size }
  expect members(agents, scene) == plain_members(agents, scene)
}

// Takes a step with fish at rest on a line, each given as its position and its old group.
fn step_on_line(fishes: [(F64, Int?)], scene: Scene<Kind> = scene_of([])) -> Step<Kind> {
  agents =
    List.filled_by(fishes.size, id => Agent { ..fish(id, fishes[id].0, 0.0), group: fishes[id].1 })
  flock.step(agents, scene, 1s)
}

fn group_ids(step: Step<Kind>) -> List<Int?> { step.agents.map(agent => agent.group) }

test "new agents form groups, and then nothing changes while they stay put" {
  first = step_on_line([(0.0, none), (50.0, none), (1.0, none)])
  expect first.formed == [Formed { group: 0, from: [] }, Formed { group: 1, from: [] }]
  second = flock.step(first.agents, scene_of([]), 1s)
  expect second.groups == first.groups and second.formed.is_empty() and second.splits.is_empty()
}

test "when groups merge, the largest one's id survives" {
  step = step_on_line([(0.0, 4), (1.0, 8), (2.0, 8), (3.0, none)])
  expect group_ids(step) == [8, 8, 8, 8]
  expect step.formed == [Formed { group: 8, from: [4, 8] }] and step.splits.is_empty()
}

test "when a group splits, its largest part keeps the id, or else the one with the lowest member" {
  step = step_on_line([(0.0, 0), (50.0, 0), (51.0, 0), (90.0, 0), (91.0, 0)])
  expect group_ids(step) == [1, 0, 0, 2, 2]
  expect step.splits == [Split { group: 0, into: [0, 1, 2] }] and step.formed.is_empty()
}

test "an agent that changes groups splits one and forms another" {
  step = step_on_line([(0.0, 1), (1.0, 1), (50.0, 1), (51.0, 2), (52.0, 2)])
  expect step.splits == [Split { group: 1, into: [1, 2] }]
  expect step.formed == [Formed { group: 2, from: [1, 2] }]
}

test "a gap between the two distances holds a group together, but doesn't make one" {
  scene = Scene { ..scene_of([]), split_distance: 8.0 }
  expect group_ids(step_on_line([(0.0, 1), (8.0, 1), (16.0, 2), (25.0, 2)], scene)) == [1, 1, 2, 0]
}

test "every change of company is reported, and nothing else is" (seed: u32) {
  var rng = random.new(seed)
  before = scattered(edit rng)
  step = flock.step(before, Scene { ..scene_of([]), least_size: each(1, 3) }, 1s)
  pairs = List.filled_by(before.size, i => (before[i].group, step.agents[i].group))
  var formed = List<Formed>(), splits = List<Split>()
  for group in step.groups {
    expect group.members
      == step.agents.filter(agent => agent.group == group.id).map(agent => agent.id).sorted()
    sources = Set.of(pairs.filter(pair => pair.1 == group.id).map(pair => pair.0)).keys()
    from = sources.filter_map(source => source).sorted()
    if not (sources.size == 1 and from.size == 1) { formed.push(Formed { group: group.id, from }) }
    expect from.has(group.id) or before.all(agent => agent.group != group.id)
  }

  for group in Set.of(before.filter_map(agent => agent.group)).keys().sorted() {
    into = Set.of(pairs.filter(pair => pair.0 == group).filter_map(pair => pair.1)).keys().sorted()
    if into.size > 1 { splits.push(Split { group, into }) }
  }

  expect step.formed == formed and step.splits == splits
}

// Gives out the ids one at a time, each to the largest part of an old group that can still pass its
// id on. The new groups are given as their members, in id order.
fn plain_ids(groups: [List<Agent<Kind>>]) -> List<Int> {
  var parts = List<(Int, Int, Size, Int)>(), ids = List<Int?>.filled(groups.size, none)
  for place, group in groups {
    for agent in group {
      source = agent.group else continue
      parts.push((-group.count(other => other.group == source), agent.id, place, source))
    }
  }

  for (_, _, place, source) in parts.sorted() {
    if ids[place] is none and not ids.has(source) { ids[place] = source }
  }

  for place in 0..groups.size {
    var id = 0
    while ids.has(id) or parts.any(part => part.3 == id) { id += 1 }
    if ids[place] is none { ids[place] = id }
  }

  ids.filter_map(id => id)
}

test "ids follow the largest parts, and a new group gets the lowest that's free" (seed: u32) {
  var rng = random.new(seed)
  before = scattered(edit rng)
  groups = flock.step(before, Scene { ..scene_of([]), least_size: each(1, 3) }, 1s).groups
  by_id = before.sorted_by(agent => agent.id)
  expect groups.map(group => group.id)
    == plain_ids(groups.map(group => by_id.filter(agent => group.members.has(agent.id))))
}

test "agents are linked whatever they can see" {
  view = each(View { range: 30.0, degrees: 10.0 }, View { range: 0.0, companions: 0 })
  back_to_back = [fish(1, 0.0, 0.0, vector(-1.0, 0.0)), fish(2, 1.0, 0.0, vector(1.0, 0.0))]
  expect members(back_to_back.map(agent => Agent { ..agent, view }), scene_of([])) == [[1, 2]]
}

test "every agent is in exactly one group" (seed: u32) {
  World { agents, scene, elapsed } = any_world(seed)
  groups = flock.step(agents, scene, elapsed).groups
  expect groups.flat_map(group => group.members).sorted() == agents.map(agent => agent.id).sorted()
  expect Set.of(groups.map(group => group.id)).size == groups.size
  expect groups.all(group => not group.members.is_empty())
}

test "thousands of agents on one spot are one group" {
  pile = List.filled_by(3000, id => fish(id, 1.0, 1.0))
  step = flock.step(pile, scene_of([Behavior.separate(2.0), Behavior.cohere()]), 16ms)
  expect step.groups.size == 1
    and step.steering.all(steering => steering.dominant?.need == :separate)
}
