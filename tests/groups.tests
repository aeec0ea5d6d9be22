import flock { Agent, Scene, vector }
import random
import ./helpers { Kind, fish, scene_of }

fn members(agents: [Agent<Kind>], scene: Scene<Kind>) -> List<List<Int>> {
  flock.step(agents, scene, 1s).groups.map(group => group.members)
}

test "a chain of short gaps is one group, and a loner or another kind is its own" {
  crab = Agent { ..fish(2, 1.0, 0.0), kind: :crab }
  agents = [fish(9, 0.0, 0.0), fish(-4, 50.0, 0.0), crab, fish(3, 8.0, 4.0), fish(5, 3.0, 4.0)]
  expect members(agents, scene_of([])) == [[-4], [2], [3, 5, 9]]
  expect members([], scene_of([])).is_empty()
}

test "groups are found where the agents end the step" {
  agents = [fish(1, 0.0, 0.0), fish(2, 1.0, 0.0, vector(9.0, 0.0)), fish(3, 12.0, 0.0)]
  expect members(agents, scene_of([])) == [[1], [2, 3]]
}

// Grows each group outward from its lowest id, by trying every other agent.
fn plain_members(agents: [Agent<Kind>], scene: Scene<Kind>) -> List<List<Int>> {
  var left = agents.sorted_by(agent => agent.id), groups = List<List<Int>>()
  while not left.is_empty() {
    var group: List<Agent<Kind>> = [left.remove(0)], done = 0
    while done < group.size {
      member = group[done]
      group.append(left.filter(other => are_linked(member, other, scene)))
      left.retain(other => not are_linked(member, other, scene))
      done += 1
    }

    groups.push(group.map(agent => agent.id).sorted())
  }

  groups
}

fn are_linked(a: Agent<Kind>, b: Agent<Kind>, scene: Scene<Kind>) -> Bool {
  a.kind == b.kind and (a.position - b.position).length() <= scene.join_distance
}

// Whole coordinates make for piles, and for gaps of exactly the distance.
fn scattered(edit rng: random.Rng) -> List<Agent<Kind>> {
  (side, kinds) = (1 + rng.below(60), 1 + rng.below(3))
  var agents = List.filled_by(rng.below(150), i => {
    agent = fish(i * 3 - 40, F64(rng.below(side)), F64(rng.below(side)))
    Agent { ..agent, kind: Kind.all[rng.below(kinds)] }
  })

  rng.shuffle(edit agents)
  agents
}

test "the groups are those that comparing every two agents gives" (seed: u32) {
  var rng = random.new(seed)
  agents = scattered(edit rng)
  scene = Scene { ..scene_of([]), join_distance: F64(rng.below(8)) }
  expect members(agents, scene) == plain_members(agents, scene)
}
