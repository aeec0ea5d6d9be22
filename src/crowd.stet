// All of a step's agents, indexed so that each can look at the others.

import ./agents { Agent, entries_by_kind }
import ./geometry { Vector }
import ./sight { Neighbor, Sight }
import ./tree { Entry, Tree }

pub type Crowd<Kind: Key> {
  // These are in id order.
  velocities: List<Vector>,
  // There's a tree for each kind. The last one has everyone, and so is shared if there's one kind.
  trees: List<Tree>,
  tree_of: Map<Kind, Size>,
}

pub fn Crowd.new<Kind: Key + Copy>(by_id: [Agent<Kind>]) -> Crowd<Kind> {
  var trees = List<Tree>(), tree_of = Map<Kind, Size>()
  for kind, entries in entries_by_kind(by_id) {
    tree_of[kind] = trees.size
    trees.push(Tree.new(entries))
  }

  if trees.size != 1 { trees.push(Tree.new(trees.flat_map(tree => tree.entries))) }
  Crowd { velocities: by_id.map(agent => agent.velocity), trees, tree_of }
}

// Returns the nearest agents of some kinds, or of any kind, that an agent can see within a
// distance.
pub fn Crowd.seen_by(self, agent: Agent<Kind>, kinds: [Kind]?, distance: F64) -> List<Neighbor> {
  spec range = min(distance, agent.view.range)

  claim result.size <= agent.view.companions
  claim every neighbor in result { neighbor.id != agent.id }
  claim every neighbor in result { Sight.of(agent).can_see(neighbor, range * range) }

  chosen: List<Size> = if kinds is some(listed) {
    listed.filter_map(kind => @tree_of.get(kind))
  } else {
    [@trees.size - 1]
  }

  Sight.of(agent).nearest(@trees, chosen, min(distance, agent.view.range), agent.view.companions)
}

pub fn Crowd.velocity_of(self, neighbor: Neighbor) -> Vector { @velocities[neighbor.slot] }
