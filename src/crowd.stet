// All of a step's agents, indexed so that each can look at the others.

import ./agents { Agent, entries_by_kind }
import ./geometry { Vector, shorten }
import ./giving_way { Motion }
import ./sight { Neighbor, Sight }
import ./tree { Entry, Tree }

pub type Crowd<Kind: Key> {
  // These are in id order.
  members: List<Member>,
  // There's a tree for each kind. The last one has everyone, and so is shared if there's one kind.
  trees: List<Tree>,
  tree_of: Map<Kind, Size>,
}

data Member { velocity: Vector, max_speed: F64, radius: F64 }

pub fn Crowd.new<Kind: Key + Copy>(by_id: [Agent<Kind>]) -> Crowd<Kind> {
  var trees = List<Tree>(), tree_of = Map<Kind, Size>()
  for kind, entries in entries_by_kind(by_id) {
    tree_of[kind] = trees.size
    trees.push(Tree.new(entries))
  }

  if trees.size != 1 { trees.push(Tree.new(trees.flat_map(tree => tree.entries))) }
  members = by_id.map(agent => {
    Member { velocity: agent.velocity, max_speed: agent.max_speed, radius: agent.radius }
  })

  Crowd { members, trees, tree_of }
}

// Returns the nearest agents of some kinds, or of any kind, that an agent can see within a
// distance.
pub fn Crowd.seen_by(self, agent: Agent<Kind>, kinds: [Kind]?, distance: F64) -> List<Neighbor> {
  spec range = min(distance, agent.view.range)

  claim result.size <= agent.view.companions
  claim every neighbor in result { neighbor.id != agent.id }
  claim every neighbor in result { Sight.of(agent).can_see(neighbor, range * range) }

  chosen: List<Size> = if kinds is some(listed) {
    listed.filter_map(kind => @tree_of.get(kind))
  } else {
    [@trees.size - 1]
  }

  Sight.of(agent).nearest(@trees, chosen, min(distance, agent.view.range), agent.view.companions)
}

pub fn Crowd.velocity_of(self, neighbor: Neighbor) -> Vector { @members[neighbor.slot].velocity }

// One that arrives too fast is slowed at once, so its course is judged at its speed limit.
pub fn Crowd.motion_of(self, neighbor: Neighbor) -> Motion {
  Member { velocity, max_speed, radius } = @members[neighbor.slot]
  Motion { velocity: shorten(velocity, max_speed), radius }
}
