// Finds the nearest agents that one agent can see.

import ./agents { Agent, is_valid_agent }
import ./geometry { Rectangle, Vector, vector, zero }
import ./tree { Node, Tree }

// Widens a field of view by this many radians, so that rounding doesn't hide what's on its edge.
const edge_margin = 1e-9

// A field of view, as two half planes that meet at the agent. A narrow view is what lies in both,
// and one of 180 degrees or more is what lies in either, or ahead. Near 360 degrees the half planes
// are back to back, and the margin or rounding can open a gap between them in front.
pub type Sight {
  id: Int,
  position: Vector,
  shape: Shape,
  heading: Vector = zero,
  left_normal: Vector = zero,
  right_normal: Vector = zero,
}

type Shape = narrow | wide | all_around

// An agent that was seen. The offset leads from the watcher to it.
pub data Neighbor { id: Int, slot: Size, offset: Vector, distance_squared: F64 }

// The nearest agents that have been found so far, with the farthest of them first in the heap.
type Search { count: Size, range_squared: F64, found: Heap<Neighbor> = Heap() }

pub fn Sight.all_around(id: Int, position: Vector) -> Sight {
  Sight { id, position, shape: :all_around }
}

pub fn Sight.of<Kind>(agent: Agent<Kind>) -> Sight {
  // An agent sees all around just when its view is a full circle, or it's at rest.
  claim if is_valid_agent(agent) {
    (result.shape == :all_around)
      == (agent.view.degrees == 360.0 or agent.velocity.length() <= agent.view.rest_speed)
  }

  all_around = Sight.all_around(agent.id, agent.position)
  speed = agent.velocity.length()
  if agent.view.degrees >= 360.0 or speed <= agent.view.rest_speed { return all_around }

  heading = agent.velocity / speed
  half = agent.view.degrees.to_radians() / 2.0 + edge_margin
  (sin, cos) = (half.sin(), half.cos())
  Sight {
    ..all_around,
    shape: if cos > 0.0 { :narrow } else { :wide },
    heading,
    left_normal: heading.rotate(vector(sin, -cos)),
    right_normal: heading.rotate(vector(sin, cos)),
  }
}

// Returns the `count` nearest agents in the chosen trees that are in view and in range, in no
// particular order. Of two at the same distance, the one with the lower id counts as nearer.
pub fn Sight.nearest(
  self,
  trees: [Tree],
  chosen: [Size],
  range: F64,
  count: Size,
) -> List<Neighbor> {
  claim result.size <= count
  claim every neighbor in result { @can_see(neighbor, range * range) }

  if count == 0 { return [] }

  var search = Search { count, range_squared: range * range }
  for index in chosen {
    tree = trees[index]
    if not tree.nodes.is_empty() { @visit(tree, tree.nodes.size - 1, edit search) }
  }

  search.found.into_list()
}

fn Sight.visit(self, tree: Tree, index: Size, edit search: Search) {
  decreases index

  claim terminates
  claim if @has_found_only_visible(old search) { @has_found_only_visible(search) }
  claim identical(search, Search { ..old search, found: search.found })

  node = tree.nodes[index]
  if not @may_see(node.bounds) { return }
  (first, second) = node.halves else return @visit_leaf(tree, node, edit search)

  // The nearer half goes first, since what it finds may rule the other out.
  var near = @lead(tree, first), far = @lead(tree, second)
  if is_nearer(far.distance_squared, far.id, near.distance_squared, near.id) {
    swap(edit near, edit far)
  }

  // allow(deep-input): a node's halves are equal in size, so the depth is logarithmic.
  if search.wants(near.distance_squared, near.id) { @visit(tree, near.index, edit search) }
  if search.wants(far.distance_squared, far.id) { @visit(tree, far.index, edit search) }
}

// The best that a node could hold. Its id lets a search skip most of a pile of agents on one spot.
data Lead { index: Size, distance_squared: F64, id: Int }

fn Sight.lead(self, tree: Tree, index: Size) -> Lead {
  node = tree.nodes[index]
  Lead {
    index,
    distance_squared: node.bounds.gap_squared(Rectangle.at(@position)),
    id: node.least_id,
  }
}

fn Sight.visit_leaf(self, tree: Tree, leaf: Node, edit search: Search) {
  claim if @has_found_only_visible(old search) { @has_found_only_visible(search) }
  claim identical(search, Search { ..old search, found: search.found })

  for entry in tree.entries[leaf.start..leaf.end] {
    invariant if @has_found_only_visible(old search) { @has_found_only_visible(search) }

    offset = entry.position - @position
    distance_squared = offset.length_squared()
    if not search.wants(distance_squared, entry.id) { continue }
    if entry.id != @id and @may_see(Rectangle.at(entry.position)) {
      search.add(Neighbor { id: entry.id, slot: entry.slot, offset, distance_squared })
    }
  }
}

// Returns false only if none of the rectangle is in the field of view. For a point it's exact.
fn Sight.may_see(self, bounds: Rectangle) -> Bool {
  match @shape {
    :narrow => @reaches(bounds, @left_normal) and @reaches(bounds, @right_normal)
    :wide => @reaches(bounds, @left_normal)
      or @reaches(bounds, @right_normal)
      or @reaches(bounds, @heading)
    :all_around => true
  }
}

// Whether any of the rectangle is in the half plane that the normal points into.
fn Sight.reaches(self, bounds: Rectangle, normal: Vector) -> Bool {
  best = ((bounds.low - @position) * normal).max((bounds.high - @position) * normal)
  best.x + best.y >= 0.0
}

// Whether a neighbor is another agent, in range and in the field of view.
pub spec fn Sight.can_see(self, neighbor: Neighbor, range_squared: F64) -> Bool {
  neighbor.id != @id
    and neighbor.offset.length_squared() <= range_squared
    and neighbor.distance_squared <= range_squared
    and @faces(neighbor.offset)
}

spec fn Sight.faces(self, offset: Vector) -> Bool {
  (is_left_in, is_right_in) = (offset.dot(@left_normal) >= 0.0, offset.dot(@right_normal) >= 0.0)
  match @shape {
    :narrow => is_left_in and is_right_in
    :wide => is_left_in or is_right_in or offset.dot(@heading) >= 0.0
    :all_around => true
  }
}

spec fn Sight.has_found_only_visible(self, search: Search) -> Bool {
  search.found.size <= search.count
    and every neighbor in search.found.items() { @can_see(neighbor, search.range_squared) }
}

fn Search.wants(self, distance_squared: F64, id: Int) -> Bool {
  if @found.size == @count and @found.peek() is some(farthest) {
    return is_nearer(distance_squared, id, farthest.distance_squared, farthest.id)
  }

  distance_squared <= @range_squared
}

fn Search.add(edit self, neighbor: Neighbor) {
  if @found.size < @count {
    @found.push(neighbor, is_farther)
  } else {
    @found.replace_first(neighbor, is_farther)
  }
}

pub fn is_farther(a: Neighbor, b: Neighbor) -> Bool {
  is_nearer(b.distance_squared, b.id, a.distance_squared, a.id)
}

fn is_nearer(distance_squared: F64, id: Int, other_squared: F64, other_id: Int) -> Bool {
  distance_squared < other_squared or (distance_squared == other_squared and id < other_id)
}
