// Finds the body that each agent overlaps most deeply.
//
// Listing every overlap would take quadratic time in a pile, and a search as wide as the largest
// body would slow all the small ones. So this walks a tree, and skips each node whose own widest
// body couldn't beat the deepest overlap so far.

import parallel
import ./agents { Agent }
import ./geometry { Rectangle, Vector }
import ./tree { Entry, Tree }

// Returns the id of the one that each agent overlaps most deeply, if any.
pub fn find_touching<Kind>(by_id: [Agent<Kind>]) -> List<Int?> {
  if by_id.all(agent => agent.radius == 0.0) { return List<Int?>.filled(by_id.size, none) }

  tree = Tree.new(List.filled_by(by_id.size, slot => by_id[slot].entry(slot)))
  discs = tree.entries.map(entry => disc_of(by_id[entry.slot]))
  widths = parallel.map(tree.nodes, node => Widths.of(discs[node.start..node.end]))
  index = Index { tree, discs, widths }
  parallel.map(by_id, agent => index.deepest_for(disc_of(agent)))
}

data Disc { id: Int, position: Vector, radius: F64 }

fn disc_of<Kind>(agent: Agent<Kind>) -> Disc {
  Disc { id: agent.id, position: agent.position, radius: agent.radius }
}

// The depth is negative for bodies that are apart.
data Overlap { depth: F64, id: Int }

fn Overlap.beats(self, other: Overlap) -> Bool {
  @depth > other.depth or (@depth == other.depth and @id < other.id)
}

// The largest radius and the lowest id among some bodies.
data Extremes { radius: F64 = 0.0, id: Int = Int.max_value() }

fn Extremes.join(self, other: Extremes) -> Extremes {
  Extremes { radius: max(@radius, other.radius), id: min(@id, other.id) }
}

// Sums up a node's bodies. The widest are kept apart from the rest, since in a pile they all tie,
// and the low ids of narrower ones would make every node seem worth a visit.
data Widths { widest: Extremes = Extremes {}, rest: Extremes = Extremes {} }

fn Widths.of(discs: [Disc]) -> Widths {
  var widest = Extremes {}, rest = Extremes {}
  for disc in discs {
    own = Extremes { radius: disc.radius, id: disc.id }
    if disc.radius > widest.radius {
      (widest, rest) = (own, rest.join(widest))
    } else if disc.radius == widest.radius {
      widest = widest.join(own)
    } else {
      rest = rest.join(own)
    }
  }

  Widths { widest, rest }
}

// There's a disc for each of the tree's entries, and widths for each of its nodes.
type Index { tree: read Tree, discs: [Disc], widths: [Widths] }

fn Index.deepest_for(self, disc: Disc) -> Int? {
  // No id is lower than this one, so only a real overlap beats it.
  start = Overlap { depth: 0.0, id: Int.min_value() }
  best = @visit(@tree.nodes.size - 1, disc, start)
  if best.depth > 0.0 { best.id } else { none }
}

// Returns the disc's deepest overlap in a node, or the one so far if that's better.
fn Index.visit(self, index: Size, disc: Disc, so_far: Overlap) -> Overlap {
  decreases index

  node = @tree.nodes[index]
  (first, second) =
    node.halves else return deepest_among(@discs[node.start..node.end], disc, so_far)

  // The half with more promise goes first, since what it finds may rule the other out.
  var near = (first, @best_case(first, disc)), far = (second, @best_case(second, disc))
  if far.1.beats(near.1) { swap(edit near, edit far) }

  // allow(deep-input): a node's halves are equal in size, so the depth is logarithmic.
  best = if near.1.beats(so_far) { @visit(near.0, disc, so_far) } else { so_far }
  if far.1.beats(best) { @visit(far.0, disc, best) } else { best }
}

// No overlap with a body in the node beats this one.
fn Index.best_case(self, index: Size, disc: Disc) -> Overlap {
  gap = @tree.nodes[index].bounds.gap_squared(Rectangle.at(disc.position)).sqrt()
  Widths { widest, rest } = @widths[index]
  wide = Overlap { depth: disc.radius + widest.radius - gap, id: widest.id }
  narrow = Overlap { depth: disc.radius + rest.radius - gap, id: rest.id }
  if narrow.beats(wide) { narrow } else { wide }
}

fn deepest_among(others: [Disc], disc: Disc, so_far: Overlap) -> Overlap {
  var best = so_far
  for other in others {
    depth = disc.radius + other.radius - (other.position - disc.position).length()
    overlap = Overlap { depth, id: other.id }
    if other.id != disc.id and overlap.beats(best) { best = overlap }
  }

  best
}
