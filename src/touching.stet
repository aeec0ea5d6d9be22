// Finds the body that each agent overlaps most deeply.
//
// Listing every overlap would take quadratic time in a pile, and a search as wide as the largest
// body would slow all the small ones. So this walks a tree, and skips each node whose own widest
// body couldn't beat the deepest overlap so far.

part proofs/pruning

import parallel
import ./agents { Agent }
import ./geometry { Rectangle, Vector, encloses, is_bounded, zero }
import ./tree { Tree, is_sound }

// Returns the id of the one that each agent overlaps most deeply, if any.
pub fn find_touching<Kind>(by_id: [Agent<Kind>]) -> List<Int?> {
  // The agents were checked before they moved, so only a NaN or a bug is stopped here.
  require by_id.all(agent => is_bounded(agent.position) and 0.0 <= agent.radius <= 1e15)

  claim result.size == by_id.size
  claim every slot, agent in by_id { names_deepest(result[slot], agent, by_id) }

  if by_id.all(agent => agent.radius == 0.0) { return List<Int?>.filled(by_id.size, none) }

  tree = Tree.new(List.filled_by(by_id.size, slot => by_id[slot].entry(slot)))
  check_all_kept(tree, by_id.size)
  discs = tree.entries.map(entry => disc_of(by_id[entry.slot]))
  prove every agent in by_id {
    any disc in discs { identical(disc, disc_of(agent)) }
  }

  prove every disc in discs {
    any agent in by_id { identical(disc, disc_of(agent)) }
  }

  summaries = parallel.map(tree.nodes, node => Summary.of(discs[node.start..node.end]))
  index = Index { tree, discs, summaries }
  touching = parallel.map(by_id, agent => index.deepest_for(disc_of(agent)))
  prove every slot, agent in by_id { names_deepest(touching[slot], agent, by_id) } by {
    discs_stand_for_agents(touching[slot], agent, by_id, discs)
  }

  touching
}

// Nobody is named just when the agent overlaps no other. Otherwise it overlaps the one that's
// named, and no other more deeply, nor as deeply with a lower id.
pub spec fn names_deepest<Kind>(named: Int?, agent: Agent<Kind>, agents: [Agent<Kind>]) -> Bool {
  opaque

  id = named else return every other in agents {
    if other.id != agent.id { not (depth_between(agent, other) > 0.0) }
  }

  id != agent.id and any deepest in agents {
    deepest.id == id and depth_between(agent, deepest) > 0.0 and every other in agents {
      if other.id != agent.id {
        not (depth_between(agent, other) > depth_between(agent, deepest))
          and (other.id >= id or depth_between(agent, other) != depth_between(agent, deepest))
      }
    }
  }
}

// The order of the agents makes no difference to who is named.
pub proof fn order_changes_no_touch<Kind>(
  named: Int?,
  agent: Agent<Kind>,
  a: [Agent<Kind>],
  b: [Agent<Kind>],
) {
  require names_deepest(named, agent, a)
  require every one in a {
    any other in b { identical(one, other) }
  }

  require every one in b {
    any other in a { identical(one, other) }
  }

  claim names_deepest(named, agent, b)
}

// Who is named depends only on the agents' ids, positions and radii.
pub proof fn same_bodies_touch_alike<Kind>(
  a: [Agent<Kind>],
  b: [Agent<Kind>],
  i: Size,
  named_in_a: Int?,
  named_in_b: Int?,
) {
  require i < a.size, a.size == b.size
  require every j, agent in a {
    agent.id == b[j].id
      and identical(agent.position, b[j].position)
      and identical(agent.radius, b[j].radius)
  }

  require names_deepest(named_in_a, a[i], a), names_deepest(named_in_b, b[i], b)

  claim named_in_a == named_in_b
}

// How much closer their centers are than the sum of their radii.
spec fn depth_between<Kind>(a: Agent<Kind>, b: Agent<Kind>) -> F64 {
  (a.radius + b.radius) - (b.position - a.position).length()
}

// The prover can't see that the tree only reorders its entries, so the search doesn't assume it. It
// checks that none was lost, and measures each node's bounds for itself.
fn check_all_kept(tree: Tree, count: Size) {
  claim every slot in 0..count {
    any entry in tree.entries { entry.slot == slot }
  }

  var places = List.filled(count, Size(0))
  for at, entry in tree.entries { places[entry.slot] = at }
  for slot, at in places {
    if tree.entries[at].slot != slot { panic("a tree keeps all of its entries") }
  }
}

data Disc { id: Int, position: Vector, radius: F64 }

fn disc_of<Kind>(agent: Agent<Kind>) -> Disc {
  Disc { id: agent.id, position: agent.position, radius: agent.radius }
}

// The depth is negative for bodies that are apart.
data Overlap { depth: F64, id: Int }

fn Overlap.beats(self, other: Overlap) -> Bool {
  @depth > other.depth or (@depth == other.depth and @id < other.id)
}

// The largest radius and the lowest id among some bodies.
data Extremes { radius: F64 = 0.0, id: Int = Int.max_value() }

fn Extremes.join(self, other: Extremes) -> Extremes {
  Extremes { radius: max(@radius, other.radius), id: min(@id, other.id) }
}

// Sums up a node's bodies. The widest are kept apart from the rest, since in a pile they all tie,
// and the low ids of narrower ones would make every node seem worth a visit.
data Summary { bounds: Rectangle, widest: Extremes, rest: Extremes }

fn Summary.of(discs: [Disc]) -> Summary {
  proved require not discs.is_empty(), every disc in discs { disc.is_valid() }

  claim result.covers(discs)

  var bounds = Rectangle.at(discs[0].position), widest = Extremes {}, rest = Extremes {}
  for at, disc in discs {
    invariant Summary { bounds, widest, rest }.covers(discs[..at])

    bounds = bounds.including(disc.position)
    own = Extremes { radius: disc.radius, id: disc.id }
    if disc.radius > widest.radius {
      (widest, rest) = (own, rest.join(widest))
    } else if disc.radius == widest.radius {
      widest = widest.join(own)
    } else {
      rest = rest.join(own)
    }
  }

  Summary { bounds, widest, rest }
}

// There's a disc for each of the tree's entries, and a summary for each of its nodes.
type Index { tree: read Tree, discs: [Disc], summaries: [Summary] }

fn Index.deepest_for(self, disc: Disc) -> Int? {
  proved require @is_consistent(), disc.is_valid()
  proved require @tree.nodes.last() is some(root) and root.start == 0 and root.end == @discs.size

  claim is_deepest(result, disc, @discs)

  // No id is lower than this one, so only a real overlap beats it.
  start = Overlap { depth: 0.0, id: Int.min_value() }
  best = @visit(@tree.nodes.size - 1, disc, start)
  if best.depth > 0.0 { best.id } else { none }
}

// Returns the disc's deepest overlap in a node, or the one so far if that's better.
fn Index.visit(self, index: Size, disc: Disc, so_far: Overlap) -> Overlap {
  proved require @is_consistent(), disc.is_valid(), index < @tree.nodes.size
  decreases index

  claim terminates
  claim improves_on(result, so_far, disc, @discs)
  claim is_unbeaten(result, disc, @discs_in(index))

  node = @tree.nodes[index]
  (first, second) =
    node.halves else return deepest_among(@discs[node.start..node.end], disc, so_far)

  // The half with more promise goes first, since what it finds may rule the other out.
  var near = (first, @best_case(first, disc)), far = (second, @best_case(second, disc))
  if far.1.beats(near.1) { swap(edit near, edit far) }

  // allow(deep-input): a node's halves are equal in size, so the depth is logarithmic.
  best = if near.1.beats(so_far) { @visit(near.0, disc, so_far) } else { so_far }
  if far.1.beats(best) { @visit(far.0, disc, best) } else { best }
}

// No overlap with a body in the node beats this one.
fn Index.best_case(self, index: Size, disc: Disc) -> Overlap {
  proved require @is_consistent(), disc.is_valid(), index < @tree.nodes.size

  claim result.depth == result.depth
  claim is_unbeaten(result, disc, @discs_in(index))

  Summary { bounds, widest, rest } = @summaries[index]
  gap = bounds.gap_squared(Rectangle.at(disc.position)).sqrt()
  wide = Overlap { depth: disc.radius + widest.radius - gap, id: widest.id }
  narrow = Overlap { depth: disc.radius + rest.radius - gap, id: rest.id }
  prove every other in @discs_in(index) {
    -1e30 <= wide.depth <= 1e30
      and -1e30 <= narrow.depth <= 1e30
      and (if other.radius <= widest.radius { overlap_of(disc, other).depth <= wide.depth })
      and (if other.radius <= rest.radius { overlap_of(disc, other).depth <= narrow.depth })
  } by {
    depth_is_limited(disc, other, bounds, widest.radius)
    depth_is_limited(disc, other, bounds, rest.radius)
  }

  prove -1e30 <= wide.depth <= 1e30 and -1e30 <= narrow.depth <= 1e30 by {
    depth_is_limited(disc, @discs_in(index)[0], bounds, widest.radius)
  }

  if narrow.beats(wide) { narrow } else { wide }
}

fn deepest_among(others: [Disc], disc: Disc, so_far: Overlap) -> Overlap {
  claim improves_on(result, so_far, disc, others) and is_unbeaten(result, disc, others)

  var best = so_far
  for at, other in others {
    invariant improves_on(best, so_far, disc, others) and is_unbeaten(best, disc, others[..at])

    depth = disc.radius + other.radius - (other.position - disc.position).length()
    overlap = Overlap { depth, id: other.id }
    if other.id != disc.id and overlap.beats(best) { best = overlap }
  }

  best
}
