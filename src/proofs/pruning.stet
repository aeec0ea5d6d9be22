// Shows that the search for the deepest overlap never skips a node that holds a better one.

part of touching

spec fn Disc.is_valid(self) -> Bool { is_bounded(@position) and 0.0 <= @radius <= 1e15 }

spec fn overlap_of(disc: Disc, other: Disc) -> Overlap {
  depth = disc.radius + other.radius - (other.position - disc.position).length()
  Overlap { depth, id: other.id }
}

// None of the disc's overlaps with the others beats this one.
spec fn is_unbeaten(best: Overlap, disc: Disc, others: [Disc]) -> Bool {
  every other in others {
    other.id == disc.id or not overlap_of(disc, other).beats(best)
  }
}

// The best is the one so far, or else a real overlap that beats it.
spec fn improves_on(best: Overlap, so_far: Overlap, disc: Disc, others: [Disc]) -> Bool {
  identical(best, so_far)
    or (best.beats(so_far) and any other in others {
      other.id != disc.id and identical(best, overlap_of(disc, other))
    })
}

spec fn is_deepest(named: Int?, disc: Disc, discs: [Disc]) -> Bool {
  id = named else return every other in discs {
    other.id == disc.id or not (overlap_of(disc, other).depth > 0.0)
  }

  id != disc.id and any other in discs {
    other.id == id
      and overlap_of(disc, other).depth > 0.0
      and is_unbeaten(overlap_of(disc, other), disc, discs)
  }
}

proof fn discs_stand_for_agents<Kind>(
  named: Int?,
  agent: Agent<Kind>,
  agents: [Agent<Kind>],
  discs: [Disc],
) {
  require is_deepest(named, disc_of(agent), discs)
  require every other in agents {
    any disc in discs { identical(disc, disc_of(other)) }
  }

  require every disc in discs {
    any other in agents { identical(disc, disc_of(other)) }
  }

  claim names_deepest(named, agent, agents)

  prove every other in agents {
    identical(overlap_of(disc_of(agent), disc_of(other)).depth, depth_between(agent, other))
  }

  if named is some(id) {
    prove any deepest in agents {
      deepest.id == id
        and depth_between(agent, deepest) > 0.0
        and is_unbeaten(overlap_of(disc_of(agent), disc_of(deepest)), disc_of(agent), discs)
    }
  }
}

spec fn Extremes.covers(self, disc: Disc) -> Bool { disc.radius <= @radius and disc.id >= @id }

spec fn Summary.covers(self, discs: [Disc]) -> Bool {
  0.0 <= @widest.radius <= 1e15
    and 0.0 <= @rest.radius <= 1e15
    and is_bounded(@bounds.low)
    and is_bounded(@bounds.high)
    and every disc in discs {
      encloses(@bounds, disc.position) and (@widest.covers(disc) or @rest.covers(disc))
    }
}

spec fn Index.discs_in(self, index: Int) -> [Disc] {
  node = @tree.nodes.get(index) else return []
  if node.start <= node.end <= @discs.size { @discs[node.start..node.end] } else { [] }
}

spec fn Index.is_consistent(self) -> Bool {
  @summaries.size == @tree.nodes.size
    and (every disc in @discs { disc.is_valid() })
    and every index, node in @tree.nodes {
      is_sound(node, @tree.nodes, @discs.size) and @summaries[index].covers(@discs_in(index))
    }
}

// Even with rounding, a body that's no wider than some radius, in some rectangle, is overlapped no
// more deeply than one of that radius at the rectangle's nearest point.
proof fn depth_is_limited(disc: Disc, other: Disc, bounds: Rectangle, radius: F64) {
  require disc.is_valid(), other.is_valid(), encloses(bounds, other.position)
  require 0.0 <= radius <= 1e15

  spec gap = bounds.gap_squared(Rectangle.at(disc.position)).sqrt()
  claim -1e30 <= disc.radius + radius - gap <= 1e30
  claim if other.radius <= radius { overlap_of(disc, other).depth <= disc.radius + radius - gap }

  gap_is_least(bounds, other.position, disc.position)
  if other.radius <= radius {
    depth_grows(disc.radius, other.radius, radius, gap, (other.position - disc.position).length())
  }
}

proof fn depth_grows(own: F64, narrow: F64, wide: F64, near: F64, far: F64) {
  require 0.0 <= own <= 1e15, 0.0 <= narrow <= wide <= 1e15, 0.0 <= near <= far <= 1e29

  claim own + narrow - far <= own + wide - near
}

proof fn gap_is_least(bounds: Rectangle, inside: Vector, from: Vector) {
  require encloses(bounds, inside), is_bounded(from)

  claim 0.0 <= bounds.gap_squared(Rectangle.at(from)).sqrt() <= (inside - from).length() <= 1e29

  (gap, offset) = (zero.max(bounds.low - from).max(-(bounds.high - from)), inside - from)
  side_is_least(bounds.low.x, bounds.high.x, inside.x, from.x, gap.x)
  side_is_least(bounds.low.y, bounds.high.y, inside.y, from.y, gap.y)
  root_grows(gap.x * gap.x, offset.x * offset.x, gap.y * gap.y, offset.y * offset.y)
}

proof fn side_is_least(low: F64, high: F64, inside: F64, from: F64, gap: F64) {
  require -1e28 <= low <= inside <= high <= 1e28, -1e28 <= from <= 1e28
  require gap == 0.0 or (gap > 0.0 and (gap == low - from or gap == -(high - from)))

  claim 0.0 <= gap * gap <= (inside - from) * (inside - from) <= 1e57

  prove low - from <= inside - from <= high - from

  square_grows(gap, inside - from)
}

proof fn square_grows(small: F64, large: F64) {
  require 0.0 <= small, small <= large <= 3e28 or -3e28 <= large <= -small

  claim 0.0 <= small * small <= large * large <= 1e57
}

proof fn root_grows(a: F64, more_a: F64, b: F64, more_b: F64) {
  require 0.0 <= a <= more_a <= 1e57, 0.0 <= b <= more_b <= 1e57

  claim 0.0 <= (a + b).sqrt() <= (more_a + more_b).sqrt() <= 1e29

  square_root_grows(a + b, more_a + more_b)
}

proof fn square_root_grows(small: F64, large: F64) {
  require 0.0 <= small <= large

  claim 0.0 <= small.sqrt() <= large.sqrt()
}
