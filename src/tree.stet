// A k-d tree of agents' positions. Unlike a grid it needs no cell size, so it stays quick when some
// agents see much further than others, or when they all bunch up.

import sorted
import ./geometry { Rectangle, Vector }

const leaf_size = 12

// The slot is the agent's position in id order.
pub data Entry { position: Vector, id: Int, slot: Size }

pub data Node {
  bounds: Rectangle,
  // The node covers the tree's `entries[start..end]`.
  start: Size,
  end: Size,
  least_id: Int,
  // The positions of its two halves in the tree's nodes, unless it's a leaf.
  halves: (Size, Size)?,
}

// Each node comes after its halves, so the root is last. A tree of no entries has no nodes. The
// halves are equal in size, so a walk down the tree only recurses to a logarithmic depth.
pub type Tree { pub readonly entries: List<Entry>, pub readonly nodes: List<Node> }
  claim every index, node in @nodes {
    if node.halves is some((first, second)) { first < index and second < index }
  }

// Whether a node covers some of a tree's entries, and its halves share them out.
pub spec fn is_sound(node: Node, nodes: [Node], count: Int) -> Bool {
  node.start < node.end <= count
    and if node.halves is some((first, second)) {
      first < nodes.size
        and second < nodes.size
        and nodes[first].start == node.start
        and nodes[first].end == nodes[second].start
        and nodes[second].end == node.end
    }
}

pub fn Tree.new(take entries: List<Entry>) -> Tree {
  claim every node in result.nodes { is_sound(node, result.nodes, result.entries.size) }
  claim if result.entries.size > 0 {
    result.nodes.last() is some(root) and root.start == 0 and root.end == result.entries.size
  }

  var tree = Tree { entries, nodes: [] }
  if not tree.entries.is_empty() { _ = tree.add_node(0, tree.entries.size) }
  tree
}

// Adds the node for a run of entries, and those under it, and returns its position.
fn Tree.add_node(edit self, start: Size, end: Size) -> Size {
  require start < end <= @entries.size
  decreases end - start

  claim result == @nodes.size - 1 and @nodes.size > old @nodes.size
  claim @nodes[result].start == start and @nodes[result].end == end
  claim identical(@nodes[..old @nodes.size], old @nodes) and @entries.size == old @entries.size
  claim every index in old @nodes.size..@nodes.size {
    is_sound(@nodes[index], @nodes, @entries.size)
  }

  var bounds = Rectangle.at(@entries[start].position), least_id = @entries[start].id
  for entry in @entries[start..end] {
    bounds = bounds.including(entry.position)
    least_id = min(least_id, entry.id)
  }

  var halves: (Size, Size)? = none
  if end - start > leaf_size {
    half = (end - start) / 2
    extent = bounds.high - bounds.low
    if extent.x >= extent.y {
      sorted.select_nth(edit @entries[start..end], half, (a, b) => a.position.x < b.position.x)
    } else {
      sorted.select_nth(edit @entries[start..end], half, (a, b) => a.position.y < b.position.y)
    }

    halves = (@add_node(start, start + half), @add_node(start + half, end))
  }

  @nodes.push(Node { bounds, start, end, least_id, halves })
  @nodes.size - 1
}
