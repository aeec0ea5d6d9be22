// Joins agents into sets, wherever two are within a distance.
//
// Comparing each agent with all that are near it would take quadratic time in a dense crowd. So
// this works up a tree, and skips any two nodes that are already known to lie in one set.

import graph { UnionFind }
import ./tree { Entry, Node, Tree }

type Linker {
  tree: read Tree,
  distance_squared: F64,
  // For each node that's been finished, whether that left all of its entries in one set.
  is_whole: List<Bool> = [],
}

// The sets hold the entries' slots.
pub fn link_within(take entries: List<Entry>, distance: F64, edit sets: UnionFind) {
  tree = Tree.new(entries)
  var linker = Linker { tree, distance_squared: distance * distance }
  for node in tree.nodes {
    is_whole = linker.link_inside(node, edit sets)
    linker.is_whole.push(is_whole)
  }
}

// Links the entries of a node whose halves are finished, and returns whether they're now one set.
fn Linker.link_inside(self, node: Node, edit sets: UnionFind) -> Bool {
  if node.halves is some((first, second)) {
    @link_across(first, second, edit sets)
    return @are_one_set(first, second, edit sets)
  }

  entries = @tree.entries[node.start..node.end]
  for i, entry in entries { @link_to(entry, entries[..i], edit sets) }
  root = sets.find(entries[0].slot)
  entries.all(entry => sets.find(entry.slot) == root)
}

// Links the entries of one finished node to those of another.
fn Linker.link_across(self, first: Size, second: Size, edit sets: UnionFind) {
  decreases first + second

  claim terminates

  (a, b) = (@tree.nodes[first], @tree.nodes[second])
  if a.bounds.gap_squared(b.bounds) > @distance_squared { return }
  if @are_one_set(first, second, edit sets) { return }

  if a.halves is some((left, right)) and a.end - a.start >= b.end - b.start {
    // allow(deep-input): a node's halves are equal in size, so the depth is logarithmic.
    @link_across(left, second, edit sets)
    @link_across(right, second, edit sets)
  } else if b.halves is some((left, right)) {
    @link_across(first, left, edit sets)
    @link_across(first, right, edit sets)
  } else {
    others = @tree.entries[b.start..b.end]
    for entry in @tree.entries[a.start..a.end] { @link_to(entry, others, edit sets) }
  }
}

fn Linker.link_to(self, entry: Entry, others: [Entry], edit sets: UnionFind) {
  for other in others {
    if (other.position - entry.position).length_squared() <= @distance_squared {
      _ = sets.union(entry.slot, other.slot)
    }
  }
}

fn Linker.are_one_set(self, first: Size, second: Size, edit sets: UnionFind) -> Bool {
  if not (@is_whole[first] and @is_whole[second]) { return false }
  (a, b) = (@tree.entries[@tree.nodes[first].start], @tree.entries[@tree.nodes[second].start])
  sets.find(a.slot) == sets.find(b.slot)
}
