// Divides agents into groups.

import graph { UnionFind }
import ./agents { Agent, entries_by_kind }
import ./links { link_within }

// Agents of one kind that are linked by a chain of short gaps.
pub data Group {
  // The agents' ids, in ascending order.
  members: List<Int>,
}

// Returns the groups in the order of their lowest ids.
pub fn find_groups<Kind: Key + Copy>(by_id: [Agent<Kind>], join_distance: F64) -> List<Group> {
  var sets = UnionFind.new()
  for _, entries in entries_by_kind(by_id) { link_within(entries, join_distance, edit sets) }

  var groups = List<Group>()
  for slot, place in places_of(sets, by_id.size) {
    if place == groups.size { groups.push(Group { members: [] }) }
    groups[place].members.push(by_id[slot].id)
  }

  groups
}

// Numbers the sets in the order that they first appear, and returns each slot's number.
fn places_of(sets: UnionFind, count: Size) -> List<Size> {
  var places = List<Size>(), next = 0
  for slot, root in sets.labels(count) {
    // A set's root is its lowest slot.
    places.push(if root == slot { next } else { places[root] })
    if root == slot { next += 1 }
  }

  places
}
