// Divides agents into groups.

import graph { UnionFind }
import ./agents { Agent, entries_by_kind }
import ./lineage { Formed, Lineage, Split, trace_lineage }
import ./links { link_within }
import ./strays { count_in_strays }
import ./tree { Entry }

// Agents of one kind that are linked by a chain of short gaps, and any strays counted with them.
pub data Group {
  // This stays with the bulk of the group from step to step.
  id: Int,
  // The agents' ids, in ascending order.
  members: List<Int>,
}

pub data Grouping {
  // These are in the order of their lowest members' ids.
  groups: List<Group>,
  // The id of each agent's group, by its slot.
  group_ids: List<Int>,
  formed: List<Formed>,
  splits: List<Split>,
}

pub fn find_groups<Kind: Key + Copy>(
  by_id: [Agent<Kind>],
  join_distance: F64,
  split_distance: F64,
  least_size: Size,
) -> Grouping {
  claim every id: Int {
    listings(result.groups, id) == by_id.count(agent => agent.id == id)
  }

  claim are_proper(result.groups)
  claim result.group_ids.size == by_id.size
  claim every slot, agent in by_id { lists(result.groups, result.group_ids[slot], agent.id) }

  var sets = UnionFind.new()
  for _, entries in entries_by_kind(by_id) { link_within(entries, join_distance, edit sets) }
  if split_distance > join_distance { hold_together(by_id, split_distance, edit sets) }
  if least_size > 1 { count_in_strays(by_id, least_size, edit sets) }

  (places, count) = places_of(sets, by_id.size)
  Lineage { ids, formed, splits } = trace_lineage(places, by_id.map(agent => agent.group), count)
  var groups = ids.map(id => Group { id, members: [] })
  for slot, agent in by_id {
    invariant every done in 0..slot {
      places[done] < groups.size and groups[places[done]].members.has(by_id[done].id)
    }

    groups[places[slot]].members.push(agent.id)
  }

  Grouping { groups, group_ids: places.map(place => ids[place]), formed, splits }
}

// Links the members of each old group at the longer distance, unless they're linked already.
fn hold_together<Kind: Key + Copy>(
  by_id: [Agent<Kind>],
  split_distance: F64,
  edit sets: UnionFind,
) {
  var old_groups = Map<(Kind, Int), List<Entry>>()
  for slot, agent in by_id {
    group = agent.group else continue
    old_groups.get_or_insert((agent.kind, group), []).push(agent.entry(slot))
  }

  for _, entries in old_groups {
    root = sets.find(entries[0].slot)
    if entries.any(entry => sets.find(entry.slot) != root) {
      link_within(entries, split_distance, edit sets)
    }
  }
}

// Numbers the sets in the order that they first appear, and returns each slot's number and the
// count.
fn places_of(sets: UnionFind, count: Size) -> (List<Size>, Size) {
  claim result.0.size == count and every place in 0..result.1 { result.0.has(place) }

  var places = List<Size>(), next = 0
  for slot, root in sets.labels(count) {
    // A set's root is its lowest slot.
    places.push(if root == slot { next } else { places[root] })
    if root == slot { next += 1 }
  }

  (places, next)
}

// How many times the groups list an id, in all.
pub spec fn listings(groups: [Group], id: Int) -> Int {
  groups.sum(group => group.members.count_of(id))
}

// No group is empty, and no two have the same id.
pub spec fn are_proper(groups: [Group]) -> Bool {
  groups.all_distinct(group => group.id) and every group in groups { not group.members.is_empty() }
}

// Whether a group with this id has this member.
pub spec fn lists(groups: [Group], id: Int?, member: Int) -> Bool {
  any group in groups { group.id == id and group.members.has(member) }
}
