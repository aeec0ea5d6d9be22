// Counts each chain that's too small with the nearest chain of its kind that's large enough. The
// members of a small chain are strays, and those of a large one are hosts.

import graph { UnionFind }
import parallel
import ./agents { Agent, entries_by_kind }
import ./sight { Neighbor, Sight, is_farther }
import ./tree { Entry, Tree }

// The sets hold the agents' slots, and come in as the chains.
pub fn count_in_strays<Kind: Key + Copy>(
  by_id: [Agent<Kind>],
  least_size: Size,
  edit sets: UnionFind,
) {
  claim if keeps_kinds_apart(old sets, by_id) { keeps_kinds_apart(sets, by_id) }

  // Chains are judged as they are here, so that one stray never draws another after it.
  chains = sets.labels(by_id.size)
  var sizes = List.filled(by_id.size, 0)
  for chain in chains { sizes[chain] += 1 }

  for _, entries in entries_by_kind(by_id) {
    invariant if keeps_kinds_apart(old sets, by_id) { keeps_kinds_apart(sets, by_id) }

    strays = entries.filter(entry => sizes[chains[entry.slot]] < least_size)

    // With no hosts, the chains stay as they are, since every agent has to be in a group.
    if strays.is_empty() or strays.size == entries.size { continue }

    hosts = entries.filter(entry => sizes[chains[entry.slot]] >= least_size)
    var closest = Map<Size, Neighbor>()
    for i, host in nearest_hosts(strays, hosts) {
      edit best = closest.get_or_insert(chains[strays[i].slot], host)
      if is_farther(best, host) { best = host }
    }

    for chain, host in closest {
      // The prover can't see that a tree holds only the entries that it was given.
      if by_id[chain].kind != by_id[host.slot].kind { panic("a host is of its strays' kind") }
      _ = sets.union(chain, host.slot)
    }
  }
}

// Returns the nearest host to each stray, however far off. Of two that tie, it's the lower id.
fn nearest_hosts(strays: [Entry], take hosts: List<Entry>) -> List<Neighbor> {
  require not hosts.is_empty()

  trees = [Tree.new(hosts)]
  parallel.map(strays, stray => {
    Sight.all_around(stray.id, stray.position).nearest(trees, [0], F64.infinity(), count: 1)[0]
  })
}

// Every agent is of the same kind as the first in its set.
spec fn keeps_kinds_apart<Kind: Key>(sets: UnionFind, by_id: [Agent<Kind>]) -> Bool {
  every slot, agent in by_id {
    by_id.get(sets.smallest_in_set(slot)) is some(first) and first.kind == agent.kind
  }
}
