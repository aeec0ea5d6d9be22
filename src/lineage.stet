// Relates a step's groups to the ones before it: which keep their ids, which formed and which
// split.

// A group whose members weren't all in one group before.
pub data Formed {
  group: Int,
  // The groups that its members came from, in ascending order. A new agent comes from none.
  from: List<Int>,
}

// A group whose members are no longer all in one group.
pub data Split {
  group: Int,
  // The groups that its members are in now, in ascending order.
  into: List<Int>,
}

pub data Lineage {
  // The id of each new group, by its place.
  ids: List<Int>,
  formed: List<Formed>,
  splits: List<Split>,
}

// Some agents that came from one old group, or from none, to the new group at one place.
data Flow { place: Size, source: Int?, count: Size }

// For each agent, `places` has the number of its new group and `sources` has the id of its old one.
pub fn trace_lineage(places: [Size], sources: [Int?], group_count: Size) -> Lineage {
  require places.size == sources.size

  claim result.ids.size == group_count and result.ids.all_distinct(id => id)

  var counts = Map<(Size, Int?), Int>()
  for i, place in places { counts.increment((place, sources[i])) }
  flows = counts.map(((place, source), count) => Flow { place, source, count })
  ids = inherit_ids(flows, group_count)
  Lineage { ids, formed: formed_by(flows, ids), splits: splits_by(flows, ids) }
}

// The largest flows pass their ids on first, so an id follows the bulk of its group.
fn inherit_ids(flows: [Flow], group_count: Size) -> List<Int> {
  claim result.size == group_count and result.all_distinct(id => id)

  var inherited = List<Int?>.filled(group_count, none), is_passed_on = Map<Int, Bool>()
  for flow in flows.sorted_by(flow => -flow.count) {
    invariant every id in inherited {
      if id is some(taken) { is_passed_on.get(taken) == true }
    }

    invariant every j in 0..inherited.size {
      every i in 0..j { inherited[i] is none or inherited[i] != inherited[j] }
    }

    source = flow.source else continue
    edit is_taken = is_passed_on.get_or_insert(source, false)
    if not is_taken and inherited[flow.place] is none {
      inherited[flow.place] = source
      is_taken = true
    }
  }

  // A new id is never one that an agent came in with, so a report can't mean two groups by it.
  var unused = List<Int>()
  for id in reverse 0..group_count + is_passed_on.size {
    invariant every other in unused { other >= id and not is_passed_on.has(other) }
    invariant unused.all_distinct(other => other)

    if not is_passed_on.has(id) { unused.push(id) }
  }

  var ids = List<Int>()
  for place, id in inherited {
    invariant ids.size == place and ids.all_distinct(other => other)
    invariant unused.all_distinct(other => other)
    invariant every other in unused { not is_passed_on.has(other) }
    invariant every i, given in ids {
      if inherited[i] is some(kept) {
        given == kept
      } else {
        not is_passed_on.has(given) and every other in unused { other != given }
      }
    }

    ids.push(id else unused.pop() else panic("there's an unused id for every group"))
  }

  ids
}

fn formed_by(flows: [Flow], ids: [Int]) -> List<Formed> {
  var formed = List<Formed>()
  for inflows in flows.sorted_by(flow => flow.place).chunks_by(flow => flow.place) {
    if inflows.size > 1 or inflows[0].source is none {
      from = inflows.filter_map(flow => flow.source).sorted()
      formed.push(Formed { group: ids[inflows[0].place], from })
    }
  }

  formed
}

fn splits_by(flows: [Flow], ids: [Int]) -> List<Split> {
  moves = flows.filter_map(flow => (try flow.source, ids[flow.place])).sorted()
  var splits = List<Split>()
  for outflows in moves.chunks_by(((source, _)) => source) {
    if outflows.size > 1 {
      splits.push(Split { group: outflows[0].0, into: outflows.map(((_, id)) => id) })
    }
  }

  splits
}
