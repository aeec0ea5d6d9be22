// Laws about two calls. This file is only here for their proofs, and users can't import it.

import ./flock { Agent, Scene, step }
import ./src/agents { in_id_order }

// Reordering the input list changes no group's membership, nor its id.
pub proof fn order_changes_no_group(
  a: [Agent<Int>],
  b: [Agent<Int>],
  scene: Scene<Int>,
  elapsed: Duration,
) {
  require is_permutation(a, b)

  claim if step(a, scene, elapsed) returns first {
    if step(b, scene, elapsed) returns second { first.groups == second.groups }
  }

  if a.all_distinct(agent => agent.id) {
    permutation_sorted(in_id_order(a), in_id_order(b), (x, y) => x.id < y.id)
  }
}

// Reordering the input list changes nobody's trip: each agent comes out the same, to the last bit.
pub proof fn order_changes_no_trip(
  a: [Agent<Int>],
  b: [Agent<Int>],
  scene: Scene<Int>,
  elapsed: Duration,
  i: Size,
  j: Size,
) {
  require is_permutation(a, b), i < a.size, j < b.size, a[i].id == b[j].id

  claim if step(a, scene, elapsed) returns first {
    if step(b, scene, elapsed) returns second { identical(first.agents[i], second.agents[j]) }
  }

  if a.all_distinct(agent => agent.id) {
    permutation_sorted(in_id_order(a), in_id_order(b), (x, y) => x.id < y.id)
  }
}
