// A law about two calls. This file is only here for its proof, and users can't import it.

import ./flock { Agent, Scene, step }
import ./src/agents { in_id_order }

// Reordering the input list changes no group's membership, nor its id.
pub proof fn order_changes_no_group(
  a: [Agent<Int>],
  b: [Agent<Int>],
  scene: Scene<Int>,
  elapsed: Duration,
) {
  require is_permutation(a, b)

  claim if step(a, scene, elapsed) returns first {
    if step(b, scene, elapsed) returns second { first.groups == second.groups }
  }

  if a.all_distinct(agent => agent.id) {
    permutation_sorted(in_id_order(a), in_id_order(b), (x, y) => x.id < y.id)
  }
}
