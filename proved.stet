// Laws about two calls. This file is only here for their proofs, and users can't import it.

import ./flock { Agent, Scene, step }
import ./src/agents { in_id_order }

// Reordering the input list changes no group's membership, nor its id, nor what's reported to
// have formed or split.
pub proof fn order_changes_no_group<Kind: Key + Copy>(
  a: [Agent<Kind>],
  b: [Agent<Kind>],
  scene: Scene<Kind>,
  elapsed: Duration,
) {
  require is_permutation(a, b)

  claim if step(a, scene, elapsed) returns first {
    if step(b, scene, elapsed) returns second {
      first.groups == second.groups
        and first.formed == second.formed
        and first.splits == second.splits
    }
  }

  if a.all_distinct(agent => agent.id) {
    permutation_sorted(in_id_order(a), in_id_order(b), (x, y) => x.id < y.id)
  }
}

// Reordering the input list changes nobody's trip: each agent is steered the same and comes out the
// same, to the last bit.
pub proof fn order_changes_no_trip<Kind: Key + Copy>(
  a: [Agent<Kind>],
  b: [Agent<Kind>],
  scene: Scene<Kind>,
  elapsed: Duration,
  i: Size,
  j: Size,
) {
  require is_permutation(a, b), i < a.size, j < b.size, a[i].id == b[j].id

  claim if step(a, scene, elapsed) returns first {
    if step(b, scene, elapsed) returns second {
      identical(first.agents[i], second.agents[j])
        and identical(first.steering[i], second.steering[j])
    }
  }

  if a.all_distinct(agent => agent.id) {
    permutation_sorted(in_id_order(a), in_id_order(b), (x, y) => x.id < y.id)
  }
}

pub type Species = fish | shark | crab

pub data Squad { team: Text, species: Species, number: Int? }

// Stet proves generic code for the types that it's used with. So this uses the laws, and with them
// all of `step`'s claims, with each sort of kind that a caller is likely to have.
pub fn use_laws_with_common_kinds(
  numbered: (List<Agent<Int>>, Scene<Int>),
  named: (List<Agent<Text>>, Scene<Text>),
  listed: (List<Agent<Species>>, Scene<Species>),
  composite: (List<Agent<Squad>>, Scene<Squad>),
) {
  use_laws(numbered.0, numbered.1)
  use_laws(named.0, named.1)
  use_laws(listed.0, listed.1)
  use_laws(composite.0, composite.1)
}

fn use_laws<Kind: Key + Copy>(agents: [Agent<Kind>], scene: Scene<Kind>) {
  claim if step(agents, scene, 0s) returns once { once.agents.size == agents.size } by {
    // The claim needs neither law, but a law is only proved for this kind if it's called here.
    order_changes_no_group(agents, agents, scene, 0s)
    if agents.size > 0 {
      // Each call has a comment so that `stet prove --prune` keeps it.
      order_changes_no_trip(agents, agents, scene, 0s, 0, 0)
    }
  }
}
