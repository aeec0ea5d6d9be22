// Laws about two calls. This file is only here for their proofs, and users can't import it.

import ./flock { Agent, Scene, step }
import ./src/agents { in_id_order }
import ./src/touching { same_bodies_touch_alike }

// Reordering the input list changes no group's membership, nor its id, nor what's reported to
// have formed or split.
pub proof fn order_changes_no_group<Kind: Key + Copy>(
  a: [Agent<Kind>],
  b: [Agent<Kind>],
  scene: Scene<Kind>,
  elapsed: Duration,
) {
  require is_permutation(a, b)

  claim if step(a, scene, elapsed) returns first {
    if step(b, scene, elapsed) returns second {
      first.groups == second.groups
        and first.formed == second.formed
        and first.splits == second.splits
    }
  }

  if a.all_distinct(agent => agent.id) {
    permutation_sorted(in_id_order(a), in_id_order(b), (x, y) => x.id < y.id)
  }
}

// Reordering the input list changes nobody's trip: each agent is steered the same and comes out the
// same, to the last bit.
pub proof fn order_changes_no_trip<Kind: Key + Copy>(
  a: [Agent<Kind>],
  b: [Agent<Kind>],
  scene: Scene<Kind>,
  elapsed: Duration,
  i: Size,
  j: Size,
) {
  require is_permutation(a, b), i < a.size, j < b.size, a[i].id == b[j].id

  claim if step(a, scene, elapsed) returns first {
    if step(b, scene, elapsed) returns second {
      identical(first.agents[i], second.agents[j])
        and identical(first.steering[i], second.steering[j])
    }
  }

  if a.all_distinct(agent => agent.id) {
    permutation_sorted(in_id_order(a), in_id_order(b), (x, y) => x.id < y.id)
  }
}

// The least size changes nobody's steering, motion or touching: an agent comes out the same, to the
// last bit, but for its group.
pub proof fn least_size_changes_only_groups<Kind: Key + Copy>(
  agents: [Agent<Kind>],
  scene: Scene<Kind>,
  least_size: Size,
  elapsed: Duration,
  i: Size,
) {
  require i < agents.size

  claim if step(agents, scene, elapsed) returns first {
    if step(agents, Scene { ..scene, least_size }, elapsed) returns second {
      identical(first.steering[i], second.steering[i])
        and identical(first.agents[i], Agent { ..second.agents[i], group: first.agents[i].group })
        and first.touching[i] == second.touching[i]
    }
  }

  if step(agents, scene, elapsed) returns first {
    if step(agents, Scene { ..scene, least_size }, elapsed) returns second {
      prove every j in 0..agents.size {
        identical(first.steering[j], second.steering[j])
          and identical(first.agents[j].progress, second.agents[j].progress)
      }

      prove every j in 0..agents.size {
        identical(first.agents[j], Agent { ..second.agents[j], group: first.agents[j].group })
      }

      same_bodies_touch_alike(first.agents, second.agents, i, first.touching[i], second.touching[i])
    }
  }
}

pub type Species = fish | shark | crab

pub data Squad { team: Text, species: Species, number: Int? }

// Stet proves generic code for the types that it's used with. So this uses the laws, and with them
// all of `step`'s claims, with each sort of kind that a caller is likely to have.
pub fn use_laws_with_common_kinds(
  numbered: (List<Agent<Int>>, Scene<Int>),
  named: (List<Agent<Text>>, Scene<Text>),
  listed: (List<Agent<Species>>, Scene<Species>),
  composite: (List<Agent<Squad>>, Scene<Squad>),
) {
  use_laws(numbered.0, numbered.1)
  use_laws(named.0, named.1)
  use_laws(listed.0, listed.1)
  use_laws(composite.0, composite.1)
}

fn use_laws<Kind: Key + Copy>(agents: [Agent<Kind>], scene: Scene<Kind>) {
  claim if step(agents, scene, 0s) returns once { once.agents.size == agents.size } by {
    // The claim needs none of the laws, but a law is only proved for this kind if it's called here.
    order_changes_no_group(agents, agents, scene, 0s)
    if agents.size > 0 {
      // Each call has a comment so that `stet prove --prune` keeps it.
      order_changes_no_trip(agents, agents, scene, 0s, 0, 0)

      // This one is kept in the same way.
      least_size_changes_only_groups(agents, scene, 3, 0s, 0)
    }
  }
}
