// Moves groups of agents by ranked behaviors, spending each agent's limited force on its most
// urgent needs first.

pub module

import parallel
import ./src/agents as agent_rules {
  check_agent, in_id_order, is_moved_by, is_same_agent, is_valid_agent, pushed, slot_of,
}
import ./src/behaviors
import ./src/budget { follows_ranking, is_within_force, starves_no_higher_rank }
import ./src/crowd { Crowd }
import ./src/geometry { is_within }
import ./src/groups { are_proper, find_groups, listings, lists }
import ./src/lineage
import ./src/obstacles
import ./src/problems { check_amount }
import ./src/progress
import ./src/steering { is_paid_to, reports_on, requests_of, steer }
import ./src/touching { find_touching, names_deepest, order_changes_no_touch }
import ./src/trips {
  check_ranking, goes_only_forward, has_at_most_two_paths, keeps_places, progress_of,
}

pub type Agent<Kind> = agent_rules.Agent<Kind>
pub type View = agent_rules.View
pub type Progress = progress.Progress
pub type Trip = progress.Trip
pub type Place = progress.Place
pub type Lane = progress.Lane
pub type Behavior<Kind> = behaviors.Behavior<Kind>
pub type Need = behaviors.Need
pub type Obstacle = obstacles.Obstacle
pub type Steering = steering.Steering
pub type Dominant = steering.Dominant
pub type Share = budget.Share
pub type Group = groups.Group
pub type Formed = lineage.Formed
pub type Split = lineage.Split
pub type Problem = problems.Problem

// This is std's `vectors.Vec2<F64>`, so it has `+`, `-`, `*`, `length` and the rest.
pub type Vector = geometry.Vector

pub fn vector(x: F64, y: F64) -> Vector { geometry.vector(x, y) }

// Everything that agents react to, apart from each other. It may differ from one step to the next.
pub data Scene<Kind: Key> {
  // Each kind's behaviors, most urgent first. A kind with an empty list just coasts. A ranking may
  // have at most two different paths, not counting those with a weight of 0.
  rankings: Map<Kind, List<Behavior<Kind>>>,
  obstacles: List<Obstacle> = [],
  // Two agents of one kind are in the same group if they're this close.
  join_distance: F64,
  // Two that were in one group stay so until they're further apart than this. It's the join
  // distance by default. A longer one keeps an agent on the fringe from leaving and rejoining at
  // every step.
  split_distance: F64? = none,
  // A chain of linked agents with fewer members than this is counted with the nearest chain of its
  // kind that has enough. If its kind has no such chain, it stays a group of its own.
  least_size: Size = 1,
}

pub data Step<Kind> {
  // The agents with their new positions, velocities, groups and progress, in the order that they
  // were given.
  agents: List<Agent<Kind>>,
  // How each of those agents was steered.
  steering: List<Steering>,
  // For each of those, the id of the agent whose body it overlaps most deeply at the new positions,
  // or none. Of two that tie, it's the lower id.
  touching: List<Int?>,
  // The groups at the new positions, in the order of their lowest members' ids.
  groups: List<Group>,
  // How those differ from the groups that the agents came in with.
  formed: List<Formed>,
  splits: List<Split>,
}

// Moves every agent on by the elapsed time. They all react to where the others were before the
// step.
pub fn step<Kind: Key + Copy>(
  agents: [Agent<Kind>],
  scene: Scene<Kind>,
  elapsed: Duration,
) -> Step<Kind> fails Problem {
  claim succeeds == (elapsed >= 0s and is_valid_scene(scene) and are_valid_agents(agents, scene))
  claim if succeeds {
    result.agents.size == agents.size and result.steering.size == agents.size
  }

  // Each agent keeps its place in the list, and its limits.
  claim if succeeds {
    every i, agent in agents { keeps_limits(agent, result.agents[i], result.steering[i]) }
  }

  // Its shares are those of its own ranking, and the force that's reported is what moved it.
  claim if succeeds {
    every i, agent in agents {
      scene.rankings.get(agent.kind) is some(ranking)
        and reports_on(result.steering[i], ranking)
        and is_moved_by(result.steering[i].force, agent, result.agents[i], elapsed.float_seconds())
    }
  }

  // That force is the sum of what its behaviors were granted, as they saw the others before the
  // step.
  claim if succeeds {
    every i, agent in agents {
      is_paid_to(result.steering[i], requests_among(in_id_order(agents), agent, scene, elapsed))
    }
  }

  // It keeps its place on every path that it follows, and never goes back along an open one.
  claim if succeeds {
    every i, agent in agents {
      scene.rankings.get(agent.kind) is some(ranking)
        and keeps_places(agent, result.agents[i].progress, ranking)
        and goes_only_forward(agent.progress, result.agents[i].progress, ranking)
    }
  }

  // It's reported as touching just when its body overlaps another's, and the deepest is named.
  claim if succeeds {
    result.touching.size == agents.size and every i, agent in result.agents {
      names_deepest(result.touching[i], agent, result.agents)
    }
  }

  // Every agent belongs to exactly one group, and the groups list nobody else.
  claim if succeeds {
    every id: Int {
      listings(result.groups, id) == if agents.any(agent => agent.id == id) { 1 } else { 0 }
    }
  }

  // No group is empty, their ids differ, and each agent's `group` names the one that lists it.
  claim if succeeds {
    are_proper(result.groups)
      and every agent in result.agents { lists(result.groups, agent.group, agent.id) }
  }

  // The whole result depends only on the agents in id order. proved.stet goes on from there.
  claim if succeeds {
    result.groups == advance(in_id_order(agents), scene, elapsed).groups
      and result.formed == advance(in_id_order(agents), scene, elapsed).formed
      and result.splits == advance(in_id_order(agents), scene, elapsed).splits
  }

  claim if succeeds {
    every i, agent in agents {
      every slot, other in in_id_order(agents) {
        if other.id == agent.id {
          identical(result.agents[i], advance(in_id_order(agents), scene, elapsed).agents[slot])
            and identical(
              result.steering[i],
              advance(in_id_order(agents), scene, elapsed).steering[slot],
            )
        }
      }
    }
  }

  if elapsed < 0s { fail :bad_argument("elapsed") }
  check_scene(scene)
  by_id = in_id_order(agents)

  // Sorting neither makes nor hides a repeated id, so it's enough to check the sorted list.
  proof permutation_distinct(by_id, agents, agent => agent.id)
  check_agents(by_id, scene)

  next = advance(by_id, scene, elapsed)
  slots = parallel.map(agents, agent => slot_of(by_id, agent))
  moved = parallel.map(slots, slot => next.agents[slot])
  prove every slot in 0..by_id.size {
    any i in 0..slots.size { slots[i] == slot }
  }

  prove every one in next.agents {
    any other in moved { identical(one, other) }
  }

  prove every one in moved {
    any other in next.agents { identical(one, other) }
  }

  prove every i, agent in moved { names_deepest(next.touching[slots[i]], agent, moved) } by {
    order_changes_no_touch(next.touching[slots[i]], agent, next.agents, moved)
  }

  Step {
    agents: moved,
    steering: slots.map(slot => next.steering[slot]),
    touching: slots.map(slot => next.touching[slot]),
    groups: take next.groups,
    formed: take next.formed,
    splits: take next.splits,
  }
}

// Takes a step with checked agents that are in id order. All of the work is done here, where the
// order of the caller's list can't affect it.
internal fn advance<Kind: Key + Copy>(
  by_id: [Agent<Kind>],
  scene: Scene<Kind>,
  elapsed: Duration,
) -> Step<Kind> {
  proved require is_valid_scene(scene), every agent in by_id { is_valid_agent(agent) }

  claim result.agents.size == by_id.size and result.steering.size == by_id.size
  claim every slot, agent in by_id {
    keeps_limits(agent, result.agents[slot], result.steering[slot])
  }

  claim every slot, agent in by_id {
    scene.rankings.get(agent.kind) is some(ranking)
      and reports_on(result.steering[slot], ranking)
      and is_moved_by(
        result.steering[slot].force,
        agent,
        result.agents[slot],
        elapsed.float_seconds(),
      )
  }

  claim every slot, agent in by_id {
    is_paid_to(result.steering[slot], requests_among(by_id, agent, scene, elapsed))
  }

  claim every slot, agent in by_id {
    scene.rankings.get(agent.kind) is some(ranking)
      and keeps_places(agent, result.agents[slot].progress, ranking)
      and goes_only_forward(agent.progress, result.agents[slot].progress, ranking)
  }

  // Of the scene, only its rankings and obstacles affect how an agent is steered.
  claim every slot, agent in by_id {
    (ranking, seconds) = (ranking_of(agent, scene), elapsed.float_seconds())
    updated = Agent { ..agent, progress: progress_of(agent, ranking, scene.obstacles, seconds) }
    identical(result.agents[slot].progress, updated.progress)
      and identical(
        result.steering[slot],
        steer(updated, ranking, Crowd.new(by_id), scene.obstacles, seconds),
      )
  }

  claim result.touching.size == by_id.size
  claim every slot, agent in result.agents {
    names_deepest(result.touching[slot], agent, result.agents)
  }

  claim every id: Int {
    listings(result.groups, id) == by_id.count(agent => agent.id == id)
  }

  claim are_proper(result.groups)
  claim every agent in result.agents { lists(result.groups, agent.group, agent.id) }

  seconds = elapsed.float_seconds()
  prove seconds <= 1e20
  crowd = Crowd.new(by_id)

  // These start as copies of the agents, and get each new field as it's worked out.
  var next = parallel.map(by_id, agent => Agent {
    ..agent,
    progress: progress_of(agent, ranking_of(agent, scene), scene.obstacles, seconds),
  })

  steered = parallel.map(
    next,
    agent => steer(agent, ranking_of(agent, scene), crowd, scene.obstacles, seconds),
  )
  for slot, edit agent in next { agent = pushed(agent, steered[slot].force, seconds) }
  split_distance = scene.split_distance else scene.join_distance
  grouping = find_groups(next, scene.join_distance, split_distance, scene.least_size)
  for slot, edit agent in next { agent.group = grouping.group_ids[slot] }
  touching = find_touching(next)
  Step {
    agents: next,
    steering: steered,
    touching,
    groups: take grouping.groups,
    formed: take grouping.formed,
    splits: take grouping.splits,
  }
}

// The agent kept to its limits, and each behavior got only what the higher ones left over.
spec fn keeps_limits<Kind>(before: Agent<Kind>, after: Agent<Kind>, spent: Steering) -> Bool {
  is_same_agent(before, after)
    and is_within(after.velocity, before.max_speed)
    and is_within_force(spent.force, before.max_force, spent.shares.size)
    and follows_ranking(spent.shares, before.max_force)
    and starves_no_higher_rank(spent.shares)
}

// What an agent's behaviors ask for in a step. Only claims call this.
fn requests_among<Kind: Key + Copy>(
  by_id: [Agent<Kind>],
  agent: Agent<Kind>,
  scene: Scene<Kind>,
  elapsed: Duration,
) -> List<Vector> {
  (ranking, seconds) = (ranking_of(agent, scene), elapsed.float_seconds())
  updated = Agent { ..agent, progress: progress_of(agent, ranking, scene.obstacles, seconds) }
  requests_of(updated, ranking, Crowd.new(by_id), scene.obstacles, seconds)
}

fn check_scene<Kind: Key>(scene: Scene<Kind>) fails Problem {
  claim succeeds == is_valid_scene(scene)

  check_amount("join_distance", scene.join_distance)
  if scene.split_distance is some(distance) {
    check_amount("split_distance", distance)
    if distance < scene.join_distance { fail :bad_argument("split_distance") }
  }

  for _, ranking in scene.rankings { check_ranking(ranking) }
}

fn check_agents<Kind: Key>(by_id: [Agent<Kind>], scene: Scene<Kind>) fails Problem {
  proved require every j in 0..by_id.size {
    every i in 0..j { by_id[i].id <= by_id[j].id }
  }

  claim succeeds == are_valid_agents(by_id, scene)

  for i, agent in by_id {
    check_agent(agent)
    if i > 0 and by_id[i - 1].id == agent.id { fail :duplicate_id(agent.id) }
    if not scene.rankings.has(agent.kind) { fail :no_ranking(agent.id) }
  }
}

fn ranking_of<Kind: Key>(agent: Agent<Kind>, scene: Scene<Kind>) -> [Behavior<Kind>] {
  claim scene.rankings.get(agent.kind) is some(ranking) and identical(result, ranking)

  scene.rankings.get(agent.kind) else panic("every kind's ranking was checked")
}

spec fn is_valid_scene<Kind: Key>(scene: Scene<Kind>) -> Bool {
  0.0 <= scene.join_distance <= (scene.split_distance else scene.join_distance) <= 1e15
    and every _, ranking in scene.rankings { has_at_most_two_paths(ranking) }
}

spec fn are_valid_agents<Kind: Key>(agents: [Agent<Kind>], scene: Scene<Kind>) -> Bool {
  agents.all_distinct(agent => agent.id)
    and every agent in agents { is_valid_agent(agent) and scene.rankings.has(agent.kind) }
}
