// Moves groups of agents by ranked behaviors, spending each agent's limited force on its most
// urgent needs first.

pub module

import parallel
import ./src/agents as agent_rules { check_agent, in_id_order, pushed }
import ./src/behaviors
import ./src/budget
import ./src/crowd { Crowd }
import ./src/geometry
import ./src/groups { enrolled, find_groups }
import ./src/lineage
import ./src/obstacles
import ./src/problems { check_amount }
import ./src/steering { steer }

pub type Agent<Kind> = agent_rules.Agent<Kind>
pub type View = agent_rules.View
pub type Behavior<Kind> = behaviors.Behavior<Kind>
pub type Need = behaviors.Need
pub type Obstacle = obstacles.Obstacle
pub type Steering = steering.Steering
pub type Dominant = steering.Dominant
pub type Share = budget.Share
pub type Group = groups.Group
pub type Formed = lineage.Formed
pub type Split = lineage.Split
pub type Problem = problems.Problem

// This is std's `vectors.Vec2<F64>`, so it has `+`, `-`, `*`, `length` and the rest.
pub type Vector = geometry.Vector

pub fn vector(x: F64, y: F64) -> Vector { geometry.vector(x, y) }

// Everything that agents react to, apart from each other. It may differ from one step to the next.
pub data Scene<Kind: Key> {
  // Each kind's behaviors, most urgent first. A kind with an empty list just coasts.
  rankings: Map<Kind, List<Behavior<Kind>>>,
  obstacles: List<Obstacle> = [],
  // Two agents of one kind are in the same group if they're this close.
  join_distance: F64,
  // Two that were in one group stay so until they're further apart than this. It's the join
  // distance by default. A longer one keeps an agent on the fringe from leaving and rejoining at
  // every step.
  split_distance: F64? = none,
}

pub data Step<Kind> {
  // The agents with their new positions, velocities and groups, in the order that they were given.
  agents: List<Agent<Kind>>,
  // How each of those agents was steered.
  steering: List<Steering>,
  // The groups at the new positions, in the order of their lowest members' ids.
  groups: List<Group>,
  // How those differ from the groups that the agents came in with.
  formed: List<Formed>,
  splits: List<Split>,
}

// Moves every agent on by the elapsed time. They all react to where the others were before the
// step.
pub fn step<Kind: Key + Copy>(
  agents: [Agent<Kind>],
  scene: Scene<Kind>,
  elapsed: Duration,
) -> Step<Kind> fails Problem {
  if elapsed < 0s { fail :bad_argument("elapsed") }
  check_amount("join_distance", scene.join_distance)
  split_distance = scene.split_distance else scene.join_distance
  check_amount("split_distance", split_distance)
  if split_distance < scene.join_distance { fail :bad_argument("split_distance") }
  by_id = in_id_order(agents)
  check_agents(by_id, scene)

  seconds = elapsed.float_seconds()
  crowd = Crowd.new(by_id)
  steered = parallel.map(
    agents,
    agent => steer(agent, ranking_of(agent, scene), crowd, scene.obstacles, seconds),
  )
  moved = List.filled_by(agents.size, i => pushed(agents[i], steered[i].force, seconds))
  grouping = find_groups(in_id_order(moved), scene.join_distance, split_distance)
  Step {
    agents: enrolled(moved, grouping.groups),
    steering: steered,
    groups: take grouping.groups,
    formed: take grouping.formed,
    splits: take grouping.splits,
  }
}

fn check_agents<Kind: Key>(by_id: [Agent<Kind>], scene: Scene<Kind>) fails Problem {
  for i, agent in by_id {
    check_agent(agent)
    if i > 0 and by_id[i - 1].id == agent.id { fail :duplicate_id(agent.id) }
    if not scene.rankings.has(agent.kind) { fail :no_ranking(agent.id) }
  }
}

fn ranking_of<Kind: Key>(agent: Agent<Kind>, scene: Scene<Kind>) -> [Behavior<Kind>] {
  scene.rankings.get(agent.kind) else panic("every kind's ranking was checked")
}
