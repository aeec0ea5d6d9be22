// The things that move, and how a force moves them.

import ./geometry { Vector, is_shortened, is_within, shorten, zero }
import ./problems { Problem, is_amount, is_in_range, is_valid_point }
import ./progress { Progress, Trip }
import ./tree { Entry }

pub data Agent<Kind> {
  // Identifies the agent from one step to the next, wherever it is in the list.
  id: Int,
  kind: Kind,
  position: Vector,
  // Its body is a disc around its position. Obstacles and edges hold all of it.
  radius: F64 = 0.0,
  // Speeds are in your own unit of distance per second.
  velocity: Vector = zero,
  max_speed: F64,
  // The most that steering can change the velocity in a second. Agents have no mass.
  max_force: F64,
  view: View,
  // Where `Behavior.reach_goal` takes this agent.
  goal: Vector? = none,
  // The id of its group, which each step fills in. Pass it back, so that the next step can tell
  // what changed.
  group: Int? = none,
  // How far it has come along its path, and in which lane. Each step fills it in. Pass it back, or
  // set it to none to make the agent new to the path.
  progress: Progress? = none,
}

// What an agent can see of the others.
pub data View {
  range: F64,
  // The whole width of the field of view, from 0 to 360, centered on the way that the agent is
  // moving.
  degrees: F64 = 360.0,
  // A behavior watches at most this many agents, nearest first. Starlings watch about seven.
  companions: Size = 7,
  // An agent that comes into a step no faster than this sees all around. One that stops by itself
  // keeps a tiny speed, so at 0 it goes on facing the way that it came.
  rest_speed: F64 = 0.0,
}

pub fn check_agent<Kind>(agent: Agent<Kind>) fails Problem {
  claim succeeds == is_valid_agent(agent)

  if not is_in_range(agent.position) { fail :bad_agent(agent.id, "position") }
  if not is_amount(agent.radius) { fail :bad_agent(agent.id, "radius") }
  if not is_in_range(agent.velocity) { fail :bad_agent(agent.id, "velocity") }
  if not is_amount(agent.max_speed) { fail :bad_agent(agent.id, "max_speed") }
  if not is_amount(agent.max_force) { fail :bad_agent(agent.id, "max_force") }
  if not is_amount(agent.view.range) { fail :bad_agent(agent.id, "view.range") }
  if not (0.0 <= agent.view.degrees <= 360.0) { fail :bad_agent(agent.id, "view.degrees") }
  if not is_amount(agent.view.rest_speed) { fail :bad_agent(agent.id, "view.rest_speed") }
  if agent.goal is some(goal) and not is_in_range(goal) { fail :bad_agent(agent.id, "goal") }
  if agent.progress is some(progress) and not progress.is_in_range() {
    fail :bad_agent(agent.id, "progress")
  }
}

pub spec fn is_valid_agent<Kind>(agent: Agent<Kind>) -> Bool {
  is_valid_point(agent.position)
    and is_valid_point(agent.velocity)
    and is_valid_point(agent.goal else zero)
    and 0.0 <= agent.radius <= 1e15
    and 0.0 <= agent.max_speed <= 1e15
    and 0.0 <= agent.max_force <= 1e15
    and 0.0 <= agent.view.range <= 1e15
    and 0.0 <= agent.view.degrees <= 360.0
    and 0.0 <= agent.view.rest_speed <= 1e15
    and is_valid_trip(agent.progress?.first)
    and is_valid_trip(agent.progress?.second)
}

spec fn is_valid_trip(trip: Trip?) -> Bool {
  Trip { place, lane, .. } = trip else return true
  0.0 <= place.fraction <= 1.0 and -1e15 <= lane.offset <= 1e15 and 0.0 <= lane.slack <= 1e15
}

// Anything that depends on more than one agent works from this order, so that the order of the
// caller's list can't affect it.
pub fn in_id_order<Kind: Copy>(agents: [Agent<Kind>]) -> List<Agent<Kind>> {
  claim is_permutation(result, agents)
  claim every j in 0..result.size {
    every i in 0..j { result[i].id <= result[j].id }
  }

  var sorted = copy agents
  sorted.sort_by_int(agent => agent.id)
  sorted
}

// Returns an agent's position in id order.
pub fn slot_of<Kind>(by_id: [Agent<Kind>], agent: Agent<Kind>) -> Size {
  proved require every j in 0..by_id.size {
    every i in 0..j { by_id[i].id < by_id[j].id }
  }

  proved require any other in by_id { identical(other, agent) }

  claim result < by_id.size and identical(by_id[result], agent)

  by_id.partition_point(other => other.id < agent.id)
}

internal fn Agent.entry(self, slot: Size) -> Entry { Entry { position: @position, id: @id, slot } }

pub fn entries_by_kind<Kind: Key + Copy>(by_id: [Agent<Kind>]) -> Map<Kind, List<Entry>> {
  var entries = Map<Kind, List<Entry>>()
  for slot, agent in by_id {
    entries.get_or_insert(agent.kind, []).push(agent.entry(slot))
  }

  entries
}

// Returns the agent after a force has acted on it for some time.
pub fn pushed<Kind: Copy>(agent: Agent<Kind>, force: Vector, seconds: F64) -> Agent<Kind> {
  claim is_within(result.velocity, agent.max_speed)
  claim is_moved_by(force, agent, result, seconds)

  velocity = shorten(agent.velocity + force * seconds, agent.max_speed)
  Agent { ..agent, velocity, position: agent.position + velocity * seconds }
}

// The force alone changed the velocity, up to the speed limit, and the agent moved at the new one.
pub spec fn is_moved_by<Kind>(
  force: Vector,
  before: Agent<Kind>,
  after: Agent<Kind>,
  seconds: F64,
) -> Bool {
  is_shortened(after.velocity, before.velocity + force * seconds, before.max_speed)
    and identical(after.position, before.position + after.velocity * seconds)
}

// Whether two agents differ only in the fields that a step fills in.
pub spec fn is_same_agent<Kind>(a: Agent<Kind>, b: Agent<Kind>) -> Bool {
  identical(a, Agent {
    ..b,
    position: a.position,
    velocity: a.velocity,
    group: a.group,
    progress: a.progress,
  })
}
