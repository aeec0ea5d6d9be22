// Tries the rule that two agents who give way never overlap, with just the clearance and the room
// that README.md asks for. The two may be nothing alike, and their lower ranks do their worst.

import flock { Agent, Behavior, Vector, View }
import math { tau }
import random { Rng }
import ../helpers {
  Kind, any_power_of_ten, between, clearance_for, direction_at, fish, run, scene_of,
}

// It takes from 200 steps to reach full speed, down to far less than one.
fn any_mover(id: Int, seconds: F64, edit rng: Rng) -> Agent<Kind> {
  max_speed = any_power_of_ten(edit rng, -0.5, 1.5)
  max_force = max_speed / seconds * any_power_of_ten(edit rng, -2.3, 1.5)
  Agent { ..fish(id, 0.0, 0.0), max_speed, max_force }
}

fn room_to_brake(agent: Agent<Kind>, seconds: F64) -> F64 {
  agent.max_speed * agent.max_speed / agent.max_force + 2.0 * agent.max_speed * seconds
}

// Lower ranks that all do the same are the hardest to resist.
fn any_lures(
  count: Size,
  other: Kind,
  middle: Vector,
  beyond: Vector,
  edit rng: Rng,
) -> List<Behavior<Kind>> {
  (usual, is_mixed) = (rng.below(4), rng.chance(0.2))
  List.filled_by(count, _ => {
    weight = [2.0, 50.0][rng.below(2)]
    match if is_mixed { rng.below(4) } else { usual } {
      0 => Behavior.chase([other], weight)
      1 => Behavior<Kind>.seek(middle, weight)
      2 => Behavior<Kind>.seek(beyond, weight)
      else => Behavior<Kind>.cruise(1.0, weight)
    }
  })
}

fn expect_apart(
  first: Agent<Kind>,
  second: Agent<Kind>,
  elapsed: Duration,
  steps: Size,
  edit rng: Rng,
) {
  (seconds, lower_ranks) = (elapsed.float_seconds(), rng.below(5))
  var agents: List<Agent<Kind>> = [first, Agent { ..second, kind: :shark }]

  least = max(
    clearance_for(first, seconds, 1 + lower_ranks),
    clearance_for(second, seconds, 1 + lower_ranks),
  )
  clearances =
    [0, 1].map(_ => least * if rng.chance(0.7) { 1.0 } else { between(edit rng, 1.0, 9.0) })
  for edit agent in agents { agent.radius = least * any_power_of_ten(edit rng, -1.5, 2.5) }
  contact = agents[0].radius + agents[1].radius
  room = agents.sum(agent => room_to_brake(agent, seconds))
  range = contact + max(clearances[0], clearances[1]) + room

  // They start at rest as near as the clearance, or else at any speed with just enough room.
  is_at_rest = rng.chance(0.2)
  distance = if is_at_rest { contact + least + room * rng.float().pow(4.0) } else { range }
  axis = direction_at(rng.float() * tau)
  agents[1].position = axis * distance

  var scene = scene_of([])
  for i, edit agent in agents {
    aside = [0.0, rng.normal() * contact / distance, rng.normal()][rng.below(3)]
    heading = [axis, -axis][i].rotate(direction_at(aside))
    if not is_at_rest {
      agent.velocity = heading * agent.max_speed * min(rng.float() * 3.0, 1.0)
    }

    agent.view = View { range: range * [1.0, 9.0][rng.below(2)] }
    (middle, beyond) = (axis * distance / 2.0, agent.position + heading * distance * 100.0)
    lures = any_lures(lower_ranks, [Kind.shark, Kind.fish][i], middle, beyond, edit rng)
    scene.rankings[agent.kind] = [Behavior<Kind>.give_way(clearances[i])] + lures
  }

  for frame in run(agents, scene, elapsed * steps, elapsed) {
    expect (frame.agents[0].position - frame.agents[1].position).length() >= contact
  }
}

test "two agents that rank giving way first never overlap" (seed: u32) {
  var rng = random.new(seed)
  elapsed = [1ms, 20ms, 100ms, 1s][rng.below(4)]
  first = any_mover(1, elapsed.float_seconds(), edit rng)
  other = any_mover(2, elapsed.float_seconds(), edit rng)
  second = if rng.chance(0.3) { Agent { ..first, id: 2 } } else { other }
  expect_apart(first, second, elapsed, 1200, edit rng)
}

// Far past this limit, the nimbler one can dart into the other's way too late for it to stop.
test "nor do two sluggish ones, if one takes ten times as long to reach full speed" (seed: u32) {
  var rng = random.new(seed)
  steps_to_speed = any_power_of_ten(edit rng, 1.0, 3.3)
  [first, second] = [(1, 1.0), (2, 10.0)].map(((id, quickness)) => {
    max_speed = any_power_of_ten(edit rng, -1.0, 1.0)
    Agent {
      ..fish(id, 0.0, 0.0),
      max_speed,
      max_force: max_speed / 0.02 / steps_to_speed * quickness,
    }
  }) else panic("there are two")

  expect_apart(first, second, 20ms, 5000, edit rng)
}
