// Tries the rule that force is spent down the ranking, within an agent's limits.

import flock { Agent, Behavior, Dominant, vector }
import ./helpers { Kind, first_steering, fish, scene_of }
import ./worlds { World, any_world }

test "the ranking decides which of two needs gets the force" {
  east = Behavior<Kind>.seek(vector(900.0, 0.0), weight: 0.75)
  north = Behavior<Kind>.seek(vector(0.0, 900.0), weight: 0.75)
  steering = first_steering([fish(1, 0.0, 0.0)], scene_of([Behavior.reach_goal(), east, north]))
  expect steering.force == vector(15.0, 5.0)
  expect steering.dominant == Dominant { rank: 1, need: :seek }
  expect first_steering([fish(1, 0.0, 0.0)], scene_of([north, east])).force == vector(5.0, 15.0)
}

test "an agent with no goal leaves its force to the next behavior" {
  scene = scene_of([Behavior.reach_goal(), Behavior.cruise(1.0)])
  steering = first_steering([fish(1, 0.0, 0.0, vector(5.0, 0.0))], scene)
  expect steering.shares.map(share => share.granted) == [0.0, 10.0]
}

fn at_most(x: F64, limit: F64) -> Bool { x <= limit * (1.0 + 1e-12) + 1e-20 }

test "force goes down the ranking, and no limit is broken" (seed: u32) {
  World { agents, scene, elapsed } = any_world(seed)
  step = flock.step(agents, scene, elapsed)
  for i, before in agents {
    (agent, steering) = (step.agents[i], step.steering[i])
    expect agent == Agent {
      ..before,
      position: agent.position,
      velocity: agent.velocity,
      group: agent.group,
      progress: agent.progress,
    }

    expect agent.position.is_finite()
    expect at_most(agent.velocity.length(), before.max_speed)
    expect at_most(steering.force.length(), before.max_force)

    // Within the speed limit, only the force changes the velocity.
    if before.velocity.length() <= before.max_speed {
      most_change = before.max_force * elapsed.float_seconds() + before.max_speed * 1e-12
      expect at_most((agent.velocity - before.velocity).length(), most_change)
    }

    var left = before.max_force
    for share in steering.shares {
      expect share.asked.is_finite() and share.granted == min(share.asked, left)
      left -= share.granted
    }

    if steering.dominant is some(dominant) {
      most = steering.shares[dominant.rank].granted
      expect most > 0.0 and steering.shares.all(share => share.granted <= most)
      expect scene.rankings.get(agent.kind) is some(ranking)
        and ranking[dominant.rank].need() == dominant.need
    } else {
      expect steering.force == vector(0.0, 0.0)
    }
  }
}

test "dropping the lowest behavior leaves the others' shares as they were" (seed: u32) {
  World { agents, scene, elapsed } = any_world(seed)
  var shorter = copy scene
  for kind, ranking in scene.rankings {
    shorter.rankings[kind] = ranking[..max(ranking.size - 1, 0)]
  }

  (full, cut) = (flock.step(agents, scene, elapsed), flock.step(agents, shorter, elapsed))
  for i, steering in cut.steering {
    expect steering.shares == full.steering[i].shares[..steering.shares.size]
  }
}
