// Tries the rule that the order of the caller's list changes nothing.

import flock { Behavior, vector }
import random
import ./helpers { fish, is_near, points, run, scene_of }
import ./paths/tours { passes, tour }
import ./worlds { World, any_world }

test "reordering the agents changes no motion and no group, to the last bit" (seed: u32) {
  World { agents, scene, elapsed } = any_world(seed)
  var shuffled = copy agents, rng = random.new(seed)
  rng.shuffle(edit shuffled)
  (a, b) = (flock.step(agents, scene, elapsed), flock.step(shuffled, scene, elapsed))
  expect a.agents == b.agents.sorted_by(agent => agent.id)
  expect a.groups == b.groups and a.formed == b.formed and a.splits == b.splits
  for i, agent in shuffled { expect b.touching[i] == a.touching[(agent.id >> 58) + 25] }
}

test "twelve agents that keep apart each make the trip once, however they're listed" {
  (path, far) = each((tour, tour[2]), (points([(0, 0), (50, 0), (0, 0)]), vector(50.0, 0.0)))
  scene = scene_of([Behavior.separate(2.0), Behavior.follow_path(path, width: 4.0)])
  visitors = List.filled_by(12, id => fish(id, F64(1 + id % 4), F64(id / 4 - 1)))
  frames = run(visitors, scene, 120s).list()
  for slot, visitor in frames[frames.size - 1].agents {
    expect passes(frames, [far], slot) == [far] and is_near(visitor.position, path[0], 10.0)
  }

  var rng = random.new(1)
  for frame in frames {
    var shuffled = copy frame.before
    rng.shuffle(edit shuffled)
    expect flock.step(shuffled, scene, 20ms).agents.sorted_by(agent => agent.id) == frame.agents
  }
}
