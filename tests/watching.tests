// Tries, on whole steps, the rule that an agent reacts only to the nearest agents that it can see.

import flock { Agent, Behavior, Obstacle, View, vector }
import random
import ./helpers { Kind, any_point, between, first_steering, fish, is_near, points, scene_of }

// Measures the distance and the angle to every other agent of some kinds, and keeps the nearest
// few.
fn plainly_watched(
  watcher: Agent<Kind>,
  others: [Agent<Kind>],
  kinds: [Kind],
) -> List<Agent<Kind>> {
  visible = others.filter(other => {
    (offset, heading) = (other.position - watcher.position, watcher.velocity)
    angle = heading.cross(offset).atan2(heading.dot(offset)).abs().to_degrees()
    is_ahead = heading.length() <= watcher.view.rest_speed
      or offset.length() == 0.0
      or angle <= watcher.view.degrees / 2.0 + 1e-8
    kinds.has(other.kind) and is_ahead and offset.length() <= watcher.view.range
  })

  nearest = visible.sorted_by(other => ((other.position - watcher.position).length(), other.id))
  copy nearest.first_items(watcher.view.companions)
}

// Whole numbers make for ties, piles, agents on the edge of the view and at just their rest speed.
fn any_watcher(id: Int, edit rng: random.Rng) -> Agent<Kind> {
  velocity = vector(F64(rng.below(5) - 2), F64(rng.below(5) - 2))
  Agent {
    ..fish(id, F64(rng.below(16)), F64(rng.below(16)), velocity),
    kind: Kind.all[rng.below(3)],
    view: View {
      range: F64(rng.below(15)),
      degrees: F64(rng.below(9) * 45),
      companions: rng.below(9),
      rest_speed: F64(rng.below(3)),
    },
  }
}

test "an agent is steered as if it saw just the nearest that are in its view" (seed: u32) {
  var rng = random.new(seed)
  watcher = Agent { ..any_watcher(1, edit rng), kind: :fish }
  others = List.filled_by(rng.below(120), i => any_watcher(i * 2 - 60, edit rng))

  // No whole gap is exactly this distance. The weight is low, so that no request is cut short.
  (distance, weight) = (F64(rng.below(15)) + 0.5, 0.1)
  some_kinds = rng.sample(Kind.all, rng.below(4))
  (behavior, kinds): (Behavior<Kind>, List<Kind>) = each(
    (Behavior.separate(distance, weight), copy Kind.all[..]),
    (Behavior.separate(distance, weight, from: some_kinds), some_kinds),
    (Behavior.give_way(distance, weight), copy Kind.all[..]),
    (Behavior.give_way(distance, weight, to: some_kinds), some_kinds),
    (Behavior.align(weight), [Kind.fish]),
    (Behavior.cohere(weight), [Kind.fish]),
    (Behavior.flee(some_kinds, distance, weight), some_kinds),
    (Behavior.chase(some_kinds, weight), some_kinds),
  )

  scene = scene_of([behavior])
  all_seeing = Agent { ..watcher, view: View { range: 1e9, companions: 1000 } }
  expected = first_steering([all_seeing] + plainly_watched(watcher, others, kinds), scene)
  expect is_near(first_steering([watcher] + others, scene).force, expected.force)
}

test "an agent reacts to where the others were before the step, whichever has the lower id" {
  (watcher, passer) = each((1, 2), (2, 1))
  agents = [fish(watcher, 0.0, 0.0), fish(passer, 0.0, 3.0, vector(9.0, 0.0))]
  force = flock.step(agents, scene_of([Behavior.cohere(0.1)]), 1s).steering[0].force
  expect is_near(force, vector(0.0, 2.0))
}

test "a wall doesn't block sight" {
  wall = Obstacle.wall(vector(2.0, -9.0), vector(2.0, 9.0), thickness: 1.0)
  scene = scene_of([Behavior.cohere(0.5)], [wall])
  expect first_steering([fish(1, 0.0, 0.0), fish(2, 5.0, 0.0)], scene).force == vector(10.0, 0.0)
}

test "an agent that sees nothing still knows of obstacles, edges, paths and points" {
  behavior: Behavior<Kind> = each(
    Behavior.avoid_obstacles(1.0),
    Behavior.stay_within(vector(-9.0, -9.0), vector(2.0, 9.0)),
    Behavior.follow_path([vector(-5.0, 0.0), vector(-5.0, 50.0)], 1.0),
    Behavior.flee_point(vector(-3.0, 0.0), 8.0),
    Behavior.seek(vector(-9.0, 0.0)),
  )

  scene = scene_of([behavior], [Obstacle.circle(vector(3.0, 1.0), 1.0)])
  sighted = fish(1, 0.0, 0.0, vector(8.0, 0.0))
  blind = Agent { ..sighted, view: View { range: 0.0, degrees: 0.0, companions: 0 } }
  steering = first_steering([blind], scene)
  expect steering == first_steering([sighted], scene) and steering.dominant is not none
}

test "sight, groups and the other behaviors go by centers" (seed: u32) {
  var rng = random.new(seed)
  points = List.filled_by(30, id => {
    Agent { ..fish(id, 0.0, 0.0, any_point(edit rng)), position: any_point(edit rng) * 3.0 }
  })

  bodies = points.map(agent => Agent { ..agent, radius: between(edit rng, 0.0, 20.0) })
  scene = scene_of([
    Behavior.separate(6.0),
    Behavior.align(),
    Behavior.cohere(),
    Behavior.flee([Kind.fish], 9.0),
    Behavior.flee_point(vector(1.0, 2.0), 20.0),
    Behavior.chase([Kind.fish]),
    Behavior.follow_path([vector(0.0, 0.0), vector(50.0, 9.0)], 4.0),
    Behavior.seek(vector(9.0, 9.0)),
  ])

  (a, b) = (flock.step(points, scene, 20ms), flock.step(bodies, scene, 20ms))
  expect a.steering == b.steering and a.groups == b.groups
}
