// Tries, on whole steps, the rule that an agent reacts only to the nearest agents that it can see.

import flock { Agent, Behavior, Obstacle, Scene, View, vector }
import random
import ./helpers {
  Kind, any_point, between, first_steering, fish, is_near, points, run, scene_of, shark,
}
import ./worlds { World, any_world }

test "an agent ignores those behind it, out of range or beyond its nearest few" {
  view = View { range: 10.0, degrees: 180.0, companions: 1 }
  watcher = Agent { ..fish(1, 0.0, 0.0, vector(1.0, 0.0)), view }
  scene = scene_of([Behavior.cohere(0.5)])
  unseen = [watcher, fish(2, -1.0, 0.0), fish(3, 11.0, 0.0)]
  expect first_steering(unseen, scene).dominant is none
  expect first_steering(unseen, scene_of([Behavior.separate(20.0)])).dominant is none
  crowded = unseen[..] + [fish(4, 5.0, 0.0), fish(5, 3.0, 3.0), fish(6, 0.0, 4.0)]
  expect is_near(first_steering(crowded, scene).force, vector(0.0, 10.0))
}

test "a shark isn't hidden by nearer fish, but is in a blind spot" {
  watcher = Agent {
    ..fish(1, 0.0, 0.0, vector(1.0, 0.0)),
    view: View { range: 30.0, degrees: 270.0, companions: 1 },
  }

  scene = scene_of([Behavior.flee([Kind.shark], 16.0)])
  expect first_steering([watcher, fish(2, 1.0, 0.0), shark(3, 8.0, 0.0)], scene).force.x < 0.0
  expect first_steering([watcher, shark(3, -8.0, 0.0)], scene).dominant is none
}

test "a fish flees a shark that's dead ahead, however wide its view" {
  view = View { range: 30.0, degrees: each(90.0, 359.0, 359.9999999, 359.9999999999998, 360.0) }
  agents = [Agent { ..fish(1, 0.0, 0.0, vector(5.0, 0.0)), view }, shark(2, 5.0, 0.0)]
  steering = first_steering(agents, scene_of([Behavior.flee([Kind.shark], 15.0)]))
  expect is_near(steering.force, vector(-20.0, 0.0))
}

// Measures the distance and the angle to every other agent of some kinds, and keeps the nearest
// few.
fn plainly_watched(
  watcher: Agent<Kind>,
  others: [Agent<Kind>],
  kinds: [Kind],
) -> List<Agent<Kind>> {
  visible = others.filter(other => {
    (offset, heading) = (other.position - watcher.position, watcher.velocity)
    angle = heading.cross(offset).atan2(heading.dot(offset)).abs().to_degrees()
    is_ahead = heading.length() <= watcher.view.rest_speed
      or offset.length() == 0.0
      or angle <= watcher.view.degrees / 2.0 + 1e-8
    kinds.has(other.kind) and is_ahead and offset.length() <= watcher.view.range
  })

  nearest = visible.sorted_by(other => ((other.position - watcher.position).length(), other.id))
  copy nearest.first_items(watcher.view.companions)
}

// Whole numbers make for ties, piles, agents on the edge of the view and at just their rest speed.
fn any_watcher(id: Int, edit rng: random.Rng) -> Agent<Kind> {
  velocity = vector(F64(rng.below(5) - 2), F64(rng.below(5) - 2))
  Agent {
    ..fish(id, F64(rng.below(16)), F64(rng.below(16)), velocity),
    kind: Kind.all[rng.below(3)],
    view: View {
      range: F64(rng.below(15)),
      degrees: F64(rng.below(9) * 45),
      companions: rng.below(9),
      rest_speed: F64(rng.below(3)),
    },
  }
}

test "an agent is steered as if it saw just the nearest that are in its view" (seed: u32) {
  var rng = random.new(seed)
  watcher = Agent { ..any_watcher(1, edit rng), kind: :fish }
  others = List.filled_by(rng.below(120), i => any_watcher(i * 2 - 60, edit rng))

  // No whole gap is exactly this distance. The weight is low, so that no request is cut short.
  (distance, weight) = (F64(rng.below(15)) + 0.5, 0.1)
  some_kinds = rng.sample(Kind.all, rng.below(4))
  (behavior, kinds): (Behavior<Kind>, List<Kind>) = each(
    (Behavior.separate(distance, weight), copy Kind.all[..]),
    (Behavior.separate(distance, weight, from: some_kinds), some_kinds),
    (Behavior.give_way(distance, weight), copy Kind.all[..]),
    (Behavior.give_way(distance, weight, to: some_kinds), some_kinds),
    (Behavior.align(weight), [Kind.fish]),
    (Behavior.cohere(weight), [Kind.fish]),
    (Behavior.flee(some_kinds, distance, weight), some_kinds),
    (Behavior.chase(some_kinds, weight), some_kinds),
  )

  scene = scene_of([behavior])
  all_seeing = Agent { ..watcher, view: View { range: 1e9, companions: 1000 } }
  expected = first_steering([all_seeing] + plainly_watched(watcher, others, kinds), scene)
  expect is_near(first_steering([watcher] + others, scene).force, expected.force)
}

test "an agent reacts to where the others were before the step, whichever has the lower id" {
  (watcher, passer) = each((1, 2), (2, 1))
  agents = [fish(watcher, 0.0, 0.0), fish(passer, 0.0, 3.0, vector(9.0, 0.0))]
  force = flock.step(agents, scene_of([Behavior.cohere(0.1)]), 1s).steering[0].force
  expect is_near(force, vector(0.0, 2.0))
}

test "a wall doesn't block sight" {
  wall = Obstacle.wall(vector(2.0, -9.0), vector(2.0, 9.0), thickness: 1.0)
  scene = scene_of([Behavior.cohere(0.5)], [wall])
  expect first_steering([fish(1, 0.0, 0.0), fish(2, 5.0, 0.0)], scene).force == vector(10.0, 0.0)
}

test "an agent that sees nothing still knows of obstacles, edges, paths and points" {
  behavior: Behavior<Kind> = each(
    Behavior.avoid_obstacles(1.0),
    Behavior.stay_within(vector(-9.0, -9.0), vector(2.0, 9.0)),
    Behavior.follow_path([vector(-5.0, 0.0), vector(-5.0, 50.0)], 1.0),
    Behavior.flee_point(vector(-3.0, 0.0), 8.0),
    Behavior.seek(vector(-9.0, 0.0)),
  )

  scene = scene_of([behavior], [Obstacle.circle(vector(3.0, 1.0), 1.0)])
  sighted = fish(1, 0.0, 0.0, vector(8.0, 0.0))
  blind = Agent { ..sighted, view: View { range: 0.0, degrees: 0.0, companions: 0 } }
  steering = first_steering([blind], scene)
  expect steering == first_steering([sighted], scene) and steering.dominant is not none
}

test "sight, groups and the other behaviors go by centers" (seed: u32) {
  var rng = random.new(seed)
  points = List.filled_by(30, id => {
    Agent { ..fish(id, 0.0, 0.0, any_point(edit rng)), position: any_point(edit rng) * 3.0 }
  })

  bodies = points.map(agent => Agent { ..agent, radius: between(edit rng, 0.0, 20.0) })
  scene = scene_of([
    Behavior.separate(6.0),
    Behavior.align(),
    Behavior.cohere(),
    Behavior.flee([Kind.fish], 9.0),
    Behavior.flee_point(vector(1.0, 2.0), 20.0),
    Behavior.chase([Kind.fish]),
    Behavior.follow_path([vector(0.0, 0.0), vector(50.0, 9.0)], 4.0),
    Behavior.seek(vector(9.0, 9.0)),
  ])

  (a, b) = (flock.step(points, scene, 20ms), flock.step(bodies, scene, 20ms))
  expect a.steering == b.steering and a.groups == b.groups
}

const fish_view = View { range: 30.0, degrees: 300.0 }

fn wary_scene() -> Scene<Kind> {
  scene_of([Behavior.flee([Kind.shark], 15.0), Behavior.reach_goal()])
}

test "a fish that has stopped at its goal sees a shark behind it, if it has a rest speed" {
  view = each(View { ..fish_view, rest_speed: 0.01 }, fish_view)
  scene = wary_scene()
  start = Agent { ..fish(1, 0.0, 0.0), view, goal: vector(20.0, 0.0) }
  agent = run([start], scene, 30s).ending()[0]

  steering = first_steering([agent, shark(2, 10.0, 0.0)], scene)
  if view == fish_view {
    expect steering.shares[0].asked == 0.0
  } else {
    expect steering.shares[0].asked.is_near(26.67, 0.005) and steering.dominant?.need == :flee
  }
}

test "a fish looks behind it up to its rest speed, and only within its range" {
  (speed, range, does_flee) = each((0.5, 30.0, true), (0.51, 30.0, false), (0.5, 9.0, false))
  agent = Agent {
    ..fish(1, 20.0, 0.0, vector(speed, 0.0)),
    view: View { ..fish_view, range, rest_speed: 0.5 },
    goal: vector(20.0, 0.0),
  }

  steering = first_steering([agent, shark(2, 10.0, 0.0)], wary_scene())
  expect (steering.shares[0].asked > 0.0) == does_flee
}

test "a fish that comes in over its rest speed doesn't look behind, even if its limit is lower" {
  agent = Agent {
    ..fish(1, 20.0, 0.0, vector(12.0, 0.0)),
    view: View { ..fish_view, rest_speed: 11.0 },
  }

  expect first_steering([agent, shark(2, 10.0, 0.0)], wary_scene()).dominant is none
}

test "a rest speed opens a slow agent's view, and changes nothing else" (seed: u32) {
  World { agents, scene, elapsed } = any_world(seed)
  plain = agents.map(agent => {
    is_resting = agent.velocity.length() <= agent.view.rest_speed
    degrees = if is_resting { 360.0 } else { agent.view.degrees }
    Agent { ..agent, view: View { ..agent.view, degrees, rest_speed: 0.0 } }
  })

  var expected = flock.step(plain, scene, elapsed)
  for i, agent in agents { expected.agents[i].view = agent.view }
  expect flock.step(agents, scene, elapsed) == expected
}
