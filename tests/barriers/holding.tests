// Tries the rule that walls and edges hold an agent against its lower ranks.

import flock { Agent, Behavior, Obstacle, Vector, vector }
import math { tau }
import random { Rng }
import ../helpers {
  Kind, any_power_of_ten, direction_at, fish, in_either_order, pieces, run, scene_of,
}
import ./tanks { Tank, floor }

test "a lower-ranked goal can't drag an agent out of a pen, even at a sharp corner" (seed: u32) {
  var rng = random.new(seed)
  corners = [vector(-20.0, -12.0), vector(40.0, 0.0), vector(-20.0, 12.0)]
  walls = List.filled_by(3, i => Obstacle.wall(corners[i], corners[(i + 1) % 3]))
  lure = vector(rng.normal(), rng.normal()) * 200.0
  scene = scene_of([Behavior.avoid_obstacles(1.0), Behavior.seek(lure, weight: 50.0)], walls)
  for frame in run([fish(1, 0.0, 0.0, vector(rng.normal(), rng.normal()) * 9.0)], scene, 8s, 50ms) {
    for i, corner in corners {
      expect (corners[(i + 1) % 3] - corner).cross(frame.agents[0].position - corner) > 0.0
    }
  }
}

test "a wall across the tip of a very thin wedge holds an agent" {
  opening = each(2.0, 4.0)
  sides = [opening, -opening].map(y => Obstacle.wall(vector(0.0, y), vector(100.0, 0.0)))
  cap = Obstacle.wall(vector(90.0, -1.0), vector(90.0, 1.0))
  lure = Behavior<Kind>.seek(vector(900.0, 0.0), weight: each(2.0, 50.0))
  scene = scene_of([Behavior.avoid_obstacles(1.0), lure], sides + [cap])
  for frame in run([fish(1, 0.0, 0.0, vector(10.0, 0.0))], scene, 120s, 50ms) {
    expect frame.agents[0].position.x < 90.0
    expect frame.agents[0].position.y.abs() < opening * (1.0 - frame.agents[0].position.x / 100.0)
  }
}

test "two lower ranks can't drag a nimble agent through a wall, or out of its area" {
  lure = vector(900.0, 0.0)
  wall = Obstacle.wall(vector(25.0, -900.0), vector(25.0, 900.0))
  barrier: Behavior<Kind> = each(
    Behavior.avoid_obstacles(5.0),
    Behavior.stay_within(vector(-20.0, -20.0), vector(20.0, 20.0)),
  )

  scene = scene_of([barrier, Behavior.seek(lure), Behavior.reach_goal()], [wall])
  agent = Agent { ..fish(1, 0.0, 0.0), max_force: 400.0, goal: lure }
  for frame in run([agent], scene, 20s, 50ms) { expect frame.agents[0].position.x < 25.0 }
}

test "cruising agents stay in their area, and don't stall at its edges or corners" {
  area = Behavior<Kind>.stay_within(vector(20.0, -20.0), vector(-20.0, 20.0))
  velocity = each(vector(10.0, 0.0), vector(7.0, 7.0), vector(-3.0, 9.0), vector(1.0, -9.0))
  frames =
    run([fish(1, 0.0, 0.0, velocity)], scene_of([area, Behavior.cruise(1.0)]), 30s, 50ms).list()
  expect frames.all(frame => frame.agents[0].position.max_abs_component() < 20.5)
  expect frames.count(frame => frame.agents[0].velocity.length() < 3.0) < frames.size / 5
}

test "an agent outside its area comes back" {
  area = Behavior<Kind>.stay_within(vector(-20.0, -20.0), vector(20.0, 20.0))
  expect run([fish(1, 70.0, -50.0)], scene_of([area]), 10s, 50ms)
      .ending()[0].position
      .max_abs_component()
    < 20.5
}

test "a school stays on its side of a slanted divider" {
  set_time_limit(120s)
  tank = Tank {
    low: vector(-50.0, -30.0),
    high: vector(50.0, 30.0),
    start: vector(-20.0, -60.0),
    end: vector(20.0, 60.0),
  }

  school = List.filled_by(30, i => fish(i, F64(35 + 2 * (i % 5)), F64(2 * (i / 5))))
  flocking: List<Behavior<Kind>> = [
    Behavior.separate(3.0),
    Behavior.align(),
    Behavior.cohere(),
    Behavior.cruise(1.0),
  ]
  _ = tank.hold(school, flocking, margin: 0.5)
}

test "a lower-ranked area doesn't pull a fish through a wall that's in the way" {
  wall = Obstacle.wall(vector(-900.0, -9.0), vector(900.0, -9.0))
  scene = scene_of([Behavior.avoid_obstacles(1.0), floor()], [wall])
  expect run([fish(1, 0.0, -30.0)], scene, 20s, 50ms)
    .all(frame => frame.agents[0].position.y < -9.5)
}

// An agent, its steps, and the weights of the lower ranks that lure it. It may be of any scale,
// from one that takes a thousand steps to reach full speed to one that needs far less than one.
data Charge { agent: Agent<Kind>, elapsed: Duration, weights: List<F64> }

fn any_charge(edit rng: Rng) -> Charge {
  elapsed = [1ms, 20ms, 100ms, 1s][rng.below(4)]
  max_speed = any_power_of_ten(edit rng, -2.0, 3.0)
  max_force = max_speed / elapsed.float_seconds() * any_power_of_ten(edit rng, -3.0, 2.0)
  weights = List.filled_by(1 + rng.below(4), _ => [2.0, 50.0][rng.below(2)])
  Charge { agent: Agent { ..fish(1, 0.0, 0.0), max_speed, max_force }, elapsed, weights }
}

// The least clearance that README.md says will hold the agent.
fn Charge.clearance(self) -> F64 {
  (speed, force, seconds) = (@agent.max_speed, @agent.max_force, @elapsed.float_seconds())
  pull = min(force * seconds, speed * F64(@weights.size))
  (speed + 4.0 * pull) * seconds + speed * speed / force / 256.0
}

// Sends the agent at a point, as fast as it can go with room to brake, while its lower ranks seek
// the lure. Returns it as it was after every step.
fn Charge.toward(
  self,
  barriers: [Behavior<Kind>],
  walls: [Obstacle],
  point: Vector,
  heading: Vector,
  lure: Vector,
) -> List<Agent<Kind>> {
  scene = scene_of(barriers + @weights.map(weight => Behavior<Kind>.seek(lure, weight)), walls)
  run_up = @agent.max_speed * @elapsed.float_seconds() * 30.0
  speed = min(@agent.max_speed, (@agent.max_force * run_up).sqrt())
  agent = Agent { ..@agent, position: point - heading * run_up, velocity: heading * speed }
  run([agent], scene, @elapsed * 600, @elapsed).map(frame => frame.agents[0])
}

// A point that's far past the origin, either dead ahead or to one side.
fn Charge.any_lure(self, heading: Vector, edit rng: Rng) -> Vector {
  aside = if rng.chance(0.5) { 0.0 } else { rng.normal() }
  heading.rotate(vector(1.0, aside)) * @clearance() * 1000.0
}

test "no lower ranks press an agent through a wall" (seed: u32) {
  var rng = random.new(seed)
  charge = any_charge(edit rng)
  (heading, clearance) = (direction_at(rng.float() * tau), charge.clearance())
  end = heading.perpendicular() * clearance * 1e4
  (barrier, lure) = (Behavior<Kind>.avoid_obstacles(clearance), charge.any_lure(heading, edit rng))
  for agent in charge.toward(
    [barrier],
    [Obstacle.wall(-end, end)],
    -heading * clearance,
    heading,
    lure,
  ) {
    expect agent.position.dot(heading) < 0.0
  }
}

test "no lower ranks press an agent far out of its area" (seed: u32) {
  var rng = random.new(seed)
  charge = any_charge(edit rng)
  (heading, margin) = (direction_at(rng.float() * tau / 4.0), charge.clearance())
  corner = vector(0.0, 0.0)
  barrier = Behavior<Kind>.stay_within(corner, vector(-1e4, -1e4) * margin)
  for agent in charge.toward([barrier], [], corner, heading, charge.any_lure(heading, edit rng)) {
    expect agent.position.x < margin and agent.position.y < margin
  }
}

test "no lower ranks press an agent through a corner, however sharp or blunt" (seed: u32) {
  var rng = random.new(seed)
  charge = any_charge(edit rng)
  (heading, clearance) = (direction_at(rng.float() * tau), charge.clearance())

  // The corner is at the origin, and is from a fifth of a degree to flat.
  half = any_power_of_ten(edit rng, -3.0, 0.0) * tau / 4.0
  reach = clearance / half.sin()
  ends = [half, -half].map(angle => -heading.rotate(direction_at(angle)) * reach * 1e4)
  (barrier, lure) = (Behavior<Kind>.avoid_obstacles(clearance), charge.any_lure(heading, edit rng))

  // The walls are whole, or in pieces as far as the agent could be held.
  count = each(0, 1 + rng.below(60))
  walls = ends.flat_map(end => {
    joint = if count == 0 { vector(0.0, 0.0) } else { end * 2e-4 }
    pieces(vector(0.0, 0.0), joint, count) + [Obstacle.wall(joint, end)]
  })

  for agent in charge.toward([barrier], walls, -heading * reach, heading, lure) {
    expect ends[0].cross(agent.position) < 0.0 and ends[1].cross(agent.position) > 0.0
  }
}

// A way into a corner at the origin, from between the x axis and the angle, or along either side.
fn any_heading_into(angle: F64, edit rng: Rng) -> Vector {
  -direction_at(angle * [0.0, 1.0, rng.float(), rng.float()][rng.below(4)])
}

test "no lower ranks press an agent through the corner of a wall and an edge" (seed: u32) {
  var rng = random.new(seed)
  charge = any_charge(edit rng)
  (clearance, far) = (charge.clearance(), charge.clearance() * 1e6)

  // The edge is along the x axis, and the corner is from a fifth of a degree to flat.
  angle = [any_power_of_ten(edit rng, -3.0, 0.0), 0.1 + 0.9 * rng.float()][rng.below(2)] * tau / 2.0
  (along, heading) = (direction_at(angle), any_heading_into(angle, edit rng))
  middle = along.perpendicular() * clearance
  wall = Obstacle.wall(middle - along * far, middle + along * far)
  area = Behavior<Kind>.stay_within(vector(-far, 0.0), vector(far, far))
  barriers = in_either_order(area, Behavior.avoid_obstacles(clearance))
  lure = charge.any_lure(heading, edit rng)
  for agent in charge.toward(barriers, [wall], vector(0.0, 0.0), heading, lure) {
    expect agent.position.y > -clearance and along.cross(agent.position) < clearance
  }
}

test "no lower ranks press an agent far out of a corner that two areas make" (seed: u32) {
  var rng = random.new(seed)
  charge = any_charge(edit rng)
  (margin, far) = (charge.clearance(), charge.clearance() * 1e6)
  barriers = [vector(0.0, -far), vector(-far, 0.0)].map(corner => {
    Behavior<Kind>.stay_within(corner, vector(far, far))
  })

  heading = any_heading_into(tau / 4.0, edit rng)
  lure = charge.any_lure(heading, edit rng)
  for agent in charge.toward(barriers, [], vector(0.0, 0.0), heading, lure) {
    expect agent.position.x > -margin and agent.position.y > -margin
  }
}
