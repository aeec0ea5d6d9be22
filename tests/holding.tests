// Tries the rule that walls and edges hold an agent against its lower ranks, with agents of any
// scale, from those that take a thousand steps to reach full speed to those that need far less than
// one.

import flock { Agent, Behavior, Obstacle, Vector, vector }
import math { tau }
import random { Rng }
import ./helpers {
  Kind, any_power_of_ten, direction_at, first_steering, fish, in_either_order, pieces, run,
  scene_of,
}

// An agent, its steps, and the weights of the lower ranks that lure it.
data Charge { agent: Agent<Kind>, elapsed: Duration, weights: List<F64> }

fn any_charge(edit rng: Rng) -> Charge {
  elapsed = [1ms, 20ms, 100ms, 1s][rng.below(4)]
  max_speed = any_power_of_ten(edit rng, -2.0, 3.0)
  max_force = max_speed / elapsed.float_seconds() * any_power_of_ten(edit rng, -3.0, 2.0)
  weights = List.filled_by(1 + rng.below(4), _ => [2.0, 50.0][rng.below(2)])
  Charge { agent: Agent { ..fish(1, 0.0, 0.0), max_speed, max_force }, elapsed, weights }
}

// The least clearance that README.md says will hold the agent.
fn Charge.clearance(self) -> F64 {
  (speed, force, seconds) = (@agent.max_speed, @agent.max_force, @elapsed.float_seconds())
  pull = min(force * seconds, speed * F64(@weights.size))
  (speed + 4.0 * pull) * seconds + speed * speed / force / 256.0
}

// Sends the agent at a point, as fast as it can go with room to brake, while its lower ranks seek
// the lure. Returns it as it was after every step.
fn Charge.toward(
  self,
  barriers: [Behavior<Kind>],
  walls: [Obstacle],
  point: Vector,
  heading: Vector,
  lure: Vector,
) -> List<Agent<Kind>> {
  scene = scene_of(barriers + @weights.map(weight => Behavior<Kind>.seek(lure, weight)), walls)
  run_up = @agent.max_speed * @elapsed.float_seconds() * 30.0
  speed = min(@agent.max_speed, (@agent.max_force * run_up).sqrt())
  agent = Agent { ..@agent, position: point - heading * run_up, velocity: heading * speed }
  run([agent], scene, @elapsed * 600, @elapsed).map(frame => frame.agents[0])
}

// A point that's far past the origin, either dead ahead or to one side.
fn Charge.any_lure(self, heading: Vector, edit rng: Rng) -> Vector {
  aside = if rng.chance(0.5) { 0.0 } else { rng.normal() }
  heading.rotate(vector(1.0, aside)) * @clearance() * 1000.0
}

test "no lower ranks press an agent through a wall" (seed: u32) {
  var rng = random.new(seed)
  charge = any_charge(edit rng)
  (heading, clearance) = (direction_at(rng.float() * tau), charge.clearance())
  end = heading.perpendicular() * clearance * 1e4
  (barrier, lure) = (Behavior<Kind>.avoid_obstacles(clearance), charge.any_lure(heading, edit rng))
  for agent in charge.toward(
    [barrier],
    [Obstacle.wall(-end, end)],
    -heading * clearance,
    heading,
    lure,
  ) {
    expect agent.position.dot(heading) < 0.0
  }
}

test "no lower ranks press an agent far out of its area" (seed: u32) {
  var rng = random.new(seed)
  charge = any_charge(edit rng)
  (heading, margin) = (direction_at(rng.float() * tau / 4.0), charge.clearance())
  corner = vector(0.0, 0.0)
  barrier = Behavior<Kind>.stay_within(corner, vector(-1e4, -1e4) * margin)
  for agent in charge.toward([barrier], [], corner, heading, charge.any_lure(heading, edit rng)) {
    expect agent.position.x < margin and agent.position.y < margin
  }
}

// The pieces may be of any length, and may overlap or repeat.
test "a wall brakes an agent just as hard, however many pieces it's made of" (seed: u32) {
  var rng = random.new(seed)
  heading = direction_at(rng.float() * tau)
  (middle, along) = (heading * (0.5 + rng.float() * 3.0), heading.perpendicular())
  whole = Obstacle.wall(middle - along * 90.0, middle + along * 90.0)
  pieces = List.filled_by(1 + rng.below(20), _ => {
    Obstacle.wall(middle + along * rng.normal(), middle + along * rng.normal())
  })

  agent = fish(1, 0.0, 0.0, heading * (rng.float() * 10.0))
  ranking: List<Behavior<Kind>> = [Behavior.avoid_obstacles(1.0)]
  alone = first_steering([agent], scene_of(ranking, [whole])).shares[0].asked
  pieced = first_steering([agent], scene_of(ranking, pieces + [whole])).shares[0].asked

  // A piece's end pushes aslant, which turns the push, and so changes the total a little.
  expect 0.75 * alone <= pieced <= 1.1 * alone
}

test "walls that face the same way brake an agent as the nearest would alone" (seed: u32) {
  var rng = random.new(seed)
  heading = direction_at(rng.float() * tau)
  gaps = List.filled_by(2 + rng.below(20), _ => 0.5 + rng.float() * 5.5).sorted_by(gap => gap)
  half = heading.perpendicular() * 90.0
  var walls = gaps.map(gap => Obstacle.wall(heading * gap - half, heading * gap + half))

  agent = fish(1, 0.0, 0.0, heading * (rng.float() * 10.0))
  ranking: List<Behavior<Kind>> = [Behavior.avoid_obstacles(1.0)]
  alone = first_steering([agent], scene_of(ranking, walls[..1])).shares[0].asked
  rng.shuffle(edit walls)
  together = first_steering([agent], scene_of(ranking, walls)).shares[0].asked

  // An agent that's hemmed in doesn't swerve, and so asks for a little less.
  may_be_hemmed_in = gaps[0] < 1.0 and agent.velocity.length() < 5.0
  expect together.is_near(alone, if may_be_hemmed_in { alone / 5.0 } else { 1e-9 })
}

test "no lower ranks press an agent through a corner, however sharp or blunt" (seed: u32) {
  var rng = random.new(seed)
  charge = any_charge(edit rng)
  (heading, clearance) = (direction_at(rng.float() * tau), charge.clearance())

  // The corner is at the origin, and is from a fifth of a degree to flat.
  half = any_power_of_ten(edit rng, -3.0, 0.0) * tau / 4.0
  reach = clearance / half.sin()
  ends = [half, -half].map(angle => -heading.rotate(direction_at(angle)) * reach * 1e4)
  (barrier, lure) = (Behavior<Kind>.avoid_obstacles(clearance), charge.any_lure(heading, edit rng))

  // The walls are whole, or in pieces as far as the agent could be held.
  count = each(0, 1 + rng.below(60))
  walls = ends.flat_map(end => {
    joint = if count == 0 { vector(0.0, 0.0) } else { end * 2e-4 }
    pieces(vector(0.0, 0.0), joint, count) + [Obstacle.wall(joint, end)]
  })

  for agent in charge.toward([barrier], walls, -heading * reach, heading, lure) {
    expect ends[0].cross(agent.position) < 0.0 and ends[1].cross(agent.position) > 0.0
  }
}

// A way into a corner at the origin, from between the x axis and the angle, or along either side.
fn any_heading_into(angle: F64, edit rng: Rng) -> Vector {
  -direction_at(angle * [0.0, 1.0, rng.float(), rng.float()][rng.below(4)])
}

test "no lower ranks press an agent through the corner of a wall and an edge" (seed: u32) {
  var rng = random.new(seed)
  charge = any_charge(edit rng)
  (clearance, far) = (charge.clearance(), charge.clearance() * 1e6)

  // The edge is along the x axis, and the corner is from a fifth of a degree to flat.
  angle = [any_power_of_ten(edit rng, -3.0, 0.0), 0.1 + 0.9 * rng.float()][rng.below(2)] * tau / 2.0
  (along, heading) = (direction_at(angle), any_heading_into(angle, edit rng))
  middle = along.perpendicular() * clearance
  wall = Obstacle.wall(middle - along * far, middle + along * far)
  area = Behavior<Kind>.stay_within(vector(-far, 0.0), vector(far, far))
  barriers = in_either_order(area, Behavior.avoid_obstacles(clearance))
  lure = charge.any_lure(heading, edit rng)
  for agent in charge.toward(barriers, [wall], vector(0.0, 0.0), heading, lure) {
    expect agent.position.y > -clearance and along.cross(agent.position) < clearance
  }
}

test "no lower ranks press an agent far out of a corner that two areas make" (seed: u32) {
  var rng = random.new(seed)
  charge = any_charge(edit rng)
  (margin, far) = (charge.clearance(), charge.clearance() * 1e6)
  barriers = [vector(0.0, -far), vector(-far, 0.0)].map(corner => {
    Behavior<Kind>.stay_within(corner, vector(far, far))
  })

  heading = any_heading_into(tau / 4.0, edit rng)
  lure = charge.any_lure(heading, edit rng)
  for agent in charge.toward(barriers, [], vector(0.0, 0.0), heading, lure) {
    expect agent.position.x > -margin and agent.position.y > -margin
  }
}

// Whole coordinates often put the agent on a spine, or exactly between two. A wall with no length
// is a circle.
test "an agent gets out of any two obstacles" (seed: u32) {
  var rng = random.new(seed)
  spines = List.filled_by(2, _ => {
    middle = vector(F64(rng.below(5) - 2), F64(rng.below(3) - 1))
    half = vector(F64(rng.below(2)), F64(rng.below(2))) * 6.0
    (middle - half, middle + half)
  })

  walls = spines.map(((start, end)) => Obstacle.wall(start, end, thickness: 8.0))
  scene = scene_of([Behavior.avoid_obstacles(1.0)], walls)

  // Nothing brakes it once it's out, and no obstacle reaches this far.
  expect run([fish(rng.below(9), 0.0, 0.0)], scene, 15s, 50ms).ending()[0].position.length() > 15.0
}

// Barriers that outbid each other would never let an agent rest.
fn expect_repeats_to_ask_for_nothing(seed: u32) {
  var rng = random.new(seed)
  heading = direction_at(rng.float() * tau)
  (middle, half) = (heading * (0.6 + rng.float()), heading.perpendicular() * 90.0)
  areas = List.filled_by(1 + rng.below(3), _ => {
    corner = vector(rng.normal(), rng.normal()) / 10.0
    Behavior<Kind>.stay_within(corner, direction_at(rng.float() * tau) * 900.0)
  })

  var ranking = areas + [Behavior<Kind>.avoid_obstacles(1.0)]
  rng.shuffle(edit ranking)
  scene = scene_of(ranking + areas, [Obstacle.wall(middle - half, middle + half)])

  // It's at rest, so nothing turns it aside.
  for share in first_steering([fish(1, 0.0, 0.0)], scene).shares[ranking.size..] {
    expect share.asked < 1e-9
  }
}

test "a slow agent's barrier asks for nothing if it's a repeat of a higher one" (seed: u32) {
  expect_repeats_to_ask_for_nothing(seed)
}

test "a repeat asks for nothing where the agent is in more than one corner" {
  expect_repeats_to_ask_for_nothing(each(1, 3_932_895_242))
}
