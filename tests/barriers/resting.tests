// Tries the rule that an agent comes to rest where walls or edges keep it from its goal.

import flock { Agent, Behavior, Obstacle, Vector, vector }
import math { tau }
import random { Rng }
import ../helpers {
  Kind, between, direction_at, fish, in_either_order, is_near, pieces, run, scene_of, walker,
}
import ./tanks { Tank, tank_with_wall }

// Sends an agent to its goal, which is ranked below the barriers. Expects it to be at rest in every
// step from 60 seconds on, and returns where.
fn resting_place(
  start: Agent<Kind>,
  barriers: [Behavior<Kind>],
  walls: [Obstacle],
  elapsed: Duration = 20ms,
  until: Duration = 120s,
) -> Vector {
  scene = scene_of(barriers + [Behavior<Kind>.reach_goal()], walls)
  agents = run([start], scene, until, elapsed).ending_with(frame => {
    if frame.time >= 60s { expect frame.agents[0].velocity.length() < 0.01 }
  })

  agents[0].position
}

fn area_ending_at(x: F64) -> Behavior<Kind> {
  Behavior.stay_within(vector(-50.0, -50.0), vector(x, 50.0))
}

fn tank_wall() -> Obstacle { Obstacle.wall(vector(10.0, -50.0), vector(10.0, 50.0)) }

fn swimmer() -> Agent<Kind> { Agent { ..fish(1, 0.0, 0.0), goal: vector(20.0, 3.0) } }

fn bodiless_walker() -> Agent<Kind> {
  Agent { ..walker(1, 0.0, 0.0, range: 30.0), radius: 0.0, goal: swimmer().goal }
}

test "an agent whose goal is behind a wall comes to rest at the clearance" {
  wall = Obstacle.wall(vector(-90.0, 0.0), vector(90.0, 0.0), thickness: 2.0)
  scene = scene_of([Behavior.avoid_obstacles(1.0), Behavior.seek(vector(0.0, -9.0))], [wall])
  agent = run([fish(1, 0.0, 20.0)], scene, 30s, 50ms).ending()[0]
  expect is_near(agent.position, vector(0.0, 2.0), 0.2) and agent.velocity.length() < 0.01
}

test "an agent comes to rest at the joint of two walls, as it does at one wall" {
  halves = [-90.0, 90.0].map(x => Obstacle.wall(vector(0.0, 0.0), vector(x, 0.0)))
  scene = scene_of([Behavior.avoid_obstacles(1.0), Behavior.seek(vector(0.0, -9.0))], halves)
  for frame in run([fish(1, 0.0, 20.0)], scene, 30s, 50ms).list().last_items(20) {
    expect frame.agents[0].velocity.length() < 0.01
  }
}

test "an agent rests against a straight wall that's in pieces" {
  agent = Agent { ..swimmer(), goal: vector(40.0, 8.0) }
  wall = pieces(vector(10.0, -40.0), vector(10.0, 40.0), each(40, 160, 320))
  place = resting_place(agent, [Behavior.avoid_obstacles(1.0)], wall, 16_667us)
  expect is_near(place, vector(9.0, 8.0), 0.5)
}

test "an agent rests where a wall and an edge hold it together" {
  barriers = [Behavior<Kind>.avoid_obstacles(1.0), area_ending_at(9.0)]
  ranked = if each(true, false) { copy barriers[..] } else { barriers.reversed() }
  place = resting_place(swimmer(), ranked, [tank_wall()], each(20ms, 16_667us, 50ms))
  expect is_near(place, vector(9.0, 3.0), 0.2)
}

test "an agent rests at an edge that two areas share" {
  inner = Behavior<Kind>.stay_within(vector(-20.0, -20.0), vector(9.0, 20.0))
  expect is_near(resting_place(swimmer(), [area_ending_at(9.0), inner], []), vector(9.0, 3.0), 0.2)
}

test "a walker rests where a wall and an edge hold it together" {
  barriers = [Behavior<Kind>.avoid_obstacles(0.3), area_ending_at(9.7)]
  ranked = if each(true, false) { copy barriers[..] } else { barriers.reversed() }
  place = resting_place(bodiless_walker(), ranked, [tank_wall()], each(20ms, 16_667us, 50ms))
  expect is_near(place, vector(9.7, 3.0), 0.2)
}

test "an agent rests where a slanted wall crosses an edge that two areas share" {
  barriers: List<Behavior<Kind>> = [
    area_ending_at(0.0),
    Behavior.stay_within(vector(-90.0, -90.0), vector(-0.002317, -0.002317)),
    Behavior.avoid_obstacles(1.04196),
  ]

  wall = Obstacle.wall(vector(25.059202, -86.446726), vector(-23.132214, 86.982186))
  agent = Agent { ..fish(1, -8.0, -1.0), goal: vector(14.22775, -0.07895) }
  expect is_near(resting_place(agent, barriers, [wall]), vector(0.0, -0.15), 0.2)
}

test "a walker rests where two areas and two clearances meet in one corner" {
  area = Behavior<Kind>.stay_within(vector(-90.0, -90.0), vector(0.0, 0.0))
  barriers: List<Behavior<Kind>> = [
    Behavior.avoid_obstacles(0.3),
    area,
    area,
    Behavior.avoid_obstacles(0.31145),
  ]

  wall = Obstacle.wall(vector(-38.740495, -81.235854), vector(39.281201, 80.975782))
  agent = Agent {
    ..bodiless_walker(),
    position: vector(-2.4, -0.3),
    goal: vector(8.090223, 2.067907),
  }

  expect is_near(resting_place(agent, barriers, [wall], 50ms), vector(0.0, 0.0), 0.05)
}

test "a fish rests in the square corner of a wall and an edge" {
  tank = tank_with_wall(vector(0.0, -50.0), vector(0.0, 100.0))
  place = tank.resting_place(vector(30.0, 30.0), vector(-30.0, -30.0), margin: 0.25)
  expect place is some(point) and is_near(point, vector(1.0, 0.0), 0.2)
}

test "a fish rests in the sharp corner of a wall and an edge" {
  h = each(100.0, 50.0, 20.0)
  tank = tank_with_wall(vector(-100.0, -h), vector(100.0, h))
  expect tank.resting_place(vector(60.0, 0.3 * h), vector(-50.0, 5.0), margin: 0.5) is not none
}

test "a fish rests in the thin corner of a wall and an edge" {
  tank = Tank {
    low: vector(-300.0, 0.0),
    high: vector(300.0, 300.0),
    start: vector(-200.0, -10.0),
    end: vector(200.0, 10.0),
  }

  expect tank.resting_place(vector(60.0, 2.0), vector(-50.0, -2.0), margin: 1.0) is not none
}

// The wedges are from 1 to 33 degrees.
test "an agent that's lured at full speed into a wedge comes to rest inside it" {
  (tip, opening) = (vector(100.0, 0.0), each(1.0, 4.0, 8.0, 30.0))
  walls = [opening, -opening].map(y => Obstacle.wall(vector(0.0, y), tip))
  lure = Behavior<Kind>.seek(vector(900.0, 0.0), weight: each(2.0, 50.0))
  scene = scene_of([Behavior.avoid_obstacles(1.0), lure], walls)
  frames = run([fish(1, 0.0, 0.0, vector(10.0, 0.0))], scene, 120s, 50ms).list()
  for frame in frames {
    expect frame.agents[0].position.y.abs() < opening * (1.0 - frame.agents[0].position.x / 100.0)
  }

  expect frames[frames.size - 1].agents[0].velocity.length() < 0.01
}

fn wedge(opening: F64, count: Size) -> List<Obstacle> {
  [opening, -opening].flat_map(y => pieces(vector(0.0, y), vector(40.0, 0.0), count))
}

test "an agent rests in a sharp corner, whether its walls are whole or in pieces" {
  (opening, low, high) = each((4.0, 29.0, 32.0), (7.0, 33.0, 36.0))
  agent = Agent { ..fish(1, 15.0, 0.5), goal: vector(80.0, 0.0) }
  place = resting_place(agent, [Behavior.avoid_obstacles(1.0)], wedge(opening, each(1, 80)))
  expect low <= place.x <= high and place.y.abs() < opening * (1.0 - place.x / 40.0)
}

test "an agent rests in a sharp corner when its goal is off to one side" {
  agent = Agent { ..fish(1, 15.0, 0.5), goal: vector(60.0, 15.0) }
  place = resting_place(agent, [Behavior.avoid_obstacles(1.0)], wedge(3.0, 1))
  expect is_near(place, vector(28.0, 0.0), 1.0)
}

test "an agent rests against the side of a corridor that's too narrow for its clearance" {
  walls = [0.8, -0.8].map(x => Obstacle.wall(vector(x, -50.0), vector(x, 50.0)))
  place = resting_place(swimmer(), [Behavior.avoid_obstacles(1.0)], walls)
  expect is_near(place, vector(0.0, 3.0), 0.2)
}

test "an agent rests in a corridor that's narrower than one clearance" {
  walls = [0.45, -0.45].map(x => Obstacle.wall(vector(x, -50.0), vector(x, 50.0)))
  place = resting_place(swimmer(), [Behavior.avoid_obstacles(1.0)], walls, 50ms)
  expect is_near(place, vector(0.0, 3.0), 0.2)
}

test "an agent rests in a narrow corridor whose sides are both in pieces" {
  walls = [(0.4543, 151), (-0.4543, 136)].flat_map(((x, count)) => {
    pieces(vector(x, -25.0), vector(x, 25.0), count)
  })

  agent = Agent { ..fish(1, 0.0, 4.9245), goal: vector(26.4778, 4.6251) }
  place = resting_place(agent, [Behavior.avoid_obstacles(1.0)], walls, 50ms)
  expect is_near(place, vector(0.0, 4.7), 0.2)
}

test "a body rests with its rim at the clearance from a wall, or at the edge of its area" {
  body = Agent { ..swimmer(), radius: 2.0 }
  at_wall = resting_place(body, [Behavior.avoid_obstacles(1.0)], [tank_wall()])
  expect is_near(at_wall, vector(7.0, 3.0), 0.2)
  expect is_near(resting_place(body, [area_ending_at(9.0)], []), vector(7.0, 3.0), 0.2)
}

test "a body rests at the middle of an area that's too narrow for it" {
  (radius, y) = each((40.0, 3.0), (60.0, 0.0))
  body = Agent { ..swimmer(), radius }
  place = resting_place(body, [area_ending_at(9.0)], [], each(20ms, 16_667us, 50ms))
  expect is_near(place, vector(-20.5, y), 0.2)
}

// An agent with the limits and steps that the rule covers. Its goal is ahead of the origin.
data Errand { agent: Agent<Kind>, clearance: F64, elapsed: Duration }

fn any_errand(edit rng: Rng) -> Errand {
  (agent, clearance) = if rng.chance(0.5) { (swimmer(), 1.0) } else { (bodiless_walker(), 0.3) }
  goal = direction_at(between(edit rng, -0.6, 0.6)) * between(edit rng, 3.0, 30.0) * clearance
  Errand {
    agent: Agent { ..agent, goal },
    clearance,
    elapsed: [16_667us, 20ms, 50ms][rng.below(3)],
  }
}

// The start is in clearances.
fn Errand.expect_rest(self, start: Vector, barriers: [Behavior<Kind>], walls: [Obstacle]) {
  agent = Agent { ..@agent, position: start * @clearance }
  place = resting_place(agent, barriers, walls, @elapsed, until: 63s)

  // It was held back, and didn't get through to its goal.
  expect place.x < 1.5 * @clearance
}

test "an agent rests however many barriers hold it, in any order" (seed: u32) {
  var rng = random.new(seed)
  errand = any_errand(edit rng)

  // The barriers hold it at the origin or very near, and the wall may be aslant.
  ahead = direction_at(if rng.chance(0.5) { 0.0 } else { between(edit rng, -0.5, 0.5) })
  (middle, half) = (ahead * errand.clearance, ahead.perpendicular() * 90.0)
  barriers = List.filled_by(2 + rng.below(4), _ => {
    shift = if rng.chance(0.5) { 0.0 } else { between(edit rng, -0.05, 0.05) * errand.clearance }
    if rng.chance(0.3) {
      return Behavior<Kind>.avoid_obstacles(errand.clearance + shift)
    }

    Behavior<Kind>.stay_within(vector(-90.0, -90.0), vector(shift, [90.0, shift][rng.below(2)]))
  })

  errand.expect_rest(vector(-8.0, -1.0), barriers + [area_ending_at(errand.clearance)], [
    Obstacle.wall(middle - half, middle + half),
  ])
}

// The same outline, with each side either whole or cut into pieces as short as a sixth of a
// clearance. The corners are in clearances.
fn Errand.walls_through(self, corners: [Vector], edit rng: Rng) -> List<Obstacle> {
  density = if rng.chance(0.3) { 0.0 } else { between(edit rng, 0.3, 6.0) }
  var walls = List<Obstacle>()
  for i in 1..corners.size {
    count = 1 + ((corners[i] - corners[i - 1]).length() * density).to_int_clamped(0, 150)
    walls.append(pieces(corners[i - 1] * @clearance, corners[i] * @clearance, count))
  }

  walls
}

// Has a test try both a point and a body, and returns the radius in clearances.
fn Errand.with_or_without_body(edit self, edit rng: Rng) -> F64 {
  radius = if each(true, false) { between(edit rng, 0.0, 8.0) } else { 0.0 }
  @agent.radius = radius * @clearance
  radius
}

test "a point or a body rests in any corner, however its walls are cut" (seed: u32) {
  var rng = random.new(seed)
  var errand = any_errand(edit rng)
  radius = errand.with_or_without_body(edit rng)

  // The corner is from 6 degrees to flat, and the agent would touch both walls at the origin.
  half = (90.0 * F64(30).pow(-rng.float())).to_radians()
  (tip, depth) = (vector(radius / half.sin(), 0.0), 1.0 / half.sin())
  [left, right] = [half, -half].map(angle => { tip - direction_at(angle) * (tip.x + depth + 25.0) })
    else panic("there are two")

  walls = errand.walls_through([left, tip, right], edit rng)
  errand.expect_rest(vector(-depth - 5.0, 0.1), [Behavior.avoid_obstacles(errand.clearance)], walls)
}

test "a body rests in any corner of a wall and an edge, whichever is ranked first" (seed: u32) {
  var rng = random.new(seed)
  var errand = any_errand(edit rng)
  radius = [0.0, between(edit rng, 0.0, 3.0)][rng.below(2)]
  errand.agent.radius = radius * errand.clearance

  // The edge is along the x axis, and the corner is from 6 to 120 degrees. There's just room for
  // the body and its clearance at the origin.
  angle = (120.0 * F64(20).pow(-rng.float())).to_radians()
  along = -direction_at(-angle)
  middle = -along.perpendicular() * (1.0 + radius)
  walls = errand.walls_through([middle + along * 60.0, middle - along * 25.0], edit rng)
  area = Behavior<Kind>.stay_within(vector(-90.0, -errand.agent.radius), vector(90.0, 90.0))
  errand.agent.goal = direction_at(between(edit rng, -0.5, 0.5) - angle / 2.0) * 30.0
  start = -direction_at(-angle * rng.float()) * between(edit rng, 5.0, 40.0)
  errand.expect_rest(
    start,
    in_either_order(area, Behavior.avoid_obstacles(errand.clearance)),
    walls,
  )
}

test "an agent rests in any pen, from a triangle to a traced circle" (seed: u32) {
  var rng = random.new(seed)
  errand = any_errand(edit rng)

  // The smallest pens have no room for the clearance. None reaches past the origin.
  (sides, turn) = (3 + rng.below([6, 60][rng.below(2)]), rng.float() * tau)
  radius = between(edit rng, 0.9, 8.0) / (tau / 2.0 / F64(sides)).cos()
  center = vector(-radius, 0.0)
  corners = List.filled_by(sides + 1, i => {
    center + direction_at(turn + tau * F64(i % sides) / F64(sides)) * radius
  })

  walls = errand.walls_through(corners, edit rng)
  errand.expect_rest(center, [Behavior.avoid_obstacles(errand.clearance)], walls)
}

test "a point or a body rests against the side of any corridor" (seed: u32) {
  var rng = random.new(seed)
  var errand = any_errand(edit rng)
  radius = errand.with_or_without_body(edit rng)

  // A body has two clearances to spare, or more. A point also tries corridors with less.
  half = radius + between(edit rng, if radius > 0.0 { 1.0 } else { 0.65 }, 1.5)
  walls = [half, -half].flat_map(x => {
    errand.walls_through([vector(x, -25.0), vector(x, 25.0)], edit rng)
  })

  errand.expect_rest(vector(0.0, 0.0), [Behavior.avoid_obstacles(errand.clearance)], walls)
}

test "a body rests in any area that's about its own size, or smaller" (seed: u32) {
  var rng = random.new(seed)
  var errand = any_errand(edit rng)
  errand.agent.radius = 4.0 * errand.clearance
  half = vector(between(edit rng, 2.0, 5.0), between(edit rng, 2.0, 6.0)) * errand.clearance
  start = vector(rng.normal(), rng.normal()) * 3.0
  errand.expect_rest(start, [Behavior.stay_within(-half, half)], [])
}

// An agent slides very slowly along one of these, so it starts nearly level with its goal. In a
// much narrower one, it's pressed through the side, as README.md warns. The walls are whole, since
// it needn't rest here, and now and then it circles by a joint.
test "an agent rests between any whole walls that are about one clearance apart" (seed: u32) {
  var rng = random.new(seed)
  errand = any_errand(edit rng)
  level = (errand.agent.goal else panic("an errand has a goal")).y / errand.clearance
  half = between(edit rng, 0.45, 0.65)
  walls = [half, -half].map(x => {
    Obstacle.wall(vector(x, -25.0) * errand.clearance, vector(x, 25.0) * errand.clearance)
  })

  start = vector(0.0, level + between(edit rng, -0.3, 0.3))
  errand.expect_rest(start, [Behavior.avoid_obstacles(errand.clearance)], walls)
}
