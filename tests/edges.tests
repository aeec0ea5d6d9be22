// Sends fish into the corners where a wall meets the edge of their area, with either ranked first.

import flock { Agent, Behavior, Obstacle, Vector, vector }
import ./helpers { Kind, first_steering, fish, in_either_order, is_near, run, scene_of }

// An area, and a wall that the fish start to the right of.
data Tank { low: Vector, high: Vector, start: Vector, end: Vector }

// Runs for five minutes. Expects that no fish crosses the wall, or is further outside than the
// margin. Returns where the first one ends, if they all rest from three minutes on.
fn Tank.hold(self, school: [Agent<Kind>], lower: [Behavior<Kind>], margin: F64) -> Vector? {
  barriers = in_either_order(Behavior.stay_within(@low, @high), Behavior.avoid_obstacles(1.0))
  scene = scene_of(barriers + lower, [Obstacle.wall(@start, @end)])
  var has_rested = true
  agents = run(school, scene, 300s).ending_with(frame => {
    for agent in frame.agents {
      expect (@end - @start).cross(agent.position - @start) < 0.0
      expect is_near(agent.position, agent.position.max(@low).min(@high), margin)
      if frame.time >= 180s and agent.velocity.length() >= 0.01 { has_rested = false }
    }
  })

  if has_rested { agents[0].position } else { none }
}

fn Tank.resting_place(self, start: Vector, goal: Vector, margin: F64) -> Vector? {
  @hold([Agent { ..fish(1, start.x, start.y), goal }], [Behavior.reach_goal()], margin)
}

fn tank_with_wall(start: Vector, end: Vector) -> Tank {
  Tank { low: vector(-100.0, 0.0), high: vector(100.0, 100.0), start, end }
}

test "a fish rests in the square corner of a wall and an edge" {
  tank = tank_with_wall(vector(0.0, -50.0), vector(0.0, 100.0))
  place = tank.resting_place(vector(30.0, 30.0), vector(-30.0, -30.0), margin: 0.25)
  expect place is some(point) and is_near(point, vector(1.0, 0.0), 0.2)
}

test "a fish rests in the sharp corner of a wall and an edge" {
  h = each(100.0, 50.0, 20.0)
  tank = tank_with_wall(vector(-100.0, -h), vector(100.0, h))
  expect tank.resting_place(vector(60.0, 0.3 * h), vector(-50.0, 5.0), margin: 0.5) is not none
}

test "a fish rests in the thin corner of a wall and an edge" {
  tank = Tank {
    low: vector(-300.0, 0.0),
    high: vector(300.0, 300.0),
    start: vector(-200.0, -10.0),
    end: vector(200.0, 10.0),
  }

  expect tank.resting_place(vector(60.0, 2.0), vector(-50.0, -2.0), margin: 1.0) is not none
}

test "a school stays on its side of a slanted divider" {
  set_time_limit(120s)
  tank = Tank {
    low: vector(-50.0, -30.0),
    high: vector(50.0, 30.0),
    start: vector(-20.0, -60.0),
    end: vector(20.0, 60.0),
  }

  school = List.filled_by(30, i => fish(i, F64(35 + 2 * (i % 5)), F64(2 * (i / 5))))
  flocking: List<Behavior<Kind>> = [
    Behavior.separate(3.0),
    Behavior.align(),
    Behavior.cohere(),
    Behavior.cruise(1.0),
  ]
  _ = tank.hold(school, flocking, margin: 0.5)
}

fn floor() -> Behavior<Kind> {
  Behavior.stay_within(vector(-100.0, 0.0), vector(100.0, 100.0))
}

test "a fish gets between an edge and an obstacle that leaves it its clearance" {
  y = each(1.1, 2.0)
  obstacle = each(
    Obstacle.wall(vector(0.0, y), vector(each(-40.0, 0.0, 40.0), 90.0)),
    Obstacle.circle(vector(0.0, y + 8.0), 8.0),
  )

  barriers = in_either_order(floor(), Behavior.avoid_obstacles(1.0))
  scene = scene_of(barriers + [Behavior<Kind>.seek(vector(40.0, 0.0))], [obstacle])
  expect is_near(
    run([fish(1, -40.0, 0.0)], scene, 20s, 50ms).ending()[0].position,
    vector(40.0, 0.0),
    0.1,
  )
}

test "a lower-ranked area doesn't pull a fish through a wall that's in the way" {
  wall = Obstacle.wall(vector(-900.0, -9.0), vector(900.0, -9.0))
  scene = scene_of([Behavior.avoid_obstacles(1.0), floor()], [wall])
  expect run([fish(1, 0.0, -30.0)], scene, 20s, 50ms)
    .all(frame => frame.agents[0].position.y < -9.5)
}

test "an area with no weight makes no corner" {
  area = Behavior<Kind>.stay_within(vector(-100.0, 0.0), vector(100.0, 100.0), weight: 0.0)
  (avoid, walls) = (Behavior<Kind>.avoid_obstacles(1.0), [Obstacle.circle(vector(0.0, 2.0), 1.0)])
  agents = [fish(1, 5.0, 1.0, vector(-7.0, -7.0))]
  expect first_steering(agents, scene_of([area, avoid], walls)).force
    == first_steering(agents, scene_of([avoid], walls)).force
}

test "the lower of a wall and an edge brakes for their corner, where neither would alone" {
  barriers = in_either_order(floor(), Behavior.avoid_obstacles(1.0))
  walls = [Obstacle.wall(vector(0.0, -50.0), vector(0.0, 100.0))]
  agents = [fish(1, 4.0, 3.0, vector(-7.0, -7.0))]
  expect first_steering(agents, scene_of(barriers[..1], walls)).shares[0].asked == 0.0
  shares = first_steering(agents, scene_of(barriers, walls)).shares
  expect shares[0].asked == 0.0 and shares[1].asked.is_near(84.6485, 0.001)
}
