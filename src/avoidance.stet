// The urges that keep an agent off obstacles and inside an area.
//
// Each obstacle's clearance, and each edge, is a limit that the body may only approach so fast, and
// it wants to shed any speed above that. That holds it at a flat wall. A corner needs more, and
// what it needs depends on what makes it:
// - Two obstacles make a wedge, where their pushes nearly cancel. wedges.stet adds to those.
// - A slow body that's close to several obstacles is hemmed in. hemmed_in.stet then takes over, so
//   that it comes to rest.
// - An edge and another barrier make a shared corner, which neither sees alone. shared_corners.stet
//   has the lower-ranked one brake for it.
// The corners of a single area are square, and need nothing more.

part avoidance/wedges, avoidance/hemmed_in, avoidance/shared_corners

import math { tau }
import ./barriers { Barrier, Barriers }
import ./geometry { Rectangle, Vector, shorten, vector, zero }
import ./surfaces { Surface, surfaces_near }
import ./urges { Body, approach_speed, braking_distance, full_push, is_slow }

// Two sides count as parallel within this many radians, so that rounding doesn't make a corner.
const parallel_margin = 1e-6

// A line that a body isn't to cross, which is an area's edge or the outside of an obstacle's
// clearance. The room is how far its rim is from there, and is negative once it has crossed.
data Limit { outward: Vector, room: F64 }

// The urge of a barrier, given those that are ranked above it.
pub fn hold(body: Body, barrier: Barrier, barriers: Barriers) -> Vector {
  push = match barrier {
    :clearance(clearance) => avoid_obstacles(body, clearance, barriers)
    :area(area) => stay_within(body, area, barriers)
  }

  with_shared_corners(body, push, barrier, barriers)
}

fn avoid_obstacles(body: Body, clearance: F64, barriers: Barriers) -> Vector {
  reach = max(clearance + braking_distance(body), nearby * clearance)
  surfaces = surfaces_near(body, barriers.obstacles, reach)
  if surfaces.is_empty() { return zero }
  if is_hemmed_in(body, surfaces, clearance) {
    return hold_hemmed_in(body, surfaces, clearance, barriers)
  }

  var pushes = Pushes {}
  for surface in surfaces {
    pushes.add(push_from(body, limit_of(surface, clearance), barriers))
  }

  push = pushes.combined() + push_out_of_wedge(body, surfaces, clearance)
  with_swerve(body, push, barriers) + brake_into_wedge(body, surfaces, clearance)
}

fn stay_within(body: Body, area: Rectangle, barriers: Barriers) -> Vector {
  var push = zero
  for edge in edges_of(body, area) { push += push_from(body, edge, barriers) }
  with_swerve(body, push, barriers)
}

fn limit_of(surface: Surface, clearance: F64) -> Limit {
  Limit { outward: surface.outward, room: surface.gap - clearance }
}

fn edges_of(body: Body, area: Rectangle) -> [Limit; 4] {
  inside = area.inset(body.radius)
  (above_low, below_high) = (body.position - inside.low, inside.high - body.position)
  [
    Limit { outward: vector(1.0, 0.0), room: above_low.x },
    Limit { outward: vector(0.0, 1.0), room: above_low.y },
    Limit { outward: vector(-1.0, 0.0), room: below_high.x },
    Limit { outward: vector(0.0, -1.0), room: below_high.y },
  ]
}

fn push_from(body: Body, limit: Limit, barriers: Barriers) -> Vector {
  Limit { outward, room } = limit

  // Barriers that each held a body in full would together throw it back, so a lower one only adds
  // what the higher ones leave undone. It doesn't make up for one that pushes the other way, or
  // they'd outbid each other. A fast body gets all the braking that there is.
  done = if is_slow(body) { held_along(body, outward, barriers) } else { 0.0 }
  outward * max(-body.velocity.dot(outward) - allowed_speed(body, room) - done, 0.0)
}

// A body that has crossed a limit has to be moving back out. That's stiffer than the approach, so
// that lower ranks can't press it far in.
fn allowed_speed(body: Body, room: F64) -> F64 {
  if room >= 0.0 { approach_speed(body, room) } else { -retreat_speed(body, -room) }
}

fn retreat_speed(body: Body, depth: F64) -> F64 { min(body.gain * depth, full_push(body)) }

// The change of velocity in a direction that the higher barriers have already asked for.
fn held_along(body: Body, direction: Vector, barriers: Barriers) -> F64 {
  barriers.pushes.sum(force => max(force.dot(direction), 0.0)) / body.gain
}

// Adds up the pushes of several surfaces. `squares` is the sum of their squared lengths.
type Pushes { sum: Vector = zero, squares: F64 = 0.0, longest: F64 = 0.0 }

fn Pushes.add(edit self, push: Vector) {
  @sum += push
  @squares += push.length_squared()
  @longest = max(@longest, push.length())
}

// Surfaces that face the same way ask for the same braking, and their sum would throw the body
// back. So it's cut to the length that gives them, on average, what they asked for, but never to
// less than the longest. That leaves it alone if they're square to each other or opposed.
fn Pushes.combined(self) -> Vector {
  length = @sum.length()
  if length * length <= @squares { return @sum }
  shorten(@sum, max(@squares / length, @longest))
}

// Adds a turn to the braking, so that a body goes around what's dead ahead instead of stopping. The
// turn is square to the total push, since turns from each wall of a corner could cancel the
// braking. It fades with the speed, so a body that's held against a surface comes to rest.
fn with_swerve(body: Body, push: Vector, barriers: Barriers) -> Vector {
  outward = push.normalize() else return zero
  braking = shorten(push, 2.0 * full_push(body))

  // Turning along this surface would only run the body into the barrier that's already holding it.
  if is_slow(body) and not barriers.pushes.is_empty() { return braking }
  turn = min(braking.length(), max(-body.velocity.dot(outward), 0.0)) / 2.0
  braking + sideways(body, outward) * turn
}

// Of the two directions along a surface, returns the one that's nearer to the body's heading.
fn sideways(body: Body, outward: Vector) -> Vector {
  side = outward.perpendicular()
  if body.velocity.dot(side) >= 0.0 { side } else { -side }
}
