// The change of velocity that each behavior wants. None is more than a few times the speed limit.

import math { tau }
import ./agents { Agent }
import ./geometry { Vector, max_magnitude, shorten, vector, zero }
import ./sight { Neighbor }

// An agent, as one of its behaviors sees it.
pub data Body {
  id: Int,
  position: Vector,
  radius: F64,
  // This is already within the speed limit.
  velocity: Vector,
  max_speed: F64,
  max_force: F64,
  weight: F64,
  // The behavior's force for each unit of velocity that it wants to change.
  gain: F64,
}

// Returns none if a behavior of this weight can't move the agent at all.
pub fn Body.of<Kind>(agent: Agent<Kind>, weight: F64, seconds: F64) -> Body? {
  if agent.max_speed == 0.0 { return none }

  body = Body {
    id: agent.id,
    position: agent.position,
    radius: agent.radius,
    velocity: shorten(agent.velocity, agent.max_speed),
    max_speed: agent.max_speed,
    max_force: agent.max_force,
    weight,
    // Force that a behavior gains is also lost to any lower one that opposes it, so it counts
    // twice, and a higher gain would make the agent shiver from step to step. A step of no time
    // counts as a microsecond here, to keep the gain finite.
    gain: min(weight * agent.max_force / agent.max_speed, 0.5 / max(seconds, 1e-6)),
  }

  if body.gain == 0.0 { none } else { body }
}

// Each neighbor pushes harder the further it is inside the distance.
pub fn separate(body: Body, neighbors: [Neighbor], distance: F64) -> Vector {
  var push = zero
  for neighbor in neighbors {
    push += away_from(body, neighbor) * closeness(neighbor.offset, distance)
  }

  shorten(push, 1.0) * body.max_speed
}

// Falls from 1 for no offset to 0 at the distance.
fn closeness(offset: Vector, distance: F64) -> F64 {
  length = offset.length()
  if length < distance { 1.0 - length / distance } else { 0.0 }
}

// Two agents on the same spot get opposite directions, or they'd never part.
pub fn away_from(body: Body, neighbor: Neighbor) -> Vector {
  (-neighbor.offset).normalize()
    else (own_direction(body.id) - own_direction(neighbor.id)).normalize_or_zero()
}

pub fn align(body: Body, neighbors: [Neighbor], velocity_of: fn(Neighbor) -> Vector) -> Vector {
  if neighbors.is_empty() { return zero }

  var total = zero
  for neighbor in neighbors { total += velocity_of(neighbor) }
  shorten(total / F64(neighbors.size), body.max_speed) - body.velocity
}

// The pull is full when the neighbors are all on one side, and fades as they surround the agent. So
// it gathers stragglers without crushing the middle of a flock.
pub fn cohere(body: Body, neighbors: [Neighbor]) -> Vector {
  var offsets = zero, distances = 0.0
  for neighbor in neighbors {
    offsets += neighbor.offset
    distances += neighbor.distance_squared.sqrt()
  }

  if distances > 0.0 { offsets / distances * body.max_speed } else { zero }
}

pub fn flee(body: Body, threats: [Neighbor], distance: F64) -> Vector {
  nearest = nearest_of(threats) else return zero
  var away = zero
  for threat in threats {
    away += away_from(body, threat) * closeness(threat.offset, distance)
  }

  // Between threats that balance, the way out is sideways.
  direction = away.normalize() else away_from(body, nearest).perpendicular()
  run(body, direction) * closeness(nearest.offset, distance)
}

pub fn flee_point(body: Body, point: Vector, distance: F64) -> Vector {
  away = body.position - point
  run(body, away.normalize() else own_direction(body.id)) * closeness(away, distance)
}

// Matching the prey's sideways speed keeps it on a constant bearing, which is a collision course.
// Some speed is always kept for closing in.
pub fn chase(body: Body, prey: [Neighbor], velocity_of: fn(Neighbor) -> Vector) -> Vector {
  nearest = nearest_of(prey) else return zero
  toward = nearest.offset.normalize() else return zero
  sideways = (toward.cross(velocity_of(nearest)) / body.max_speed).clamp(-0.8, 0.8)
  run(body, toward.rotate(vector((1.0 - sideways * sideways).sqrt(), sideways)))
}

fn nearest_of(neighbors: [Neighbor]) -> Neighbor? {
  neighbors.min_by(neighbor => (neighbor.distance_squared, neighbor.id))
}

fn run(body: Body, direction: Vector) -> Vector { direction * body.max_speed - body.velocity }

pub fn arrive(body: Body, point: Vector) -> Vector {
  offset = point - body.position
  offset.normalize_or_zero() * approach_speed(body, offset.length()) - body.velocity
}

// The fastest that a body should go if it's to stop at the given distance. The first limit lets it
// brake on half of its force. The second damps the last stretch just enough not to overshoot.
pub fn approach_speed(body: Body, distance: F64) -> F64 {
  min(body.max_speed, min((body.max_force * distance).sqrt(), body.gain * distance / 4.0))
}

// The distance at which `approach_speed` falls to the body's present speed.
pub fn braking_distance(body: Body) -> F64 {
  speed = body.velocity.length()
  max(speed * speed / body.max_force, 4.0 * speed / body.gain)
}

// The push that asks for all of a body's force, or for the part of it that a weight under 1 allows.
// Where the gain is capped, that's more than the speed limit. Any less would leave the lower ranks
// enough force to outpush it.
pub fn full_push(body: Body) -> F64 {
  push = min(body.weight, 1.0) * body.max_force / body.gain
  min(max(push, body.max_speed), max_magnitude)
}

// Whether a body may be coming to rest.
pub fn is_slow(body: Body) -> Bool { body.velocity.length() < body.max_speed / 2.0 }

pub fn cruise(body: Body, pace: F64) -> Vector {
  heading = body.velocity.normalize() else own_direction(body.id)
  heading * (pace * body.max_speed) - body.velocity
}

// A direction for when nothing else picks one. Multiplying by the golden ratio spreads consecutive
// ids evenly around the circle.
pub fn own_direction(id: Int) -> Vector {
  turn = F64((u64.wrap(id) *% 0x9e37_79b9_7f4a_7c15) >> 11) / F64(1 << 53)
  vector((turn * tau).cos(), (turn * tau).sin())
}
