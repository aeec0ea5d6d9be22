// The change of velocity that each behavior wants. None is more than a few times the speed limit.

import math { tau }
import ./geometry { Vector, vector, zero }

// An agent, as one of its behaviors sees it.
pub data Body {
  id: Int,
  position: Vector,
  // This is already within the speed limit.
  velocity: Vector,
  max_speed: F64,
  max_force: F64,
  // The behavior's force for each unit of velocity that it wants to change.
  gain: F64,
}

pub fn arrive(body: Body, point: Vector) -> Vector {
  offset = point - body.position
  offset.normalize_or_zero() * approach_speed(body, offset.length()) - body.velocity
}

// The fastest that a body should go if it's to stop at the given distance. The first limit lets it
// brake on half of its force. The second damps the last stretch just enough not to overshoot.
fn approach_speed(body: Body, distance: F64) -> F64 {
  min(body.max_speed, min((body.max_force * distance).sqrt(), body.gain * distance / 4.0))
}

pub fn cruise(body: Body, pace: F64) -> Vector {
  heading = body.velocity.normalize() else own_direction(body.id)
  heading * (pace * body.max_speed) - body.velocity
}

// A direction for when nothing else picks one. Multiplying by the golden ratio spreads consecutive
// ids evenly around the circle.
fn own_direction(id: Int) -> Vector {
  turn = F64((u64.wrap(id) *% 0x9e37_79b9_7f4a_7c15) >> 11) / F64(1 << 53)
  vector((turn * tau).cos(), (turn * tau).sin())
}
