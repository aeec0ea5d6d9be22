// Holds a body in a narrow corner between two obstacles, where their own pushes nearly cancel. It
// brakes on the way in, and is pushed back out if it gets in too far.

part of avoidance

// Brakes so that the body can stop before whatever is straight ahead. That may be a lone obstacle,
// but it's in a wedge that nothing else would stop it.
fn brake_into_wedge(body: Body, surfaces: [Surface], clearance: F64) -> Vector {
  heading = body.velocity.normalize_or_zero()
  var free_run = F64.infinity()
  for surface in surfaces {
    closing = -heading.dot(surface.outward)
    if closing > 0.0 {
      free_run = min(free_run, max(surface.gap - clearance / 2.0, 0.0) / closing)
    }
  }

  -heading * max(body.velocity.length() - approach_speed(body, free_run), 0.0)
}

// Braking can't keep lower ranks from inching a body into a wedge. So where its sides are
// less than one clearance apart, this pushes toward the opening. At the tip, that's as hard as a
// flat wall pushes a body that touches it.
fn push_out_of_wedge(body: Body, surfaces: [Surface], clearance: F64) -> Vector {
  too_close = surfaces.filter(surface => surface.gap < clearance)
  nearest = too_close.min_by(surface => surface.gap) else return zero
  facing = too_close.filter(surface => surface.outward.dot(nearest.outward) < 0.0)
  opposite = facing.min_by(surface => surface.gap) else return zero
  (width, opening) = (nearest.gap + opposite.gap, nearest.outward + opposite.outward)
  if width >= clearance { return zero }

  speed = retreat_speed(body, clearance - width)
  if opening.length() > parallel_margin { return opening / opening.length() * speed }

  // Parallel sides are a corridor, unless they overlap. Then the way out is along the seam.
  if width < 0.0 { sideways(body, nearest.outward) * speed } else { zero }
}
