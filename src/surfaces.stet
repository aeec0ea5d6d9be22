// Finds the obstacles that are near a body.

import ./geometry { Rectangle, Vector }
import ./obstacles { Obstacle }
import ./urges { Body, own_direction }

// The nearest part of an obstacle. The gap is from the body's rim, and is negative if they overlap.
pub data Surface { outward: Vector, gap: F64 }

// Leaves out most of the obstacles that are out of reach of the body's rim.
pub fn surfaces_near(body: Body, obstacles: [Obstacle], reach: F64) -> List<Surface> {
  var surfaces = List<Surface>()
  for obstacle in obstacles {
    radius = obstacle.radius + body.radius
    limit = reach + radius
    if obstacle.spine_bounds.gap_squared(Rectangle.at(body.position)) > limit * limit { continue }

    offset = body.position - obstacle.spine.at(obstacle.spine.nearest_fraction(body.position))
    outward = offset.normalize() else own_direction(body.id)
    surfaces.push(Surface { outward, gap: offset.length() - radius })
  }

  surfaces
}
