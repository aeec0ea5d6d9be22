// Tells whether obstacles are in a body's way, so that it doesn't cut across one to follow a path.

import ./geometry { Rectangle, Segment, Vector, is_in_triangle, zero }
import ./obstacles { Obstacle }
import ./urges { Body }

// The obstacles that a body avoids at a higher rank than its path, and its clearance from them.
pub data Scenery { obstacles: [Obstacle] = [], clearance: F64 = 0.0 }

// Some obstacles near a body. The margin is how far its center should stay from them.
pub data Hazards { obstacles: List<Obstacle> = [], position: Vector = zero, margin: F64 = 0.0 }

// A way may go this far into the clearance, so that a body that's right at it can still move.
pub fn Scenery.leeway(self) -> F64 { @clearance / 10.0 }

// Leaves out most of the obstacles that are out of reach of a rectangle.
pub fn Scenery.around(self, bounds: Rectangle, reach: F64) -> List<Obstacle> {
  @obstacles.filter(obstacle => {
    limit = reach + obstacle.radius
    obstacle.spine_bounds.gap_squared(bounds) <= limit * limit
  })
}

// Returns the obstacles that could block a body's way to anywhere within a distance of a point.
pub fn Scenery.hazards_near(self, body: Body, point: Vector, distance: F64) -> Hazards {
  margin = body.radius + @clearance - @leeway()
  var obstacles = @around(Rectangle.at(body.position).including(point), distance + margin)
  way = Segment { start: body.position, end: point }
  obstacles.retain(obstacle => obstacle.is_within(distance + margin, way))
  Hazards { obstacles, position: body.position, margin }
}

// Whether the straight way to a point goes inside the margin, and further in than its ends are.
pub fn Hazards.block(self, point: Vector) -> Bool {
  way = Segment { start: @position, end: point }
  @obstacles.any(obstacle => {
    gap = obstacle.spine.gap(way)
    gap < obstacle.radius + @margin
      and gap < min(obstacle.spine.distance_to(way.start), obstacle.spine.distance_to(way.end))
  })
}

// Whether the body can head for the end of a line in place of its start. It can't if that way is
// blocked, or passes an obstacle on the other side.
pub fn Hazards.allow_shortcut(self, line: Segment) -> Bool {
  not @block(line.end) and not @obstacles.any(obstacle => {
    is_in_triangle(obstacle.spine.start, @position, line.start, line.end)
  })
}
