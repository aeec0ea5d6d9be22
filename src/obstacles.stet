// Things to steer around.

import ./geometry { Rectangle, Segment, Vector }
import ./problems { Problem, check_amount, check_point, is_valid_amount, is_valid_point }

// Covers every point within the radius of a segment. A circle's segment has no length.
pub type Obstacle {
  internal readonly spine: Segment,
  internal readonly radius: F64,
  internal readonly spine_bounds: Rectangle,
}

pub fn Obstacle.circle(center: Vector, radius: F64) -> Obstacle fails Problem {
  claim succeeds == (is_valid_point(center) and is_valid_amount(radius))

  check_point("center", center)
  check_amount("radius", radius)
  around(Segment { start: center, end: center }, radius)
}

// A straight wall with rounded ends. Join several to make any outline.
pub fn Obstacle.wall(start: Vector, end: Vector, thickness: F64 = 0.0) -> Obstacle fails Problem {
  claim succeeds == (is_valid_point(start) and is_valid_point(end) and is_valid_amount(thickness))

  check_point("start", start)
  check_point("end", end)
  check_amount("thickness", thickness)
  around(Segment { start, end }, thickness / 2.0)
}

// Whether the obstacle comes nearer than a distance to a line. Its bounds rule most out quickly.
internal fn Obstacle.is_within(self, distance: F64, line: Segment) -> Bool {
  limit = @radius + distance
  @spine_bounds.gap_squared(Rectangle.at(line.start).including(line.end)) < limit * limit
    and @spine.gap(line) < limit
}

fn around(spine: Segment, radius: F64) -> Obstacle {
  Obstacle { spine, radius, spine_bounds: Rectangle.at(spine.start).including(spine.end) }
}
