// A line through some points, and the urge to follow it.
//
// Nothing records how far along it an agent is. Each step finds that from where the agent is and
// which way it's going, so an agent that was scared off a path rejoins it at the nearest place.

import ./geometry { Segment, Vector, shorten }
import ./problems { Problem, check_amount, check_point }
import ./urges { Body, approach_speed }

pub type Route { legs: List<Leg>, length: F64, half_width: F64, is_loop: Bool }
  where not legs.is_empty()

// The start is the distance along the path at which the leg begins.
data Leg { segment: Segment, direction: Vector, start: F64, length: F64 }

// A place on the path, and its distance from the path's start.
data Place { point: Vector, distance: F64 }

pub fn Route.new(points: [Vector], width: F64, is_loop: Bool) -> Route fails Problem {
  for point in points { check_point("points", point) }
  check_amount("width", width)

  var legs = List<Leg>(), length = 0.0
  leg_count = if is_loop { points.size } else { points.size - 1 }
  for i in 0..leg_count {
    segment = Segment { start: points[i], end: points[(i + 1) % points.size] }
    along = segment.end - segment.start
    direction = along.normalize() else continue  // A repeated point adds nothing.
    legs.push(Leg { segment, direction, start: length, length: along.length() })
    length += along.length()
  }

  if legs.is_empty() { fail :path_too_short }
  Route { legs, length, half_width: width / 2.0, is_loop }
}

// Aims for a point further along, but keeps as much of the body's sideways offset as fits in the
// path's width, so that a crowd isn't squeezed into single file.
pub fn Route.follow(self, body: Body) -> Vector {
  here = @place_of(body)
  offset = body.position - here.point
  lane = shorten(offset, @half_width)
  ahead = turning_distance(body)
  (distance, speed) = if @is_loop {
    // On a small loop, looking too far ahead would come all the way around, and point backward.
    ((here.distance + min(ahead, @length / 4.0)).floor_mod(@length), body.max_speed)
  } else {
    remaining = max(@length - here.distance, 0.0) + (offset - lane).length()
    (here.distance + ahead, approach_speed(body, remaining))
  }

  (@point_at(distance) + lane - body.position).normalize_or_zero() * speed - body.velocity
}

// Where a path crosses or doubles back on itself, the nearest leg may not be the one that the body
// is on. So a leg counts as further away the more it differs from the body's heading.
fn Route.place_of(self, body: Body) -> Place {
  heading = body.velocity / body.max_speed
  bias = @half_width + turning_distance(body) / 2.0
  var best = Place { point: @legs[0].segment.start, distance: 0.0 }, least = F64.infinity()
  for leg in @legs {
    fraction = leg.segment.nearest_fraction(body.position)
    point = leg.segment.at(fraction)
    cost = (point - body.position).length() - bias * leg.direction.dot(heading)
    if cost < least {
      (best, least) = (Place { point, distance: leg.start + leg.length * fraction }, cost)
    }
  }

  best
}

// Returns the point at a distance along the path, or the last one if that's past the end.
fn Route.point_at(self, distance: F64) -> Vector {
  leg = @legs[@legs.partition_point(earlier => earlier.start <= distance) - 1]
  leg.segment.at(min((distance - leg.start) / leg.length, 1.0))
}

// How far a body goes at full speed while it makes a turn, given both its force and its gain.
fn turning_distance(body: Body) -> F64 {
  max(body.max_speed * body.max_speed / body.max_force, 2.0 * body.max_speed / body.gain)
}
