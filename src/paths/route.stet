// Makes a route from its points, and measures places on it.

part of paths

pub type Route {
  pub readonly id: u64,
  legs: List<Leg>,
  length: F64,
  half_width: F64,
  is_loop: Bool,
} where not legs.is_empty()

// The start is the distance along the path at which the leg begins.
data Leg { segment: Segment, direction: Vector, start: F64, length: F64 }

pub fn Route.new(points: [Vector], width: F64, is_loop: Bool) -> Route fails Problem {
  claim succeeds == (is_valid_path(points, is_loop) and is_valid_amount(width))

  for point in points { check_point("points", point) }
  check_amount("width", width)

  var legs = List<Leg>(), length = 0.0
  leg_count = if is_loop { points.size } else { points.size - 1 }
  for i in 0..leg_count {
    invariant legs.is_empty() == every done in 0..i { not has_leg_from(points, done) }

    segment = Segment { start: points[i], end: points[(i + 1) % points.size] }
    along = segment.end - segment.start
    direction = along.normalize() else continue  // A repeated point adds nothing.
    legs.push(Leg { segment, direction, start: length, length: along.length() })
    length += along.length()
  }

  if legs.is_empty() { fail :path_too_short }
  Route { id: hash_of(points), legs, length, half_width: width / 2.0, is_loop }
}

// The points are in range, and some leg between them has a length.
pub spec fn is_valid_path(points: [Vector], is_loop: Bool) -> Bool {
  leg_count = if is_loop { points.size } else { points.size - 1 }
  points.all(point => is_valid_point(point)) and any i in 0..leg_count { has_leg_from(points, i) }
}

spec fn has_leg_from(points: [Vector], i: Int) -> Bool {
  0 <= i < points.size and (points[(i + 1) % points.size] - points[i]).normalize() is not none
}

// Adding 0 turns -0.0 into 0.0, which is the same number with other bits.
fn hash_of(points: [Vector]) -> u64 {
  var bytes = List<u8>()
  for point in points {
    bytes.put_le64((point.x + 0.0).bits())
    bytes.put_le64((point.y + 0.0).bits())
  }

  xxh.xxh64(bytes)
}

// Whether this isn't a loop, and has the leg that a place is on.
pub spec fn Route.is_open_at(self, place: Place) -> Bool { not @is_loop and place.leg < @legs.size }

fn Route.point_at(self, place: Place) -> Vector { @legs[place.leg].segment.at(place.fraction) }

fn Route.distance_to(self, place: Place) -> F64 {
  @legs[place.leg].start + @legs[place.leg].length * place.fraction
}

// How far it is along the path from one place to a later one, which may be in a loop's next lap.
fn Route.length_between(self, from: Place, to: Place) -> F64 {
  lap = if to.leg < from.leg { @length } else { 0.0 }
  @distance_to(to) + lap - @distance_to(from)
}

// The leg that's this far along the path. A loop's second lap counts too.
fn Route.leg_at(self, distance: F64) -> Leg {
  along = if @is_loop and distance >= @length { distance - @length } else { distance }
  @legs[@legs[1..].partition_point(leg => leg.start <= along)]
}

fn Route.nearest_on(self, leg: Size, body: Body) -> Place {
  Place { leg, fraction: @legs[leg].segment.nearest_fraction(body.position) }
}

fn Route.gap(self, place: Place, body: Body) -> F64 { (@point_at(place) - body.position).length() }
