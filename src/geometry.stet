// Vectors, segments and rectangles in the plane, and the range of numbers that the package works
// with.

import vectors

pub type Vector = vectors.Vec2<F64>

pub const zero = Vector { x: 0.0, y: 0.0 }

// A step multiplies several of the caller's numbers together and squares the product. Below this
// limit none of that can overflow.
pub const max_magnitude = 1e15

pub fn vector(x: F64, y: F64) -> Vector { Vector { x, y } }

// Scales a vector down to the given length, unless it's already shorter.
pub fn shorten(v: Vector, limit: F64) -> Vector {
  require v.x.abs() <= 1e25, v.y.abs() <= 1e25, 0.0 <= limit <= 1e25

  claim is_within(result, limit)
  claim is_shortened(result, v, limit)

  length = v.length()
  if length < limit { return v }

  // This is far below any real speed, and keeps the divisor away from where squares underflow.
  if length < 1e-25 { return zero }
  unit = v / length
  prove unit.x.abs() <= 2.0 and unit.y.abs() <= 2.0
  prove unit.x * unit.x + unit.y * unit.y <= 1.0 + 1e-14
  unit * limit
}

pub data Segment { start: Vector, end: Vector }

pub fn Segment.at(self, fraction: F64) -> Vector { @start.mix(@end, fraction) }

// How far along the segment, from 0 to 1, it comes nearest to a point.
pub fn Segment.nearest_fraction(self, point: Vector) -> F64 {
  along = @end - @start
  squared = along.length_squared()
  if squared > 0.0 { ((point - @start).dot(along) / squared).clamp(0.0, 1.0) } else { 0.0 }
}

pub fn Segment.distance_to(self, point: Vector) -> F64 {
  (point - @at(@nearest_fraction(point))).length()
}

// The shortest distance between two segments.
pub fn Segment.gap(self, other: Segment) -> F64 {
  if @parts(other) and other.parts(self) { return 0.0 }
  min(
    min(@distance_to(other.start), @distance_to(other.end)),
    min(other.distance_to(@start), other.distance_to(@end)),
  )
}

// Whether another segment's ends are on opposite sides of this one's line.
fn Segment.parts(self, other: Segment) -> Bool { @side_of(other.start) * @side_of(other.end) < 0.0 }

// This is positive on the left.
fn Segment.side_of(self, point: Vector) -> F64 { (@end - @start).cross(point - @start) }

pub fn is_in_triangle(point: Vector, a: Vector, b: Vector, c: Vector) -> Bool {
  sides = [(a, b), (b, c), (c, a)]
  sides.all(((start, end)) => Segment { start, end }.side_of(point) > 0.0)
    or sides.all(((start, end)) => Segment { start, end }.side_of(point) < 0.0)
}

pub data Rectangle { low: Vector, high: Vector }

pub fn Rectangle.at(point: Vector) -> Rectangle { Rectangle { low: point, high: point } }

pub fn Rectangle.including(self, point: Vector) -> Rectangle {
  Rectangle { low: @low.min(point), high: @high.max(point) }
}

// Moves each side in by the margin, but not past the middle.
pub fn Rectangle.inset(self, margin: F64) -> Rectangle {
  (middle, shift) = ((@low + @high) / 2.0, vector(margin, margin))
  Rectangle { low: middle.min(@low + shift), high: middle.max(@high - shift) }
}

// The square of the shortest distance between two rectangles. Rounding never makes it more than the
// `length_squared` between a point of each, so a search can rule a rectangle out by it.
pub fn Rectangle.gap_squared(self, other: Rectangle) -> F64 {
  // Both differences start from this rectangle, as an offset does, which the proof of that needs.
  zero.max(@low - other.high).max(-(@high - other.low)).length_squared()
}

// The longest step at the highest speed doesn't take an agent this far. A NaN isn't bounded.
pub fn is_bounded(point: Vector) -> Bool { -1e28 <= point.x <= 1e28 and -1e28 <= point.y <= 1e28 }

pub spec fn encloses(bounds: Rectangle, point: Vector) -> Bool {
  -1e28 <= bounds.low.x <= point.x <= bounds.high.x <= 1e28
    and -1e28 <= bounds.low.y <= point.y <= bounds.high.y <= 1e28
}

// Whether a vector is no longer than the limit, beyond rounding.
pub spec fn is_within(v: Vector, limit: F64) -> Bool {
  (v.x * v.x + v.y * v.y).sqrt() <= limit * (1.0 + 1e-12) + 1e-20
}

// Whether a vector is the original if that's under the limit, and otherwise the one as long as the
// limit that points the same way, beyond rounding.
pub spec fn is_shortened(v: Vector, original: Vector, limit: F64) -> Bool {
  length = original.length()
  if length < limit { return identical(v, original) }
  identical(v, if length < 1e-25 { zero } else { original / length * limit })
}
