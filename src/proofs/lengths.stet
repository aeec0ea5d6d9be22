// Lemmas about the lengths of vectors, with rounding. They're only used by proofs.
//
// The prover doesn't know the triangle inequality, and squaring a sum loses too much to rounding.
// So these measure how far each vector reaches in one direction, where the reaches just add up.

import ../geometry { Vector }

// Adding part of a request to a force lengthens it by no more than that part.
pub proof fn grant_adds_its_length(force: Vector, request: Vector, granted: F64) {
  require force.length() <= 2e15, request.length() <= 1e28
  require 0.0 < granted <= request.length(), granted <= 1e15

  claim (force + request * (granted / request.length())).length()
    <= (force.length() + granted) * (1.0 + 3e-13) + 1e-22

  grant = request * (granted / request.length())
  sum = force + grant
  fits_its_length(force)
  fits_its_length(request)
  grant_fits(request, granted)
  if sum.length() >= 1e-25 {
    direction = sum / sum.length()
    own_direction_gives_length(sum)
    reach_of_sum(direction, force, grant, 2.0 * (force.length() + granted) + 1e-24)
    reach_of_vector(direction, force)
    reach_of_grant(direction, request, granted)
    errors_of_sum(
      (sum.length(), direction.dot(sum)),
      (force.length(), direction.dot(force)),
      (granted, direction.dot(grant)),
    )
  }
}

// Gathers the rounding errors. Each pair is a vector's length, and its reach along the sum.
proof fn errors_of_sum(sum: (F64, F64), a: (F64, F64), b: (F64, F64)) {
  require 0.0 <= a.0 <= 2e15, 0.0 <= b.0 <= 2e15, a.1.abs() <= 1e17, b.1.abs() <= 1e17
  require sum.1.abs() <= 1e17, sum.0 <= sum.1 * (1.0 + 1e-14) + 1e-25
  require sum.1 <= a.1 + b.1 + (2.0 * (a.0 + b.0) + 1e-24) * 2e-14 + 1e-25
  require a.1 <= a.0 * (1.0 + 2e-13) + 1e-23, b.1 <= b.0 * (1.0 + 2e-13) + 1e-23

  claim sum.0 <= (a.0 + b.0) * (1.0 + 3e-13) + 1e-22

  (most_a, most_b) = (a.0 * (1.0 + 2e-13) + 1e-23, b.0 * (1.0 + 2e-13) + 1e-23)
  prove a.1 + b.1 <= most_a + most_b
  prove sum.1 <= most_a + most_b + (2.0 * (a.0 + b.0) + 1e-24) * 2e-14 + 1e-25
  prove sum.1 <= (a.0 + b.0) * (1.0 + 2.6e-13) + 3e-23
}

spec fn fits(v: Vector, limit: F64) -> Bool { v.x.abs() <= limit and v.y.abs() <= limit }

spec fn is_direction(v: Vector) -> Bool { fits(v, 1.5) and v.dot(v) <= 1.0 + 1e-14 }

proof fn fits_its_length(v: Vector) {
  require v.length() <= 1e28

  claim fits(v, 1.5 * v.length() + 1e-25)
}

proof fn own_direction_gives_length(v: Vector) {
  require fits(v, 1e29), v.length() >= 1e-25

  claim is_direction(v / v.length())
  claim v.length() <= (v / v.length()).dot(v) * (1.0 + 1e-14) + 1e-25
}

proof fn reach_of_sum(direction: Vector, a: Vector, b: Vector, limit: F64) {
  require fits(direction, 2.0), 0.0 <= limit <= 1e16, fits(a, limit), fits(b, limit)

  claim direction.dot(a + b) <= direction.dot(a) + direction.dot(b) + limit * 2e-14 + 1e-25
}

proof fn reach_of_direction(a: Vector, b: Vector) {
  require is_direction(a), is_direction(b)

  claim a.dot(b) <= 1.0 + 2e-14

  // A square is never negative.
  prove (a.x - b.x) * (a.x - b.x) >= 0.0 and (a.y - b.y) * (a.y - b.y) >= 0.0
}

proof fn reach_of_scaled(direction: Vector, unit: Vector, length: F64) {
  require fits(direction, 2.0), fits(unit, 1.5), direction.dot(unit) <= 1.0 + 2e-14
  require 0.0 <= length <= 2e15

  claim direction.dot(unit * length) <= length * (1.0 + 4e-14) + 1e-25
  claim fits(unit * length, 2.0 * length + 1e-24)
}

proof fn reach_of_nearby(direction: Vector, a: Vector, b: Vector, length: F64) {
  require fits(direction, 2.0), 0.0 <= length <= 2e15
  require fits(a, 2.0 * length + 1e-24), fits(b, 2.0 * length + 1e-24)
  require fits(a - b, length * 4e-15 + 1e-25)

  claim direction.dot(a) <= direction.dot(b) + length * 1e-13 + 2e-24

  reach_of_difference(direction, a, b, 2.0 * length + 1e-24)
  reach_of_short(direction, a - b, length * 4e-15 + 1e-25)
  errors_of_nearby(direction.dot(a), direction.dot(b), direction.dot(a - b), length)
}

proof fn errors_of_nearby(a: F64, b: F64, difference: F64, length: F64) {
  require 0.0 <= length <= 2e15, b.abs() <= 5.0 * (2.0 * length + 1e-24) + 1e-25
  require difference.abs() <= 5.0 * (length * 4e-15 + 1e-25) + 1e-25
  require a <= b + difference + (2.0 * length + 1e-24) * 2e-14 + 1e-25

  claim a <= b + length * 1e-13 + 2e-24
}

proof fn reach_of_difference(direction: Vector, a: Vector, b: Vector, limit: F64) {
  require fits(direction, 2.0), 0.0 <= limit <= 1e16, fits(a, limit), fits(b, limit)

  claim direction.dot(a) <= direction.dot(b) + direction.dot(a - b) + limit * 2e-14 + 1e-25
}

proof fn reach_of_short(direction: Vector, v: Vector, limit: F64) {
  require fits(direction, 2.0), 0.0 <= limit <= 1e16, fits(v, limit)

  claim direction.dot(v).abs() <= 5.0 * limit + 1e-25
}

proof fn errors_of_grant(reach: F64, nearby_reach: F64, part: F64) {
  require 0.0 <= part <= 2e15, nearby_reach.abs() <= 1e17
  require reach <= nearby_reach + part * 1e-13 + 2e-24, nearby_reach <= part * (1.0 + 4e-14) + 1e-25

  claim reach <= part * (1.0 + 2e-13) + 1e-23
}

proof fn scaling_in_either_order(x: F64, length: F64, part: F64) {
  require 1e-25 <= length <= 2e29, x.abs() <= 1e29, (x / length).abs() <= 2.0
  require 0.0 <= part <= length, part <= 2e15

  claim (x * (part / length) - x / length * part).abs() <= part * 4e-15 + 1e-25
}

proof fn grant_fits(v: Vector, part: F64) {
  require v.length() <= 1e28, 0.0 < part <= v.length(), part <= 2e15

  claim fits(v * (part / v.length()), 2.0 * part + 1e-24)

  component_fits(v.x, v.length(), part)
  component_fits(v.y, v.length(), part)
}

proof fn component_fits(x: F64, length: F64, part: F64) {
  require 0.0 < part <= length <= 1e28, part <= 2e15, x.abs() <= 1.5 * length + 1e-25

  claim (x * (part / length)).abs() <= 2.0 * part + 1e-24

  prove 0.0 <= part / length <= 1.0
}

proof fn reach_of_grant(direction: Vector, v: Vector, part: F64) {
  require is_direction(direction), v.length() <= 1e28, 0.0 < part <= v.length(), part <= 2e15

  claim direction.dot(v * (part / v.length())) <= part * (1.0 + 2e-13) + 1e-23

  grant_fits(v, part)
  if v.length() >= 1e-25 {
    unit = v / v.length()
    own_direction_gives_length(v)

    // A unit vector reaches at most 1 in any direction, and the grant is nearly a multiple of one.
    reach_of_direction(direction, unit)
    reach_of_scaled(direction, unit, part)
    scaling_in_either_order(v.x, v.length(), part)
    scaling_in_either_order(v.y, v.length(), part)
    reach_of_nearby(direction, v * (part / v.length()), unit * part, part)
    errors_of_grant(direction.dot(v * (part / v.length())), direction.dot(unit * part), part)
  }
}

proof fn reach_of_vector(direction: Vector, v: Vector) {
  require is_direction(direction), v.length() <= 2e15

  claim direction.dot(v) <= v.length() * (1.0 + 2e-13) + 1e-23

  fits_its_length(v)
  if v.length() >= 1e-25 {
    unit = v / v.length()
    own_direction_gives_length(v)
    reach_of_direction(direction, unit)
    reach_of_scaled(direction, unit, v.length())
    reach_of_nearby(direction, v, unit * v.length(), v.length())
  }
}
