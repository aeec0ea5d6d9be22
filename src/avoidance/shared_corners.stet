// Holds a body in a corner that two barriers share, where an area's edge meets an obstacle or
// another area's edge.
//
// A barrier knows nothing of lower ones. In a corner that it shares with one, it would turn the
// body into the other side, and leave that no force. So the lower one adds to its own push whatever
// it takes to stop at the corner, and early enough that the higher one has little to do.

part of avoidance

// The corner that two limits would make if they were flat. The run-up is how far the body has in
// which to stop. That's only half of the way to where they'd meet, unless they face so alike that
// one helps the other, and it's negative once the body is in too far.
data SharedCorner { outward: Vector, run_up: F64 }

// Adds to a barrier's push the braking for the corners that it shares with higher ones.
fn with_shared_corners(body: Body, push: Vector, barrier: Barrier, barriers: Barriers) -> Vector {
  // A repeat makes no new corners. Nor do two clearances, since each knows of every obstacle.
  if barriers.above.has(barrier) { return push }

  var total = push
  for higher in barriers.above {
    (:area(area), other) | (other, :area(area)) = (barrier, higher) else continue
    total += brake_for_shared_corners(body, total, area, other, barriers)
  }

  total
}

// Returns the hardest braking that any corner of an area and another barrier needs, beyond a push.
fn brake_for_shared_corners(
  body: Body,
  push: Vector,
  area: Rectangle,
  other: Barrier,
  barriers: Barriers,
) -> Vector {
  // No corner needs braking for while either of its sides is further off than this.
  reach = 3.0 * braking_distance(body) + full_depth(body)
  edges = edges_of(body, area)
  if edges.all(edge => edge.room > reach) { return zero }

  sides = match other {
    :clearance(clearance) => surfaces_near(body, barriers.obstacles, clearance + reach)
      .map(surface => limit_of(surface, clearance))
    :area(second) => copy edges_of(body, second)[..]
  }

  var braking = zero
  for edge in edges {
    for side in sides {
      SharedCorner { outward, run_up } = SharedCorner.between(body, edge, side) else continue

      // One that opens past another edge is no way out.
      if edges.any(third => third.room < 0.0 and third.outward.dot(outward) < 0.0) { continue }
      done = max(push.dot(outward), 0.0) + held_along(body, outward, barriers)
      excess = -body.velocity.dot(outward) - allowed_speed(body, run_up) - done
      if excess <= braking.length() { continue }

      // The sides may not really meet, so a fast body isn't turned from a way between them.
      is_passing = run_up >= 0.0 and not is_slow(body)
      braking = (if is_passing { -body.velocity.normalize_or_zero() } else { outward }) * excess
    }
  }

  braking
}

// Returns none if the two face each other squarely, and so never meet.
fn SharedCorner.between(body: Body, a: Limit, b: Limit) -> SharedCorner? {
  opening = a.outward + b.outward
  length = opening.length()
  if length <= parallel_margin { return none }

  // Being far past one side doesn't put a body in a corner with the other.
  room = max(a.room, -full_depth(body)) + max(b.room, -full_depth(body))
  run_up = if room < 0.0 {
    room / max(length, 1.0)
  } else {
    room / length * max(a.outward.dot(b.outward), 0.5)
  }

  SharedCorner { outward: opening / length, run_up }
}

// The depth past a limit at which its push stops growing.
fn full_depth(body: Body) -> F64 { full_push(body) / body.gain }
