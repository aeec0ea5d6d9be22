// The urges that keep an agent off obstacles and inside an area. Each surface sets a limit on how
// fast the agent may approach it, and the agent wants to shed any speed above that.

import math { tau }
import ./barriers { Barrier, Barriers }
import ./geometry { Rectangle, Vector, shorten, vector, zero }
import ./surfaces { Surface, surfaces_near }
import ./urges { Body, approach_speed, braking_distance, full_push, is_slow }

// Two surfaces count as parallel within this many radians, so that rounding doesn't make a corner.
const parallel_margin = 1e-6

// A surface within this many clearances is nearby, and helps to hem a body in.
const nearby = 1.5

const compass: List<Vector> =
  List.filled_by(16, i => vector((F64(i) * tau / 16.0).cos(), (F64(i) * tau / 16.0).sin()))

// The urge of a barrier, given those that are ranked above it.
pub fn hold(body: Body, barrier: Barrier, barriers: Barriers) -> Vector {
  var push = match barrier {
    :clearance(clearance) => avoid_obstacles(body, clearance, barriers)
    :area(area) => stay_within(body, area, barriers)
  }

  // A repeat makes no new corners. Nor do two clearances, since each knows of every obstacle.
  if barriers.above.has(barrier) { return push }
  for higher in barriers.above {
    (:area(area), other) | (other, :area(area)) = (barrier, higher) else continue
    push += brake_for_corners(body, area, other, barriers, push)
  }

  push
}

// A barrier knows nothing of lower ones. In a corner that it shares with one, it would turn the
// body into the other side, and leave that no force. So the lower one adds to its own push whatever
// it takes to stop at the corner, and early enough that the higher one has little to do.
fn brake_for_corners(
  body: Body,
  area: Rectangle,
  other: Barrier,
  barriers: Barriers,
  push: Vector,
) -> Vector {
  // No corner needs braking for while either of its sides is further off than this.
  reach = 3.0 * braking_distance(body) + full_depth(body)
  edges = edges_of(body, area)
  if edges.all(edge => edge.gap > reach) { return zero }

  sides = match other {
    :clearance(clearance) => surfaces_near(body, barriers.obstacles, clearance + reach)
      .map(surface => Surface { ..surface, gap: surface.gap - clearance })
    :area(second) => copy edges_of(body, second)[..]
  }

  var braking = zero
  for edge in edges {
    for side in sides {
      Surface { outward, gap } = corner_between(body, edge, side) else continue

      // One that opens past another edge is no way out.
      if edges.any(third => third.gap < 0.0 and third.outward.dot(outward) < 0.0) { continue }
      done = max(push.dot(outward), 0.0) + held_along(body, outward, barriers)
      excess = -body.velocity.dot(outward) - allowed_speed(body, gap) - done
      if excess <= braking.length() { continue }

      // The sides may not really meet, so a fast body isn't turned from a way between them.
      is_passing = gap >= 0.0 and not is_slow(body)
      braking = (if is_passing { -body.velocity.normalize_or_zero() } else { outward }) * excess
    }
  }

  braking
}

// A surface across the corner that two others would make if they were flat. It counts as only half
// as far off as where they'd meet, unless they face so alike that one helps the other.
fn corner_between(body: Body, a: Surface, b: Surface) -> Surface? {
  opening = a.outward + b.outward
  length = opening.length()
  if length <= parallel_margin { return none }

  // Being far past one side doesn't put a body in a corner with the other.
  room = max(a.gap, -full_depth(body)) + max(b.gap, -full_depth(body))
  gap = if room < 0.0 {
    room / max(length, 1.0)
  } else {
    room / length * max(a.outward.dot(b.outward), 0.5)
  }

  Surface { outward: opening / length, gap }
}

fn avoid_obstacles(body: Body, clearance: F64, barriers: Barriers) -> Vector {
  reach = max(clearance + braking_distance(body), nearby * clearance)
  surfaces = surfaces_near(body, barriers.obstacles, reach)
  if surfaces.is_empty() { return zero }
  if is_hemmed_in(body, surfaces, clearance) { return settle(body, surfaces, clearance, barriers) }

  var pushes = Pushes {}
  for surface in surfaces {
    pushes.add(push_from_surface(body, surface.outward, surface.gap - clearance, barriers))
  }

  with_swerve(body, pushes.combined() + push_from_corner(body, surfaces, clearance), barriers)
    + stop_short(body, surfaces, clearance)
}

// In a narrow corner the walls' pushes nearly cancel, so the body also has to be able to stop
// before whatever is straight ahead.
fn stop_short(body: Body, surfaces: [Surface], clearance: F64) -> Vector {
  heading = body.velocity.normalize_or_zero()
  var free_run = F64.infinity()
  for surface in surfaces {
    closing = -heading.dot(surface.outward)
    if closing > 0.0 {
      free_run = min(free_run, max(surface.gap - clearance / 2.0, 0.0) / closing)
    }
  }

  -heading * max(body.velocity.length() - approach_speed(body, free_run), 0.0)
}

// A body that's inside an obstacle isn't to settle there, and may need to swerve to get out.
fn is_hemmed_in(body: Body, surfaces: [Surface], clearance: F64) -> Bool {
  is_slow(body)
    and surfaces.all(surface => surface.gap >= 0.0)
    and surfaces.any(surface => surface.gap < clearance)
    and surfaces.count(surface => surface.gap < nearby * clearance) > 1
}

// Holds a body that's hemmed in, so that it comes to rest. That takes three things:
// - All the surfaces together may answer a change in its velocity hardly more than one would, or it
//   overshoots in every step.
// - It mustn't swerve, which would turn each bump from one surface to the next into speed.
// - The push mustn't jump as a surface starts to count, or the body shivers on that very spot.
fn settle(body: Body, surfaces: [Surface], clearance: F64, barriers: Barriers) -> Vector {
  // Only the surfaces that it's moving toward mind its speed, so opposite ones don't both brake it.
  pushes = surfaces.map(surface => {
    velocity = if body.velocity.dot(surface.outward) < 0.0 { body.velocity } else { zero }
    push_from_surface(Body { ..body, velocity }, surface.outward, surface.gap - clearance, barriers)
  })

  // Two surfaces are combined as usual, which holds a body more firmly in their corner.
  var usual = Pushes {}
  for push in pushes { usual.add(push) }
  push = usual.combined()
    .mix(shorten(strongest_each_way(pushes), usual.longest), crowding(surfaces, clearance))

  // Stopping short adds to the walls' own braking, so it's halved. Walls that face each other are
  // so stiff together that it may only brake along them.
  var braking = stop_short(body, surfaces, clearance) / 2.0
  if pushes.any(one => one.dot(usual.sum) < 0.0) {
    nearest = surfaces.min_by(surface => surface.gap) else panic("it's hemmed in")
    braking -= nearest.outward * braking.dot(nearest.outward)
  }

  // The walls hardly brake a swing along a thin wedge, so there's a little drag.
  shorten(push + push_from_corner(body, surfaces, clearance), 2.0 * full_push(body))
    + braking
    - body.velocity / 100.0
}

// Rises from 0 to 1 as a third surface comes from nearby to within the clearance.
fn crowding(surfaces: [Surface], clearance: F64) -> F64 {
  limit = nearby * clearance
  gaps = surfaces.map(surface => surface.gap).filter(gap => gap < limit).sorted_by(gap => gap)
  third = gaps.get(2) else return 0.0
  min((limit - third) / (limit - clearance), 1.0)
}

// Counts only the strongest push in each direction, so it doesn't matter how many pieces a wall
// has, even if another wall faces it. The scale is the one at which a lone push comes out as it is.
fn strongest_each_way(pushes: [Vector]) -> Vector {
  var total = zero
  for direction in compass {
    var strongest = 0.0
    for push in pushes { strongest = max(strongest, push.dot(direction)) }
    total += direction * strongest
  }

  total * (4.0 / F64(compass.size))
}

// Braking can't keep lower ranks from inching a body into a narrow corner. So where its sides are
// less than one clearance apart, this pushes toward the opening. At the tip, that's as hard as a
// flat wall pushes a body that touches it.
fn push_from_corner(body: Body, surfaces: [Surface], clearance: F64) -> Vector {
  too_close = surfaces.filter(surface => surface.gap < clearance)
  nearest = too_close.min_by(surface => surface.gap) else return zero
  facing = too_close.filter(surface => surface.outward.dot(nearest.outward) < 0.0)
  opposite = facing.min_by(surface => surface.gap) else return zero
  (width, opening) = (nearest.gap + opposite.gap, nearest.outward + opposite.outward)
  if width >= clearance { return zero }

  speed = retreat_speed(body, clearance - width)
  if opening.length() > parallel_margin { return opening / opening.length() * speed }

  // Parallel sides are a corridor, unless they overlap. Then the way out is along the seam.
  if width < 0.0 { sideways(body, nearest.outward) * speed } else { zero }
}

// Adds up the pushes of several surfaces. `squares` is the sum of their squared lengths.
type Pushes { sum: Vector = zero, squares: F64 = 0.0, longest: F64 = 0.0 }

fn Pushes.add(edit self, push: Vector) {
  @sum += push
  @squares += push.length_squared()
  @longest = max(@longest, push.length())
}

// Surfaces that face the same way ask for the same braking, and their sum would throw the body
// back. So it's cut to the length that gives them, on average, what they asked for, but never to
// less than the longest. That leaves it alone if they're square to each other or opposed.
fn Pushes.combined(self) -> Vector {
  length = @sum.length()
  if length * length <= @squares { return @sum }
  shorten(@sum, max(@squares / length, @longest))
}

fn stay_within(body: Body, area: Rectangle, barriers: Barriers) -> Vector {
  var push = zero
  for edge in edges_of(body, area) {
    push += push_from_surface(body, edge.outward, edge.gap, barriers)
  }

  with_swerve(body, push, barriers)
}

fn edges_of(body: Body, area: Rectangle) -> [Surface; 4] {
  room = area.inset(body.radius)
  (above_low, below_high) = (body.position - room.low, room.high - body.position)
  [
    Surface { outward: vector(1.0, 0.0), gap: above_low.x },
    Surface { outward: vector(0.0, 1.0), gap: above_low.y },
    Surface { outward: vector(-1.0, 0.0), gap: below_high.x },
    Surface { outward: vector(0.0, -1.0), gap: below_high.y },
  ]
}

fn push_from_surface(body: Body, outward: Vector, gap: F64, barriers: Barriers) -> Vector {
  // Barriers that each held a body in full would together throw it back, so a lower one only adds
  // what the higher ones leave undone. It doesn't make up for one that pushes the other way, or
  // they'd outbid each other. A fast body gets all the braking that there is.
  done = if is_slow(body) { held_along(body, outward, barriers) } else { 0.0 }
  outward * max(-body.velocity.dot(outward) - allowed_speed(body, gap) - done, 0.0)
}

// A negative gap means that the body is past the surface, and then it has to be moving back out.
// That's stiffer than the approach, so that lower ranks can't press it far in.
fn allowed_speed(body: Body, gap: F64) -> F64 {
  if gap >= 0.0 { approach_speed(body, gap) } else { -retreat_speed(body, -gap) }
}

// The change of velocity in a direction that the higher barriers have already asked for.
fn held_along(body: Body, direction: Vector, barriers: Barriers) -> F64 {
  barriers.push_along(direction) / body.gain
}

fn retreat_speed(body: Body, depth: F64) -> F64 { min(body.gain * depth, full_push(body)) }

// The depth past a surface at which its push stops growing.
fn full_depth(body: Body) -> F64 { full_push(body) / body.gain }

// Adds a turn to the braking, so that a body goes around what's dead ahead instead of stopping. The
// turn is square to the total push, since turns from each wall of a corner could cancel the
// braking. It fades with the speed, so a body that's held against a surface comes to rest.
fn with_swerve(body: Body, push: Vector, barriers: Barriers) -> Vector {
  outward = push.normalize() else return zero
  braking = shorten(push, 2.0 * full_push(body))

  // Turning along this surface would only run the body into the barrier that's already holding it.
  if is_slow(body) and not barriers.pushes.is_empty() { return braking }
  turn = min(braking.length(), max(-body.velocity.dot(outward), 0.0)) / 2.0
  braking + sideways(body, outward) * turn
}

// Of the two directions along a surface, returns the one that's nearer to the body's heading.
fn sideways(body: Body, outward: Vector) -> Vector {
  side = outward.perpendicular()
  if body.velocity.dot(side) >= 0.0 { side } else { -side }
}
