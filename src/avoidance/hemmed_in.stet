// Brings a slow body to rest where several obstacles are close to it, as in a corner, in a corridor
// or at a wall that's in pieces.

part of avoidance

// A surface within this many clearances is nearby, and helps to hem a body in.
const nearby = 1.5

const compass: List<Vector> =
  List.filled_by(16, i => vector((F64(i) * tau / 16.0).cos(), (F64(i) * tau / 16.0).sin()))

// A body that's inside an obstacle isn't to settle there, and may need to swerve to get out.
fn is_hemmed_in(body: Body, surfaces: [Surface], clearance: F64) -> Bool {
  is_slow(body)
    and surfaces.all(surface => surface.gap >= 0.0)
    and surfaces.any(surface => surface.gap < clearance)
    and surfaces.count(surface => surface.gap < nearby * clearance) > 1
}

// Holds a body that's hemmed in, so that it comes to rest. That takes three things:
// - All the surfaces together may answer a change in its velocity hardly more than one would, or it
//   overshoots in every step.
// - It mustn't swerve, which would turn each bump from one surface to the next into speed.
// - The push mustn't jump as a surface starts to count, or the body shivers on that very spot.
fn hold_hemmed_in(body: Body, surfaces: [Surface], clearance: F64, barriers: Barriers) -> Vector {
  // Only the surfaces that it's moving toward mind its speed, so opposite ones don't both brake it.
  pushes = surfaces.map(surface => {
    velocity = if body.velocity.dot(surface.outward) < 0.0 { body.velocity } else { zero }
    push_from(Body { ..body, velocity }, limit_of(surface, clearance), barriers)
  })

  // Two surfaces are combined as usual, which holds a body more firmly in their corner.
  var usual = Pushes {}
  for push in pushes { usual.add(push) }
  push = usual.combined()
    .mix(shorten(strongest_each_way(pushes), usual.longest), crowding(surfaces, clearance))

  // Braking for a wedge adds to the walls' own braking, so it's halved. Walls that face each other
  // are so stiff together that it may only brake along them.
  var braking = brake_into_wedge(body, surfaces, clearance) / 2.0
  if pushes.any(one => one.dot(usual.sum) < 0.0) {
    nearest = surfaces.min_by(surface => surface.gap) else panic("it's hemmed in")
    braking -= nearest.outward * braking.dot(nearest.outward)
  }

  // The walls hardly brake a swing along a thin wedge, so there's a little drag.
  shorten(push + push_out_of_wedge(body, surfaces, clearance), 2.0 * full_push(body))
    + braking
    - body.velocity / 100.0
}

// Rises from 0 to 1 as a third surface comes from nearby to within the clearance.
fn crowding(surfaces: [Surface], clearance: F64) -> F64 {
  limit = nearby * clearance
  gaps = surfaces.map(surface => surface.gap).filter(gap => gap < limit).sorted_by(gap => gap)
  third = gaps.get(2) else return 0.0
  min((limit - third) / (limit - clearance), 1.0)
}

// Counts only the strongest push in each direction, so it doesn't matter how many pieces a wall
// has, even if another wall faces it. The scale is the one at which a lone push comes out as it is.
fn strongest_each_way(pushes: [Vector]) -> Vector {
  var total = zero
  for direction in compass {
    var strongest = 0.0
    for push in pushes { strongest = max(strongest, push.dot(direction)) }
    total += direction * strongest
  }

  total * (4.0 / F64(compass.size))
}
