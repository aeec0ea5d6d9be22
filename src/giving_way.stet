// The urge to keep a clearance between bodies.
//
// A push here either works against a speed, or is a spring that both bodies feel alike. So giving
// way takes energy out of a crowd, and a packed one settles.

import ./barriers { Barriers }
import ./geometry { Vector, max_magnitude, shorten, zero }
import ./sight { Neighbor }
import ./surfaces { surfaces_near }
import ./urges { Body, away_from, full_push, is_slow }

// A course is head-on within this many radians, so that rounding doesn't pick the side.
const head_on_margin = 1e-6

// The most of its urge that a body acts on for one companion. The other may answer too, and at a
// half they shiver against walls.
const full_urgency = 0.375

// The most that it acts on for all that press on it, while it leans on an obstacle. That damps it
// too, and around a rock both push it the same way, so with more it overshoots in every step.
const leaning_urgency = 0.125

// A companion's own velocity and size.
pub data Motion { velocity: Vector, radius: F64 }

// A body and a companion. The velocity is the body's, as the companion sees it. They're within the
// clearance when the distance between their centers is under the reach.
data Encounter { away: Vector, velocity: Vector, distance: F64, reach: F64 }

pub fn give_way(
  body: Body,
  companions: [Neighbor],
  clearance: F64,
  barriers: Barriers,
  motion_of: fn(Neighbor) -> Motion,
) -> Vector {
  var threats = companions.map(companion => {
    other = motion_of(companion)
    Encounter {
      away: away_from(body, companion),
      velocity: body.velocity - other.velocity,
      distance: companion.distance_squared.sqrt(),
      reach: body.radius + other.radius + clearance,
    }
  })

  threats.retain(threat => threat.is_too_close() or threat.is_on_course())

  // Together they may answer a change of velocity only once over, or the body overshoots.
  total = max(threats.sum(threat => threat.urgency(body)), 1.0)
  pressing = threats.count(threat => threat.is_too_close())
  is_pinned = pressing > 0 and is_leaning(body, barriers)
  most = if is_pinned { leaning_urgency / F64(pressing) } else { full_urgency }
  var push = zero
  for threat in threats {
    urgency = threat.urgency(body) / total
    push += if threat.is_too_close() {
      threat.back_off(body, min(urgency, most))
    } else {
      threat.dodge() * urgency
    }
  }

  // A body that's pinned to a wall has no force left for its goal, and so nothing else to damp it.
  // The drag is kept to a small part of the squeeze, so that it hardly slows one that's walking.
  drag = shorten(body.velocity / 8.0, threats.sum(threat => threat.spring(body)) / 40.0)
  shorten(push - drag, 2.0 * full_push(body))
}

// Whether a body may be coming to rest inside the clearance that the higher barriers keep.
fn is_leaning(body: Body, barriers: Barriers) -> Bool {
  clearance = barriers.widest_clearance() else return false
  is_slow(body)
    and surfaces_near(body, barriers.obstacles, clearance).any(surface => surface.gap < clearance)
}

fn Encounter.is_too_close(self) -> Bool { @distance < @reach }

fn Encounter.is_on_course(self) -> Bool {
  @closing_speed() > 0.0 and @rightward_speed().abs() * @distance < @reach * @velocity.length()
}

// The body's right as it faces the companion. The two get opposite directions, so they agree on how
// to pass without knowing whether the other gives way.
fn Encounter.right(self) -> Vector { @away.perpendicular() }

fn Encounter.closing_speed(self) -> F64 { -@velocity.dot(@away) }

fn Encounter.rightward_speed(self) -> F64 { @velocity.dot(@right()) }

fn Encounter.is_head_on(self) -> Bool {
  @rightward_speed().abs() <= head_on_margin * @closing_speed().abs()
}

// Grows as the time left runs out. At the default weight, a body asks for four times the force that
// would change its course in just that time, which leaves some over for lower ranks to fight.
fn Encounter.urgency(self, body: Body) -> F64 {
  if @is_too_close() { return full_urgency }
  (gap, foresight) = (@distance - @reach, @closing_speed() * (body.weight / body.gain) / 4.0)
  if foresight >= full_urgency * gap { full_urgency } else { foresight / gap }
}

// Makes the least change of velocity that would just miss the companion, and brakes as well, since
// a wall or a turn for another may block the way. Both fade to nothing for a course that only
// grazes the clearance, and at the clearance this is the braking that `back_off` begins with.
fn Encounter.dodge(self) -> Vector {
  side = if @is_head_on() or @rightward_speed() > 0.0 { @right() } else { -@right() }
  sine = @reach / @distance
  outward = @away * sine + side * (1.0 - sine * sine).sqrt()
  change = max(-@velocity.dot(outward), 0.0)
  directness = change / @velocity.length()
  outward * change - @velocity * (2.0 * directness * (1.0 - directness))
}

// This is half as stiff as a wall's, since there's a body at each end.
fn Encounter.spring(self, body: Body) -> F64 {
  min(body.gain * max(@reach - @distance, 0.0) / 2.0, max_magnitude)
}

// The damping weakens the spring as they part, but never to nothing.
fn Encounter.back_off(self, body: Body, urgency: F64) -> Vector {
  (spring, damping) = (@spring(body), @closing_speed() * urgency)
  push = if damping >= 0.0 { spring + damping } else { spring * (spring / (spring - damping)) }

  // Without a nudge, two that are exactly in line could lean on each other for good.
  nudge = if @is_head_on() { min(push, @closing_speed().abs()) / 8.0 } else { 0.0 }
  @away * push + @right() * nudge
}
