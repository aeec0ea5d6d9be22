// Moves a body's place forward along a path, and finds the later place that it aims for.

part of paths

// A body looks ahead by at most this part of a path's length, or it would cut out most of a short
// one.
const longest_reach = 0.25

// A body's place on a path, and the later one that it aims for. That's cut short if an
// obstacle is in the way of the rest.
data Stretch { here: Place, target: Place, detour: Detour = :needless, is_cut_short: Bool = false }

// Moves a place forward for as long as that brings it nearer to the body. It only looks as far as
// the body was aiming, so other legs that pass nearby can't capture it.
fn Route.advanced(self, from: Place, body: Body, lane: Lane, barriers: Barriers) -> Stretch {
  require from.leg < @legs.size

  claim @is_loop or not is_before(result.here, from)

  var stretch = @stretch_from(@along_leg(from, body, barriers), body, lane, barriers)
  for _ in @legs {
    place = @nearer_place(stretch, body) else break
    stretch = @stretch_from(@along_leg(place, body, barriers), body, lane, barriers)
  }

  stretch
}

// Moves a place forward on its leg, to be level with the body.
fn Route.along_leg(self, from: Place, body: Body, barriers: Barriers) -> Place {
  claim result.leg == from.leg and not is_before(result, from)

  level = @nearest_on(from.leg, body)
  if level.fraction > from.fraction and not @is_blocked(level, body, barriers) {
    level
  } else {
    from
  }
}

// Of the places on the later legs of a stretch, returns the one that's nearest to the body, if any
// is nearer than its own.
fn Route.nearer_place(self, stretch: Stretch, body: Body) -> Place? {
  require stretch.here.leg < @legs.size, stretch.target.leg < @legs.size

  claim if result is some(place) {
    place.leg < @legs.size
      and (stretch.here.leg > stretch.target.leg or place.leg > stretch.here.leg)
  }

  Stretch { here, target, .. } = stretch

  // A body that's further than this along a leg that it hasn't begun has to come back for it.
  max_lead = max(2.0 * @half_width, turning_distance(body))
  var best: Place? = none, least = @gap(here, body)
  for count in 1..=(target.leg - here.leg).floor_mod(@legs.size) {
    leg = (here.leg + count) % @legs.size
    limit = if leg == target.leg { target.fraction } else { 1.0 }
    place = Place { leg, fraction: min(@nearest_on(leg, body).fraction, limit) }
    lead = (body.position - @point_at(place)).dot(@legs[leg].direction)
    gap = @gap(place, body)
    if gap < least and lead <= max_lead { (best, least) = (place, gap) }
  }

  best
}

fn Route.stretch_from(self, here: Place, body: Body, lane: Lane, barriers: Barriers) -> Stretch {
  require here.leg < @legs.size

  claim identical(result.here, here)
  claim result.target.leg < @legs.size and (@is_loop or result.target.leg >= here.leg)

  reach = turning_distance(body) + @lane_lead(lane, here, body)
  target = @target(here, min(reach, @length * longest_reach))
  detour = @detour(here, target, body, barriers)
  cut = if detour is :around(hazards) { @last_clear_place(here, target, hazards) } else { none }
  Stretch { here, target: cut else target, detour, is_cut_short: cut is not none }
}

// Returns the place to aim for, which is the one furthest from here in the next stretch. That's
// usually the stretch's end, but where the path turns back, aiming there would leave the turn out.
fn Route.target(self, here: Place, reach: F64) -> Place {
  require here.leg < @legs.size

  claim result.leg < @legs.size and (@is_loop or result.leg >= here.leg)

  var left = @legs[here.leg].length * here.fraction + reach
  var target = here, furthest = 0.0
  origin = @point_at(here)
  legs_ahead = if @is_loop { @legs.size } else { @legs.size - here.leg }
  for count in 0..legs_ahead {
    leg = (here.leg + count) % @legs.size
    place = Place { leg, fraction: min(left / @legs[leg].length, 1.0) }
    distance = (@point_at(place) - origin).length()
    if distance >= furthest { (target, furthest) = (place, distance) }
    left -= @legs[leg].length

    // A wiggle that fits in the width doesn't count as turning back.
    if left <= 0.0 or distance < furthest - @half_width { break }
  }

  target
}

fn Route.last_stretch(self) -> Stretch {
  end = Place { leg: @legs.size - 1, fraction: 1.0 }
  Stretch { here: end, target: end }
}
