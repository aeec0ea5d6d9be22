// A line through some points, and the urge to follow it.
//
// Where a path comes back near itself, an agent's position doesn't tell which leg it's on. So each
// agent carries its place on the path from step to step, and that place only moves forward. It
// doesn't move to where an obstacle is in the way, and nor does the agent aim there.

import xxh
import ./barriers { Barriers }
import ./geometry { Rectangle, Segment, Vector, max_magnitude, shorten }
import ./problems { Problem, check_amount, check_point, is_valid_amount, is_valid_point }
import ./progress { Lane, Place, Progress, Trip, is_before }
import ./scenery { Hazards, Scenery }
import ./urges { Body, approach_speed }

// This many find where an obstacle cuts a stretch short, to a thousandth of its length.
const halvings = 10

pub type Route {
  pub readonly id: u64,
  legs: List<Leg>,
  length: F64,
  half_width: F64,
  is_loop: Bool,
} where not legs.is_empty()

// The start is the distance along the path at which the leg begins.
data Leg { segment: Segment, direction: Vector, start: F64, length: F64 }

// A body's place on a path, and the later one that it aims for. That's cut short if one of the
// hazards is in the way of the rest.
data Stretch {
  here: Place,
  target: Place,
  hazards: Hazards = Hazards {},
  is_cut_short: Bool = false,
}

pub fn Route.new(points: [Vector], width: F64, is_loop: Bool) -> Route fails Problem {
  claim succeeds == (is_valid_path(points, is_loop) and is_valid_amount(width))

  for point in points { check_point("points", point) }
  check_amount("width", width)

  var legs = List<Leg>(), length = 0.0
  leg_count = if is_loop { points.size } else { points.size - 1 }
  for i in 0..leg_count {
    invariant legs.is_empty() == every done in 0..i { not has_leg_from(points, done) }

    segment = Segment { start: points[i], end: points[(i + 1) % points.size] }
    along = segment.end - segment.start
    direction = along.normalize() else continue  // A repeated point adds nothing.
    legs.push(Leg { segment, direction, start: length, length: along.length() })
    length += along.length()
  }

  if legs.is_empty() { fail :path_too_short }
  Route { id: hash_of(points), legs, length, half_width: width / 2.0, is_loop }
}

// The points are in range, and some leg between them has a length.
pub spec fn is_valid_path(points: [Vector], is_loop: Bool) -> Bool {
  leg_count = if is_loop { points.size } else { points.size - 1 }
  points.all(point => is_valid_point(point)) and any i in 0..leg_count { has_leg_from(points, i) }
}

spec fn has_leg_from(points: [Vector], i: Int) -> Bool {
  0 <= i < points.size and (points[(i + 1) % points.size] - points[i]).normalize() is not none
}

// Returns how far a body has come, given what it remembers.
pub fn Route.trip(self, body: Body, progress: Progress?, barriers: Barriers, seconds: F64) -> Trip {
  // However it's jostled, a body never starts over, and one that's at the end is there for good.
  claim if progress?.place_on(@id) is some(known) and @is_open_at(known) {
    not is_before(result.place, known)
  }

  claim result.path == @id

  scenery = scenery_of(barriers)
  from = progress?.place_on(@id) else @joining_place(body, scenery)
  lane = progress?.trip_on(@id)?.lane else Lane {}

  // A body that was closing a loop is past the end if the path is no longer one.
  if from.leg >= @legs.size { return Trip { path: @id, place: @last_stretch().here } }

  stretch = @advanced(from, body, lane, scenery)
  Trip { path: @id, place: stretch.here, lane: @next_lane(lane, from, stretch, body, seconds) }
}

// Aims for a point further along, but keeps as much of the body's sideways offset as fits in the
// path's width, so that a crowd isn't squeezed into single file.
pub fn Route.follow(self, body: Body, progress: Progress?, barriers: Barriers) -> Vector {
  Trip { place, lane, .. } =
    progress?.trip_on(@id) else panic("the progress is up to date, and has every path")

  // If a higher behavior takes these points as a loop, the place may be on its closing leg.
  stretch = if place.leg < @legs.size {
    @stretch_from(place, body, lane, scenery_of(barriers))
  } else {
    @last_stretch()
  }

  here = stretch.here
  offset = body.position - @point_at(here)
  var speed = if @is_loop {
    body.max_speed
  } else {
    leg = @legs[here.leg]
    remaining = max(@length - leg.start - leg.length * here.fraction, 0.0)
    approach_speed(body, remaining + (offset - shorten(offset, @half_width)).length())
  }

  // The offset turns with the path, as far as the lane's slack allows.
  left = @course(stretch).perpendicular()
  shift = (lane.offset - offset.dot(left)).clamp(-lane.slack, lane.slack)
  target = @point_at(stretch.target)
  var aim = target + shorten(offset + left * shift, @half_width)

  // Around an obstacle, it may have to leave its lane, and slow down to make the turn.
  if not stretch.hazards.allow_shortcut(Segment { start: target, end: aim }) { aim = target }

  if stretch.is_cut_short {
    speed = min(speed, (body.max_force * (target - body.position).length()).sqrt())
  }

  (aim - body.position).normalize_or_zero() * speed - body.velocity
}

fn scenery_of(barriers: Barriers) -> Scenery {
  clearance = barriers.widest_clearance() else return Scenery {}
  Scenery { obstacles: barriers.obstacles, clearance }
}

// A bend gives slack for as far as it could take the body out of its lane. That fades more slowly
// than the body comes back, so nothing is lost from lap to lap. A body that's held up gets none, or
// it couldn't move over to get by.
fn Route.next_lane(
  self,
  lane: Lane,
  from: Place,
  stretch: Stretch,
  body: Body,
  seconds: F64,
) -> Lane {
  (direction, course) = (@legs[stretch.here.leg].direction, @course(stretch))

  // A place can jump past a sharp corner in the very step that the corner comes into its stretch.
  bend = (direction - @legs[from.leg].direction).length()
    + (course - direction).length()
    + (@legs[stretch.target.leg].direction - course).length()

  swing = turning_distance(body).clamp(1e-100, max_magnitude) + lane.offset.abs()
  pace = min(4.0 * body.velocity.length() / body.max_speed, 1.0)
  faded = lane.slack * swing / (swing + body.max_speed * seconds / 2.0)
  slack = min(max(faded, bend * swing * pace), max_magnitude)

  meant = if lane.slack > 0.0 { lane.offset } else { @offset_from(from, body) }
  offset = @offset_from(stretch.here, body)
  Lane {
    offset: meant.clamp(offset - slack, offset + slack).clamp(-@half_width, @half_width),
    slack,
  }
}

// How far a body is to the left of a place's leg.
fn Route.offset_from(self, place: Place, body: Body) -> F64 {
  @legs[place.leg].direction.cross(body.position - @point_at(place))
}

// The way that the path runs over a stretch.
fn Route.course(self, stretch: Stretch) -> Vector {
  direction = @legs[stretch.here.leg].direction
  if stretch.target.leg == stretch.here.leg { return direction }
  (@point_at(stretch.target) - @point_at(stretch.here)).normalize() else direction
}

// Returns the start if that's within one width, and otherwise the nearest place. Where a path
// crosses or doubles back on itself, the nearest leg may not be the one that the body is on. So a
// leg counts as further away the more it differs from the body's heading.
fn Route.joining_place(self, body: Body, scenery: Scenery) -> Place {
  start = Place { leg: 0, fraction: 0.0 }
  if @gap(start, body) <= 2.0 * @half_width { return start }

  bias = @half_width + turning_distance(body) / 2.0
  (nearest, cost) = @cheapest_place(body, bias, F64.infinity(), Scenery {}) else return start
  if not @is_blocked(nearest, body, scenery) { return nearest }

  // An obstacle outweighs the heading, so a body on the path never joins on the far side of a wall.
  @cheapest_place(body, bias, cost + 2.0 * bias, scenery)?.0 else nearest
}

// Returns the best place to join that isn't blocked, and its cost, if that's under the limit.
fn Route.cheapest_place(
  self,
  body: Body,
  bias: F64,
  limit: F64,
  scenery: Scenery,
) -> (Place, F64)? {
  heading = body.velocity / body.max_speed
  var best: Place? = none, least = limit
  for i, leg in @legs {
    place = @nearest_on(i, body)
    cost = @gap(place, body) - bias * leg.direction.dot(heading)
    if cost < least and not @is_blocked(place, body, scenery) { (best, least) = (place, cost) }
  }

  (try best, least)
}

// Moves a place forward for as long as that brings it nearer to the body. It only looks as far as
// the body was aiming, so other legs that pass nearby can't capture it.
fn Route.advanced(self, from: Place, body: Body, lane: Lane, scenery: Scenery) -> Stretch {
  require from.leg < @legs.size

  claim @is_loop or not is_before(result.here, from)

  var stretch = @stretch_from(@along_leg(from, body, scenery), body, lane, scenery)
  for _ in @legs {
    place = @nearer_place(stretch, body) else break
    stretch = @stretch_from(@along_leg(place, body, scenery), body, lane, scenery)
  }

  stretch
}

// Moves a place forward on its leg, to be level with the body.
fn Route.along_leg(self, from: Place, body: Body, scenery: Scenery) -> Place {
  claim result.leg == from.leg and not is_before(result, from)

  level = @nearest_on(from.leg, body)
  if level.fraction > from.fraction and not @is_blocked(level, body, scenery) {
    level
  } else {
    from
  }
}

// Of the places on the later legs of a stretch, returns the one that's nearest to the body, if any
// is nearer than its own.
fn Route.nearer_place(self, stretch: Stretch, body: Body) -> Place? {
  require stretch.here.leg < @legs.size, stretch.target.leg < @legs.size

  claim if result is some(place) {
    place.leg < @legs.size
      and (stretch.here.leg > stretch.target.leg or place.leg > stretch.here.leg)
  }

  Stretch { here, target, .. } = stretch

  // A body that's further than this along a leg that it hasn't begun has to come back for it.
  max_lead = max(2.0 * @half_width, turning_distance(body))
  var best: Place? = none, least = @gap(here, body)
  for count in 1..=(target.leg - here.leg).floor_mod(@legs.size) {
    leg = (here.leg + count) % @legs.size
    limit = if leg == target.leg { target.fraction } else { 1.0 }
    place = Place { leg, fraction: min(@nearest_on(leg, body).fraction, limit) }
    lead = (body.position - @point_at(place)).dot(@legs[leg].direction)
    gap = @gap(place, body)
    if gap < least and lead <= max_lead { (best, least) = (place, gap) }
  }

  best
}

fn Route.stretch_from(self, here: Place, body: Body, lane: Lane, scenery: Scenery) -> Stretch {
  require here.leg < @legs.size

  claim identical(result.here, here)
  claim result.target.leg < @legs.size and (@is_loop or result.target.leg >= here.leg)

  // A lane on the inside of a corner comes to it sooner than the path does. A place that's at
  // the end of its leg is at the corner already.
  ahead = @leg_at(@distance_to(here) + turning_distance(body) + lane.offset.abs())
  inside = max(lane.offset * @legs[here.leg].direction.cross(ahead.direction), 0.0)
  sooner = if here.fraction < 1.0 { inside } else { 0.0 }

  // On a short path, looking too far ahead would cut out most of it.
  target = @target(here, min(turning_distance(body) + sooner, @length / 4.0))
  hazards = @hazards(here, target, body, scenery)
  cut = if hazards.obstacles.is_empty() { none } else { @last_clear_place(here, target, hazards) }
  Stretch { here, target: cut else target, hazards, is_cut_short: cut is not none }
}

// Returns the last place before the target that a body can head straight for, or none if it can
// head for the target.
fn Route.last_clear_place(self, here: Place, target: Place, hazards: Hazards) -> Place? {
  require here.leg < @legs.size, target.leg < @legs.size

  claim if result is some(place) {
    place.leg < @legs.size and (here.leg > target.leg or place.leg >= here.leg)
  }

  // A body that's behind an obstacle goes on if it has a clear way, and otherwise back to its
  // place.
  if hazards.block(@point_at(here)) {
    return if hazards.block(@point_at(target)) { here } else { none }
  }

  for count in 0..=(target.leg - here.leg).floor_mod(@legs.size) {
    leg = (here.leg + count) % @legs.size
    segment = @legs[leg].segment
    var clear = if count == 0 { here.fraction } else { 0.0 }
    var blocked = if leg == target.leg { target.fraction } else { 1.0 }
    start = segment.at(clear)
    if hazards.allow_shortcut(Segment { start, end: segment.at(blocked) }) { continue }

    for _ in 0..halvings {
      middle = (clear + blocked) / 2.0
      is_clear = hazards.allow_shortcut(Segment { start, end: segment.at(middle) })
      if is_clear { clear = middle } else { blocked = middle }
    }

    return Place { leg, fraction: clear }
  }

  none
}

fn Route.is_blocked(self, place: Place, body: Body, scenery: Scenery) -> Bool {
  @hazards(place, place, body, scenery).block(@point_at(place))
}

// Returns the obstacles that may be between a body and a stretch. If any leaves the path no room
// there, it returns none at all, since the body then has to go by as best it can.
fn Route.hazards(self, here: Place, target: Place, body: Body, scenery: Scenery) -> Hazards {
  if scenery.obstacles.is_empty() { return Hazards {} }

  // There's no need to look if every way to the stretch is within the width.
  lap = if target.leg < here.leg { @length } else { 0.0 }
  length = @distance_to(target) + lap - @distance_to(here)
  chord = @point_at(target) - @point_at(here)
  bulge = max(length * length - chord.length_squared(), 0.0).sqrt() / 2.0
  gap = @gap(here, body)
  if gap + bulge <= @half_width + scenery.leeway() { return Hazards {} }

  hazards = scenery.hazards_near(body, @point_at(here), length + @half_width)
  if hazards.obstacles.is_empty() { return hazards }

  // An obstacle that the body is going by may be on the path some way behind its place.
  behind = gap + turning_distance(body)
  room = @half_width + hazards.margin
  nearby = scenery.around(Rectangle.at(@point_at(here)), max(length, behind) + room)
  var leg = target.leg, left = behind + length - @legs[leg].length * target.fraction
  for _ in @legs {
    if nearby.any(obstacle => obstacle.is_within(room, @legs[leg].segment)) { return Hazards {} }
    if left <= 0.0 or (leg == 0 and not @is_loop) { break }
    leg = (leg - 1).floor_mod(@legs.size)
    left -= @legs[leg].length
  }

  hazards
}

// Returns the place to aim for, which is the one furthest from here in the next stretch. That's
// usually the stretch's end, but where the path turns back, aiming there would leave the turn out.
fn Route.target(self, here: Place, reach: F64) -> Place {
  require here.leg < @legs.size

  claim result.leg < @legs.size and (@is_loop or result.leg >= here.leg)

  var left = @legs[here.leg].length * here.fraction + reach
  var target = here, furthest = 0.0
  origin = @point_at(here)
  legs_ahead = if @is_loop { @legs.size } else { @legs.size - here.leg }
  for count in 0..legs_ahead {
    leg = (here.leg + count) % @legs.size
    place = Place { leg, fraction: min(left / @legs[leg].length, 1.0) }
    distance = (@point_at(place) - origin).length()
    if distance >= furthest { (target, furthest) = (place, distance) }
    left -= @legs[leg].length

    // A wiggle that fits in the width doesn't count as turning back.
    if left <= 0.0 or distance < furthest - @half_width { break }
  }

  target
}

fn Route.last_stretch(self) -> Stretch {
  end = Place { leg: @legs.size - 1, fraction: 1.0 }
  Stretch { here: end, target: end }
}

fn Route.distance_to(self, place: Place) -> F64 {
  @legs[place.leg].start + @legs[place.leg].length * place.fraction
}

// The leg that's this far along the path. A loop's second lap counts too.
fn Route.leg_at(self, distance: F64) -> Leg {
  along = if @is_loop and distance >= @length { distance - @length } else { distance }
  @legs[@legs[1..].partition_point(leg => leg.start <= along)]
}

fn Route.nearest_on(self, leg: Size, body: Body) -> Place {
  Place { leg, fraction: @legs[leg].segment.nearest_fraction(body.position) }
}

fn Route.gap(self, place: Place, body: Body) -> F64 { (@point_at(place) - body.position).length() }

fn Route.point_at(self, place: Place) -> Vector { @legs[place.leg].segment.at(place.fraction) }

// Whether this isn't a loop, and has the leg that a place is on.
pub spec fn Route.is_open_at(self, place: Place) -> Bool { not @is_loop and place.leg < @legs.size }

// Adding 0 turns -0.0 into 0.0, which is the same number with other bits.
fn hash_of(points: [Vector]) -> u64 {
  var bytes = List<u8>()
  for point in points {
    bytes.put_le64((point.x + 0.0).bits())
    bytes.put_le64((point.y + 0.0).bits())
  }

  xxh.xxh64(bytes)
}

// How far a body goes at full speed while it makes a turn, given both its force and its gain.
fn turning_distance(body: Body) -> F64 {
  max(body.max_speed * body.max_speed / body.max_force, 2.0 * body.max_speed / body.gain)
}
