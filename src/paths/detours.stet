// Keeps a body from cutting across an obstacle to follow a path. Obstacles only count if it avoids
// them at a higher rank than the path.

part of paths

// This many find where an obstacle cuts a stretch short, to a thousandth of its length.
const halvings = 10

// What obstacles mean for a body's way to a stretch of its path.
type Detour =
  // None can be in the way.
  | needless
  // One is so near the path that it leaves no room for the body and its clearance. The path then
  // takes no notice of any, and the body has to go by as best it can.
  | no_room
  | around(Hazards)

// The obstacles that may be in the way of a body at some position. There's at least one. The margin
// is how far its center should stay from them.
data Hazards { obstacles: List<Obstacle>, position: Vector, margin: F64 }

fn Route.detour(self, here: Place, target: Place, body: Body, barriers: Barriers) -> Detour {
  if barriers.obstacles.is_empty() { return :needless }
  clearance = barriers.widest_clearance() else return :needless

  // A way may go this far into the clearance, so that a body that's right at it can still move.
  leeway = clearance / 10.0

  // There's no need to look if every way to the stretch is within the width.
  if @gap(here, body) + @bulge(here, target) <= @half_width + leeway { return :needless }

  margin = body.radius + clearance - leeway
  reach = @length_between(here, target) + @half_width + margin
  obstacles =
    near_way(barriers.obstacles, Segment { start: body.position, end: @point_at(here) }, reach)
  if obstacles.is_empty() { return :needless }
  if not @has_room(here, target, body, barriers.obstacles, margin) { return :no_room }
  :around(Hazards { obstacles, position: body.position, margin })
}

// The furthest that the path can be from the straight line between two of its places. However it
// winds, a line of its length stays inside an ellipse around them, and this is half of that one's
// width.
fn Route.bulge(self, here: Place, target: Place) -> F64 {
  (length, chord) = (@length_between(here, target), @point_at(target) - @point_at(here))
  max(length * length - chord.length_squared(), 0.0).sqrt() / 2.0
}

// Whether the path's whole width keeps the margin from the obstacles around a stretch.
fn Route.has_room(
  self,
  here: Place,
  target: Place,
  body: Body,
  obstacles: [Obstacle],
  margin: F64,
) -> Bool {
  // An obstacle that the body is going by may be on the path some way behind its place.
  (behind, length) = (@gap(here, body) + turning_distance(body), @length_between(here, target))
  room = @half_width + margin
  nearby = roughly_near(obstacles, Rectangle.at(@point_at(here)), max(length, behind) + room)
  var leg = target.leg, left = behind + length - @legs[leg].length * target.fraction
  for _ in @legs {
    if nearby.any(obstacle => obstacle.is_within(room, @legs[leg].segment)) { return false }
    if left <= 0.0 or (leg == 0 and not @is_loop) { break }
    leg = (leg - 1).floor_mod(@legs.size)
    left -= @legs[leg].length
  }

  true
}

// Whether an obstacle keeps a body from heading straight for a place.
fn Route.is_blocked(self, place: Place, body: Body, barriers: Barriers) -> Bool {
  @detour(place, place, body, barriers) is :around(hazards) and hazards.block(@point_at(place))
}

// Returns the last place before the target that a body can head straight for, or none if it can
// head for the target.
fn Route.last_clear_place(self, here: Place, target: Place, hazards: Hazards) -> Place? {
  require here.leg < @legs.size, target.leg < @legs.size

  claim if result is some(place) {
    place.leg < @legs.size and (here.leg > target.leg or place.leg >= here.leg)
  }

  // A body that's behind an obstacle goes on if it has a clear way, and otherwise back to its
  // place.
  if hazards.block(@point_at(here)) {
    return if hazards.block(@point_at(target)) { here } else { none }
  }

  for count in 0..=(target.leg - here.leg).floor_mod(@legs.size) {
    leg = (here.leg + count) % @legs.size
    segment = @legs[leg].segment
    var clear = if count == 0 { here.fraction } else { 0.0 }
    var blocked = if leg == target.leg { target.fraction } else { 1.0 }
    start = segment.at(clear)
    if hazards.allow_shortcut(Segment { start, end: segment.at(blocked) }) { continue }

    for _ in 0..halvings {
      middle = (clear + blocked) / 2.0
      is_clear = hazards.allow_shortcut(Segment { start, end: segment.at(middle) })
      if is_clear { clear = middle } else { blocked = middle }
    }

    return Place { leg, fraction: clear }
  }

  none
}

// Whether the straight way to a point goes inside the margin, and further in than its ends are.
fn Hazards.block(self, point: Vector) -> Bool {
  way = Segment { start: @position, end: point }
  @obstacles.any(obstacle => {
    gap = obstacle.spine.gap(way)
    gap < obstacle.radius + @margin
      and gap < min(obstacle.spine.distance_to(way.start), obstacle.spine.distance_to(way.end))
  })
}

// Whether the body can head for the end of a line in place of its start. It can't if that way is
// blocked, or passes an obstacle on the other side.
fn Hazards.allow_shortcut(self, line: Segment) -> Bool {
  not @block(line.end) and not @obstacles.any(obstacle => {
    is_in_triangle(obstacle.spine.start, @position, line.start, line.end)
  })
}

fn near_way(obstacles: [Obstacle], way: Segment, reach: F64) -> List<Obstacle> {
  var near = roughly_near(obstacles, Rectangle.at(way.start).including(way.end), reach)
  near.retain(obstacle => obstacle.is_within(reach, way))
  near
}

// Leaves out most of the obstacles that are out of reach of a rectangle.
fn roughly_near(obstacles: [Obstacle], bounds: Rectangle, reach: F64) -> List<Obstacle> {
  obstacles.filter(obstacle => {
    limit = reach + obstacle.radius
    obstacle.spine_bounds.gap_squared(bounds) <= limit * limit
  })
}
