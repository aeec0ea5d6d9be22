// Keeps a body from cutting across an obstacle to follow a path.

part of paths

// This many find where an obstacle cuts a stretch short, to a thousandth of its length.
const halvings = 10

fn scenery_of(barriers: Barriers) -> Scenery {
  clearance = barriers.widest_clearance() else return Scenery {}
  Scenery { obstacles: barriers.obstacles, clearance }
}

// Returns the obstacles that may be between a body and a stretch. If any leaves the path no room
// there, it returns none at all, since the body then has to go by as best it can.
fn Route.hazards(self, here: Place, target: Place, body: Body, scenery: Scenery) -> Hazards {
  if scenery.obstacles.is_empty() { return Hazards {} }

  // There's no need to look if every way to the stretch is within the width.
  lap = if target.leg < here.leg { @length } else { 0.0 }
  length = @distance_to(target) + lap - @distance_to(here)
  chord = @point_at(target) - @point_at(here)
  bulge = max(length * length - chord.length_squared(), 0.0).sqrt() / 2.0
  gap = @gap(here, body)
  if gap + bulge <= @half_width + scenery.leeway() { return Hazards {} }

  hazards = scenery.hazards_near(body, @point_at(here), length + @half_width)
  if hazards.obstacles.is_empty() { return hazards }

  // An obstacle that the body is going by may be on the path some way behind its place.
  behind = gap + turning_distance(body)
  room = @half_width + hazards.margin
  nearby = scenery.around(Rectangle.at(@point_at(here)), max(length, behind) + room)
  var leg = target.leg, left = behind + length - @legs[leg].length * target.fraction
  for _ in @legs {
    if nearby.any(obstacle => obstacle.is_within(room, @legs[leg].segment)) { return Hazards {} }
    if left <= 0.0 or (leg == 0 and not @is_loop) { break }
    leg = (leg - 1).floor_mod(@legs.size)
    left -= @legs[leg].length
  }

  hazards
}

fn Route.is_blocked(self, place: Place, body: Body, scenery: Scenery) -> Bool {
  @hazards(place, place, body, scenery).block(@point_at(place))
}

// Returns the last place before the target that a body can head straight for, or none if it can
// head for the target.
fn Route.last_clear_place(self, here: Place, target: Place, hazards: Hazards) -> Place? {
  require here.leg < @legs.size, target.leg < @legs.size

  claim if result is some(place) {
    place.leg < @legs.size and (here.leg > target.leg or place.leg >= here.leg)
  }

  // A body that's behind an obstacle goes on if it has a clear way, and otherwise back to its
  // place.
  if hazards.block(@point_at(here)) {
    return if hazards.block(@point_at(target)) { here } else { none }
  }

  for count in 0..=(target.leg - here.leg).floor_mod(@legs.size) {
    leg = (here.leg + count) % @legs.size
    segment = @legs[leg].segment
    var clear = if count == 0 { here.fraction } else { 0.0 }
    var blocked = if leg == target.leg { target.fraction } else { 1.0 }
    start = segment.at(clear)
    if hazards.allow_shortcut(Segment { start, end: segment.at(blocked) }) { continue }

    for _ in 0..halvings {
      middle = (clear + blocked) / 2.0
      is_clear = hazards.allow_shortcut(Segment { start, end: segment.at(middle) })
      if is_clear { clear = middle } else { blocked = middle }
    }

    return Place { leg, fraction: clear }
  }

  none
}
