// Keeps a body in its lane through a path's corners.

part of paths

// A bend gives slack for as far as it could take the body out of its lane. That fades more slowly
// than the body comes back, so nothing is lost from lap to lap. A body that's held up gets none, or
// it couldn't move over to get by.
fn Route.next_lane(
  self,
  lane: Lane,
  from: Place,
  stretch: Stretch,
  body: Body,
  seconds: F64,
) -> Lane {
  (direction, course) = (@legs[stretch.here.leg].direction, @course(stretch))

  // A place can jump past a sharp corner in the very step that the corner comes into its stretch.
  bend = (direction - @legs[from.leg].direction).length()
    + (course - direction).length()
    + (@legs[stretch.target.leg].direction - course).length()

  swing = turning_distance(body).clamp(1e-100, max_magnitude) + lane.offset.abs()
  pace = min(4.0 * body.velocity.length() / body.max_speed, 1.0)
  faded = lane.slack * swing / (swing + body.max_speed * seconds / 2.0)
  slack = min(max(faded, bend * swing * pace), max_magnitude)

  meant = if lane.slack > 0.0 { lane.offset } else { @offset_from(from, body) }
  offset = @offset_from(stretch.here, body)
  Lane {
    offset: meant.clamp(offset - slack, offset + slack).clamp(-@half_width, @half_width),
    slack,
  }
}

// How far a body is to the left of a place's leg.
fn Route.offset_from(self, place: Place, body: Body) -> F64 {
  @legs[place.leg].direction.cross(body.position - @point_at(place))
}

// The way that the path runs over a stretch.
fn Route.course(self, stretch: Stretch) -> Vector {
  direction = @legs[stretch.here.leg].direction
  if stretch.target.leg == stretch.here.leg { return direction }
  (@point_at(stretch.target) - @point_at(stretch.here)).normalize() else direction
}
