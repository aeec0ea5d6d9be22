// Keeps a body in its lane through a path's corners, so that a crowd isn't squeezed into single
// file.
//
// A `Lane` has an offset, which is how far to the left of the path the body means to be, and some
// slack. On a straight there's no slack, so the offset follows the body wherever it's pushed.
// Cutting a corner takes the body out of its lane, so a bend gives slack, and the offset stays put
// while the body is within that of it. A step uses the lane three times:
// 1. `lane_lead` has a body on the inside of a corner look further ahead.
// 2. `next_lane` brings the slack and the offset up to date.
// 3. `aim_in_lane` steers the body back toward the offset, by as much as the slack.

part of paths

// A body is held up if it's this many times slower than its speed limit, or more.
const held_up_ratio = 4.0

// Slack fades by a factor of e in the time that it takes to go this many swings at full speed.
// That's slower than the body comes back, so nothing is lost from lap to lap.
const swings_to_fade = 2.0

// This is far below any real swing. It keeps the fading from being 0 / 0, in a step of no time, for
// a body whose turning distance underflows.
const least_swing = 1e-100

// How much sooner a lane comes to the next corner than the path does, if it's on the inside.
fn Route.lane_lead(self, lane: Lane, here: Place, body: Body) -> F64 {
  ahead = @leg_at(@distance_to(here) + turning_distance(body) + lane.offset.abs())
  inside = max(lane.offset * @legs[here.leg].direction.cross(ahead.direction), 0.0)

  // A place that's at the end of its leg is at the corner already.
  if here.fraction < 1.0 { inside } else { 0.0 }
}

// Returns the lane of a body whose place has just moved on to a stretch.
fn Route.next_lane(
  self,
  lane: Lane,
  from: Place,
  stretch: Stretch,
  body: Body,
  seconds: F64,
) -> Lane {
  slack = next_slack(lane, @bend(from, stretch), body, seconds)
  meant = if lane.slack > 0.0 { lane.offset } else { @offset_from(from, body) }
  offset = @offset_from(stretch.here, body)
  Lane {
    offset: meant.clamp(offset - slack, offset + slack).clamp(-@half_width, @half_width),
    slack,
  }
}

// A bend gives slack for as far as it could take the body out of its lane, and old slack fades.
fn next_slack(lane: Lane, bend: F64, body: Body, seconds: F64) -> F64 {
  // The swing is how far a bend of about one radian could take it.
  swing = turning_distance(body).clamp(least_swing, max_magnitude) + lane.offset.abs()

  // A body that's held up gets less, and none at rest, or it couldn't move over to get by.
  pace = min(held_up_ratio * body.velocity.length() / body.max_speed, 1.0)
  faded = lane.slack * swing / (swing + body.max_speed * seconds / swings_to_fade)
  min(max(faded, bend * swing * pace), max_magnitude)
}

// About how many radians the path turns through, from a body's last place to the end of its
// stretch. The last place counts, since one can jump past a sharp corner in the very step that the
// corner comes into its stretch.
fn Route.bend(self, from: Place, stretch: Stretch) -> F64 {
  (direction, course) = (@legs[stretch.here.leg].direction, @course(stretch))
  (direction - @legs[from.leg].direction).length()
    + (course - direction).length()
    + (@legs[stretch.target.leg].direction - course).length()
}

// Returns the point beside a stretch's target that a body should head for. It keeps as much of the
// body's offset as fits in the width, and turns that with the path, as far as the slack allows.
fn Route.aim_in_lane(self, lane: Lane, stretch: Stretch, body: Body) -> Vector {
  offset = body.position - @point_at(stretch.here)
  left = @course(stretch).perpendicular()
  shift = (lane.offset - offset.dot(left)).clamp(-lane.slack, lane.slack)
  @point_at(stretch.target) + shorten(offset + left * shift, @half_width)
}

// How far a body is to the left of a place's leg.
fn Route.offset_from(self, place: Place, body: Body) -> F64 {
  @legs[place.leg].direction.cross(body.position - @point_at(place))
}

// The way that the path runs over a stretch.
fn Route.course(self, stretch: Stretch) -> Vector {
  direction = @legs[stretch.here.leg].direction
  if stretch.target.leg == stretch.here.leg { return direction }
  (@point_at(stretch.target) - @point_at(stretch.here)).normalize() else direction
}
