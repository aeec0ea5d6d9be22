// The urge to follow a line through some points.
//
// Where a path comes back near itself, an agent's position doesn't tell which leg it's on. So each
// agent carries its place on the path from step to step, and that place only moves forward. It
// doesn't move to where an obstacle is in the way, and nor does the agent aim there.
//
// In each step, `trip` brings the place and the lane up to date, and then `follow` steers by them.

part paths/route, paths/joining, paths/advancing, paths/lanes, paths/detours

import xxh
import ./barriers { Barriers }
import ./geometry { Rectangle, Segment, Vector, is_in_triangle, max_magnitude, shorten }
import ./obstacles { Obstacle }
import ./problems { Problem, check_amount, check_point, is_valid_amount, is_valid_point }
import ./progress { Lane, Place, Progress, Trip, is_before }
import ./urges { Body, approach_speed }

// Returns how far a body has come, given what it remembers.
pub fn Route.trip(self, body: Body, progress: Progress?, barriers: Barriers, seconds: F64) -> Trip {
  // However it's jostled, a body never starts over, and one that's at the end is there for good.
  claim if progress?.place_on(@id) is some(known) and @is_open_at(known) {
    not is_before(result.place, known)
  }

  claim result.path == @id

  remembered = progress?.trip_on(@id)
  from = remembered?.place else @joining_place(body, barriers)
  lane = remembered?.lane else Lane {}

  // A body that was closing a loop is past the end if the path is no longer one.
  if from.leg >= @legs.size { return Trip { path: @id, place: @last_stretch().here } }

  stretch = @advanced(from, body, lane, barriers)
  Trip { path: @id, place: stretch.here, lane: @next_lane(lane, from, stretch, body, seconds) }
}

// Heads for a point further along the path, in the body's own lane.
pub fn Route.follow(self, body: Body, progress: Progress?, barriers: Barriers) -> Vector {
  Trip { place, lane, .. } =
    progress?.trip_on(@id) else panic("the progress is up to date, and has every path")

  // If a higher behavior takes these points as a loop, the place may be on its closing leg.
  stretch = if place.leg < @legs.size {
    @stretch_from(place, body, lane, barriers)
  } else {
    @last_stretch()
  }

  target = @point_at(stretch.target)
  var aim = @aim_in_lane(lane, stretch, body), speed = @speed_at(stretch.here, body)

  // Around an obstacle, it may have to leave its lane, and slow down to make the turn.
  if stretch.detour is :around(hazards)
      and not hazards.allow_shortcut(Segment { start: target, end: aim }) {
    aim = target
  }

  if stretch.is_cut_short {
    speed = min(speed, (body.max_force * (target - body.position).length()).sqrt())
  }

  (aim - body.position).normalize_or_zero() * speed - body.velocity
}

// A body goes at full speed, until it has to slow down to stop at the end of an open path.
fn Route.speed_at(self, here: Place, body: Body) -> F64 {
  if @is_loop { return body.max_speed }

  (leg, offset) = (@legs[here.leg], body.position - @point_at(here))
  remaining = max(@length - leg.start - leg.length * here.fraction, 0.0)
  approach_speed(body, remaining + (offset - shorten(offset, @half_width)).length())
}

// How far a body goes at full speed while it makes a turn, given both its force and its gain.
fn turning_distance(body: Body) -> F64 {
  max(body.max_speed * body.max_speed / body.max_force, 2.0 * body.max_speed / body.gain)
}
