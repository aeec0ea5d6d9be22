// Finds where a body joins a path that it's new to.

part of paths

// Returns the start if that's within one width, and otherwise the nearest place. Where a path
// crosses or doubles back on itself, the nearest leg may not be the one that the body is on. So a
// leg counts as further away the more it differs from the body's heading.
fn Route.joining_place(self, body: Body, barriers: Barriers) -> Place {
  start = Place { leg: 0, fraction: 0.0 }
  if @gap(start, body) <= 2.0 * @half_width { return start }

  bias = @half_width + turning_distance(body) / 2.0
  (nearest, cost) = @cheapest_place(body, bias, F64.infinity(), _ => true) else return start
  if not @is_blocked(nearest, body, barriers) { return nearest }

  // An obstacle outweighs the heading, so a body on the path never joins on the far side of a wall.
  limit = cost + 2.0 * bias
  @cheapest_place(body, bias, limit, place => not @is_blocked(place, body, barriers))?.0
    else nearest
}

// Returns the best place to join that's allowed, and its cost, if that's under the limit.
fn Route.cheapest_place(
  self,
  body: Body,
  bias: F64,
  limit: F64,
  is_allowed: fn(Place) -> Bool,
) -> (Place, F64)? {
  heading = body.velocity / body.max_speed
  var best: Place? = none, least = limit
  for i, leg in @legs {
    place = @nearest_on(i, body)
    cost = @gap(place, body) - bias * leg.direction.dot(heading)
    if cost < least and is_allowed(place) { (best, least) = (place, cost) }
  }

  (try best, least)
}
