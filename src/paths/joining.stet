// Finds where a body joins a path that it's new to.

part of paths

// Returns the start if that's within one width, and otherwise the nearest place. Where a path
// crosses or doubles back on itself, the nearest leg may not be the one that the body is on. So a
// leg counts as further away the more it differs from the body's heading.
fn Route.joining_place(self, body: Body, scenery: Scenery) -> Place {
  start = Place { leg: 0, fraction: 0.0 }
  if @gap(start, body) <= 2.0 * @half_width { return start }

  bias = @half_width + turning_distance(body) / 2.0
  (nearest, cost) = @cheapest_place(body, bias, F64.infinity(), Scenery {}) else return start
  if not @is_blocked(nearest, body, scenery) { return nearest }

  // An obstacle outweighs the heading, so a body on the path never joins on the far side of a wall.
  @cheapest_place(body, bias, cost + 2.0 * bias, scenery)?.0 else nearest
}

// Returns the best place to join that isn't blocked, and its cost, if that's under the limit.
fn Route.cheapest_place(
  self,
  body: Body,
  bias: F64,
  limit: F64,
  scenery: Scenery,
) -> (Place, F64)? {
  heading = body.velocity / body.max_speed
  var best: Place? = none, least = limit
  for i, leg in @legs {
    place = @nearest_on(i, body)
    cost = @gap(place, body) - bias * leg.direction.dot(heading)
    if cost < least and not @is_blocked(place, body, scenery) { (best, least) = (place, cost) }
  }

  (try best, least)
}
