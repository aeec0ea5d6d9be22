// What a behavior knows of the barriers that are ranked above it.
//
// A barrier is a behavior that holds a body back: avoiding obstacles, or staying within an area.
// Three sorts of behavior allow for those above them:
// - Another barrier adds only what they leave undone, and brakes for the corners that it shares.
// - Giving way damps a body less while it leans on an obstacle that they avoid.
// - A path doesn't cut a corner across an obstacle that they avoid.

import ./behaviors { Behavior }
import ./geometry { Rectangle, Vector, zero }
import ./obstacles { Obstacle }

// What a behavior holds a body to: a clearance from the scene's obstacles, or an area.
pub type Barrier = clearance(F64) | area(Rectangle)

pub data Barriers {
  // These are all of the scene's, even if no barrier keeps a clearance from them.
  obstacles: [Obstacle],
  // The higher barriers, in their order, apart from any with no weight.
  above: List<Barrier> = [],
  // The forces of those that ask for any. Only another barrier is told of them.
  pushes: List<Vector> = [],
}

// Returns what a behavior knows of the higher ones, which made these requests. Only a barrier needs
// the requests.
pub fn Barriers.known_to<Kind>(
  behavior: Behavior<Kind>,
  higher: [Behavior<Kind>],
  obstacles: [Obstacle],
  requests: [Vector] = [],
) -> Barriers {
  require requests.size == higher.size or not is_barrier(behavior)

  claim identical(result.pushes, if is_barrier(behavior) { held_by(higher, requests) } else { [] })

  if not is_barrier(behavior) and behavior.aim is not (:give_way(_, _) | :follow_path(_)) {
    return Barriers { obstacles }
  }

  above = higher.filter_map(other => if other.weight > 0.0 { barrier_of(other) } else { none })
  if not is_barrier(behavior) { return Barriers { obstacles, above } }

  var pushes = List<Vector>()
  for rank, other in higher {
    invariant identical(pushes, held_by(higher[..rank], requests[..rank]))

    if is_barrier(other) and requests[rank] != zero { pushes.push(requests[rank]) }
  }

  Barriers { obstacles, above, pushes }
}

fn barrier_of<Kind>(behavior: Behavior<Kind>) -> Barrier? {
  match behavior.aim {
    :avoid_obstacles(clearance) => Barrier.clearance(clearance)
    :stay_within(area) => Barrier.area(area)
    else => none
  }
}

fn is_barrier<Kind>(behavior: Behavior<Kind>) -> Bool { barrier_of(behavior) is not none }

// Lists the requests of the barriers in a ranking that ask for anything.
spec fn held_by<Kind>(ranking: [Behavior<Kind>], requests: [Vector]) -> List<Vector> {
  last = ranking.last() else return []
  request = requests.last() else return []
  higher = held_by(ranking[..ranking.size - 1], requests[..requests.size - 1])
  if is_barrier(last) and request != zero { higher + [request] } else { higher }
}

// The widest clearance that the higher barriers keep, or none if they don't avoid obstacles.
pub fn Barriers.widest_clearance(self) -> F64? {
  var widest: F64? = none
  for barrier in @above {
    if barrier is :clearance(clearance) { widest = max(clearance, widest else 0.0) }
  }

  widest
}
