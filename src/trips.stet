// Keeps an agent's `progress`: which of its ranking's paths it remembers, and its trip on each.

import ./agents { Agent, is_valid_agent }
import ./barriers { Barriers }
import ./behaviors { Behavior }
import ./obstacles { Obstacle }
import ./problems { Problem }
import ./progress { Progress, Trip, is_before }
import ./urges { Body }

// An agent has room for its place on two paths, and could be trapped on one that it had to join
// afresh in every step.
pub fn check_ranking<Kind>(ranking: [Behavior<Kind>]) fails Problem {
  claim succeeds == has_at_most_two_paths(ranking)

  var first: u64? = none, second: u64? = none
  for rank, behavior in ranking {
    invariant first is none or any i in 0..rank { weighted_path(ranking[i]) == first }
    invariant second is none or any i in 0..rank { weighted_path(ranking[i]) == second }
    invariant second is none or (first is not none and first != second)
    invariant every i in 0..rank {
      if weighted_path(ranking[i]) is some(path) { first == path or second == path }
    }

    :follow_path(route) = behavior.aim else continue
    if behavior.weight == 0.0 or first == route.id or second == route.id { continue }
    if second is not none { fail :bad_argument("rankings") }
    if first is none { first = route.id } else { second = route.id }
  }
}

// Of any three paths that have a weight, two have the same points.
pub spec fn has_at_most_two_paths<Kind>(ranking: [Behavior<Kind>]) -> Bool {
  every a in ranking {
    every b in ranking {
      every c in ranking {
        if weighted_path(a) is some(x)
            and weighted_path(b) is some(y)
            and weighted_path(c) is some(z) {
          x == y or x == z or y == z
        }
      }
    }
  }
}

spec fn weighted_path<Kind>(behavior: Behavior<Kind>) -> u64? {
  if behavior.aim is :follow_path(route) and behavior.weight != 0.0 { route.id } else { none }
}

// Returns how far an agent has come along the paths in its ranking. If it has no path for now, it
// remembers the ones that it had.
pub fn progress_of<Kind>(
  agent: Agent<Kind>,
  ranking: [Behavior<Kind>],
  obstacles: [Obstacle],
  seconds: F64,
) -> Progress? {
  claim goes_only_forward(agent.progress, result, ranking)
  claim if seconds <= 1e20 and is_valid_agent(agent) and has_at_most_two_paths(ranking) {
    keeps_places(agent, result, ranking)
  }

  var highest: Trip? = none
  for rank, behavior in ranking {
    invariant if highest is some(first) { is_forward(agent.progress, first, ranking) }
    invariant if seconds <= 1e20 {
      (every i in 0..rank {
        path_of(agent, ranking[i]) is none or path_of(agent, ranking[i]) == highest?.path
      }) and (highest is none or any i in 0..rank { path_of(agent, ranking[i]) == highest?.path })
    }

    :follow_path(route) = behavior.aim else continue
    body = Body.of(agent, behavior.weight, seconds) else continue
    barriers = Barriers.known_to(behavior, ranking[..rank], obstacles)
    trip = route.trip(body, agent.progress, barriers, seconds)
    first = highest else trip
    if trip.path != first.path { return Progress { first, second: trip } }
    highest = first
  }

  highest.map(first => Progress { first }) else agent.progress
}

// No place that's kept has moved back, unless the ranking has its path as a loop, or without its
// leg.
pub spec fn goes_only_forward<Kind>(
  before: Progress?,
  after: Progress?,
  ranking: [Behavior<Kind>],
) -> Bool {
  opaque

  every path: u64 {
    if after?.place_on(path) is some(place) { is_forward(before, Trip { path, place }, ranking) }
  }
}

spec fn is_forward<Kind>(before: Progress?, trip: Trip, ranking: [Behavior<Kind>]) -> Bool {
  known = before?.place_on(trip.path) else return true
  not is_before(trip.place, known) or any behavior in ranking {
    behavior.aim is :follow_path(route) and route.id == trip.path and not route.is_open_at(known)
  }
}

// The agent has a place on every path that it follows. With no path, it keeps what it had.
pub spec fn keeps_places<Kind>(
  agent: Agent<Kind>,
  after: Progress?,
  ranking: [Behavior<Kind>],
) -> Bool {
  opaque

  if ranking.all(behavior => path_of(agent, behavior) is none) {
    return identical(after, agent.progress)
  }

  every behavior in ranking {
    if path_of(agent, behavior) is some(path) { after?.place_on(path) is not none }
  }
}

// The path that a behavior follows, unless it has no weight or the agent can't be steered.
spec fn path_of<Kind>(agent: Agent<Kind>, behavior: Behavior<Kind>) -> u64? {
  :follow_path(route) = behavior.aim else return none
  has_pull = agent.max_speed != 0.0 and behavior.weight * agent.max_force / agent.max_speed != 0.0
  if has_pull { route.id } else { none }
}
