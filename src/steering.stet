// Works out the force on one agent, from its ranked behaviors.

import ./agents { Agent, is_valid_agent }
import ./avoidance { Barrier }
import ./behaviors { Behavior, Need }
import ./budget {
  Share, answers, dominant_rank, follows_ranking, is_dominant, is_within_force, spend,
  starves_no_higher_rank, sum_of_grants,
}
import ./crowd { Crowd }
import ./geometry { Vector, shorten, zero }
import ./giving_way { give_way }
import ./obstacles { Obstacle }
import ./problems { Problem }
import ./progress { Progress, Trip, is_before }
import ./scenery { Scenery }
import ./sight { Neighbor }
import ./urges { Body }

// How one agent's force was spent in a step.
pub data Steering {
  force: Vector,
  // There's one for each behavior in the agent's ranking, in the same order.
  shares: List<Share>,
  // The behavior that got the most force, or none if no force was spent.
  dominant: Dominant?,
}

// The rank is a position in the agent's ranking, where 0 is the most urgent.
pub data Dominant { rank: Size, need: Need }

pub fn steer<Kind: Key + Copy>(
  agent: Agent<Kind>,
  ranking: [Behavior<Kind>],
  crowd: Crowd<Kind>,
  obstacles: [Obstacle],
  seconds: F64,
) -> Steering {
  claim follows_ranking(result.shares, agent.max_force) and starves_no_higher_rank(result.shares)
  claim is_within_force(result.force, agent.max_force, result.shares.size)
  claim reports_on(result, ranking)
  claim is_paid_to(result, requests_of(agent, ranking, crowd, obstacles, seconds))

  spending = spend(requests_of(agent, ranking, crowd, obstacles, seconds), agent.max_force)
  dominant =
    dominant_rank(spending.shares).map(rank => Dominant { rank, need: ranking[rank].need() })
  Steering { force: spending.force, shares: take spending.shares, dominant }
}

// There's a share for each behavior, and the one that got the most is named as dominant.
pub spec fn reports_on<Kind>(steering: Steering, ranking: [Behavior<Kind>]) -> Bool {
  steering.shares.size == ranking.size
    and is_dominant(steering.dominant?.rank, steering.shares)
    and if steering.dominant is some(dominant) { dominant.need == ranking[dominant.rank].need() }
}

// The shares ask for these requests, and the force is the sum of what they were granted.
pub spec fn is_paid_to(steering: Steering, requests: [Vector]) -> Bool {
  answers(steering.shares, requests)
    and identical(steering.force, sum_of_grants(requests, steering.shares))
}

// Returns the force that each behavior would use if there were no limit.
pub fn requests_of<Kind: Key + Copy>(
  agent: Agent<Kind>,
  ranking: [Behavior<Kind>],
  crowd: Crowd<Kind>,
  obstacles: [Obstacle],
  seconds: F64,
) -> List<Vector> {
  // Each request is that of the behavior at its rank, whatever else is in the ranking, except that
  // some allow for the barriers above them.
  claim result.size == ranking.size
  claim every rank, behavior in ranking {
    identical(
      result[rank],
      request(
        agent,
        behavior,
        crowd,
        flockmates_for(agent, [behavior], crowd),
        obstacles,
        seconds,
        if is_barrier(behavior) { held_by(ranking[..rank], result[..rank]) } else { [] },
        barriers_over(ranking, rank),
      ),
    )
  }

  flockmates = flockmates_for(agent, ranking, crowd)
  var requests = List<Vector>(), held = List<Vector>()
  requests.reserve(ranking.size)
  for rank, behavior in ranking {
    invariant requests.size == rank and identical(held, held_by(ranking[..rank], requests))

    // Each earlier request was made with just the barriers above it. This saves a long search.
    invariant every i in 0..rank {
      above = held_by(ranking[..i], requests[..i])
      identical(
        requests[i],
        request(
          agent,
          ranking[i],
          crowd,
          flockmates,
          obstacles,
          seconds,
          above,
          barriers_over(ranking, i),
        ),
      )
    }

    force = request(
      agent,
      behavior,
      crowd,
      flockmates,
      obstacles,
      seconds,
      held,
      barriers_over(ranking, rank),
    )
    if is_barrier(behavior) and force != zero { held.push(force) }
    requests.push(force)
  }

  requests
}

fn is_barrier<Kind>(behavior: Behavior<Kind>) -> Bool {
  behavior.aim is :avoid_obstacles(_) | :stay_within(_)
}

// Lists the barriers that are above a rank, if its behavior is one that allows for them.
fn barriers_over<Kind>(ranking: [Behavior<Kind>], rank: Size) -> List<Barrier> {
  if ranking[rank].aim is not (:avoid_obstacles(_)
      | :stay_within(_)
      | :give_way(_, _)
      | :follow_path(_)) {
    return []
  }

  ranking[..rank].filter_map(behavior => match behavior.aim {
    :avoid_obstacles(clearance) if behavior.weight > 0.0 => Barrier.clearance(clearance)
    :stay_within(area) if behavior.weight > 0.0 => Barrier.area(area)
    else => none
  })
}

fn scenery_of(barriers: [Barrier], obstacles: [Obstacle]) -> Scenery {
  clearance = avoidance.widest_clearance(barriers) else return Scenery {}
  Scenery { obstacles, clearance }
}

// Lists the requests of the barriers in a ranking that ask for anything.
spec fn held_by<Kind>(ranking: [Behavior<Kind>], requests: [Vector]) -> List<Vector> {
  last = ranking.last() else return []
  request = requests.last() else return []
  higher = held_by(ranking[..ranking.size - 1], requests[..requests.size - 1])
  if is_barrier(last) and request != zero { higher + [request] } else { higher }
}

// Aligning and cohering watch the same agents, so they share one search.
fn flockmates_for<Kind: Key + Copy>(
  agent: Agent<Kind>,
  ranking: [Behavior<Kind>],
  crowd: Crowd<Kind>,
) -> List<Neighbor> {
  is_flocking = ranking.any(behavior => behavior.aim is :align | :cohere)
  if is_flocking { crowd.seen_by(agent, [agent.kind], agent.view.range) } else { [] }
}

// An agent has room for its place on two paths, and could be trapped on one that it had to join
// afresh in every step.
pub fn check_ranking<Kind>(ranking: [Behavior<Kind>]) fails Problem {
  claim succeeds == has_at_most_two_paths(ranking)

  var first: u64? = none, second: u64? = none
  for rank, behavior in ranking {
    invariant first is none or any i in 0..rank { weighted_path(ranking[i]) == first }
    invariant second is none or any i in 0..rank { weighted_path(ranking[i]) == second }
    invariant second is none or (first is not none and first != second)
    invariant every i in 0..rank {
      if weighted_path(ranking[i]) is some(path) { first == path or second == path }
    }

    :follow_path(route) = behavior.aim else continue
    if behavior.weight == 0.0 or first == route.id or second == route.id { continue }
    if second is not none { fail :bad_argument("rankings") }
    if first is none { first = route.id } else { second = route.id }
  }
}

// Of any three paths that have a weight, two have the same points.
pub spec fn has_at_most_two_paths<Kind>(ranking: [Behavior<Kind>]) -> Bool {
  every a in ranking {
    every b in ranking {
      every c in ranking {
        if weighted_path(a) is some(x)
            and weighted_path(b) is some(y)
            and weighted_path(c) is some(z) {
          x == y or x == z or y == z
        }
      }
    }
  }
}

spec fn weighted_path<Kind>(behavior: Behavior<Kind>) -> u64? {
  if behavior.aim is :follow_path(route) and behavior.weight != 0.0 { route.id } else { none }
}

// Returns how far an agent has come along the paths in its ranking. If it has no path for now, it
// remembers the ones that it had.
pub fn progress_of<Kind>(
  agent: Agent<Kind>,
  ranking: [Behavior<Kind>],
  obstacles: [Obstacle],
  seconds: F64,
) -> Progress? {
  claim goes_only_forward(agent.progress, result, ranking)
  claim if seconds <= 1e20 and is_valid_agent(agent) and has_at_most_two_paths(ranking) {
    keeps_places(agent, result, ranking)
  }

  var highest: Trip? = none
  for rank, behavior in ranking {
    invariant if highest is some(first) { is_forward(agent.progress, first, ranking) }
    invariant if seconds <= 1e20 {
      (every i in 0..rank {
        path_of(agent, ranking[i]) is none or path_of(agent, ranking[i]) == highest?.path
      }) and (highest is none or any i in 0..rank { path_of(agent, ranking[i]) == highest?.path })
    }

    :follow_path(route) = behavior.aim else continue
    body = body_of(agent, behavior, seconds) else continue
    trip =
      route.trip(body, agent.progress, scenery_of(barriers_over(ranking, rank), obstacles), seconds)
    first = highest else trip
    if trip.path != first.path { return Progress { first, second: trip } }
    highest = first
  }

  highest.map(first => Progress { first }) else agent.progress
}

// No place that's kept has moved back, unless the ranking has its path as a loop, or without its
// leg.
pub spec fn goes_only_forward<Kind>(
  before: Progress?,
  after: Progress?,
  ranking: [Behavior<Kind>],
) -> Bool {
  opaque

  every path: u64 {
    if after?.place_on(path) is some(place) { is_forward(before, Trip { path, place }, ranking) }
  }
}

spec fn is_forward<Kind>(before: Progress?, trip: Trip, ranking: [Behavior<Kind>]) -> Bool {
  known = before?.place_on(trip.path) else return true
  not is_before(trip.place, known) or any behavior in ranking {
    behavior.aim is :follow_path(route) and route.id == trip.path and not route.is_open_at(known)
  }
}

// The agent has a place on every path that it follows. With no path, it keeps what it had.
pub spec fn keeps_places<Kind>(
  agent: Agent<Kind>,
  after: Progress?,
  ranking: [Behavior<Kind>],
) -> Bool {
  opaque

  if ranking.all(behavior => path_of(agent, behavior) is none) {
    return identical(after, agent.progress)
  }

  every behavior in ranking {
    if path_of(agent, behavior) is some(path) { after?.place_on(path) is not none }
  }
}

// The path that a behavior follows, unless it has no weight or the agent can't be steered.
spec fn path_of<Kind>(agent: Agent<Kind>, behavior: Behavior<Kind>) -> u64? {
  :follow_path(route) = behavior.aim else return none
  has_pull = agent.max_speed != 0.0 and behavior.weight * agent.max_force / agent.max_speed != 0.0
  if has_pull { route.id } else { none }
}

// Returns the force that a behavior would use if there were no limit.
fn request<Kind: Key + Copy>(
  agent: Agent<Kind>,
  behavior: Behavior<Kind>,
  crowd: Crowd<Kind>,
  flockmates: [Neighbor],
  obstacles: [Obstacle],
  seconds: F64,
  held: [Vector],
  barriers: [Barrier],
) -> Vector {
  body = body_of(agent, behavior, seconds) else return zero
  urge = match behavior.aim {
    :avoid_obstacles(clearance) =>
      avoidance.hold(Body { ..body, held }, :clearance(clearance), barriers, obstacles)
    :stay_within(area) => avoidance.hold(Body { ..body, held }, :area(area), barriers, obstacles)
    :give_way(clearance, kinds) => {
      companions = crowd.seen_by(agent, kinds, agent.view.range)
      give_way(
        body,
        companions,
        clearance,
        neighbor => crowd.motion_of(neighbor),
        () => avoidance.is_leaning(body, barriers, obstacles),
      )
    }
    :separate(distance, kinds) =>
      urges.separate(body, crowd.seen_by(agent, kinds, distance), distance)
    :align => urges.align(body, flockmates, neighbor => crowd.velocity_of(neighbor))
    :cohere => urges.cohere(body, flockmates)
    :flee(kinds, distance) => urges.flee(body, crowd.seen_by(agent, kinds, distance), distance)
    :flee_point(point, distance) => urges.flee_point(body, point, distance)
    :chase(kinds) => {
      prey = crowd.seen_by(agent, kinds, agent.view.range)
      urges.chase(body, prey, neighbor => crowd.velocity_of(neighbor))
    }
    :follow_path(route) => route.follow(body, agent.progress, scenery_of(barriers, obstacles))
    :seek(point) => urges.arrive(body, point)
    :reach_goal => if agent.goal is some(goal) { urges.arrive(body, goal) } else { zero }
    :cruise(pace) => urges.cruise(body, pace)
  }

  urge * body.gain
}

// Returns none if the behavior can't move the agent at all.
fn body_of<Kind>(agent: Agent<Kind>, behavior: Behavior<Kind>, seconds: F64) -> Body? {
  if agent.max_speed == 0.0 { return none }

  body = Body {
    id: agent.id,
    position: agent.position,
    radius: agent.radius,
    velocity: shorten(agent.velocity, agent.max_speed),
    max_speed: agent.max_speed,
    max_force: agent.max_force,
    weight: behavior.weight,
    // Force that a behavior gains is also lost to any lower one that opposes it, so it counts
    // twice, and a higher gain would make the agent shiver from step to step. A step of no time
    // counts as a microsecond here, to keep the gain finite.
    gain: min(behavior.weight * agent.max_force / agent.max_speed, 0.5 / max(seconds, 1e-6)),
  }

  if body.gain == 0.0 { none } else { body }
}
