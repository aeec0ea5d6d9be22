// Works out the force on one agent, from its ranked behaviors.

import ./agents { Agent }
import ./avoidance { hold }
import ./barriers { Barriers }
import ./behaviors { Behavior, Need }
import ./budget {
  Share, answers, dominant_rank, follows_ranking, is_dominant, is_within_force, spend,
  starves_no_higher_rank, sum_of_grants,
}
import ./crowd { Crowd }
import ./geometry { Vector, zero }
import ./giving_way { give_way }
import ./obstacles { Obstacle }
import ./sight { Neighbor }
import ./urges { Body }

// How one agent's force was spent in a step.
pub data Steering {
  force: Vector,
  // There's one for each behavior in the agent's ranking, in the same order.
  shares: List<Share>,
  // The behavior that got the most force, or none if no force was spent.
  dominant: Dominant?,
}

// The rank is a position in the agent's ranking, where 0 is the most urgent.
pub data Dominant { rank: Size, need: Need }

// An agent, and what any of its behaviors may look at in a step.
data Situation<Kind: Key> {
  agent: read Agent<Kind>,
  crowd: read Crowd<Kind>,
  flockmates: [Neighbor],
  seconds: F64,
}

pub fn steer<Kind: Key + Copy>(
  agent: Agent<Kind>,
  ranking: [Behavior<Kind>],
  crowd: Crowd<Kind>,
  obstacles: [Obstacle],
  seconds: F64,
) -> Steering {
  claim follows_ranking(result.shares, agent.max_force) and starves_no_higher_rank(result.shares)
  claim is_within_force(result.force, agent.max_force, result.shares.size)
  claim reports_on(result, ranking)
  claim is_paid_to(result, requests_of(agent, ranking, crowd, obstacles, seconds))

  spending = spend(requests_of(agent, ranking, crowd, obstacles, seconds), agent.max_force)
  dominant =
    dominant_rank(spending.shares).map(rank => Dominant { rank, need: ranking[rank].need() })
  Steering { force: spending.force, shares: take spending.shares, dominant }
}

// There's a share for each behavior, and the one that got the most is named as dominant.
pub spec fn reports_on<Kind>(steering: Steering, ranking: [Behavior<Kind>]) -> Bool {
  steering.shares.size == ranking.size
    and is_dominant(steering.dominant?.rank, steering.shares)
    and if steering.dominant is some(dominant) { dominant.need == ranking[dominant.rank].need() }
}

// The shares ask for these requests, and the force is the sum of what they were granted.
pub spec fn is_paid_to(steering: Steering, requests: [Vector]) -> Bool {
  answers(steering.shares, requests)
    and identical(steering.force, sum_of_grants(requests, steering.shares))
}

// Returns the force that each behavior would use if there were no limit.
pub fn requests_of<Kind: Key + Copy>(
  agent: Agent<Kind>,
  ranking: [Behavior<Kind>],
  crowd: Crowd<Kind>,
  obstacles: [Obstacle],
  seconds: F64,
) -> List<Vector> {
  // Each request is that of the behavior at its rank, whatever else is in the ranking, except that
  // some allow for the barriers above them.
  claim result.size == ranking.size
  claim every rank, behavior in ranking {
    own_flockmates = flockmates_for(agent, [behavior], crowd)
    alone = Situation { agent, crowd, flockmates: own_flockmates, seconds }
    barriers = Barriers.known_to(behavior, ranking[..rank], obstacles, result[..rank])
    identical(result[rank], request(alone, behavior, barriers))
  }

  flockmates = flockmates_for(agent, ranking, crowd)
  situation = Situation { agent, crowd, flockmates, seconds }
  var requests = List<Vector>()
  requests.reserve(ranking.size)
  for rank, behavior in ranking {
    // Each earlier request was made with just the barriers above it. This saves a long search.
    invariant every i in 0..rank {
      known = Barriers.known_to(ranking[i], ranking[..i], obstacles, requests[..i])
      identical(requests[i], request(situation, ranking[i], known))
    }

    barriers = Barriers.known_to(behavior, ranking[..rank], obstacles, requests)
    requests.push(request(situation, behavior, barriers))
  }

  requests
}

// Aligning and cohering watch the same agents, so they share one search.
fn flockmates_for<Kind: Key + Copy>(
  agent: Agent<Kind>,
  ranking: [Behavior<Kind>],
  crowd: Crowd<Kind>,
) -> List<Neighbor> {
  is_flocking = ranking.any(behavior => behavior.aim is :align | :cohere)
  if is_flocking { crowd.seen_by(agent, [agent.kind], agent.view.range) } else { [] }
}

// Returns the force that a behavior would use if there were no limit.
fn request<Kind: Key + Copy>(
  situation: Situation<Kind>,
  behavior: Behavior<Kind>,
  barriers: Barriers,
) -> Vector {
  Situation { agent, crowd, flockmates, seconds } = situation
  body = Body.of(agent, behavior.weight, seconds) else return zero
  urge = match behavior.aim {
    :avoid_obstacles(clearance) => hold(body, :clearance(clearance), barriers)
    :stay_within(area) => hold(body, :area(area), barriers)
    :give_way(clearance, kinds) => {
      companions = crowd.seen_by(agent, kinds, agent.view.range)
      give_way(body, companions, clearance, barriers, neighbor => crowd.motion_of(neighbor))
    }
    :separate(distance, kinds) =>
      urges.separate(body, crowd.seen_by(agent, kinds, distance), distance)
    :align => urges.align(body, flockmates, neighbor => crowd.velocity_of(neighbor))
    :cohere => urges.cohere(body, flockmates)
    :flee(kinds, distance) => urges.flee(body, crowd.seen_by(agent, kinds, distance), distance)
    :flee_point(point, distance) => urges.flee_point(body, point, distance)
    :chase(kinds) => {
      prey = crowd.seen_by(agent, kinds, agent.view.range)
      urges.chase(body, prey, neighbor => crowd.velocity_of(neighbor))
    }
    :follow_path(route) => route.follow(body, agent.progress, barriers)
    :seek(point) => urges.arrive(body, point)
    :reach_goal => if agent.goal is some(goal) { urges.arrive(body, goal) } else { zero }
    :cruise(pace) => urges.cruise(body, pace)
  }

  urge * body.gain
}
