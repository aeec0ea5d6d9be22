// Spends an agent's force down its ranking.

part proofs/force_limit

import ./geometry { Vector, max_magnitude, zero }

// How much force a behavior wanted, and how much of that it got.
pub data Share { asked: F64, granted: F64 }

pub data Spending {
  force: Vector,
  // There's one for each request, in the same order.
  shares: List<Share>,
}

// Grants each request in turn until the force runs out. A request is charged its full length even
// if it opposes an earlier one, so opposing requests never free up force for a later one.
pub fn spend(requests: [Vector], max_force: F64) -> Spending {
  // No behavior can ask for anywhere near this much, so only a NaN or a bug is stopped here.
  require 0.0 <= max_force <= max_magnitude,
    requests.all(request => 0.0 <= request.length() <= 1e28)

  claim answers(result.shares, requests)
  claim identical(result.force, sum_of_grants(requests, result.shares))
  claim follows_ranking(result.shares, max_force)
  claim starves_no_higher_rank(result.shares)
  claim is_within_force(result.force, max_force, requests.size)

  var force = zero, shares = List<Share>(), left = max_force
  for rank, request in requests {
    invariant shares.size == rank and 0.0 <= left <= max_force
    invariant identical(left, left_over(shares, max_force))
    invariant identical(force, sum_of_grants(requests, shares))
    invariant if rank <= 1_000_000 { force.length() <= max_force - left + slack(max_force, rank) }
    invariant left == 0.0 or every share in shares { share.granted == share.asked }

    asked = request.length()
    granted = min(asked, left)
    proof grant_keeps_limit(force, request, granted, left, max_force, rank)
    if granted > 0.0 { force += request * (granted / asked) }
    shares.push(Share { asked, granted })
    left -= granted
  }

  Spending { force, shares }
}

// Returns the rank that got the most force, and the higher rank of two that tie. Returns none if no
// force was spent.
pub fn dominant_rank(shares: [Share]) -> Size? {
  claim is_dominant(result, shares)

  var dominant: Size? = none, most = 0.0
  for rank, share in shares {
    invariant if dominant is some(top) {
      top < rank
        and most > 0.0
        and shares[top].granted == most
        and every i in 0..top { not (shares[i].granted >= most) }
    } else {
      most == 0.0
    }

    if share.granted > most { (dominant, most) = (rank, share.granted) }
  }

  dominant
}

// There's a share for each request, in the same order, which asks for that request's length.
pub spec fn answers(shares: [Share], requests: [Vector]) -> Bool {
  shares.size == requests.size
    and every rank, share in shares { share.asked == requests[rank].length() }
}

// Adds up the requests, each scaled to the length that it was granted.
pub spec fn sum_of_grants(requests: [Vector], shares: [Share]) -> Vector {
  last = shares.last() else return zero
  higher = sum_of_grants(requests, shares[..shares.size - 1])
  request = requests.get(shares.size - 1) else zero
  if last.granted > 0.0 { higher + request * (last.granted / last.asked) } else { higher }
}

// The rank got some force, no other got more, and no higher one got as much. There's no such rank
// only if no force was spent.
pub spec fn is_dominant(rank: Size?, shares: [Share]) -> Bool {
  top = rank else return not shares.any(share => share.granted > 0.0)
  top < shares.size
    and shares[top].granted > 0.0
    and not shares.any(share => share.granted > shares[top].granted)
    and every higher in 0..top { not (shares[higher].granted >= shares[top].granted) }
}

// Each behavior got what it asked for, or else all that the higher ones left over.
pub spec fn follows_ranking(shares: [Share], max_force: F64) -> Bool {
  every rank, share in shares {
    share.granted == min(share.asked, left_over(shares[..rank], max_force))
  }
}

// A behavior got nothing unless every higher one got all that it asked for.
pub spec fn starves_no_higher_rank(shares: [Share]) -> Bool {
  every rank, share in shares {
    share.granted == 0.0 or every higher in shares[..rank] { higher.granted == higher.asked }
  }
}

spec fn left_over(shares: [Share], max_force: F64) -> F64 {
  last = shares.last() else return max_force
  left_over(shares[..shares.size - 1], max_force) - last.granted
}

// Whether a force is within its limit, beyond the rounding that each of some behaviors adds.
pub spec fn is_within_force(force: Vector, max_force: F64, behaviors: Size) -> Bool {
  if behaviors <= 1_000_000 { force.length() <= max_force + slack(max_force, behaviors) }
}

spec fn slack(max_force: F64, behaviors: Size) -> F64 {
  F64(behaviors) * (max_force * 1e-12 + 1e-20)
}
