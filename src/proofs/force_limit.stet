// Shows that each pass of `spend` keeps the force within what has been granted so far.

part of budget

import ./lengths { grant_adds_its_length }

proof fn grant_keeps_limit(
  force: Vector,
  request: Vector,
  granted: F64,
  left: F64,
  max_force: F64,
  rank: Size,
) {
  require 0.0 <= granted <= left <= max_force <= 1e15, granted <= request.length() <= 1e28
  require if rank <= 1_000_000 { force.length() <= max_force - left + slack(max_force, rank) }

  spec next = if granted > 0.0 { force + request * (granted / request.length()) } else { force }
  claim if rank < 1_000_000 {
    next.length() <= max_force - (left - granted) + slack(max_force, rank + 1)
  }

  if rank < 1_000_000 {
    slack_grows(max_force, rank)
    if granted > 0.0 { grant_adds_its_length(force, request, granted) }
    slack_covers_rounding(
      force.length(),
      next.length(),
      granted,
      left,
      max_force,
      slack(max_force, rank),
      slack(max_force, rank + 1),
    )
  }
}

proof fn slack_grows(max_force: F64, rank: Size) {
  require 0.0 <= max_force <= 1e15, rank < 1_000_000

  claim 0.0 <= slack(max_force, rank) <= max_force * 1e-5 + 1e-13
  claim slack(max_force, rank) + max_force * 9e-13 + 9e-21 <= slack(max_force, rank + 1) <= 1e12
}

proof fn slack_covers_rounding(
  before: F64,
  after: F64,
  granted: F64,
  left: F64,
  max_force: F64,
  slack_before: F64,
  slack_after: F64,
) {
  require 0.0 <= granted <= left <= max_force <= 1e15
  require 0.0 <= slack_before <= max_force * 1e-5 + 1e-13
  require slack_before + max_force * 9e-13 + 9e-21 <= slack_after <= 1e12
  require 0.0 <= before <= max_force - left + slack_before
  require after <= (before + granted) * (1.0 + 3e-13) + 1e-22

  claim after <= max_force - (left - granted) + slack_after
}
