import ./geometry { vector }

fn granted(spending: Spending) -> List<F64> { spending.shares.map(share => share.granted) }

test "the request that exhausts the force is cut short, and later ones get nothing" {
  spending = spend([vector(3.0, 0.0), vector(0.0, 8.0), vector(-1.0, 0.0)], 5.0)
  expect granted(spending) == [3.0, 2.0, 0.0]
  expect spending.force == vector(3.0, 2.0)
}

test "opposing requests don't free up force" {
  spending = spend([vector(2.0, 0.0), vector(-2.0, 0.0), vector(0.0, 4.0)], 5.0)
  expect granted(spending) == [2.0, 2.0, 1.0]
  expect spending.force == vector(0.0, 1.0)
}

test "the behavior that got the most dominates, and not the one that asked for the most" {
  requests = [zero, vector(3.0, 0.0), vector(0.0, 90.0)]
  expect dominant_rank(spend(requests, 5.0).shares) == 1
  expect dominant_rank(spend(requests, 6.0).shares) == 1
  expect dominant_rank(spend(requests, 7.0).shares) == 2
  expect dominant_rank(spend(requests, 0.0).shares) is none
}

test "the force is the sum of what was granted, within the limit" (
  pulls: List<(i8, i8)>,
  limit: u16,
) {
  requests = pulls.map(((x, y)) => vector(F64(x), F64(y)) / 3.0)
  max_force = F64(limit) / 7.0
  spending = spend(requests, max_force)
  var sum = zero
  for rank, share in spending.shares { sum += requests[rank].normalize_or_zero() * share.granted }
  expect (spending.force - sum).length() <= 1e-12 * max_force
  expect spending.force.length() <= max_force * (1.0 + 1e-12)
}

// Each of these is too small to change what's left, and large enough to round the force up.
test "rounding can add a little to the force for each behavior, but no more" {
  requests = [vector(0.25, 0.0)] + List.filled(100_000, vector(3e-17, 0.0)) + [vector(9.0, 0.0)]
  expect 1.0 <= spend(requests, 1.0).force.x <= 1.0 + 1e-11
}
