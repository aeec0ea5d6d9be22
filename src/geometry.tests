test "shortening keeps the direction, and leaves a short vector alone" {
  expect shorten(vector(6.0, -8.0), 5.0) == vector(3.0, -4.0)
  expect shorten(vector(6.0, -8.0), 11.0) == vector(6.0, -8.0)
}

test "a limit of zero stops even a vector whose squares underflow" {
  expect shorten(vector(each(0.0, 1e-170, 1.0, 1e25), 0.0), 0.0) == zero
}
