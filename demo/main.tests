test "a second of the reef has ten frames of every swimmer" {
  tracks = animation(seconds: 1).lines().filter(line => line.starts_with("<animateMotion"))
  expect tracks.size == 182
  expect tracks.all(line => line.count(";") == 9 and not line.contains("NaN"))
}
