import ./shapes { box, ring }

expect is_solid(box(0, 0, 10, 5))

test "a ring that runs counterclockwise, or has no inside, isn't solid" {
  expect not is_solid(box(0, 0, 10, 5).reversed())
  expect not is_solid(ring([(0, 0), (5, 0), (10, 0)]))
  expect not is_solid([])
}

test "a ring is tangled if it crosses, touches or retraces itself" {
  expect find_tangle(ring([(0, 0), (10, 0), (0, 5), (5, 5)])) is not none
  expect find_tangle(ring([(0, 0), (10, 0), (10, 5), (5, 0), (0, 5)])) is not none
  expect find_tangle(ring([(0, 0), (10, 0), (8, 0), (8, 5)])) is not none
  expect find_tangle(ring([(0, 0), (10, 0), (10, 0), (8, 5)])) is not none
}

test "a gap of one micrometer is enough" {
  expect is_solid(ring([(0, 0), (10, 0), (10, 5), (5, 0.001), (0, 5)]))
}

test "edges on one line aren't a tangle unless they overlap" {
  expect is_solid(ring([(0, 0), (3, 0), (3, 2), (6, 2), (6, 0), (9, 0), (9, 5), (0, 5)]))
}
