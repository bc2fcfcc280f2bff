import ./shapes { box, ring }

expect is_solid(box(0, 0, 10, 5))

test "a ring that runs counterclockwise, or has no inside, isn't solid" {
  expect not is_solid(box(0, 0, 10, 5).reversed())
  expect not is_solid(ring([(0, 0), (5, 0), (10, 0)]))
  expect not is_solid([])
}

test "a ring is tangled if it crosses, touches or retraces itself" {
  expect find_tangle(ring([(0, 0), (10, 0), (0, 5), (5, 5)])) is not none
  expect find_tangle(ring([(0, 0), (10, 0), (10, 5), (5, 0), (0, 5)])) is not none
  expect find_tangle(ring([(0, 0), (10, 0), (8, 0), (8, 5)])) is not none
  expect find_tangle(ring([(0, 0), (10, 0), (10, 0), (8, 5)])) is not none
}

test "a gap of one micrometer is enough" {
  expect is_solid(ring([(0, 0), (10, 0), (10, 5), (5, 0.001), (0, 5)]))
}

test "edges on one line aren't a tangle unless they overlap" {
  expect is_solid(ring([(0, 0), (3, 0), (3, 2), (6, 2), (6, 0), (9, 0), (9, 5), (0, 5)]))
}

type Small = Int where 0 <= it <= 3

// Edges this small that meet at all do so at some fraction whose bottom is at most 18.
fn search_for_meeting(first: Edge, second: Edge) -> Bool {
  for whole in 1..=18 {
    for part in 0..=whole {
      point = first.from.mm().toward(first.to.mm(), F64(part) / F64(whole))
      if point.distance_to_segment(second.from.mm(), second.to.mm()) < 1e-9 { return true }
    }
  }

  false
}

// The proof says that edges that don't touch never meet. This adds that there's no false alarm.
test "two edges touch just when a search finds a meeting" (numbers: [Small; 8]) {
  [a, b, c, d, e, f, g, h] = numbers
  first = Edge { from: Point { x: a, y: b }, to: Point { x: c, y: d } }
  second = Edge { from: Point { x: e, y: f }, to: Point { x: g, y: h } }
  expect first.touches(second) == search_for_meeting(first, second)
}
