import random
import ./outline { Outline }
import ./shapes { at, box, brick, outline_of, ragged }
import ./sidestep

const up = Direction { x: 0, y: -1 }
const right = Direction { x: 1, y: 0 }

fn stretches_from(from: Int, to: Int) -> List<Int> { List.filled_by(to - from, it => from + it) }

// The piece runs clockwise from one corner to another.
fn deepest(fossil: Outline, from: Vec, to: Vec, pull: Direction) -> F64 {
  covered = stretches_from(fossil.nearest_point(from), fossil.nearest_point(to))
  Course(exact.edges(fossil.points), covered, pull).depth(covered, [])
}

test "each side of a neck counts alone" {
  bulb = outline_of([
    (-20, -15), (20, -15), (20, -1), (17, -1), (17, -5), (-3, -5), (-3, 5), (17, 5), (17, 1),
    (20, 1), (20, 15), (-20, 15),
  ])

  expect deepest(bulb, at(20, -15), at(20, 15), right) == 4.0
}

// The passage goes 8 mm in from the side, back, and then 11 mm out again under a longer ledge.
test "rubber that has to go in before it can come out gives as far as the turn" {
  crooked = outline_of([
    (0, 0), (20, 0), (20, 4), (12, 4), (12, 12), (25, 12), (25, 9), (14, 9), (14, 6), (30, 6),
    (30, 20), (0, 20),
  ])

  expect deepest(crooked, at(20, 0), at(30, 6), up) == 11.0
}

test "rubber under a wide cap doesn't slip round the back of a thin post" {
  gibbet = outline_of([(0, 0), (18, 0), (18, 3), (3, 3), (3, 30), (0, 30)])
  expect deepest(gibbet, at(0, 0), at(3, 20), up) == 15.0
}

test "a piece that wraps round the back gives as far as it wraps, from either side" {
  expect deepest(brick(), at(40, 0), at(38, 20), up) == 2.0
  expect deepest(brick(), at(2, 20), at(0, 1), up) == 2.0
  expect deepest(brick(), at(40, 0), at(10, 20), up) == 30.0
}

// The rubber is 1 mm under the lower ledge, and so 5 mm under the upper one.
test "rubber gives as much for each overhang ahead of it, and not for the width of any" {
  ledges = outline_of([
    (0, 0), (20, 0), (20, 3), (5, 3), (5, 6), (16, 6), (16, 9), (5, 9), (5, 20), (0, 20),
  ])

  (course, rubber) = (Course(exact.edges(ledges.points), [], up), exact.edges(box(15, 12, 16, 15)))
  depths = List.filled_by(ledges.stretch_count(), stretch => course.depth([stretch], rubber))
  expect depths.filter(depth => depth > 0.0) == [5.0, 5.0]
}

test "on any outline and at any bearing, a stretch gives what the slow model says" (seed: u32) {
  set_time_limit(120s)
  var rng = random.new(seed)
  corners = List.filled_by(30, _ => (i8(rng.below(256) - 128), i8(rng.below(256) - 128)))
  fossil = ragged(corners) else return
  (stretches, pull) = (exact.edges(fossil.points), Direction.toward(rng.below(360)))
  for _ in 0..12 {
    stretch = rng.below(stretches.size)
    needed = sidestep.widest(sidestep.bits_on([stretches[stretch]]), fossil.path(), pull.unit())
    expect Course(stretches, [stretch], pull).depth([stretch], []).is_near(needed, 0.01)
  }
}
