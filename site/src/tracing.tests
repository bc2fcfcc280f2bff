import math { tau }
import random
import ./shapes { at, distance_to_ring, path }

test "corners are kept, whichever way they were drawn" (is_reversed: Bool) {
  corners = path([(0, 0), (60, 0), (60, 30), (0, 30)])
  traced = checked_outline(if is_reversed { corners.reversed() } else { corners })
  expect vec.area(traced.path()).is_near(1800.0, 1e-6)
  expect corners.all(corner => traced.path().has(corner))
  expect traced.stretch_count() == 132
}

test "a line that runs on past its start is closed where it crosses" {
  traced = checked_outline(path([(-5, 0), (60, 0), (60, 30), (0, 30), (0, -5)]))
  expect traced.bounds() == Bounds { low: at(0, 0), high: at(60, 30) }
}

test "a figure of eight is refused, with the place where it crosses" {
  _ = checked_outline(path([(0, 0), (60, 40), (60, 0), (0, 40)])) catch :crosses_itself(near) {
    expect near.distance(at(30, 20)) < 2.0
    return
  }

  panic("it was accepted")
}

expect checked_outline([]) fails Flaw.unfinished
expect checked_outline(path([(0, 0), (30, 0), (60, 0)])) fails Flaw.unfinished
expect checked_outline(path([(5, 5), (5, 5), (5, 5)])) fails Flaw.unfinished
expect checked_outline(path([(0, 0), (6, 0), (6, 6)])) fails Flaw.too_small

test "a long and shaky line is brought down to a workable number of stretches" {
  shaky = List.filled_by(1500, step => {
    Vec.at_angle(F64(step) / 239.0) * (80.0 + 0.3 * F64(step % 3))
  })

  expect vec.area(checked_outline(shaky).path()).is_near(20257.0, 150.0)
}

test "any scribble is traced or refused" (scribble: List<(i8, i8)>) {
  drawn = scribble.map(((x, y)) => at(F64(x), F64(y)))
  traced = unchecked_outline(loop_in(drawn)) catch _ { return }
  expect exact.is_solid(traced.points)
}

expect smoothed(path([(0, 0), (4, 4), (8, 0)])) == path([(0, 0), (4, 2), (8, 0)])

test "a line is closed once it's back at its start, or has crossed its beginning" {
  corners = path([(0, 0), (60, 0), (60, 30), (0, 30)])
  expect not has_come_round(corners)
  expect has_come_round(corners + [at(1, 2)]) and loop_in(corners + [at(1, 2)]) == corners
  expect has_come_round(corners + [at(5, -4)])
  expect not has_come_round(corners + [at(10, -9)])
  expect not has_come_round(path([(0, 0), (1, 1), (2, 0), (1, 0)]))
}

// If the line is closed at all, then every quarter millimeter of it is near the outline.
fn expect_nothing_lost(drawn: [Vec]) {
  kept = (checked_outline(drawn) catch _ { return }).path()
  for index in 1..drawn.size {
    (from, to) = (drawn[index - 1], drawn[index])
    parts = (from.distance(to) * 4.0).ceil().to_int_clamped(1, 2000)
    for part in 0..=parts {
      expect distance_to_ring(from.toward(to, F64(part) / F64(parts)), kept) < 6.001
    }
  }
}

// A lumpy loop, whose two ends wander about near the place where it's joined.
test "however a line's ends run on, closing it drops nothing that's over 6 mm away" (seed: u32) {
  set_time_limit(120s)
  var rng = random.new(seed)
  body =
    List.filled_by(11, step => Vec.at_angle(tau * F64(step + 1) / 12.0) * F64(40 + rng.below(50)))
  for stray in [4.0, 8.0, 12.0, 30.0] {
    ends = List.filled_by(2, _ => List.filled_by(1 + rng.below(3), _ => {
      at(60, 0) + Vec.at_angle(tau * rng.float()) * (stray * rng.float())
    }))

    expect_nothing_lost(ends[0] + body + ends[1])
  }
}

type Ribs = Int where 20 <= it <= 200
type RibDepth = Int where 1 <= it <= 20

test "closing a very detailed line drops nothing that's over 6 mm away" (ribs: Ribs, mm: RibDepth) {
  set_time_limit(120s)
  expect_nothing_lost(List.filled_by(2 * ribs, step => {
    Vec.at_angle(tau * F64(step) / F64(2 * ribs)) * (90.0 - F64(step % 2 * mm))
  }))
}

type RunOn = Int where 1 <= it <= 12

test "a line closes by itself just if both of its ends run on by 6 mm or less" (
  before: RunOn,
  after: RunOn,
) {
  drawn = path([(-F64(before), 0), (80, 0), (80, 40), (0, 40), (0, -F64(after))])
  if before <= 6 and after <= 6 {
    // A line that ends in the ring is joined to its very start.
    left = if drawn[4].distance(drawn[0]) <= 6.0 { drawn[0].x } else { 0.0 }
    expect has_come_round(drawn)
    expect checked_outline(drawn).bounds() == Bounds { low: at(left, 0), high: at(80, 40) }
  } else {
    expect not has_come_round(drawn)
    expect checked_outline(drawn) fails Flaw.crosses_itself(_)
  }
}

test "a tail isn't dropped if it crosses a hollow, though its corners are all near the outline" {
  cup = path([(0, 0), (0, -40), (20, -40), (20, -10), (60, -10), (60, -40), (80, -40), (80, 20)])
  drawn = path([(58, -38), (22, -38), (2, -38), (2, 2), (0, 4)]) + cup + path([(-20, 20), (3, -3)])
  expect has_come_round(drawn[1..])
  expect not has_come_round(drawn)
  expect checked_outline(drawn) fails Flaw.crosses_itself(_)
}

test "a hand may run on any distance, so long as it stays by the outline" {
  drawn = path([(-3, 0), (80, 0), (80, 40), (0, 40), (0, -3), (83, -3), (83, 43)])
  expect checked_outline(drawn).bounds() == Bounds { low: at(0, 0), high: at(80, 40) }
}

// Its start is 5 mm from the loop, and its end is in the ring but 10 mm from the loop.
test "what's dropped in the ring and what's dropped as a tail don't add up to more" {
  drawn = path([(-5, 0), (80, 0), (80, 40), (0, 40), (0, -5), (-10, 0)])
  expect checked_outline(drawn[..5]) succeeds
  expect checked_outline(drawn) fails Flaw.crosses_itself(_)
}

// The end crosses the beginning twice, and its corner at (-7, -6) is too far from the inner loop.
test "where a line's ends twist round each other, the red circle is on the tail that would be lost" {
  drawn = path([(-5, -4), (-11, 2), (80, 0), (80, 40), (0, 40), (-7, -6), (1, 1)])
  _ = checked_outline(drawn) catch :crosses_itself(near) {
    expect near == at(-7, -6)
    return
  }

  panic("it was accepted")
}
