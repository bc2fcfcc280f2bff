import ./shapes { at, path }

test "corners are kept, whichever way they were drawn" (is_reversed: Bool) {
  corners = path([(0, 0), (60, 0), (60, 30), (0, 30)])
  traced = trace(if is_reversed { corners.reversed() } else { corners })
  expect vec.area(traced.path()).is_near(1800.0, 1e-6)
  expect corners.all(corner => traced.path().has(corner))
  expect traced.stretch_count() == 132
}

test "a line that runs on past its start is closed where it crosses" {
  traced = trace(path([(-5, 0), (60, 0), (60, 30), (0, 30), (0, -5)]))
  expect traced.bounds() == Bounds { low: at(0, 0), high: at(60, 30) }
}

test "a figure of eight is refused, with the place where it crosses" {
  _ = trace(path([(0, 0), (60, 40), (60, 0), (0, 40)])) catch :crosses_itself(near) {
    expect near.distance(at(30, 20)) < 2.0
    return
  }

  panic("it was accepted")
}

expect trace([]) fails Flaw.unfinished
expect trace(path([(0, 0), (30, 0), (60, 0)])) fails Flaw.unfinished
expect trace(path([(5, 5), (5, 5), (5, 5)])) fails Flaw.unfinished
expect trace(path([(0, 0), (6, 0), (6, 6)])) fails Flaw.too_small

test "a long and shaky line is brought down to a workable number of stretches" {
  shaky = List.filled_by(1500, step => {
    Vec.at_angle(F64(step) / 239.0) * (80.0 + 0.3 * F64(step % 3))
  })

  expect vec.area(trace(shaky).path()).is_near(20257.0, 150.0)
}

test "any scribble is traced or refused" (scribble: List<(i8, i8)>) {
  traced = trace(scribble.map(((x, y)) => at(F64(x), F64(y)))) catch _ { return }
  expect exact.is_solid(traced.points)
}

expect smoothed(path([(0, 0), (4, 4), (8, 0)])) == path([(0, 0), (4, 2), (8, 0)])

test "a line is closed once it's back at its start, or has crossed its beginning" {
  corners = path([(0, 0), (60, 0), (60, 30), (0, 30)])
  expect closed(corners, 5.0) is none
  expect closed(corners + [at(1, 2)], 5.0) == corners
  expect closed(corners + [at(10, -9)], 5.0) is not none
  expect closed(path([(0, 0), (1, 1), (2, 0), (1, 0)]), 5.0) is none
}
