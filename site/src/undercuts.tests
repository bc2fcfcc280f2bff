import ./course { Course }
import ./shapes { outline_of, ring }

const up = Direction { x: 0, y: -1 }

// A post with a cap that juts 4 mm out to the right, over a wide foot. The cap's top is stretches 0
// to 13, its end 14 to 16, its underside 17 to 20, the post 21 to 27, and the foot's top 28 to 37.
fn gallows() -> List<Edge> {
  corners = [(0.0, 0.0), (14, 0), (14, 3), (10, 3), (10, 10), (20, 10), (20, 15), (0, 15)]
  exact.edges(outline_of(corners).points)
}

fn find_with(marked: [Int], from: Int, to: Int, pull: Direction) -> List<Undercut> {
  surface = gallows()
  fragile = List.filled_by(surface.size, stretch => marked.has(stretch))
  find(surface, fragile, List.filled_by(to - from, step => from + step), [], pull)
}

test "the underside of an overhang is undercut, and so is what lies in its shadow" {
  found = find_with([], 0, 38, up)
  expect found.map(it => it.stretches) == [[17, 18, 19, 20], [28, 29, 30, 31]]
  course = Course(gallows(), List.filled_by(38, stretch => stretch), up)
  expect found.map(it => course.depth(it.stretches, [])) == [4.0, 4.0]
  expect not found.any(it => it.is_fragile)
}

expect find_with([18], 0, 38, Direction { x: 1, y: 0 }) == []

test "a fragile overhang flags the rubber that's under it, even from another piece" {
  expect find_with([18], 0, 38, up).map(it => it.is_fragile) == [true, true]
  expect find_with([18], 25, 38, up).map(it => it.is_fragile) == [true]
}

test "a fragile spot flags only the undercuts that it's part of" {
  expect find_with([31], 0, 38, up).map(it => it.is_fragile) == [false, true]
  expect find_with([5, 15, 32], 0, 38, up).map(it => it.is_fragile) == [false, false]
}

// This rubber lies on the foot from 15 to 20, which is open to the sky, but leans back to 12.
test "rubber that leans under a fragile overhang flags it" {
  (surface, covered) = (gallows(), [33, 34, 35, 36, 37])
  rubber = exact.edges(ring([(12, 5), (20, 5), (20, 10), (15, 10)]))
  fragile = List.filled_by(surface.size, stretch => 17 <= stretch <= 20)
  expect find(surface, fragile, covered, rubber, up)
    == [Undercut { stretches: [17, 18], is_fragile: true }]
  expect find(surface, fragile, covered, rubber, Direction { x: 1, y: 0 }) == []
}

test "an overhang is an undercut once, whether or not it's the piece's own" {
  (surface, covered) = (gallows(), [30, 31, 32])
  rubber = exact.edges(ring([(12, 5), (15, 5), (15, 10), (12, 10)]))
  fragile = List.filled_by(surface.size, stretch => 17 <= stretch <= 20)
  expect find(surface, fragile, covered, rubber, up).map(it => it.stretches) == [[30, 31], [17, 18]]
  expect find(surface, fragile, [17, 18], rubber, up).map(it => it.stretches) == [[17, 18]]
}

test "an overhang is measured whole where it passes the outline's first point" {
  surface = gallows()[19..] + gallows()[..19]
  rubber = exact.edges(ring([(10, 5), (15, 5), (15, 10), (10, 10)]))
  found = find(surface, List.filled(surface.size, false), [], rubber, up)
  expect found.map(it => Course(surface, [], up).depth(it.stretches, rubber)) == [4.0]
}
