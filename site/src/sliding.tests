import ./shapes { box, ring }

const right = Direction { x: 1, y: 0 }
const up = Direction { x: 0, y: -1 }

fn slides(shape: [Point], past: [Point], pull: Direction) -> Bool {
  slides_clear(exact.edges(shape), exact.edges(past), pull)
}

test "a block slides off or along another that it touches, but not into it" {
  (block, floor) = (box(0, 0, 10, 10), box(0, 10, 10, 20))
  expect slides(block, floor, up) and slides(block, floor, right)
  expect not slides(block, floor, up.reversed())
  expect not slides(block, floor, Direction { x: 1000, y: 1 })
}

test "a wall is in the way however far off it is" {
  expect not slides(box(0, 0, 10, 10), box(900, 9.999, 901, 20), right)
  expect slides(box(0, 0, 10, 10), box(900, 10, 901, 20), right)
}

fn socket(mouth: F64) -> List<Point> {
  ring([(-5, 0), (mouth, 0), (0, 10), (10, 10), (10, 0), (15, 0), (15, 15), (-5, 15)])
}

test "a straight peg leaves its socket, and a dovetail of one micrometer doesn't" {
  expect slides(box(0, 0, 10, 10), socket(0), up)
  dovetail = ring([(0.001, 0), (10, 0), (10, 10), (0, 10)])
  expect not slides(dovetail, socket(0.001), up)
  expect catches(exact.edges(dovetail), exact.edges(socket(0.001)), up)
    == [exact.edge_at(dovetail, 3)]
}

test Direction.toward {
  0   => Direction { x: 0, y: -100_000 }
  30  => Direction { x: 50_000, y: -86_603 }
  90  => Direction { x: 100_000, y: 0 }
  180 => Direction { x: 0, y: 100_000 }
  270 => Direction { x: -100_000, y: 0 }
}

test "every bearing's direction is true to a thousandth of a degree" {
  for bearing in 0..360 {
    pull = Direction.toward(bearing)
    degrees = F64(pull.x).atan2(F64(-pull.y)).to_degrees().floor_mod(360.0)
    expect degrees.is_near(F64(bearing), 0.001)
  }
}

type Small = Int where -3 <= it <= 3

// This looks for a meeting by brute force, on a grid that's fine enough for such small edges.
fn search_for_meeting(edge: Edge, wall: Edge, pull: Direction) -> Bool {
  across = pull.sideways()
  (edge_from, edge_to) = (across.height_of(edge.from), across.height_of(edge.to))
  (wall_from, wall_to) = (across.height_of(wall.from), across.height_of(wall.to))
  for tick in -18_000..18_000 {
    lane = F64(tick) / 1000.0
    on_edge = (lane - F64(edge_from)) / F64(edge_to - edge_from)
    on_wall = (lane - F64(wall_from)) / F64(wall_to - wall_from)
    if not (0.0 < on_edge < 1.0 and 0.0 < on_wall < 1.0) { continue }
    gap = wall.from.mm().toward(wall.to.mm(), on_wall)
      - edge.from.mm().toward(edge.to.mm(), on_edge)
    if gap.dot(pull.unit()) > -1e-12 { return true }
  }

  false
}

// The proof says that an edge that passes never meets the wall. This adds that no other is refused.
test "an edge passes just when a search finds no meeting" (numbers: [Small; 10]) {
  [a, b, c, d, e, f, g, h, x, y] = numbers
  edge = Edge { from: Point { x: a, y: b }, to: Point { x: c, y: d } }
  wall = Edge { from: Point { x: e, y: f }, to: Point { x: g, y: h } }
  pull = Direction { x, y }
  if opposes(wall, pull) and facing(edge).agreement(pull) != 0 {
    expect passes(edge, wall, pull) == not search_for_meeting(edge, wall, pull)
  }
}
