// Helpers that the tests use to write shapes in millimeters.
import ./exact { Point }
import ./outline { Outline }
import ./vec { Vec }

pub fn at(x: F64, y: F64) -> Vec { Vec { x, y } }

pub fn path(corners: [(F64, F64)]) -> List<Vec> { corners.map(((x, y)) => at(x, y)) }

pub fn ring(corners: [(F64, F64)]) -> List<Point> { path(corners).map(it => Point.nearest(it)) }

pub fn box(left: F64, top: F64, right: F64, bottom: F64) -> List<Point> {
  ring([(left, top), (right, top), (right, bottom), (left, bottom)])
}

// An outline through these corners, with a point at every millimeter of a side that's upright or
// level, so that a test can name its stretches by counting.
pub fn outline_of(corners: [(F64, F64)]) -> Outline {
  ends = path(corners)
  var points = List<Vec>()
  for index, from in ends {
    to = ends[(index + 1) % ends.size]
    parts = from.distance(to).round().to_int_clamped(1, 400)
    for part in 0..parts { points.push(from.toward(to, F64(part) / F64(parts))) }
  }

  Outline.through(points) else panic("the corners don't make an outline")
}

// This has 120 stretches: 40 on top, 20 on the right, 40 below and 20 on the left.
pub fn brick() -> Outline { outline_of([(0, 0), (40, 0), (40, 20), (0, 20)]) }
