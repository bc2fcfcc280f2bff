// Helpers that the tests use to write shapes in millimeters.
import ./exact { Point }
import ./vec { Vec }

pub fn at(x: F64, y: F64) -> Vec { Vec { x, y } }

pub fn path(corners: [(F64, F64)]) -> List<Vec> { corners.map(((x, y)) => at(x, y)) }

pub fn ring(corners: [(F64, F64)]) -> List<Point> { path(corners).map(it => Point.nearest(it)) }

pub fn box(left: F64, top: F64, right: F64, bottom: F64) -> List<Point> {
  ring([(left, top), (right, top), (right, bottom), (left, bottom)])
}
