// Points and directions in millimeters, for the work that needn't be exact: shaping, measuring and
// drawing. As on the screen, y runs down.
import math { tau }

pub data Vec { x: F64, y: F64 }
pub Vec is vector

// The unit vector at an angle in radians, clockwise from the right.
pub fn Vec.at_angle(angle: F64) -> Vec { Vec { x: angle.cos(), y: angle.sin() } }

pub fn Vec.dot(self, other: Vec) -> F64 { @x * other.x + @y * other.y }
pub fn Vec.cross(self, other: Vec) -> F64 { @x * other.y - @y * other.x }
pub fn Vec.length(self) -> F64 { @dot(self).sqrt() }
pub fn Vec.distance(self, other: Vec) -> F64 { (self - other).length() }
pub fn Vec.angle(self) -> F64 { @y.atan2(@x).floor_mod(tau) }
pub fn Vec.toward(self, other: Vec, share: F64) -> Vec { self + (other - self) * share }

// A vector of no length has no direction, and stays as it is.
pub fn Vec.unit(self) -> Vec {
  length = @length()
  if length == 0.0 { self } else { self / length }
}

// For an edge of a clockwise ring, this is the direction that points out of the ring.
pub fn Vec.outward(self) -> Vec { Vec { x: @y, y: -@x }.unit() }

// Turns clockwise about the origin.
pub fn Vec.turned(self, angle: F64) -> Vec {
  turn = Vec.at_angle(angle)
  Vec { x: @x * turn.x - @y * turn.y, y: @x * turn.y + @y * turn.x }
}

pub fn Vec.distance_to_segment(self, from: Vec, to: Vec) -> F64 {
  along = to - from
  if along.dot(along) == 0.0 { return @distance(from) }
  @distance(from.toward(to, ((self - from).dot(along) / along.dot(along)).clamp(0.0, 1.0)))
}

// How far along the segment from a to b the segment from c to d crosses it, from 0 to 1.
pub fn crossing(a: Vec, b: Vec, c: Vec, d: Vec) -> F64? {
  turn = (b - a).cross(d - c)
  if turn == 0.0 { return none }
  share = (c - a).cross(d - c) / turn
  other_share = (c - a).cross(b - a) / turn
  if 0.0 <= share <= 1.0 and 0.0 <= other_share <= 1.0 { share } else { none }
}

// The least distance between the segment from a to b and the one from c to d.
pub fn gap(a: Vec, b: Vec, c: Vec, d: Vec) -> F64 {
  if crossing(a, b, c, d) is not none { return 0.0 }
  from_first = min(a.distance_to_segment(c, d), b.distance_to_segment(c, d))
  min(from_first, min(c.distance_to_segment(a, b), d.distance_to_segment(a, b)))
}

// The area inside a ring of points, which is negative if the ring runs counterclockwise.
pub fn area(ring: [Vec]) -> F64 {
  var doubled = 0.0
  for index, point in ring { doubled += point.cross(ring[(index + 1) % ring.size]) }
  doubled / 2.0
}

pub fn path_length(path: [Vec]) -> F64 {
  var length = 0.0
  for index in 1..path.size { length += path[index].distance(path[index - 1]) }
  length
}

pub data Bounds { low: Vec, high: Vec }

pub fn Bounds.around(points: [Vec]) -> Bounds {
  require points.size > 0

  var low = points[0], high = points[0]
  for point in points {
    low = Vec { x: min(low.x, point.x), y: min(low.y, point.y) }
    high = Vec { x: max(high.x, point.x), y: max(high.y, point.y) }
  }

  Bounds { low, high }
}

pub fn Bounds.center(self) -> Vec { @low.toward(@high, 0.5) }
pub fn Bounds.extent(self) -> Vec { @high - @low }
pub fn Bounds.longest_side(self) -> F64 { max(@extent().x, @extent().y) }
