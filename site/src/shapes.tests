// Rings and outlines for the tests, in millimeters. Whole designs are in samples.tests.
import math { tau }
import ./exact { Point }
import ./outline { Outline }
import ./tracing
import ./vec { Vec }

pub fn at(x: F64, y: F64) -> Vec { Vec { x, y } }

pub fn path(corners: [(F64, F64)]) -> List<Vec> { corners.map(((x, y)) => at(x, y)) }

pub fn ring(corners: [(F64, F64)]) -> List<Point> { path(corners).map(it => Point.nearest(it)) }

pub fn box(left: F64, top: F64, right: F64, bottom: F64) -> List<Point> {
  ring([(left, top), (right, top), (right, bottom), (left, bottom)])
}

// An outline through these corners, with a point at every millimeter of a side that's upright or
// level, so that a test can name its stretches by counting.
pub fn outline_of(corners: [(F64, F64)]) -> Outline {
  ends = path(corners)
  var points = List<Vec>()
  for index, from in ends {
    to = ends[(index + 1) % ends.size]
    parts = from.distance(to).round().to_int_clamped(1, 400)
    for part in 0..parts { points.push(from.toward(to, F64(part) / F64(parts))) }
  }

  Outline.through(points) else panic("the corners don't make an outline")
}

// This has 120 stretches: 40 on top, 20 on the right, 40 below and 20 on the left.
pub fn brick() -> Outline { outline_of([(0, 0), (40, 0), (40, 20), (0, 20)]) }

// A block of 40 by 30 with a slot in its top that's 6 wide and 20 deep. It has 180 stretches, and
// the slot's are 17 to 62.
pub fn slotted() -> Outline {
  outline_of([(0, 0), (17, 0), (17, 20), (23, 20), (23, 0), (40, 0), (40, 30), (0, 30)])
}

// A lumpy outline, with a corner at each of these distances from its middle.
pub type Radius = Int where 8 <= it <= 70

pub fn star(radii: [Radius]) -> Outline {
  corners = List.filled_by(radii.size, index => {
    Vec.at_angle(tau * F64(index) / F64(radii.size)) * (F64(radii[index]) + 4.0)
  })

  tracing.unchecked_outline(corners) catch _ { panic("a star can't cross itself") }
}

pub fn distance_to_ring(point: Vec, corners: [Vec]) -> F64 {
  var least = F64.infinity()
  for index, from in corners {
    least = min(least, point.distance_to_segment(from, corners[(index + 1) % corners.size]))
  }

  least
}

// A block of 40 by 30 with a pocket in its right side, which is 2 wide at the mouth and has a lip
// that hangs 4 down inside. It has 168 stretches, and the lip's inner face is 56 to 59.
pub fn pocketed() -> Outline {
  outline_of([
    (0, 0), (40, 0), (40, 14), (38, 14), (38, 10), (30, 10), (30, 16), (40, 16), (40, 30), (0, 30),
  ])
}

// A ragged outline through these corners, with deep and crooked hollows. The corners are put in an
// order that doesn't cross itself, which isn't possible if too many are in line.
pub fn ragged(corners: [(i8, i8)]) -> Outline? {
  var tour = List.filled_by(corners.size, index => {
    // The shift keeps small generated numbers from landing on one another.
    shift = Vec.at_angle(F64(index) * 2.4) * (6.0 + 3.0 * F64(index))
    at(F64(corners[index].0), F64(corners[index].1)) * 0.5 + shift
  })

  for _ in 0..20 {
    for first in 0..tour.size {
      for last in first + 2..tour.size {
        (a, b, c, d) = (tour[first], tour[first + 1], tour[last], tour[(last + 1) % tour.size])
        if a != d and vec.crossing(a, b, c, d) is not none { tour[first + 1..last + 1].reverse() }
      }
    }
  }

  tracing.unchecked_outline(tour) catch _ { return none }
}

// A block of 60 by 50 with a V in its top, whose two slopes are stretches 0 to 83 of 244.
pub fn notched() -> Outline { outline_of([(0, 0), (30, 30), (60, 0), (60, 50), (0, 50)]) }

// A block of 40 by 30 with a pocket in each side. It has 188 stretches. The lip on the right hangs
// down by 3, and the one on the left by 1, with stretch 171 as its inner face.
pub fn two_pockets() -> Outline {
  outline_of([
    (0, 0), (40, 0), (40, 14), (38, 14), (38, 11), (30, 11), (30, 16), (40, 16), (40, 30), (0, 30),
    (0, 16), (10, 16), (10, 13), (2, 13), (2, 14), (0, 14),
  ])
}

// A wheel of blunt teeth, with four stretches to each. Most of them hide an undercut of their own.
pub fn toothed(teeth: Int) -> Outline {
  points = List.filled_by(4 * teeth, index => {
    Vec.at_angle(tau * F64(index) / F64(4 * teeth)) * if index % 4 < 3 { 100.0 } else { 85.0 }
  })

  Outline.through(points) else panic("there are too few teeth, or too many")
}

// A block of 30 by 30 that's nearly all hollow. Its mouth is 2 wide, from point 14 to point 120 of
// 224.
pub fn flask() -> Outline {
  outline_of([
    (0, 0), (14, 0), (14, 2), (2, 2), (2, 28), (28, 28), (28, 2), (16, 2), (16, 0), (30, 0),
    (30, 30), (0, 30),
  ])
}
