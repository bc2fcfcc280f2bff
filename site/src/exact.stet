// Geometry in whole micrometers. Every question that a rule depends on is answered here with
// integers, so no answer can be tipped by rounding.
import json { Json }
import ./vec { Vec }

part proofs/exact

const per_mm = 1000.0
const farthest = 1_000_000

pub type Coordinate = Int where -farthest <= it <= farthest
pub data Point { x: Coordinate, y: Coordinate }
pub Point is Json

pub fn Point.nearest(at: Vec) -> Point {
  Point {
    x: (at.x * per_mm).round().to_int_clamped(-farthest, farthest),
    y: (at.y * per_mm).round().to_int_clamped(-farthest, farthest),
  }
}

pub fn Point.mm(self) -> Vec { Vec { x: F64(@x) / per_mm, y: F64(@y) / per_mm } }

pub fn in_mm(points: [Point]) -> List<Vec> { points.map(point => point.mm()) }

// One side of a ring. Rings run clockwise on the screen, so the inside is on an edge's right.
pub data Edge { from: Point, to: Point }

pub fn Edge.middle(self) -> Vec { @from.mm().toward(@to.mm(), 0.5) }

// The edge that leaves the ring's point at this index.
pub fn edge_at(ring: [Point], index: Int) -> Edge {
  require 0 <= index < ring.size
  claim result.from == ring[index] and result.to == ring[(index + 1) % ring.size]

  Edge { from: ring[index], to: ring[if index + 1 == ring.size { 0 } else { index + 1 }] }
}

pub fn edges(ring: [Point]) -> List<Edge> {
  claim result.size == ring.size
  claim every index in 0..ring.size { result[index] == edge_at(ring, index) }

  List.filled_by(ring.size, index => edge_at(ring, index))
}

// The number that's `part` over `whole` of the way from one to another, times `whole`.
pub spec fn between(from: Int, to: Int, part: Int, whole: Int) -> Int {
  (whole - part) * from + part * to
}

// A point on each of two edges, as fractions over `whole` of the way along them.
pub spec data Meeting { on_first: Int, on_second: Int, whole: Int }

// This says what it means for two edges to meet, and owes nothing to how the code finds out.
pub spec fn meet_at(first: Edge, second: Edge, at: Meeting) -> Bool {
  Meeting { on_first, on_second, whole } = at
  0 < whole
    and 0 <= on_first <= whole
    and 0 <= on_second <= whole
    and between(first.from.x, first.to.x, on_first, whole)
      == between(second.from.x, second.to.x, on_second, whole)
    and between(first.from.y, first.to.y, on_first, whole)
      == between(second.from.y, second.to.y, on_second, whole)
}

pub spec fn are_apart(first: Edge, second: Edge) -> Bool {
  every at: Meeting { not meet_at(first, second, at) }
}

pub spec fn meet_only_at_corner(edge: Edge, next: Edge) -> Bool {
  every at: Meeting {
    if meet_at(edge, next, at) { at.on_first == at.whole and at.on_second == 0 }
  }
}

// An edge meets the next one only at their corner, and meets no later one that isn't its neighbor.
pub spec fn keeps_to_itself(sides: [Edge], index: Int) -> Bool {
  meet_only_at_corner(sides[index], sides[(index + 1) % sides.size])
    and every later in index + 2..sides.size {
      (index == 0 and later == sides.size - 1) or are_apart(sides[index], sides[later])
    }
}

// The ring never crosses or touches itself, and it runs clockwise round an area.
pub spec fn is_sound(ring: [Point]) -> Bool {
  edges(ring).sum(edge => edge.from.x * edge.to.y - edge.from.y * edge.to.x) > 0
    and every index in 0..ring.size { keeps_to_itself(edges(ring), index) }
}

// One harm that this rules out: a shape that's pinched to nothing, where it passes a corner twice.
pub proof fn sound_ring_has_no_pinch(ring: [Point], first: Int, second: Int) {
  require is_sound(ring) and 0 <= first < second < ring.size
  claim ring[first] != ring[second]

  if ring[first] != ring[second] { return }
  at_starts = Meeting { on_first: 0, on_second: 0, whole: 1 }
  prove meet_at(edges(ring)[first], edges(ring)[second], at_starts)
  prove meet_at(edges(ring)[second], edges(ring)[first], at_starts)
}

// This is positive on the edge's right, negative on its left and zero on its line.
fn Edge.side_of(self, point: Point) -> Int {
  (@to.x - @from.x) * (point.y - @from.y) - (@to.y - @from.y) * (point.x - @from.x)
}

fn Edge.has_on_one_side(self, other: Edge) -> Bool {
  (first, second) = (@side_of(other.from), @side_of(other.to))
  (first > 0 and second > 0) or (first < 0 and second < 0)
}

fn Edge.is_before(self, other: Edge) -> Bool {
  max(@from.x, @to.x) < min(other.from.x, other.to.x)
    or max(@from.y, @to.y) < min(other.from.y, other.to.y)
}

pub fn Edge.touches(self, other: Edge) -> Bool {
  claim result or are_apart(self, other)

  proof parted_edges_are_apart(self, other)
  not (@is_before(other) or other.is_before(self))
    and not (@has_on_one_side(other) or other.has_on_one_side(self))
}

// Whether the next edge runs straight back along this one, or either has no length.
fn Edge.is_retraced_by(self, next: Edge) -> Bool {
  proved require @to == next.from
  claim result or meet_only_at_corner(self, next)

  proof neighbors_meet_once(self, next)
  onward =
    (@to.x - @from.x) * (next.to.x - next.from.x) + (@to.y - @from.y) * (next.to.y - next.from.y)
  @side_of(next.to) == 0 and onward <= 0
}

fn Edge.reversed(self) -> Edge { Edge { from: @to, to: @from } }

pub spec fn is_met_only_at_ends(edge: Edge, other: Edge) -> Bool {
  every at: Meeting {
    if meet_at(edge, other, at) { at.on_first == 0 or at.on_first == at.whole }
  }
}

// Whether the two edges touch anywhere but at a corner that they share.
pub fn Edge.runs_into(self, other: Edge) -> Bool {
  claim result or is_met_only_at_ends(self, other)

  proof reversed_meets_alike(self, other)
  if other.from == @to { return @is_retraced_by(other) }
  if other.to == @to { return @is_retraced_by(other.reversed()) }
  if other.to == @from { return other.is_retraced_by(self) }
  if other.from == @from { return other.reversed().is_retraced_by(self) }
  @touches(other)
}

// The first edge that touches another anywhere but at the corner that they share.
pub fn find_tangle(ring: [Point]) -> Edge? {
  claim if result is none {
    every index in 0..ring.size { keeps_to_itself(edges(ring), index) }
  }

  sides = edges(ring)
  for index, side in sides {
    if side.is_retraced_by(sides[(index + 1) % sides.size]) { return side }
    end = if index == 0 { sides.size - 1 } else { sides.size }
    for other in index + 2..end {
      if side.touches(sides[other]) { return side }
    }
  }

  none
}

pub fn is_clockwise(ring: [Point]) -> Bool {
  edges(ring).sum(edge => edge.from.x * edge.to.y - edge.from.y * edge.to.x) > 0
}

// Whether the ring is the edge of one solid shape, with the inside on its right.
pub fn is_solid(ring: [Point]) -> Bool {
  claim if result { is_sound(ring) }

  is_clockwise(ring) and find_tangle(ring) is none
}
