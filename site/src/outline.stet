// A fossil's cross section. It's a closed line that never touches itself, and each of its edges is
// one "stretch", numbered clockwise.
import json { Json }
import ./exact { Edge, Point }
import ./vec { Bounds, Vec }

// A fossil has at least this many stretches. With wax on it, the shape may have as few as three.
pub const fewest_stretches = 24
pub const most_stretches = 400

// This leaves room among the coordinates for the thickest mold.
const farthest_mm = 500.0

// The longest side that someone may ask for, in millimeters.
pub type Span = Int where 20 <= it <= 500

fn is_outline(points: [Point]) -> Bool {
  points.all(point => point.mm().length() <= farthest_mm) and exact.is_solid(points)
}

pub type Outline { pub readonly points: List<Point> }
  where 3 <= points.size <= most_stretches and is_outline(points)

pub Outline is Json

// However an outline was come by, even from a file, it's one untangled shape.
pub proof fn every_outline_is_sound(outline: Outline) { claim exact.is_sound(outline.points) }

// This is none unless the path runs clockwise around one solid shape.
pub fn Outline.through(path: [Vec]) -> Outline? {
  claim if result is some(made) { made.points.size == path.size }

  if path.size < fewest_stretches { return none }
  Outline.of_ring(path.map(at => Point.nearest(at)))
}

pub fn Outline.of_ring(points: [Point]) -> Outline? {
  claim if result is some(made) { made.points == points }

  if not (3 <= points.size <= most_stretches and is_outline(points)) { return none }
  Outline { points }
}

pub fn Outline.stretch_count(self) -> Size { @points.size }
pub fn Outline.stretch(self, index: Int) -> Edge { exact.edge_at(@points, index) }
pub fn Outline.path(self) -> List<Vec> { exact.in_mm(@points) }
pub fn Outline.bounds(self) -> Bounds { Bounds.around(@path()) }

// The points along some stretches that follow one another, with both ends.
pub fn Outline.points_along(self, stretches: [Int]) -> List<Point> {
  last = stretches.last() else return []
  stretches.map(stretch => @points[stretch]) + [@stretch(last).to]
}

// The index of the point that's nearest to `at`.
pub fn Outline.nearest_point(self, at: Vec) -> Int {
  var nearest = 0
  for index, point in @points {
    if point.mm().distance(at) < @points[nearest].mm().distance(at) { nearest = index }
  }

  nearest
}

// The stretches that come within `reach` of the line from one place to another.
pub fn Outline.stretches_near(self, from: Vec, to: Vec, reach: F64) -> List<Int> {
  var near = List<Int>()
  for index, edge in exact.edges(@points) {
    if vec.gap(from, to, edge.from.mm(), edge.to.mm()) <= reach { near.push(index) }
  }

  near
}

// The same shape, with its longest side as given.
pub fn Outline.resized(self, span: Span) -> Outline? {
  claim if result is some(made) { made.points.size == @points.size }

  bounds = @bounds()
  Outline.through(@path().map(at => (at - bounds.center()) * (F64(span) / bounds.longest_side())))
}

// Pulls one point by `shift`. Its neighbors follow less and less, up to `reach` along the line.
// This is none if the line would cross itself.
pub fn Outline.pulled(self, held: Int, shift: Vec, reach: F64) -> Outline? {
  claim if result is some(made) { made.points.size == @points.size }

  path = @path()
  distances = distances_along(path, held)
  Outline.through(List.filled_by(path.size, index => {
    nearness = max(0.0, 1.0 - distances[index] / reach)
    path[index] + shift * (nearness * nearness * (3.0 - 2.0 * nearness))
  }))
}

// How far each point of a ring is from the one at `start`, by the shorter way around.
fn distances_along(ring: [Vec], start: Int) -> List<F64> {
  var clockwise = List.filled(ring.size, 0.0), perimeter = 0.0
  for step in 0..ring.size {
    index = (start + step) % ring.size
    clockwise[index] = perimeter
    perimeter += ring[index].distance(ring[(index + 1) % ring.size])
  }

  clockwise.map(distance => min(distance, perimeter - distance))
}
