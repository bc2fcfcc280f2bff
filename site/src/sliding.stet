// Whether one rigid shape can slide away from another in a straight line.
//
// Two shapes that start apart, or just touching, can only come to overlap where an edge that leads
// the way runs into a wall that faces it. So the question comes down to pairs of edges.
import ./exact { Edge, Point, between }
import ./vec { Vec }

type Component = Int where -2_000_000 <= it <= 2_000_000

// Only its direction matters, and not its length.
pub data Direction { x: Component, y: Component }

// Whole degrees clockwise from straight up. A pull is chosen as one of these, so that the order can
// give the very direction that was checked, with nothing rounded.
pub type Bearing = Int where 0 <= it < 360

pub fn Direction.toward(bearing: Bearing) -> Direction {
  tip = Point.nearest(Vec.at_angle(F64(bearing - 90).to_radians()) * 100.0)
  Direction { x: tip.x, y: tip.y }
}

pub fn Direction.unit(self) -> Vec { Vec { x: F64(@x), y: F64(@y) }.unit() }

fn Direction.reversed(self) -> Direction { Direction { x: -@x, y: -@y } }
fn Direction.sideways(self) -> Direction { Direction { x: @y, y: -@x } }
fn Direction.agreement(self, other: Direction) -> Int { @x * other.x + @y * other.y }
fn Direction.height_of(self, point: Point) -> Int { @x * point.x + @y * point.y }

// The direction in which an edge looks out of its ring.
fn facing(edge: Edge) -> Direction {
  Direction { x: edge.to.y - edge.from.y, y: edge.from.x - edge.to.x }
}

// This is positive if the pull crosses the edge toward its right, where its ring's inside is.
pub spec fn rightward(edge: Edge, pull: Direction) -> Int {
  (edge.to.x - edge.from.x) * pull.y - (edge.to.y - edge.from.y) * pull.x
}

// Whether an edge of the moving shape is on its front.
pub fn leads(edge: Edge, pull: Direction) -> Bool {
  claim result == (rightward(edge, pull) < 0)

  facing(edge).agreement(pull) > 0
}

// Whether an edge of the standing shape is turned toward what comes at it.
pub fn opposes(wall: Edge, pull: Direction) -> Bool {
  claim result == (rightward(wall, pull) > 0)

  facing(wall).agreement(pull) < 0
}

// A point on each of two edges, and a moment of the slide. All three are fractions over `whole`.
pub spec data Contact { on_edge: Int, on_wall: Int, travel: Int, whole: Int }

// This says what it means to run into something, and owes nothing to how the code finds out: a
// point inside the edge, moved some way along the pull, is at a point inside the wall.
pub spec fn meets_at(edge: Edge, wall: Edge, pull: Direction, contact: Contact) -> Bool {
  Contact { on_edge, on_wall, travel, whole } = contact
  0 < on_edge < whole
    and 0 < on_wall < whole
    and travel >= 0
    and between(edge.from.x, edge.to.x, on_edge, whole) + travel * pull.x
      == between(wall.from.x, wall.to.x, on_wall, whole)
    and between(edge.from.y, edge.to.y, on_edge, whole) + travel * pull.y
      == between(wall.from.y, wall.to.y, on_wall, whole)
}

pub spec fn never_meets(edge: Edge, wall: Edge, pull: Direction) -> Bool {
  every contact: Contact { not meets_at(edge, wall, pull, contact) }
}

// Whether the edge starts above the wall, with `up` as the way up, and never comes down.
fn stays_above(edge: Edge, wall: Edge, pull: Direction, up: Direction) -> Bool {
  (edge_from, edge_to) = (up.height_of(edge.from), up.height_of(edge.to))
  (wall_from, wall_to) = (up.height_of(wall.from), up.height_of(wall.to))
  min(edge_from, edge_to) >= max(wall_from, wall_to)
    and edge_from + edge_to > wall_from + wall_to
    and up.agreement(pull) >= 0
}

proof fn mix_is_above(from: Int, to: Int, level: Int, part: Int, whole: Int) {
  require 0 < part < whole and level <= min(from, to)
  claim between(from, to, part, whole) >= level * whole
  claim if from + to > 2 * level { between(from, to, part, whole) > level * whole }
}

// A point that's higher than another, and only moves up or level, is never at it.
proof fn above_never_meets(edge: Edge, wall: Edge, pull: Direction, up: Direction, at: Contact) {
  require stays_above(edge, wall, pull, up)
  claim not meets_at(edge, wall, pull, at)

  if not meets_at(edge, wall, pull, at) { return }
  (edge_from, edge_to) = (up.height_of(edge.from), up.height_of(edge.to))
  (wall_from, wall_to) = (up.height_of(wall.from), up.height_of(wall.to))
  level = min(edge_from, edge_to)

  // The edge's point is at or above the level, the wall's is at or below it, and they aren't both
  // on it. Yet if they met, they'd be at one height.
  mix_is_above(edge_from, edge_to, level, at.on_edge, at.whole)
  mix_is_above(-wall_from, -wall_to, -level, at.on_wall, at.whole)
  prove between(edge_from, edge_to, at.on_edge, at.whole) + at.travel * up.agreement(pull)
    == between(wall_from, wall_to, at.on_wall, at.whole)
}

fn is_kept_apart(edge: Edge, wall: Edge, pull: Direction, up: Direction) -> Bool {
  claim if result { never_meets(edge, wall, pull) }

  if not stays_above(edge, wall, pull, up) { return false }
  prove every at: Contact { not meets_at(edge, wall, pull, at) } by {
    above_never_meets(edge, wall, pull, up, at)
  }

  true
}

// Whether the edge gets past the wall. If it does, then one of these four ways up shows it.
pub fn passes(edge: Edge, wall: Edge, pull: Direction) -> Bool {
  claim if result { never_meets(edge, wall, pull) }

  // Most pairs are in different lanes, so that's tried before anything else is worked out.
  across = pull.sideways()
  if is_kept_apart(edge, wall, pull, across) or is_kept_apart(edge, wall, pull, across.reversed()) {
    return true
  }

  front = if leads(edge, pull) { facing(edge) } else { facing(edge).reversed() }
  is_kept_apart(edge, wall, pull, facing(wall).reversed()) or is_kept_apart(edge, wall, pull, front)
}

// However far the shape is pulled, none of its front runs into a wall that faces it.
pub spec fn is_clear(shape: [Edge], walls: [Edge], pull: Direction) -> Bool {
  every edge in shape {
    every wall in walls {
      if leads(edge, pull) and opposes(wall, pull) { never_meets(edge, wall, pull) }
    }
  }
}

// The harm that must never happen: a shape that lies against a wall is pushed into it.
pub proof fn never_pushes_on_a_wall(shape: [Edge], walls: [Edge], pull: Direction, edge: Edge) {
  spec wall = Edge { from: edge.to, to: edge.from }

  require is_clear(shape, walls, pull) and shape.has(edge) and walls.has(wall)

  claim rightward(wall, pull) <= 0

  prove meets_at(edge, wall, pull, Contact { on_edge: 1, on_wall: 1, travel: 0, whole: 2 })
}

pub fn slides_clear(shape: [Edge], walls: [Edge], pull: Direction) -> Bool {
  claim if result { is_clear(shape, walls, pull) }

  in_the_way = walls.filter(wall => opposes(wall, pull))
  shape.all(edge => not leads(edge, pull) or in_the_way.all(wall => passes(edge, wall, pull)))
}

// The walls that are left once those behind the shape's front, or to either side of it, are set
// aside. That's usually very few, which pays when many directions are tried.
pub fn within_reach(shape: [Edge], walls: [Edge], pull: Direction) -> List<Edge> {
  claim if is_clear(shape, result, pull) { is_clear(shape, walls, pull) }

  front = shape.filter(edge => leads(edge, pull))
  ahead = not_below(front, walls.filter(wall => opposes(wall, pull)), pull, pull)
  across = pull.sideways()
  beside = not_below(front, ahead, pull, across)
  near = not_below(front, beside, pull, across.reversed())
  prove every wall in walls {
    near.has(wall)
      or not opposes(wall, pull)
      or every edge in front { never_meets(edge, wall, pull) }
  }

  near
}

// Leaves out the walls that are lower than all of the edges, with `up` as the way up.
fn not_below(edges: [Edge], walls: [Edge], pull: Direction, up: Direction) -> List<Edge> {
  proved require up.agreement(pull) >= 0
  claim every wall in walls {
    result.has(wall) or every edge in edges { never_meets(edge, wall, pull) }
  }

  lowest =
    edges.map(edge => min(up.height_of(edge.from), up.height_of(edge.to))).min() else return []

  kept = walls.filter(wall => max(up.height_of(wall.from), up.height_of(wall.to)) >= lowest)
  prove every wall in walls {
    kept.has(wall) or every edge in edges { is_kept_apart(edge, wall, pull, up) }
  }

  kept
}

// The shape's edges that would run into a wall.
pub fn catches(shape: [Edge], walls: [Edge], pull: Direction) -> List<Edge> {
  in_the_way = walls.filter(wall => opposes(wall, pull))
  shape.filter(edge => leads(edge, pull) and in_the_way.any(wall => not passes(edge, wall, pull)))
}
