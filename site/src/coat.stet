// A layer of even thickness around a shape. Like brushed rubber, it rounds off corners and bridges
// any hollow that's narrower than two thicknesses.
import ./vec { Vec }

const widest_turn = 0.2
const shortest_edge = 0.1

// Without this, the two sides of a slot that's just two thicknesses wide would lie on one line, and
// neither would cross the other.
const hair = 0.0013

// `over[i]` is the index in `ring` of the point that lies over the shape's point i. All the points
// in a bridged hollow lie under the crease where its two sides meet.
pub data Coat { ring: List<Vec>, over: List<Int> }

pub fn Coat.around(shape: [Vec], thickness: F64) -> Coat {
  var loose = List<Vec>(), middles = List<Int>()
  for index, point in shape {
    before = point - shape[(index + shape.size - 1) % shape.size]
    after = shape[(index + 1) % shape.size] - point
    corner = around_corner(point, before, after, thickness + hair)
    middles.push(loose.size + corner.size / 2)
    loose.extend(corner)
  }

  // The leftmost point is sure to be on the outside.
  start = List.filled_by(loose.size, index => index).min_by(index => loose[index].x) else 0
  outside = without_loops(loose[start..] + loose[..start + 1])
  Coat {
    ring: outside.ring,
    over: middles.map(index => outside.over[(index - start).floor_mod(loose.size)]),
  }
}

// The coat's points at one corner, given the edges that come before and after it.
fn around_corner(corner: Vec, before: Vec, after: Vec, thickness: F64) -> List<Vec> {
  turn = before.cross(after).atan2(before.dot(after))
  overlap = thickness * (-turn / 2.0).tan()

  // The sides of a sharp hollow cross far from its corner. Going by way of the corner makes a loop,
  // which is cut off later.
  if overlap > 0.4 * min(before.length(), after.length()) {
    return [corner + before.outward() * thickness, corner, corner + after.outward() * thickness]
  }

  // An odd number of points puts one straight over the corner.
  count = 1 + 2 * (turn / widest_turn / 2.0).round().to_int_clamped(0, 16)
  step = turn / F64(count)
  reach = thickness / (step / 2.0).cos()
  List.filled_by(
    count,
    index => corner + before.outward().turned(step * (F64(index) + 0.5)) * reach,
  )
}

// Walks a closed path from a point on its outside, and turns off at each crossing, so as to stay on
// the outside. The result's `over` says what became of each point of the path.
fn without_loops(path: [Vec]) -> Coat {
  var ring: List<Vec> = [path[0]], over: List<Int> = [0]
  var from = path[0]
  while over.size < path.size {
    (point, passed) = first_crossing(path, from, over.size) else (path[over.size], over.size)
    is_new = point.distance(ring[ring.size - 1]) > shortest_edge
    is_home = passed == path.size - 1
    if is_new and not is_home { ring.push(point) }
    over.grow_by(passed + 1 - over.size, ring.size - 1)
    from = point
  }

  Coat { ring, over }
}

// Where a later edge first comes out across the way from `from` to the path's point `next`, and the
// index of the point that this edge starts at.
fn first_crossing(path: [Vec], from: Vec, next: Int) -> (Vec, Int)? {
  to = path[next]
  var nearest: (F64, Int)? = none

  // The last edge meets the first, but doesn't cross it.
  end = if next == 1 { path.size - 2 } else { path.size - 1 }
  for later in next + 1..end {
    if (to - from).cross(path[later + 1] - path[later]) >= 0.0 { continue }
    share = vec.crossing(from, to, path[later], path[later + 1]) else continue
    if share <= (nearest?.0 else 1.0) { nearest = (share, later) }
  }

  (share, later) = try nearest
  (from.toward(to, share), later)
}
