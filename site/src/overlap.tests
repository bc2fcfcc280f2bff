// A slow and plain way to see whether two shapes overlap, which shares nothing with the exact
// geometry that it checks.
import ./exact { Point }
import ./shapes { distance_to_ring }
import ./vec { Bounds, Vec }

// Shapes that are only this far into each other, in millimeters, count as touching.
const hair = 0.002

// Whether any two of these shapes overlap.
pub fn is_among(shapes: [List<Point>]) -> Bool {
  for index, shape in shapes {
    if shapes[..index].any(other => overlaps(shape, Vec { x: 0.0, y: 0.0 }, other)) { return true }
  }

  false
}

pub fn overlaps(moving: [Point], shift: Vec, standing: [Point]) -> Bool {
  (here, there) = (exact.in_mm(moving).map(at => at + shift), exact.in_mm(standing))
  reaches_into(here, there) or reaches_into(there, here)
}

// A long edge can cross a spine with neither end in it, so this looks along the edges too.
fn reaches_into(ring: [Vec], other: [Vec]) -> Bool {
  bounds = Bounds.around(other)
  for index, from in ring {
    to = ring[(index + 1) % ring.size]
    parts = (from.distance(to) / 2.0).ceil().to_int_clamped(1, 1000)
    for part in 0..parts {
      point = from.toward(to, F64(part) / F64(parts))
      is_near = bounds.low.x < point.x < bounds.high.x and bounds.low.y < point.y < bounds.high.y
      if is_near and is_well_inside(point, other) { return true }
    }
  }

  false
}

// Whether the point is inside the ring by more than a hair, going by the count of crossings.
pub fn is_well_inside(point: Vec, ring: [Vec]) -> Bool {
  var is_inside = false
  for index, from in ring {
    to = ring[(index + 1) % ring.size]
    if (from.y > point.y) == (to.y > point.y) { continue }
    if from.toward(to, (point.y - from.y) / (to.y - from.y)).x > point.x {
      is_inside = not is_inside
    }
  }

  is_inside and distance_to_ring(point, ring) > hair
}
