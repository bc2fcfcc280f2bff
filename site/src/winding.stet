// How many times a ring winds round a spot. None of this is built, and it's only for claims.
//
// A ring that's sound winds once round each spot inside it, and not at all round any other. That's
// the Jordan curve theorem, which isn't proved here.
import ./exact { Point }

// Any place in the drawing, even between two micrometers: `x` and `y` are over `whole`.
pub spec data Spot { x: Int, y: Int, whole: Int }

spec fn goes_down_past(from: Point, to: Point, spot: Spot) -> Bool {
  opaque

  (x, y) = (spot.x - from.x * spot.whole, spot.y - from.y * spot.whole)
  from.y * spot.whole <= spot.y < to.y * spot.whole and (to.x - from.x) * y > (to.y - from.y) * x
}

// This is 1 for a line that goes down on the spot's right, and -1 for one that goes up there.
pub spec fn across(from: Point, to: Point, spot: Spot) -> Int {
  (if goes_down_past(from, to, spot) { 1 } else { 0 })
    - if goes_down_past(to, from, spot) { 1 } else { 0 }
}

pub spec fn along(path: [Point], spot: Spot) -> Int {
  if path.size < 2 { return 0 }
  along(path[..path.size - 1], spot) + across(path[path.size - 2], path[path.size - 1], spot)
}

pub spec fn around(ring: [Point], spot: Spot) -> Int {
  if ring.size == 0 {
    0
  } else {
    along(ring, spot) + across(ring[ring.size - 1], ring[0], spot)
  }
}

// So that the count is known to mean something, here it is for every upright box.
pub proof fn box_winds_round_its_inside(low: Point, high: Point, spot: Spot) {
  spec box = [low, Point { x: high.x, y: low.y }, high, Point { x: low.x, y: high.y }]
  spec is_level = low.y * spot.whole <= spot.y < high.y * spot.whole
  spec is_inside = is_level and low.x * spot.whole <= spot.x < high.x * spot.whole

  require low.x < high.x and low.y < high.y and spot.whole > 0

  claim around(box, spot) == if is_inside { 1 } else { 0 }
}

pub proof fn along_joined(first: [Point], second: [Point], spot: Spot) {
  require first.size > 0 and second.size > 0
  claim along(first + second, spot)
    == along(first, spot) + across(first[first.size - 1], second[0], spot) + along(second, spot)

  if second.size > 1 { along_joined(first, second[..second.size - 1], spot) }
}

pub proof fn along_split(path: [Point], at: Int, spot: Spot) {
  require 0 <= at < path.size
  claim along(path, spot) == along(path[..at + 1], spot) + along(path[at..], spot)

  if at == path.size - 1 { return }
  along_split(path[..path.size - 1], at, spot)
}

pub proof fn along_reversed(path: [Point], spot: Spot) {
  claim along(path.reversed(), spot) == -along(path, spot)

  if path.size < 2 { return }
  (rest, last) = (path[..path.size - 1], path[path.size - 1])
  along_reversed(rest, spot)
  along_joined([last], rest.reversed(), spot)
}

// A band that runs back along one path and then on along another.
pub proof fn around_band(inner: [Point], outer: [Point], spot: Spot) {
  require inner.size > 0 and outer.size > 0
  claim around(inner.reversed() + outer, spot)
    == along(outer, spot)
      - along(inner, spot)
      + across(inner[0], outer[0], spot)
      - across(inner[inner.size - 1], outer[outer.size - 1], spot)

  along_reversed(inner, spot)
  along_joined(inner.reversed(), outer, spot)
}

// One lap of a ring comes to the same, wherever it starts.
pub proof fn around_from(ring: [Point], start: Int, spot: Spot) {
  require 0 <= start < ring.size
  claim along((ring + ring)[start..start + ring.size + 1], spot) == around(ring, spot)

  // The lap is the ring's end and then its beginning.
  prove (ring + ring)[start..start + ring.size + 1] == ring[start..] + ring[..start + 1]

  along_joined(ring[start..], ring[..start + 1], spot)
  along_split(ring, start, spot)
}
