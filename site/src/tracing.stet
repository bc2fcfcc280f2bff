// Turns a line that someone has drawn into an outline with stretches of about the same length.
import ./exact { Point }
import ./outline { Outline }
import ./vec { Bounds, Vec }

const usual_stretches = 130.0
const most_corners = 220
const smallest_mm = 20.0

// This is the radius of the ring round a line's start. Closing the line drops nothing that's
// farther than this from the outline.
pub const closing_mm = 6.0

// A line is followed to within this many millimeters, when looking for a part that would be lost.
const finest_mm = 0.001

// A line that would lose a part is refused as `crosses_itself` too, with `near` on that part. It
// has nearly always crossed its own beginning, and the owner chose one message for both.
pub type Flaw = unfinished | too_small | crosses_itself(near: Vec)

// Whether her line closes by itself. It does if it ends in the ring round its start, or if it
// crosses its own beginning.
pub fn has_come_round(drawn: [Vec]) -> Bool {
  last = last_away(drawn)
  last >= 2 and (last < drawn.size - 1 or without_tails(drawn) != drawn)
}

// The outline that she gets by closing her line. What runs on past the start is cut off, and the
// finished outline is checked against all that she drew.
pub fn checked_outline(drawn: [Vec]) -> Outline fails Flaw {
  // The harm that must never happen: a part that she drew is left out without a word.
  claim if succeeds {
    every point in drawn { is_kept(point, result.path()) }
  }

  fossil = unchecked_outline(loop_in(drawn))
  if lost_part(drawn, fossil.path()) is some(place) { fail Flaw.crosses_itself(place) }
  fossil
}

// The owner's 6 mm is written out here, so that a slip in `closing_mm` can't loosen the claim too.
spec fn is_kept(point: Vec, ring: [Vec]) -> Bool {
  any side in 0..ring.size {
    point.distance_to_segment(ring[side], ring[(side + 1) % ring.size]) <= 6.0
  }
}

// The outline of a ring that's already whole, such as a specimen's. Nothing is cut off, and nothing
// checks how much is lost in smoothing, so a line of hers has to go through `checked_outline`.
pub fn unchecked_outline(ring: [Vec]) -> Outline fails Flaw {
  if ring.size < 3 { fail Flaw.unfinished }
  var corners = corners_of(ring)
  if corners.size < 3 { fail Flaw.unfinished }
  if Bounds.around(corners).longest_side() < smallest_mm { fail Flaw.too_small }
  if vec.area(corners) < 0.0 { corners.reverse() }
  path = subdivided(corners)
  Outline.through(path) else fail Flaw.crosses_itself(tangled_place(path))
}

// The line's last point that's outside the ring round its start, or its first if none is.
fn last_away(drawn: [Vec]) -> Int {
  drawn.find_last_where(point => point.distance(drawn[0]) > closing_mm) else 0
}

// What's kept of her line as it's closed. This is the only place where any of it is cut off.
fn loop_in(drawn: [Vec]) -> List<Vec> {
  last = last_away(drawn)
  kept = without_tails(if last < 2 { drawn } else { drawn[..last + 1] })
  if last < drawn.size - 1 { return kept }

  // Ends that cross each other twice can leave a small twist in the loop. With that cut off too, a
  // refusal circles the tail that would be lost, and not the twist.
  without_tails(kept)
}

fn tangled_place(path: [Vec]) -> Vec {
  exact.find_tangle(path.map(at => Point.nearest(at)))?.middle() else path[0]
}

// A hand that closes a loop often runs on past its start. If the end of the line crosses its
// beginning, and both tails stay near the loop between them, this is that loop.
fn without_tails(path: [Vec]) -> List<Vec> {
  // A scribble has thousands of loops, and a place that one would lose rules out most of the rest.
  var lost: Vec? = none
  for first in reverse 0..path.size - 1 {
    for last in reverse first + 2..path.size - 1 {
      share = vec.crossing(path[first], path[first + 1], path[last], path[last + 1]) else continue
      meeting = path[first].toward(path[first + 1], share)
      closed = [meeting] + path[first + 1..last + 1] + [meeting]
      if lost is some(place) and not is_near(place, closed) { continue }
      lost = lost_part(path[..first + 1] + [meeting], closed)
      if lost is none { lost = lost_part([meeting] + path[last + 1..], closed) }
      if lost is none { return closed }
    }
  }

  path
}

// A place on the line that's too far from the ring to be dropped.
fn lost_part(line: [Vec], ring: [Vec]) -> Vec? {
  claim if result is none {
    every point in line { is_kept(point, ring) }
  }

  if line.first_where(point => not is_near(point, ring)) is some(point) { return point }
  for index in 1..line.size {
    if lost_between(line[index - 1], line[index], ring) is some(place) { return place }
  }

  none
}

// A straight line whose ends are both near the ring can still cross a wide gap.
fn lost_between(from: Vec, to: Vec, ring: [Vec]) -> Vec? {
  if from.distance(to) < finest_mm or runs_near(from, to, ring) { return none }
  middle = from.toward(to, 0.5)
  if not is_near(middle, ring) { return middle }
  if lost_between(from, middle, ring) is some(place) { return place }
  lost_between(middle, to, ring)
}

fn is_near(point: Vec, ring: [Vec]) -> Bool {
  claim if result { is_kept(point, ring) }

  for side, start in ring {
    if point.distance_to_segment(start, ring[(side + 1) % ring.size]) <= closing_mm { return true }
  }

  false
}

// Whether both points are near one side of the ring, and so all that's between them is too.
fn runs_near(from: Vec, to: Vec, ring: [Vec]) -> Bool {
  for side, start in ring {
    end = ring[(side + 1) % ring.size]
    if from.distance_to_segment(start, end) <= closing_mm
        and to.distance_to_segment(start, end) <= closing_mm {
      return true
    }
  }

  false
}

// Drops the points that add nothing to the shape but the shake of a hand.
fn corners_of(path: [Vec]) -> List<Vec> {
  var tolerance = max(Bounds.around(path).longest_side() / 1500.0, 0.01)
  loop {
    corners = simplified(path + [path[0]], tolerance)
    if corners.size <= most_corners { return corners }
    tolerance *= 1.5
  }
}

// This is Douglas and Peucker's method. It leaves out the path's last point.
fn simplified(path: [Vec], tolerance: F64) -> List<Vec> {
  var farthest = 0, greatest = tolerance
  for index in 1..path.size - 1 {
    distance = path[index].distance_to_segment(path[0], path[path.size - 1])
    if distance > greatest { (farthest, greatest) = (index, distance) }
  }

  if farthest == 0 { return [path[0]] }
  simplified(path[..farthest + 1], tolerance) + simplified(path[farthest..], tolerance)
}

// Splits long sides, so that a dividing line or a fragile mark can go anywhere on them.
fn subdivided(corners: [Vec]) -> List<Vec> {
  longest = vec.path_length(corners + [corners[0]]) / usual_stretches
  var path = List<Vec>()
  for index, from in corners {
    to = corners[(index + 1) % corners.size]
    parts = (from.distance(to) / longest).ceil().to_int_clamped(1, outline.most_stretches)
    for part in 0..parts { path.push(from.toward(to, F64(part) / F64(parts))) }
  }

  path
}

// Rounds a freehand stroke's corners, and leaves its ends where they are.
pub fn smoothed(stroke: [Vec]) -> List<Vec> {
  List.filled_by(stroke.size, index => {
    if index == 0 or index == stroke.size - 1 { return stroke[index] }
    (stroke[index - 1] + stroke[index] * 2.0 + stroke[index + 1]) / 4.0
  })
}
