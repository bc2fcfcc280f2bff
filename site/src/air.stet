// Where air is trapped when the mold is filled, and where to vent it.
//
// Air rises along the cavity's roof. It collects under each peak, down to the level at which it can
// spill over toward a higher peak or out of the opening.
import math { pi }
import ./exact { Point }
import ./master { Master }
import ./mold { Mold }
import ./settings { Tilt }
import ./vec { Vec }

// A pocket that's shallower than this, in millimeters, is left to a brushed first coat of resin.
pub const shallowest = 0.5

// A roof counts as level to within this many millimeters.
const level_within = 0.01

// A corner that's this near a vent's center line, in millimeters, is only off it by rounding.
const on_line_within = 0.002

// A vent that runs less far than this through a piece, in millimeters, only touches it.
const shortest_run = 0.01

// The positions are in the drawing's own frame.
pub data Pocket {
  peak: Int,  // The master's point where the vent begins.
  depth: F64,
  bubble: List<Vec>,
  vent_end: Vec,
  rejoins_cavity: Bool,  // The vent comes up into the cavity again, and not into the open.
  from_opening: Vec,     // The way from the opening's middle to the peak, with the mold upright.
}

// How far to turn the drawing clockwise, in radians, so that the opening is level and on top, and
// then tipped by `tilt_degrees`.
pub fn upright_turn(master: Master, tilt_degrees: Int) -> F64 {
  (left, right) = lips(master.outline.path(), master)
  (pi - (right - left).angle()).floor_mod(2.0 * pi) - pi + F64(tilt_degrees).to_radians()
}

fn lips(path: [Vec], master: Master) -> (Vec, Vec) {
  lines = master.division.lines()
  (path[lines[lines.size - 1]], path[lines[0]])
}

// `outside` is the ring around the whole mold. The pockets are given from left to right.
pub fn pockets(master: Master, outside: [Vec], turn: F64) -> List<Pocket> {
  // Rounding keeps a level roof level.
  cavity = master.outline.path().map(at => Point.nearest(at.turned(turn)).mm())
  exits = [master.division.lines()[0]] + master.division.stretches_of(:opening)
  (left, right) = lips(cavity, master)
  var found = List<Pocket>()
  for top in 0..cavity.size {
    if exits.has(top) or not is_peak(cavity, top) { continue }
    level = min(spill_level(cavity, exits, top, 1), spill_level(cavity, exits, top, -1))
    if level - cavity[top].y < shallowest { continue }
    peak = middle_of_roof(cavity, top)
    bubble = shore(cavity, top, -1, level).reversed() + [cavity[top]] + shore(cavity, top, 1, level)
    to_open = rise_to(outside.map(at => at.turned(turn)), cavity[peak]) else 0.0
    rise = min(to_open, rise_to(cavity, cavity[peak]) else to_open)
    found.push(Pocket {
      peak,
      depth: level - cavity[top].y,
      bubble: bubble.map(at => at.turned(-turn)),
      vent_end: (cavity[peak] - Vec { x: 0.0, y: rise }).turned(-turn),
      rejoins_cavity: rise < to_open,
      from_opening: cavity[peak] - left.toward(right, 0.5),
    })
  }

  found.sorted_by(pocket => Point.nearest(pocket.from_opening).x)
}

// The pieces that have to be cut for the vent. First is the one that it starts in, and then each
// other whose rubber or shell its center line runs through, from the bottom up. Along a dividing
// line, that's the pieces on both sides. A vent that starts in the opening has none.
pub fn Pocket.pieces_to_cut(self, master: Master, mold: Mold) -> List<Int> {
  :piece(first) = master.division.owner(@peak) else return []
  start = master.outline.points[@peak].mm()
  var entries = List<(F64, Int)>()
  for index, piece in mold.pieces {
    if index == first { continue }
    rises = [piece.rubber, piece.shell].flat_map(ring => rises_into(ring, start, @vent_end))
    if rises.min() is some(rise) { entries.push((rise, index)) }
  }

  [first] + entries.sorted_by(((rise, _)) => rise.ordered_bits()).map(((_, piece)) => piece)
}

// How far up a vent each of its runs through the ring begins.
fn rises_into(ring: [Point], start: Vec, end: Vec) -> List<F64> {
  up = (end - start).unit()
  corners = ring.map(point => {
    aside = up.cross(point.mm() - start)
    Vec { x: if aside.abs() < on_line_within { 0.0 } else { aside }, y: up.dot(point.mm() - start) }
  })

  // An edge that lies along the center line is found by looking just to each side of that.
  var rises = List<F64>()
  for side in [-1.0, 1.0] {
    var crossings = List<F64>()
    for index, from in corners {
      to = around(corners, index + 1)
      if (from.x * side > 0.0) == (to.x * side > 0.0) { continue }
      crossings.push(from.toward(to, from.x / (from.x - to.x)).y.clamp(0.0, start.distance(end)))
    }

    for run in crossings.sorted_by(rise => rise.ordered_bits()).chunks(2) {
      if run[1] - run[0] > shortest_run { rises.push(run[0]) }
    }
  }

  rises
}

// The tilt that needs the fewest vents. Of those that tie, it's the nearest to level.
pub fn best_tilt(master: Master, outside: [Vec]) -> Tilt {
  tilts = List.filled_by(91, step => Tilt(step - 45))
  best = tilts.min_by(tilt => {
    (pockets(master, outside, upright_turn(master, tilt)).size, tilt.abs())
  })

  best else 0
}

fn around(ring: [Vec], index: Int) -> Vec { ring[index.floor_mod(ring.size)] }

// A peak is a top of the roof, and not of a bump in the floor. A level top counts at its first
// point.
fn is_peak(cavity: [Vec], index: Int) -> Bool {
  before = cavity[index] - around(cavity, index - 1)
  after = around(cavity, index + 1) - cavity[index]
  before.y < 0.0 and after.y >= 0.0 and before.cross(after) > 0.0
}

// The lowest that air has to dip, going one way round from a peak, to reach somewhere higher or the
// opening. Of two peaks that are equally high, the later one spills toward the earlier.
fn spill_level(cavity: [Vec], exits: [Int], peak: Int, way: Int) -> F64 {
  var level = cavity[peak].y
  for step in 1..cavity.size {
    index = (peak + step * way).floor_mod(cavity.size)
    y = cavity[index].y
    level = max(level, y)
    if exits.has(index) or y < cavity[peak].y or (y == cavity[peak].y and way < 0) { break }
  }

  level
}

// The roof on one side of a peak, down to the resin's surface.
fn shore(cavity: [Vec], peak: Int, way: Int, level: F64) -> List<Vec> {
  var points = List<Vec>()
  for step in 1..cavity.size {
    (last, next) = (around(cavity, peak + (step - 1) * way), around(cavity, peak + step * way))
    if next.y >= level {
      return points + [last.toward(next, (level - last.y) / (next.y - last.y))]
    }

    points.push(next)
  }

  points
}

fn middle_of_roof(cavity: [Vec], peak: Int) -> Int {
  var back = 0, on = 0
  while around(cavity, peak - back - 1).y - cavity[peak].y < level_within { back += 1 }
  while around(cavity, peak + on + 1).y - cavity[peak].y < level_within { on += 1 }
  (peak + (on - back) / 2).floor_mod(cavity.size)
}

// How far it is straight up from a point to the ring, not counting where it starts.
fn rise_to(ring: [Vec], start: Vec) -> F64? {
  var rises = List<F64>()
  for index, from in ring {
    to = around(ring, index + 1)
    if (from.x <= start.x) == (to.x <= start.x) { continue }
    rise = start.y - from.toward(to, (start.x - from.x) / (to.x - from.x)).y
    if rise > level_within { rises.push(rise) }
  }

  rises.min()
}
