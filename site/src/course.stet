// How far rubber has to give, square to its pull, to get past the master.
//
// A *lane* is a line along the pull. Rubber moves in its own lane for nothing, and has to give as
// far as the farthest lane that it must reach. Those lanes are at the master's tips, where a gate
// from the tip to the next wall closes off a part of the outline.
import ./exact { Edge }
import ./sliding { Direction, passes }
import ./vec { Vec }

// Rubber is measured this share of the way in from the ends of an edge, so that it's never on the
// border between two walls or two gates.
const inset = 1e-7

// Rubber on the outline between these places can't get out without coming to the lane.
data Gate { from: F64, to: F64, lane: F64 }

// The master as one piece's rubber meets it. In the `ring`, x is the lane and y runs ahead. It
// starts and ends at the point `start`, which is leftmost, so no gate closes off a part that passes
// its ends. A *place* counts stretches from there.
pub type Course {
  surface: List<Edge>,
  covered: List<Int>,
  pull: Direction,
  ring: List<Vec>,
  start: Int,
  gates: List<Gate>,
}

// The farthest that any rubber of these stretches has to give, in millimeters. A stretch's rubber
// is what lies on it if it's the piece's own, and otherwise whatever would run into it.
pub fn Course.depth(self, stretches: [Int], rubber: [Edge]) -> F64 {
  gives = stretches.flat_map(stretch => {
    if @covered.has(stretch) { @gives_on(stretch) } else { @gives_behind(stretch, rubber) }
  })

  // The shapes are in whole micrometers, and a float's error mustn't tip a verdict.
  ((gives.max() else 0.0) * 1000.0).round() / 1000.0
}

// Along a straight edge of the rubber, the bit that gives the most is at one end.
fn Course.gives_on(self, stretch: Int) -> List<F64> {
  near_ends(0.0, 1.0).map(share => @give_at(stretch, share))
}

fn Course.gives_behind(self, wall: Int, rubber: [Edge]) -> List<F64> {
  (from, to) = @ends_of(wall)
  sliding.catches(rubber, [@surface[wall]], @pull).flat_map(edge => {
    (left, right) = (seen(edge.from.mm(), @pull).x, seen(edge.to.mm(), @pull).x)
    near_ends(max(left, to.x), min(right, from.x)).map(lane => @give_from(edge, lane))
  })
}

fn near_ends(from: F64, to: F64) -> [F64; 2] {
  [from + (to - from) * inset, to - (to - from) * inset]
}

fn seen(point: Vec, pull: Direction) -> Vec {
  Vec { x: pull.unit().cross(point), y: pull.unit().dot(point) }
}

// `surface` has the master's stretches, and `covered` says which of them are the piece's own.
pub fn Course.new(surface: [Edge], covered: [Int], pull: Direction) -> Course {
  points = surface.map(stretch => seen(stretch.from.mm(), pull))
  indexes = List.filled_by(points.size, index => index)
  start = indexes.min_by(index => points[index].x) else panic("a master has points")
  ring = points[start..] + points[..start + 1]

  // Behind the master, rubber goes round the side that it's on. The sides part at the rearmost
  // point, or at the rearmost that the piece leaves bare if it wraps round that.
  rightmost = indexes.max_by(index => ring[index].x) else panic("a master has points")
  parting = List.filled_by(ring.size - rightmost, step => rightmost + step).min_by(index => {
    is_wrapped = [index - 1, index].all(it => covered.has((start + it).floor_mod(points.size)))
    (is_wrapped, ring[index].y.ordered_bits())
  }) else panic("a master has a back")

  var gates: List<Gate> = [
    Gate { from: F64(rightmost), to: F64(parting), lane: ring[rightmost].x },
    Gate { from: F64(parting), to: F64(points.size), lane: ring[0].x },
  ]

  for index in 1..ring.size {
    (last, lane, next) = (ring[index - 1].x, ring[index].x, ring[index % points.size + 1].x)
    if last < lane and next <= lane { gates += gates_in(ring, lane, 1.0) }
    if last > lane and next >= lane { gates += gates_in(ring, lane, -1.0) }
  }

  Course { surface, covered, pull, ring, start, gates }
}

// A gate for each gap between two parts of the master in this lane. The lane is taken to be just
// inside any tip that points along `way`, which is 1 for right and -1 for left.
fn gates_in(ring: [Vec], lane: F64, way: F64) -> List<Gate> {
  var fronts = List<(F64, F64)>(), backs = List<(F64, F64)>()
  for index in 0..ring.size - 1 {
    (from, to) = (ring[index], ring[index + 1])
    if (from.x * way < lane * way) == (to.x * way < lane * way) { continue }
    share = (lane - from.x) / (to.x - from.x)
    crossing = (from.toward(to, share).y, F64(index) + share)
    if from.x < to.x { fronts.push(crossing) } else { backs.push(crossing) }
  }

  fronts.sort_by(((y, _)) => y.ordered_bits())
  backs.sort_by(((y, _)) => y.ordered_bits())
  List.filled_by(fronts.size - 1, gap => {
    (behind, ahead) = (fronts[gap].1, backs[gap + 1].1)
    Gate { from: min(behind, ahead), to: max(behind, ahead), lane }
  })
}

fn Course.place_of(self, stretch: Int) -> Int { (stretch - @start).floor_mod(@ring.size - 1) }

fn Course.ends_of(self, stretch: Int) -> (Vec, Vec) {
  (@ring[@place_of(stretch)], @ring[@place_of(stretch) + 1])
}

// How far rubber has to give from some share of the way along a stretch.
fn Course.give_at(self, stretch: Int, share: F64) -> F64 {
  (from, to) = @ends_of(stretch)
  (place, lane) = (F64(@place_of(stretch)) + share, from.toward(to, share).x)
  var farthest = 0.0
  for gate in @gates {
    if gate.from <= place <= gate.to { farthest = max(farthest, (gate.lane - lane).abs()) }
  }

  farthest
}

// Rubber can go up its lane to the first wall, so it gives as much as rubber that lies there.
fn Course.give_from(self, edge: Edge, lane: F64) -> F64 {
  var nearest = F64.infinity(), first: (Int, F64)? = none
  for wall, stretch in @surface {
    (from, to) = @ends_of(wall)
    if not (to.x < lane <= from.x) or passes(edge, stretch, @pull) { continue }
    share = (lane - from.x) / (to.x - from.x)
    y = from.toward(to, share).y
    if y < nearest { (nearest, first) = (y, (wall, share)) }
  }

  (wall, share) = first else return 0.0
  @give_at(wall, share)
}
