// Proposes directions in which to pull a piece. Nothing here is trusted, since removal.stet checks
// whichever direction it uses.
import ./exact { Edge }
import ./master { Master }
import ./mold { Piece }
import ./sliding { Bearing, Direction }
import ./vec { Vec }

pub const step_degrees = 2

const bearings: List<Bearing> = List.filled_by(360 / step_degrees, index => index * step_degrees)
pub const directions: List<Direction> = bearings.map(bearing => Direction.toward(bearing))

// An ordinary undercut costs 1 for each millimeter, and each stretch at a fragile spot costs this.
const fragile_cost = 200.0

// The bearings that lift the whole lining off the rubber, with the kindest to the fossil first.
pub fn worth_trying(master: Master, index: Int, piece: Piece) -> List<Bearing> {
  lining = edges_along(piece)
  covered = master.division.stretches_of(:piece(index))
  var costs = List<(F64, Bearing)>()
  for at, pull in directions {
    if lining.any(edge => sliding.opposes(edge, pull)) { continue }
    costs.push((harms(master, covered, pull).sum() - clearance(lining, pull), bearings[at]))
  }

  costs.sorted_by(((cost, _)) => cost.ordered_bits()).map(((_, bearing)) => bearing)
}

// For a piece that no direction frees, this is the one that comes nearest.
pub fn least_hooked(piece: Piece) -> Direction {
  lining = edges_along(piece)
  directions.min_by(pull => lining.map(edge => overhang(edge, pull.unit())).sum().ordered_bits())
    else panic("there are directions")
}

fn edges_along(piece: Piece) -> List<Edge> { exact.edges(piece.lining)[..piece.lining.size - 1] }

// How wide the edge is across the pull, if it's turned away from that, and otherwise zero.
fn overhang(edge: Edge, pull: Vec) -> F64 { max(0.0, (edge.to.mm() - edge.from.mm()).cross(pull)) }

// What it would cost to draw the rubber off each of these stretches along the pull.
pub fn harms(master: Master, stretches: [Int], pull: Direction) -> List<F64> {
  surface = master.surface()
  var walls = List<Edge>(), fragile_walls = List<Edge>()
  for index, wall in surface {
    if not sliding.opposes(wall, pull) { continue }
    walls.push(wall)
    if master.fragile[index] { fragile_walls.push(wall) }
  }

  stretches.map(stretch => {
    dangers = if master.fragile[stretch] { walls[..] } else { fragile_walls[..] }
    is_risky = dangers.any(wall => not sliding.passes(surface[stretch], wall, pull))
    overhang(surface[stretch], pull.unit()) + if is_risky { fragile_cost } else { 0.0 }
  })
}

// This is 1 for a pull straight out from all of the lining, and 0 for one that scrapes along it.
fn clearance(lining: [Edge], pull: Direction) -> F64 {
  along = pull.unit()
  lining.map(edge => (edge.to.mm() - edge.from.mm()).outward().dot(along)).min() else 0.0
}
