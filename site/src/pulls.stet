// Proposes directions in which to pull a piece. Nothing here is trusted, since removal.stet checks
// whichever direction it uses.
import ./design { Design }
import ./exact { Edge }
import ./mold { Piece }
import ./sliding { Direction }
import ./vec { Vec }

pub const step_degrees = 2

pub const directions: List<Direction> =
  List.filled_by(360 / step_degrees, index => Direction.at_degrees(index * step_degrees))

// An undercut at a fragile spot outweighs any other.
const fragile_cost = 1000.0

// The directions that lift the whole lining off the rubber, with the kindest to the fossil first.
pub fn worth_trying(design: Design, index: Int, piece: Piece) -> List<Direction> {
  lining = edges_along(piece)
  lifting = directions.filter(pull => not lining.any(edge => sliding.opposes(edge, pull)))
  covered = design.division.stretches_of(:piece(index))
  costs = lifting.map(pull => (harm(design, covered, pull) - clearance(lining, pull), pull))
  costs.sorted_by(((cost, _)) => cost.ordered_bits()).map(((_, pull)) => pull)
}

// For a piece that no direction frees, this is the one that comes nearest.
pub fn least_hooked(piece: Piece) -> Direction {
  lining = edges_along(piece)
  directions.min_by(pull => lining.map(edge => overhang(edge, pull.unit())).sum().ordered_bits())
    else panic("there are directions")
}

fn edges_along(piece: Piece) -> List<Edge> { exact.edges(piece.lining)[..piece.lining.size - 1] }

// How wide the edge is across the pull, if it's turned away from that, and otherwise zero.
pub fn overhang(edge: Edge, pull: Vec) -> F64 {
  max(0.0, (edge.to.mm() - edge.from.mm()).cross(pull))
}

fn harm(design: Design, covered: [Int], pull: Direction) -> F64 {
  along = pull.unit()
  var total = 0.0
  for stretch in covered {
    width = overhang(design.fossil.stretch(stretch), along)
    total += if design.fragile[stretch] and width > 0.0 { fragile_cost + width } else { width }
  }

  total
}

// This is 1 for a pull straight out from all of the lining, and 0 for one that scrapes along it.
fn clearance(lining: [Edge], pull: Direction) -> F64 {
  along = pull.unit()
  lining.map(edge => (edge.to.mm() - edge.from.mm()).outward().dot(along)).min() else 0.0
}
