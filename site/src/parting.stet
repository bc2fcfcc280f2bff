// Acts out the removal. Progress runs from 0, with the mold closed, to 1.
import ./plan { Plan }
import ./vec { Bounds, Vec }

// How far the pieces go, as shares of the mold's size.
const shell_travel = 0.34
const rubber_travel = 0.17

// A shell that's stuck stays put, and a ghost of it shows the attempt.
pub type Move = shell(Int) | ghost(Int) | rubber(Int)

pub data Parting { moves: List<Move>, pulls: List<Vec>, size: F64 }

// The rubber only comes off once all of the shell has. The cradle is last even among stuck shells.
pub fn Parting.new(plan: Plan) -> Parting {
  var moves = plan.freed.map(step => Move.shell(step.piece))
  moves += plan.stuck_pieces()
    .sorted_by(piece => piece == plan.cradle)
    .map(piece => Move.ghost(piece))
  moves += plan.peels.map(peel => Move.rubber(peel.piece))
  Parting {
    moves: if plan.flaw is none { moves } else { [] },
    pulls: plan.releases.map(release => release.pull.unit()),
    size: Bounds.around(plan.layers.shell.ring).longest_side(),
  }
}

// The move that's under way, or that has just ended.
pub fn Parting.move_at(self, progress: F64) -> Move? {
  if progress <= 0.0 { return none }
  @moves.get((progress * F64(@moves.size)).ceil().to_int_clamped(1, 99) - 1)
}

// How far a move has taken its piece, in millimeters.
pub fn Parting.shift(self, move: Move, progress: F64) -> Vec {
  position = @moves.find(move) else return Vec { x: 0.0, y: 0.0 }
  share = eased(progress * F64(@moves.size) - F64(position))
  match move {
    :shell(piece) | :ghost(piece) => @pulls[piece] * (@size * shell_travel * share)
    :rubber(piece) => @pulls[piece] * (@size * rubber_travel * share)
  }
}

// The points to keep in view. The view opens out in step with the first move, and then holds still.
pub fn Parting.extent(self, plan: Plan, progress: F64) -> List<Vec> {
  reach = @size * shell_travel * eased(progress * F64(@moves.size))
  var points = plan.layers.shell.ring
  for index, piece in plan.mold.pieces {
    points += piece.back.map(point => point.mm() + @pulls[index] * reach)
  }

  points
}

pub fn eased(share: F64) -> F64 {
  within = share.clamp(0.0, 1.0)
  within * within * (3.0 - 2.0 * within)
}
