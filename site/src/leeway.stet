// How far off its bearing each shell can be pulled, and still slide clear.
import ./design { Design }
import ./exact { Edge }
import ./master { Master }
import ./mold { Mold }
import ./plan { Plan }
import ./removal { Step, is_taken }
import ./sliding { Bearing, Direction, is_clear, slides_clear, within_reach }

const tight_under_degrees = 6

// The whole degrees clockwise from one bearing to another, with both ends. It may pass 0°.
pub data Leeway { from: Bearing, to: Bearing }

pub spec fn Leeway.has(self, bearing: Bearing) -> Bool {
  if @from <= @to { @from <= bearing <= @to } else { bearing >= @from or bearing <= @to }
}

pub fn Leeway.is_tight(self) -> Bool { (@to - @from).floor_mod(360) < tight_under_degrees }

// The shell clears the master, all of the rubber, and each shell that no earlier step took off.
spec fn clears_all(mold: Mold, master: Master, step: Step, earlier: [Step]) -> Bool {
  shell = exact.edges(mold.pieces[step.piece].shell)
  is_clear(shell, mold.core(master), step.pull()) and every other in 0..mold.pieces.size {
    other == step.piece
      or is_taken(other, earlier)
      or is_clear(shell, exact.edges(mold.pieces[other].shell), step.pull())
  }
}

// The longest run of clear bearings around the step's own.
pub fn Leeway.of_step(mold: Mold, master: Master, step: Step, earlier: [Step]) -> Leeway {
  require 0 <= step.piece < mold.pieces.size
  claim result.has(step.bearing)
  claim every bearing: Bearing {
    if result.has(bearing) and bearing != step.bearing {
      clears_all(mold, master, Step { piece: step.piece, bearing }, earlier)
    }
  }

  shell = exact.edges(mold.pieces[step.piece].shell)
  walls = still_on(mold, master, step.piece, earlier)
  widened(step.bearing, shell, walls)
}

// The harm that must never happen: she pulls within the range that's shown, and the shell catches.
pub proof fn every_degree_is_clear(design: Design, index: Int, bearing: Bearing) {
  spec plan = Plan.for_design(design)

  require 0 <= index < plan.freed.size

  spec step = plan.freed[index]
  spec earlier = plan.freed[..index]
  claim if Leeway.of_step(plan.mold, Master(design), step, earlier) returns leeway
      and leeway.has(bearing) {
    clears_all(plan.mold, Master(design), Step { piece: step.piece, bearing }, earlier)
  }
}

fn still_on(mold: Mold, master: Master, piece: Int, earlier: [Step]) -> List<Edge> {
  claim every edge in mold.core(master) { result.has(edge) }
  claim every other in 0..mold.pieces.size {
    other == piece
      or is_taken(other, earlier)
      or every edge in exact.edges(mold.pieces[other].shell) { result.has(edge) }
  }

  others = List
    .filled_by(mold.pieces.size, other => other)
    .filter(other => other != piece and not earlier.any(step => step.piece == other))

  mold.core(master) + others.flat_map(other => exact.edges(mold.pieces[other].shell))
}

fn widened(start: Bearing, shell: [Edge], walls: [Edge]) -> Leeway {
  claim is_clear_around(result, start, shell, walls)

  var leeway = Leeway { from: start, to: start }
  loop {
    before = (leeway.from + 359) % 360
    if before == leeway.to or not is_free(shell, walls, before) { break }
    leeway.from = before
  }

  loop {
    after = (leeway.to + 1) % 360
    if after == leeway.from or not is_free(shell, walls, after) { return leeway }
    leeway.to = after
  }
}

spec fn is_clear_around(leeway: Leeway, start: Bearing, shell: [Edge], walls: [Edge]) -> Bool {
  leeway.has(start) and every bearing: Bearing {
    bearing == start or not leeway.has(bearing) or is_clear(shell, walls, Direction.toward(bearing))
  }
}

fn is_free(shell: [Edge], walls: [Edge], bearing: Bearing) -> Bool {
  claim if result { is_clear(shell, walls, Direction.toward(bearing)) }

  pull = Direction.toward(bearing)
  slides_clear(shell, within_reach(shell, walls, pull), pull)
}
