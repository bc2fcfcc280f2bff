// Finds an order in which the rigid pieces come off. Taking a piece away can only free the others,
// so there's never a need to go back on a choice. The cradle waits until it's the only one left.
import ./exact { Edge }
import ./sliding { Bearing, Direction, is_clear, slides_clear }

// A rigid piece, and the directions that are worth trying for it, with the best first.
pub data Body { edges: List<Edge>, pulls: List<Bearing> }
pub data Step { piece: Int, bearing: Bearing }

pub fn Step.pull(self) -> Direction { Direction.toward(@bearing) }

// The pieces that come off, in order, and those that are then left. If any is left, so is the
// cradle.
pub data Removal { steps: List<Step>, stuck: List<Int> }

pub spec fn is_taken(piece: Int, steps: [Step]) -> Bool {
  any step in steps { step.piece == piece }
}

// The step takes off a piece that's still on, and that piece clears the core and every other piece
// that's still on.
pub spec fn is_safe(step: Step, earlier: [Step], bodies: [Body], core: [Edge]) -> Bool {
  0 <= step.piece < bodies.size
    and not is_taken(step.piece, earlier)
    and is_clear(bodies[step.piece].edges, core, step.pull())
    and every other in 0..bodies.size {
      other == step.piece
        or is_taken(other, earlier)
        or is_clear(bodies[step.piece].edges, bodies[other].edges, step.pull())
    }
}

pub spec fn are_safe(steps: [Step], bodies: [Body], core: [Edge]) -> Bool {
  every index in 0..steps.size { is_safe(steps[index], steps[..index], bodies, core) }
}

// If the cradle is taken off at all, that's the last step, and every other piece has gone by then.
pub spec fn leaves_for_last(cradle: Int?, steps: [Step], count: Int) -> Bool {
  every index, step in steps {
    if step.piece == cradle {
      index == steps.size - 1
        and every piece in 0..count { piece == cradle or is_taken(piece, steps[..index]) }
    }
  }
}

// `core` is all that stays put while the shell comes off.
pub fn take_apart(bodies: [Body], core: [Edge], cradle: Int? = none) -> Removal {
  claim are_safe(result.steps, bodies, core)
  claim leaves_for_last(cradle, result.steps, bodies.size)
  claim if result.stuck.is_empty() and cradle is some(last) and 0 <= last < bodies.size {
    result.steps.size > 0 and result.steps[result.steps.size - 1].piece == last
  }

  claim result.stuck.all(piece => 0 <= piece < bodies.size)
  claim every piece in 0..bodies.size { result.stuck.has(piece) != is_taken(piece, result.steps) }

  // It only gives up when no pull frees any piece that's left, but for a cradle that has to wait.
  claim every piece in result.stuck {
    (piece == cradle and result.stuck.any(other => other != piece))
      or bodies[piece].pulls.all(bearing => not is_free(piece, bearing, result.stuck, bodies, core))
  }

  var steps = List<Step>(), left = List.filled_by(bodies.size, piece => piece)
  loop {
    invariant are_safe(steps, bodies, core) and leaves_for_last(cradle, steps, bodies.size)
    invariant every piece in 0..bodies.size { left.has(piece) != is_taken(piece, steps) }

    ready = left.filter(piece => piece != cradle or left.all(other => other == piece))
    step = next_step(ready, left, bodies, core) else return Removal { steps, stuck: left }
    prove is_safe(step, steps, bodies, core)
    steps.push(step)
    left.retain(piece => piece != step.piece)
  }
}

// A piece that can go its best way is taken before one that would have to settle for a worse way,
// since that one may have more room later.
fn next_step(ready: [Int], left: [Int], bodies: [Body], core: [Edge]) -> Step? {
  proved require ready.all(piece => left.has(piece)) and left.all(piece => 0 <= piece < bodies.size)
  claim match result {
    some(step) => ready.has(step.piece) and is_free(step.piece, step.bearing, left, bodies, core)
    none => every piece in ready {
      bodies[piece].pulls.all(bearing => not is_free(piece, bearing, left, bodies, core))
    }
  }

  most_pulls = bodies.map(body => body.pulls.size).max() else 0
  for rank in 0..most_pulls {
    invariant every piece in ready { is_held(piece, rank, left, bodies, core) }

    for index, piece in ready {
      invariant every tried in ready[..index] { is_held(tried, rank + 1, left, bodies, core) }

      bearing = bodies[piece].pulls.get(rank) else continue
      if is_free(piece, bearing, left, bodies, core) { return Step { piece, bearing } }
    }
  }

  none
}

// None of the piece's first so many pulls frees it.
spec fn is_held(piece: Int, tries: Int, left: [Int], bodies: [Body], core: [Edge]) -> Bool {
  every rank in 0..min(tries, bodies[piece].pulls.size) {
    not is_free(piece, bodies[piece].pulls[rank], left, bodies, core)
  }
}

fn is_free(piece: Int, bearing: Bearing, left: [Int], bodies: [Body], core: [Edge]) -> Bool {
  proved require 0 <= piece < bodies.size and left.all(other => 0 <= other < bodies.size)

  (shape, pull) = (bodies[piece].edges[..], Direction.toward(bearing))
  left.all(other => other == piece or slides_clear(shape, bodies[other].edges, pull))
    and slides_clear(shape, core, pull)
}
