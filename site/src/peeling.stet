// Finds an order in which the rubber comes off. It can't just follow the shells, since a line
// that's down in a hollow can leave one piece of rubber tucked behind the next.
import ./exact { Edge }
import ./sliding { Direction, is_clear, opposes, passes, slides_clear }

// A piece of rubber, and the way that it goes.
pub data Skin { edges: List<Edge>, pull: Direction }

// The piece that's most in the way, the edges that run into it, and how far the rubber has to give
// sideways to pass it, in millimeters.
pub data Hold { by: Int, catches: List<Edge>, depth: F64 }
pub data Peel { piece: Int, hold: Hold? }

pub fn Peel.is_caught(self, give: F64) -> Bool { @hold is some(hold) and hold.depth > give }

pub spec fn is_peeled(piece: Int, peels: [Peel]) -> Bool {
  any peel in peels { peel.piece == piece }
}

// It takes off a piece that's still on. Unless it's said to be held, that piece clears every other
// that's still on.
pub spec fn is_true_to(peel: Peel, earlier: [Peel], skins: [Skin]) -> Bool {
  0 <= peel.piece < skins.size
    and not is_peeled(peel.piece, earlier)
    and every other in 0..skins.size {
      peel.hold is not none
        or other == peel.piece
        or is_peeled(other, earlier)
        or is_clear(skins[peel.piece].edges, skins[other].edges, skins[peel.piece].pull)
    }
}

pub spec fn are_true_to(peels: [Peel], skins: [Skin]) -> Bool {
  every index in 0..peels.size { is_true_to(peels[index], peels[..index], skins) }
}

// Whichever piece is held least goes next. Taking one away can only free the others, so no order
// has a shallower worst hold.
pub fn order(skins: [Skin]) -> List<Peel> {
  claim are_true_to(result, skins)
  claim every piece in 0..skins.size { is_peeled(piece, result) }

  var peels = List<Peel>(), left = List.filled_by(skins.size, piece => piece)
  loop {
    invariant are_true_to(peels, skins)
    invariant every piece in 0..skins.size { left.has(piece) != is_peeled(piece, peels) }

    next = left.min_by(it => (hold_on(it, left, skins)?.depth else -1.0).ordered_bits())
      else return peels
    peel = Peel { piece: next, hold: hold_on(next, left, skins) }
    prove is_true_to(peel, peels, skins)
    peels.push(peel)
    left.retain(piece => piece != next)
  }
}

fn hold_on(piece: Int, left: [Int], skins: [Skin]) -> Hold? {
  proved require 0 <= piece < skins.size and left.all(other => 0 <= other < skins.size)
  claim every other in left {
    result is not none
      or other == piece
      or is_clear(skins[piece].edges, skins[other].edges, skins[piece].pull)
  }

  skin = skins[piece]
  left
    .filter(other => other != piece and not slides_clear(skin.edges, skins[other].edges, skin.pull))
    .map(other => hold_by(other, skins[other].edges, skin))
    .max_by(hold => hold.depth.ordered_bits())
}

// The depth is the width of the strip, across the pull, in which the rubber runs into the walls.
fn hold_by(other: Int, walls: [Edge], skin: Skin) -> Hold {
  catches = sliding.catches(skin.edges, walls, skin.pull)
  sideways = skin.pull.unit().outward()
  var low = F64.infinity(), high = -F64.infinity()
  for edge in catches {
    for wall in walls {
      if not opposes(wall, skin.pull) or passes(edge, wall, skin.pull) { continue }
      ends = [edge.from, edge.to, wall.from, wall.to].map(end => end.mm().dot(sideways))
      low = min(low, max(min(ends[0], ends[1]), min(ends[2], ends[3])))
      high = max(high, min(max(ends[0], ends[1]), max(ends[2], ends[3])))
    }
  }

  Hold { by: other, catches, depth: high - low }
}
