// What becomes of a shell, and what's to blame if it stays on.
import ./exact { Edge }
import ./master { Master }
import ./mold { Mold }
import ./pulls
import ./removal { Body }
import ./sliding { Direction, slides_clear }

// A shell that's `locked` is hooked on the rubber. One that's `wedged` would clear the rubber, but
// is held by another shell that's stuck, and one that's `pinned` is held only by the cradle.
pub type Jam = locked | wedged | pinned

// A cradle is `waiting` if it would slide clear, but another shell can't come off first.
pub type Fate = free | waiting | stuck(Jam)

// The way that a shell is pulled, how that ends, and the edges of it that run into something.
pub data Attempt { pull: Direction, fate: Fate, catches: List<Edge> }

// A shell has this fate if it would slide clear but for the `blamed` shells.
data Explanation { fate: Fate, blamed: List<Int> }

// The mildest comes first. `others` are the rest of the shells that stay on.
fn explanations(piece: Int, others: [Int], cradle: Int?) -> List<Explanation> {
  claim result.all(it => it.fate != :free)

  wedged = Explanation { fate: :stuck(:wedged), blamed: others }
  match cradle {
    none => [wedged]
    some(it) if it == piece => [Explanation { fate: :waiting, blamed: [] }, wedged]
    some(it) => [Explanation { fate: :stuck(:pinned), blamed: [it] }, wedged]
  }
}

// For a shell that's among those `left` on, the attempt that comes nearest to working.
pub fn nearest_miss(
  master: Master,
  mold: Mold,
  piece: Int,
  shells: [Body],
  left: [Int],
) -> Attempt {
  claim result.fate != :free

  (shell, core) = (shells[piece].edges[..], mold.core(master))
  tried = shells[piece].pulls.map(bearing => Direction.toward(bearing))
  others = left.filter(other => other != piece)
  for why in explanations(piece, others, master.cradle) {
    rest = edges_of(others.filter(other => not why.blamed.has(other)), shells)
    pull = tried.first_where(it => slides_clear(shell, rest, it) and slides_clear(shell, core, it))
      else continue
    catches = sliding.catches(shell, edges_of(why.blamed, shells), pull)
    return Attempt { pull, fate: why.fate, catches }
  }

  pull = tried.first() else pulls.least_hooked(mold.pieces[piece])
  Attempt { pull, fate: :stuck(:locked), catches: sliding.catches(shell, core, pull) }
}

fn edges_of(pieces: [Int], shells: [Body]) -> List<Edge> {
  pieces.flat_map(piece => shells[piece].edges)
}
