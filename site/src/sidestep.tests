// A slow and plain way to see how deep an undercut is. It follows one bit of rubber at a time, from
// corner to corner of the fossil, until nothing is ahead of it. It knows nothing of pieces or of
// whose stretches are whose.
import ./exact { Edge }
import ./vec { Vec }

// In millimeters, one is enough to be clear of an edge, and the other of everything.
const hair = 1e-8
const far = 3000.0

// The farthest that any of these bits has to go, square to the pull, to get past the fossil.
pub fn widest(bits: [Vec], fossil: [Vec], pull: Vec) -> F64 {
  var walls = List<(Vec, Vec)>(), posts = List<Vec>()
  for index, corner in fossil {
    (last, next) = (fossil[(index - 1).floor_mod(fossil.size)], fossil[(index + 1) % fossil.size])
    walls.push((corner, next))
    if (corner - last).cross(next - corner) > 0.0 {
      posts.push(corner + ((corner - last).outward() + (next - corner).outward()).unit() * hair)
    }
  }

  // Rubber can't get out by going round the back of the fossil.
  rearmost = fossil.min_by(corner => corner.dot(pull)) else panic("it has corners")
  walls.push((rearmost, rearmost - pull * far))
  bits.map(bit => sidestep(bit, posts, walls, pull)).max() else 0.0
}

// Of the posts that the bit can get to, it always tries the one that's least far to the side.
fn sidestep(bit: Vec, posts: [Vec], walls: [(Vec, Vec)], pull: Vec) -> F64 {
  var at = bit, farthest = 0.0, in_sight = List<Vec>(), unseen: List<Vec> = posts
  while not sees(at, at + pull * far, walls) {
    in_sight.extend(unseen.filter(post => sees(at, post, walls)))
    unseen.retain(post => not in_sight.has(post))
    at = in_sight.min_by(post => (post - bit).cross(pull).abs()) else panic("it's shut in")
    in_sight.retain(post => post != at)
    farthest = max(farthest, (at - bit).cross(pull).abs())
  }

  farthest
}

fn sees(from: Vec, to: Vec, walls: [(Vec, Vec)]) -> Bool {
  walls.all(((start, end)) => vec.crossing(from, to, start, end) is none)
}

// Bits just inside each of these edges of the rubber, at its middle and next to its ends.
pub fn bits_along(rubber: [Edge]) -> List<Vec> {
  rubber.flat_map(edge => {
    (from, to) = (edge.from.mm(), edge.to.mm())
    [1e-5, 0.5, 1.0 - 1e-5].map(share => from.toward(to, share) - (to - from).outward() * hair)
  })
}

// The same for the rubber that lies on these stretches of the fossil.
pub fn bits_on(stretches: [Edge]) -> List<Vec> {
  bits_along(stretches.map(stretch => Edge { from: stretch.to, to: stretch.from }))
}
