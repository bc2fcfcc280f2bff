// A slow and plain way to see how deep an undercut is. It follows one bit of rubber at a time, and
// knows nothing of pieces or of whose stretches are whose.
import ./exact { Point }
import ./vec { Vec }

// The farthest that any bit of the rubber has to go sideways to pass the overhang that it runs
// into.
pub fn widest(rubber: [Point], standing: [Vec], pull: Vec) -> F64 {
  bits = exact.edges(rubber).flat_map(edge => {
    [0.01, 0.5, 0.99].map(share => edge.from.mm().toward(edge.to.mm(), share))
  })

  bits.map(bit => sidestep(bit, standing, pull)).max() else 0.0
}

fn sidestep(bit: Vec, standing: [Vec], pull: Vec) -> F64 {
  var nearest: (F64, Int)? = none
  for wall in 0..standing.size {
    if not is_in_the_way(standing, wall, pull) { continue }
    (from, to) = (corner(standing, wall), corner(standing, wall + 1))

    // Starting just behind the bit finds a wall that it lies on, in spite of rounding.
    share = vec.crossing(bit - pull * 1e-7, bit + pull * 3000.0, from, to) else continue
    if share < (nearest?.0 else 2.0) { nearest = (share, wall) }
  }

  (_, struck) = nearest else return 0.0
  var first = struck, last = struck + 1
  while is_in_the_way(standing, first - 1, pull) { first -= 1 }
  while is_in_the_way(standing, last, pull) { last += 1 }

  // An overhang can only be passed at an end that sticks out.
  tips = [first, last].filter(end => side(standing, end - 1).cross(side(standing, end)) > 0.0)
  tips.map(tip => (corner(standing, tip) - bit).cross(pull).abs()).min() else 0.0
}

fn corner(ring: [Vec], index: Int) -> Vec { ring[index.floor_mod(ring.size)] }
fn side(ring: [Vec], index: Int) -> Vec { corner(ring, index + 1) - corner(ring, index) }

fn is_in_the_way(ring: [Vec], index: Int, pull: Vec) -> Bool {
  side(ring, index).cross(pull) > 1e-9
}
