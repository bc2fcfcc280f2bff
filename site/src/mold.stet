// The shapes of a mold's pieces. Each has a rubber part that lies on the fossil, and a rigid shell
// that lies on the rubber.
import ./coat { Coat }
import ./division { Division }
import ./exact { Edge, Point }
import ./outline { Outline }
import ./vec { Vec }

// The two layers, whole, before they're cut into pieces.
pub data Layers { rubber: Coat, shell: Coat }

pub fn Layers.around(fossil: Outline, rubber_mm: Int, shell_mm: Int) -> Layers {
  rubber = Coat.around(fossil.path(), F64(rubber_mm))
  Layers { rubber, shell: Coat.around(rubber.ring, F64(shell_mm)) }
}

// The way out from one of the outline's points, through the rubber and then the shell.
pub data Seam { on_fossil: Point, on_rubber: Point, on_shell: Point }

pub fn Layers.seam_at(self, fossil: Outline, point: Int) -> Seam {
  on_rubber = @rubber.over[point]
  Seam {
    on_fossil: fossil.points[point],
    on_rubber: Point.nearest(@rubber.ring[on_rubber]),
    on_shell: Point.nearest(@shell.ring[@shell.over[on_rubber]]),
  }
}

// `lining` is where the shell lies on the rubber, and `back` is its outside. Both run clockwise.
pub data Piece { rubber: List<Point>, shell: List<Point>, lining: List<Point>, back: List<Point> }

// A place on the shell's back to pull it by. It's well out along the pull, and away from the seams
// and the vents.
pub fn Piece.grip(self, pull: Vec, vents: [Vec]) -> Vec {
  back = exact.in_mm(@back)
  obstacles = [back[0], back[back.size - 1]] + vents
  best = back.max_by(at => {
    room = obstacles.map(obstacle => at.distance(obstacle)).min() else 0.0
    (at.dot(pull) + 2.0 * room).ordered_bits()
  })

  best else back[0]
}

// There's a seam for each of the division's lines.
pub data Mold { pieces: List<Piece>, seams: List<Seam> }

// A reason that the mold can't be made as it's drawn.
pub type Flaw = sealed | crowded(piece: Int)

pub fn Mold.cut(fossil: Outline, layers: Layers, division: Division) -> Mold {
  claim result.pieces.size == division.piece_count()

  (rubber, shell) = (rounded(layers.rubber), rounded(layers.shell))
  on_fossil = division.lines()
  on_rubber = on_fossil.map(point => layers.rubber.over[point])
  on_shell = on_rubber.map(point => layers.shell.over[point])
  pieces = List.filled_by(division.piece_count(), piece => {
    face = fossil.points_along(division.stretches_of(:piece(piece)))
    lining = arc(rubber, on_rubber[piece], on_rubber[piece + 1])
    back = arc(shell, on_shell[piece], on_shell[piece + 1])
    Piece { rubber: face.reversed() + lining, shell: lining.reversed() + back, lining, back }
  })

  Mold { pieces, seams: on_fossil.map(point => layers.seam_at(fossil, point)) }
}

fn rounded(coat: Coat) -> List<Point> { coat.ring.map(at => Point.nearest(at)) }

// The points of a ring from one index clockwise to another, with both ends.
fn arc(ring: [Point], from: Int, to: Int) -> List<Point> {
  List.filled_by((to - from).floor_mod(ring.size) + 1, step => ring[(from + step) % ring.size])
}

// Both flaws come of putting lines down in a hollow that the layers have bridged.
pub fn Mold.flaw(self) -> Flaw? {
  if @seams.first()?.on_shell == @seams.last()?.on_shell { return :sealed }
  :crowded(try @pieces.find_where(piece => not exact.is_solid(piece.shell)))
}

// All that stays put while the shell comes off: the fossil and every piece of rubber.
pub fn Mold.core(self, fossil: Outline) -> List<Edge> {
  claim every edge in exact.edges(fossil.points) { result.has(edge) }
  claim every piece in @pieces {
    every edge in exact.edges(piece.rubber) { result.has(edge) }
  }

  @pieces.flat_map(piece => exact.edges(piece.rubber)) + exact.edges(fossil.points)
}
