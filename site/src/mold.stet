// The shapes of a mold's pieces. Each has a rubber part that lies on the master, and a rigid shell
// that lies on the rubber.
import ./coat { Coat }
import ./division { Part }
import ./exact { Edge, Point }
import ./master { Master }
import ./vec { Vec }
import ./winding { Spot, across, along, around }

part proofs/mold

// The two layers, whole, before they're cut into pieces.
pub data Layers { rubber: Coat, shell: Coat }

pub fn Layers.around(master: Master) -> Layers {
  rubber = Coat.around(master.outline.path(), F64(master.settings.rubber_mm))
  Layers { rubber, shell: Coat.around(rubber.ring, F64(master.settings.shell_mm)) }
}

// The way out from one of the master's points, through the rubber and then the shell.
pub data Seam { on_master: Point, on_rubber: Point, on_shell: Point }

pub fn Layers.seam_at(self, master: Master, point: Int) -> Seam {
  on_rubber = @rubber.over[point]
  Seam {
    on_master: master.outline.points[point],
    on_rubber: Point.nearest(@rubber.ring[on_rubber]),
    on_shell: Point.nearest(@shell.ring[@shell.over[on_rubber]]),
  }
}

// A seam from deep in a crooked hollow heads straight for the hollow's mouth, even if part of the
// master is in the way.
pub fn Seam.cuts_through(self, surface: [Edge]) -> Bool {
  in_rubber = Edge { from: @on_master, to: @on_rubber }
  in_shell = Edge { from: @on_rubber, to: @on_shell }
  surface.any(stretch => {
    is_at_start = stretch.from == @on_master or stretch.to == @on_master
    stretch.touches(in_shell) or (stretch.touches(in_rubber) and not is_at_start)
  })
}

// `lining` is where the shell lies on the rubber, and `back` is its outside. Both run clockwise.
pub data Piece { rubber: List<Point>, shell: List<Point>, lining: List<Point>, back: List<Point> }

// A place on the shell's back to pull it by. It's well out along the pull, and away from the seams
// and the vents.
pub fn Piece.grip(self, pull: Vec, vents: [Vec]) -> Vec {
  back = exact.in_mm(@back)
  obstacles = [back[0], back[back.size - 1]] + vents
  best = back.max_by(at => {
    room = obstacles.map(obstacle => at.distance(obstacle)).min() else 0.0
    (at.dot(pull) + 2.0 * room).ordered_bits()
  })

  best else back[0]
}

// There's a seam for each of the division's lines. The `silhouette` runs round the master and all
// of the pieces together.
pub data Mold { pieces: List<Piece>, seams: List<Seam>, silhouette: List<Point> }

// A reason that the mold can't be made as it's drawn.
pub type Flaw = sealed | through_master(line: Int) | crowded(piece: Int) | overlapping

// The master, the rubber and the shells cover each spot just as often as the silhouette does. A
// sound shape covers a spot once or not at all, so if they're all sound, no spot is in two of them.
pub spec fn Mold.adds_up(self, master: Master) -> Bool {
  every spot: Spot {
    around(master.outline.points, spot) + @pieces.sum(piece => piece.covering(spot))
      == around(@silhouette, spot)
  }
}

spec fn Piece.covering(self, spot: Spot) -> Int { around(@rubber, spot) + around(@shell, spot) }

// The rubber runs back along these stretches, and the rest of it is its lining.
pub spec fn Piece.lies_on(self, master: Master, stretches: [Int]) -> Bool {
  @rubber.size > stretches.size
    and @rubber[stretches.size + 1..] == @lining
    and every index, stretch in stretches {
      edge = master.outline.stretch(stretch)
      @rubber[stretches.size - index] == edge.from
        and @rubber[stretches.size - index - 1] == edge.to
    }
}

pub fn Mold.cut(master: Master, layers: Layers) -> Mold {
  claim result.pieces.size == master.division.piece_count()
  claim every index, piece in result.pieces {
    piece.lies_on(master, master.division.stretches_of(:piece(index)))
  }

  claim result.adds_up(master)

  (rubber, shell) = (rounded(layers.rubber), rounded(layers.shell))
  on_master = master.division.lines()
  on_rubber = on_master.map(point => layers.rubber.over[point])
  on_shell = on_rubber.map(point => layers.shell.over[point])
  pieces = List.filled_by(master.division.piece_count(), piece => {
    inside = face_of(master, :piece(piece))
    lining = arc(rubber, on_rubber[piece], on_rubber[piece + 1])
    back = arc(shell, on_shell[piece], on_shell[piece + 1])
    Piece { rubber: inside.reversed() + lining, shell: lining.reversed() + back, lining, back }
  })

  seams = on_master.map(point => layers.seam_at(master, point))
  opening = face_of(master, :opening)
  mold = Mold { pieces, seams, silhouette: silhouette_of(opening, pieces, seams) }
  prove every piece in 0..mold.pieces.size { is_cut_between_seams(mold, master, piece) }
  proof cut_adds_up(mold, master)
  mold
}

fn face_of(master: Master, part: Part) -> List<Point> {
  require master.division.has_part(part)
  claim result == face(master, part)

  master.outline.points_along(master.division.stretches_of(part))
}

// Along the opening, out by its first lip, round the backs of the shells, and in by its last lip.
fn silhouette_of(opening: [Point], pieces: [Piece], seams: [Seam]) -> List<Point> {
  var backs = List<Point>()
  for index, piece in pieces {
    invariant backs == backs_of(pieces[..index])

    backs.extend(piece.back[1..])
  }

  opening + [seams[0].on_rubber, seams[0].on_shell] + backs + [seams[pieces.size].on_rubber]
}

fn rounded(coat: Coat) -> List<Point> { coat.ring.map(at => Point.nearest(at)) }

// The points of a ring from one index clockwise to another, with both ends.
fn arc(ring: [Point], from: Int, to: Int) -> List<Point> {
  require 0 <= from < ring.size and 0 <= to < ring.size
  claim runs(result, ring[from], ring[to])

  List.filled_by((to - from).floor_mod(ring.size) + 1, step => ring[(from + step) % ring.size])
}

// Each shell and each piece of rubber is one untangled shape, and so is the whole.
pub spec fn Mold.is_sound(self) -> Bool {
  exact.is_sound(@silhouette)
    and every piece in @pieces { exact.is_sound(piece.shell) and exact.is_sound(piece.rubber) }
}

pub fn Piece.is_solid(self) -> Bool { exact.is_solid(@shell) and exact.is_solid(@rubber) }

fn Mold.is_sealed(self) -> Bool { @seams.first()?.on_shell == @seams.last()?.on_shell }

// The opening is sealed or a lip cuts through the master, which no dividing lines can mend.
pub fn Mold.has_bad_opening(self, master: Master) -> Bool {
  surface = master.surface()
  @is_sealed() or @seams[0].cuts_through(surface) or @seams[@seams.size - 1].cuts_through(surface)
}

// Every flaw comes of putting lines down in a hollow that the layers have bridged.
pub fn Mold.flaw(self, master: Master) -> Flaw? {
  claim if result is none { @is_sound() }

  if @is_sealed() { return :sealed }
  surface = master.surface()
  if @seams.find_where(seam => seam.cuts_through(surface)) is some(line) {
    return :through_master(line)
  }

  if @pieces.find_where(piece => not exact.is_solid(piece.shell)) is some(piece) {
    return :crowded(piece)
  }

  // The shapes meet edge to edge, and add up to the silhouette. So if each of them is solid, they
  // can only overlap where the silhouette overlaps itself.
  are_apart = @pieces.all(piece => exact.is_solid(piece.rubber)) and exact.is_solid(@silhouette)
  if are_apart { none } else { :overlapping }
}

// All that stays put while the shell comes off: the master and every piece of rubber.
pub fn Mold.core(self, master: Master) -> List<Edge> {
  claim every edge in master.surface() { result.has(edge) }
  claim every piece in @pieces {
    every edge in exact.edges(piece.rubber) { result.has(edge) }
  }

  @pieces.flat_map(piece => exact.edges(piece.rubber)) + master.surface()
}
