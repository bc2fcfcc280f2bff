// The master is what the mold is made around: the fossil and its wax together.
//
// With wax, its points and stretches aren't numbered as the fossil's are. So `fossil` only ever
// means the true outline, and whatever works out a part of the plan takes a Master or its
// `surface`.
import ./design { Design }
import ./division { Division }
import ./exact { Edge, Point }
import ./outline { Outline }
import ./settings { Settings }
import ./wax { Plug }

// The marks and the lines are the design's, renumbered for this outline.
pub data Master {
  outline: Outline,
  fragile: List<Bool>,
  division: Division,
  settings: Settings,
  cradle: Int?,
  sources: List<Int>,  // For each point, the fossil's point that it's at, or one that it lies over.
}
  where fragile.size == outline.points.size
    and division.stretch_count == outline.points.size
    and division.allows_cradle(cradle)

// A stretch is fragile just if its source is marked, or is under the same plug as one that is.
spec fn keeps_marks(master: Master, design: Design) -> Bool {
  master.sources.size == master.fragile.size and every index, source in master.sources {
    master.fragile[index] == passes_a_pull(design, source)
  }
}

spec fn passes_a_pull(design: Design, stretch: Int) -> Bool {
  any marked in 0..design.fragile.size {
    design.fragile[marked]
      and (marked == stretch
        or any plug in design.wax { plug.hides(stretch) and plug.hides(marked) })
  }
}

pub fn Master.new(design: Design) -> Master {
  claim result.settings == design.settings and result.cradle == design.cradle

  // With no wax, the mold is made around just what she drew.
  claim if design.wax.is_empty() {
    result.outline == design.fossil
      and result.fragile == design.fragile
      and result.division == design.division
  }

  claim keeps_marks(result, design)

  if design.wax.is_empty() {
    return Master {
      outline: design.fossil,
      fragile: design.fragile,
      division: design.division,
      settings: design.settings,
      cradle: design.cradle,
      sources: List.filled_by(design.fossil.points.size, point => point),
    }
  }

  // Splitting a face rounds it, which can tangle one that's within a micrometer of the outline.
  if with_faces(design, design.wax.map(plug => split_face(plug, design.fossil))) is some(master) {
    return master
  }

  with_faces(design, design.wax.map(plug => [design.fossil.points[plug.from]]))
    else panic("plugs that fit make one solid shape with the fossil")
}

// The master's stretches, in order.
pub fn Master.surface(self) -> List<Edge> { exact.edges(@outline.points) }

// The master's stretch that is this one of the fossil's, or that lies over it.
pub fn Master.over(self, stretch: Int) -> Int {
  @sources.find_last_where(source => source <= stretch) else (@sources.size - 1)
}

// Where each stretch of a face begins. They're about as long as those that it hides, so that an
// undercut or a vent on wax is measured as finely as one on the fossil.
fn split_face(plug: Plug, fossil: Outline) -> List<Point> {
  hidden = plug.hidden_count(fossil)
  share = plug.across_mm(fossil) / plug.hidden_mm(fossil)
  parts = (F64(hidden) * share).round().to_int_clamped(1, hidden)
  face = plug.face(fossil)
  cuts = List.filled_by(parts - 1, part => {
    Point.nearest(face.from.mm().toward(face.to.mm(), F64(part + 1) / F64(parts)))
  })

  // The face stays whole if the wax is so thin that rounding would take it into the fossil.
  if exact.is_solid(plug.ring(fossil) + cuts) { [face.from] + cuts } else { [face.from] }
}

// Where one of the master's stretches begins.
data Corner { at: Point, is_fragile: Bool, source: Int }

// `faces` has the points of each plug's face.
fn with_faces(design: Design, faces: [List<Point>]) -> Master? {
  claim if result is some(master) {
    master.settings == design.settings
      and master.cradle == design.cradle
      and keeps_marks(master, design)
  }

  corners = List
    .filled_by(design.fossil.points.size, point => point)
    .filter_map(point => corner_over(design, faces, point))
  outline = try Outline.of_ring(corners.map(corner => corner.at))
  sources = corners.map(corner => corner.source)
  lines = design.division.lines().map(point => sources.find(point) else panic("no line is buried"))
  Master {
    outline,
    fragile: corners.map(corner => corner.is_fragile),
    division: Division.in_order(corners.size, lines) else panic("the lines keep their order"),
    settings: design.settings,
    cradle: design.cradle,
    sources,
  }
}

// A face's points are shared out evenly among the points that it hides, and the rest get none.
fn corner_over(design: Design, faces: [List<Point>], point: Int) -> Corner? {
  require 0 <= point < design.fossil.points.size
  claim if result is some(corner) {
    corner.source == point and corner.is_fragile == passes_a_pull(design, point)
  }

  index = design.wax.find_where(plug => plug.hides(point)) else return Corner {
    at: design.fossil.points[point],
    is_fragile: design.fragile[point],
    source: point,
  }

  (plug, face, count) = (design.wax[index], faces[index][..], design.fossil.points.size)
  (step, hidden) = ((point - plug.from).floor_mod(count), plug.hidden_count(design.fossil))
  part = step * face.size / hidden
  if step > 0 and part == (step - 1) * face.size / hidden { return none }
  Corner { at: face[part], is_fragile: plug.is_on_fragile_spot(design.fragile), source: point }
}
