// Works out which place on the outline someone means when they drag a line.
import ./design { Design }
import ./division { Division }
import ./master { Master }
import ./mold { Layers }
import ./vec { Vec }

pub type Handle = line(Int) | opening

// The outline's points, with the one whose seam would run nearest to `at` first. All the seams from
// a bridged hollow come out together, so among those it's the nearest point that counts.
fn points_by_nearness(design: Design, layers: Layers, at: Vec) -> List<Int> {
  (path, master) = (design.fossil.path(), Master(design))
  distances = List.filled_by(path.size, point => {
    outside = layers.seam_at(master, master.over(point)).on_shell.mm()
    at.distance_to_segment(path[point], outside) + 0.01 * at.distance(path[point])
  })

  List.filled_by(path.size, point => point).sorted_by(point => distances[point].ordered_bits())
}

// The handle goes as near to `at` as the wax and the other lines let it.
pub fn dragged(design: Design, layers: Layers, handle: Handle, at: Vec) -> Design {
  claim result.cradle == design.cradle

  for point in points_by_nearness(design, layers, at) {
    division = moved(design.division, handle, point) else continue
    if design.allows(division) { return Design { ..design, division } }
  }

  design
}

// The handle goes so many stretches clockwise from its point, and then on until no line is under
// wax. This is none if another line is in the way.
pub fn stepped(design: Design, handle: Handle, point: Int, steps: Int) -> Design? {
  claim if result is some(next) { next.cradle == design.cradle }

  way = if steps < 0 { -1 } else { 1 }
  for skipped in 0..design.fossil.points.size {
    division = try moved(design.division, handle, point + steps + skipped * way)
    if design.allows(division) { return Design { ..design, division } }
  }

  none
}

fn moved(division: Division, handle: Handle, point: Int) -> Division? {
  match handle {
    :line(line) => division.with_line_at(line, point)
    :opening => division.with_opening_at(point)
  }
}
