// Works out which place on the outline someone means when they drag a line.
import ./design { Design }
import ./mold { Layers }
import ./vec { Vec }

pub type Handle = line(Int) | opening

// The outline's points, with the one whose seam would run nearest to `at` first. All the seams from
// a bridged hollow come out together, so among those it's the nearest point that counts.
fn points_by_nearness(design: Design, layers: Layers, at: Vec) -> List<Int> {
  path = design.fossil.path()
  distances = List.filled_by(path.size, point => {
    outside = layers.seam_at(design.fossil, point).on_shell.mm()
    at.distance_to_segment(path[point], outside) + 0.01 * at.distance(path[point])
  })

  List.filled_by(path.size, point => point).sorted_by(point => distances[point].ordered_bits())
}

// The handle goes as near to `at` as the other lines let it.
pub fn dragged(design: Design, layers: Layers, handle: Handle, at: Vec) -> Design {
  for point in points_by_nearness(design, layers, at) {
    if moved(design, handle, point) is some(after) { return after }
  }

  design
}

// This is none if another line is in the way.
pub fn moved(design: Design, handle: Handle, point: Int) -> Design? {
  division = match handle {
    :line(line) => try design.division.with_line_at(line, point)
    :opening => try design.division.with_opening_at(point)
  }

  Design { ..design, division }
}
