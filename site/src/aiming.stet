// Works out which place on the outline someone means when they drag a line.
import ./design { Design }
import ./division { Division }
import ./mold { Layers }
import ./vec { Vec }

// The outline's points, with the one whose seam would run nearest to `at` first. All the seams from
// a bridged hollow come out together, so among those it's the nearest point that counts.
fn points_by_nearness(design: Design, layers: Layers, at: Vec) -> List<Int> {
  path = design.fossil.path()
  distances = List.filled_by(path.size, point => {
    outside = layers.seam_at(design.fossil, point).on_shell.mm()
    at.distance_to_segment(path[point], outside) + 0.01 * at.distance(path[point])
  })

  List.filled_by(path.size, point => point).sorted_by(point => distances[point].ordered_bits())
}

// The line goes as near to `at` as its neighbors let it.
pub fn line_toward(design: Design, layers: Layers, line: Int, at: Vec) -> Division {
  for point in points_by_nearness(design, layers, at) {
    if design.division.with_line_at(line, point) is some(moved) { return moved }
  }

  design.division
}

pub fn opening_toward(design: Design, layers: Layers, at: Vec) -> Division {
  for point in points_by_nearness(design, layers, at) {
    if design.division.with_opening_at(point) is some(moved) { return moved }
  }

  design.division
}
