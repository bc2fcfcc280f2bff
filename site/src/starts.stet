// The designs that someone starts from.
import ./design { Design }
import ./division { Division }
import ./outline { Outline }
import ./settings { Settings }
import ./specimens { Specimen }
import ./suggest
import ./tracing
import ./vec { Vec }

const fragile_reach_mm = 7.0

// The opening goes on top, and the dividing lines are ones that work, if any can be found.
pub fn from_outline(fossil: Outline, settings: Settings) -> Design {
  (bounds, count) = (fossil.bounds(), fossil.points.size)
  top = fossil.nearest_point(bounds.center() - Vec { x: 0.0, y: 4.0 * bounds.longest_side() })
  lip = count / 40 + 1
  halved = unmarked("My fossil", fossil, [top + lip, top + count / 2, top - lip], settings)
  Design { ..halved, division: suggest.working_layout(halved) else halved.division }
}

pub fn from_specimen(specimen: Specimen) -> Design {
  sketch = specimen.sketch()
  fossil = tracing.unchecked_outline(sketch.outline) catch _ {
    panic("a specimen's outline is sound")
  }

  lines = sketch.lines.map(at => fossil.nearest_point(at))
  var design = unmarked(specimen.label, fossil, lines, Settings { length_mm: specimen.length_mm })
  design.specimen = specimen
  for spot in sketch.fragile {
    design.mark(fossil.stretches_near(spot, spot, fragile_reach_mm), true)
  }

  design
}

fn unmarked(name: Str, fossil: Outline, lines: [Int], settings: Settings) -> Design {
  division = Division.at_points(fossil.points.size, lines) else panic("the lines are in order")
  Design { name, fossil, fragile: List.filled(fossil.points.size, false), division, settings }
}
