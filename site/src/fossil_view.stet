// The fossil itself, in millimeters. Its children are drawn inside it, under its fragile marks.
import ./design { Design }
import ./svg
import ./vec { Bounds, Vec }

pub view Fossil(design: Design, children: view()) {
  live outline = svg.ring(design.fossil.points)

  <clipPath id="inside-fossil"><path d={@outline}/></clipPath>
  <path class="fossil" d={@outline}/>
  <g clip-path="url(#inside-fossil)">
    <path class="fossil-shade wide" d={@outline}/>
    <path class="fossil-shade" d={@outline}/>
    <path class="etching" d={svg.lines(etching(design))}/>
    children()
    for index, spot in design.fragile_spots() key index {
      <path class="fragile-spot" d={svg.trail(design.fossil.points_along(spot))}/>
    }
  </g>
  <path class="fossil-edge" d={@outline}/>
}

// A specimen's markings, stretched to fit what has become of its outline.
fn etching(design: Design) -> List<List<Vec>> {
  sketch = design.specimen?.sketch() else return []
  (was, now) = (Bounds.around(sketch.outline), design.fossil.bounds())
  sketch.etching.map(path => path.map(point => {
    offset = point - was.center()
    now.center() + Vec {
      x: offset.x * now.extent().x / was.extent().x,
      y: offset.y * now.extent().y / was.extent().y,
    }
  }))
}
