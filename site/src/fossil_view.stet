// The fossil and its wax, in millimeters. Its children are drawn inside them, under the fragile
// marks.
import ./design { Design }
import ./master { Master }
import ./svg
import ./vec { Bounds, Vec }

pub view Fossil(design: Design, master: Master, children: view()) {
  live outline = svg.ring(design.fossil.points)

  <clipPath id="inside-fossil"><path d={@outline}/></clipPath>
  <clipPath id="inside-master"><path d={svg.ring(master.outline.points)}/></clipPath>
  for index, plug in design.plugs() key index {
    <path class="plug" d={svg.ring(plug.ring(design.fossil))}/>
  }
  <path class="fossil" d={@outline}/>
  <g clip-path="url(#inside-fossil)">
    <path class="fossil-shade wide" d={@outline}/>
    <path class="fossil-shade" d={@outline}/>
    <path class="etching" d={svg.lines(etching(design))}/>
  </g>
  <g clip-path="url(#inside-master)">children()</g>
  <g clip-path="url(#inside-fossil)">
    for index, spot in design.fragile_spots() key index {
      <path class="fragile-spot" d={svg.trail(design.fossil.points_along(spot))}/>
    }
  </g>
  <path class="fossil-edge" d={@outline}/>
}

// A specimen's markings, stretched to fit what has become of its outline.
fn etching(design: Design) -> List<List<Vec>> {
  sketch = design.specimen?.sketch() else return []
  (was, now) = (Bounds.around(sketch.outline), design.fossil.bounds())
  sketch.etching.map(path => path.map(point => {
    offset = point - was.center()
    now.center() + Vec {
      x: offset.x * now.extent().x / was.extent().x,
      y: offset.y * now.extent().y / was.extent().y,
    }
  }))
}
