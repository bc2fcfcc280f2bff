// The air pockets and their vents, and the resin that they're trapped in.
import ./bench
import ./camera { Camera }
import ./playback
import ./svg
import ./vec { Bounds, Vec }

// These are drawn in millimeters.
pub view Bubbles() {
  <g class="air">
    for index, pocket in bench.pockets key index {
      <path class="bubble" d={svg.shape(pocket.bubble)}/>
    }
  </g>
}

// A vent is cut through the mold, so it's only drawn while that's closed.
pub view VentChannels() {
  if playback.progress > 0.0 { return }
  <g class="air">
    for index, pocket in bench.pockets key index {
      channel = svg.line([peak_of(pocket.peak), pocket.vent_end])
      <path class="vent-wall" d={channel}/>
      <path class="vent" d={channel}/>
    }
  </g>
}

fn peak_of(point: Int) -> Vec { bench.master.outline.points[point].mm() }

// Each number is at the vent's mouth, or at its pocket once the mold has begun to part.
pub view VentLabels(camera: Camera) {
  for index, pocket in bench.pockets key index {
    place = if playback.progress == 0.0 { pocket.vent_end } else { peak_of(pocket.peak) }
    <g class="air vent-label" transform={svg.moved(camera.project(place))}>
      <rect x="-21" y="-33" width="42" height="28" rx="14"/>
      <text y="-18">"V{index + 1}"</text>
    </g>
  }
}

// The resin that stands in the opening, between its lips.
pub view Sprue() {
  live seams = [bench.plan.mold.seams[0], bench.plan.mold.seams[bench.plan.mold.pieces.size]]
  live mouth = bench.master.outline.points_along(bench.master.division.stretches_of(:opening))

  <path
    class="sprue"
    d={svg.ring(
      @mouth + [@seams[0].on_rubber, @seams[0].on_shell, @seams[1].on_shell, @seams[1].on_rubber]
    )}
  />
}

// The level that the pouring cup has to reach, right across the mold. This is in the drawing's
// units. The label is at the end that's farther from the opening, so that its handle won't hide it.
pub view CupLevel(camera: Camera) {
  some(:cup(cup)) = bench.warnings.first() else return
  bounds = Bounds.around(bench.plan.layers.shell.ring.map(at => at.turned(bench.upright_turn)))
  y = cup.rim.mm().y - F64(cup.height_mm)
  upright_ends = [Vec { x: bounds.low.x, y }, Vec { x: bounds.high.x, y }]
  ends = upright_ends.map(end => camera.project(end.turned(-bench.upright_turn)))
  is_left = cup.rim.mm().x > bounds.center().x

  <g class="cup-level">
    <path d={svg.line(ends)}/>
    <text transform={svg.moved(ends[if is_left { 0 } else { 1 }])} y="-18">
      "Cup, {cup.height_mm} mm"
    </text>
  </g>
}
