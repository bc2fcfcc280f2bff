// The air pockets and their vents.
import ./bench
import ./camera { Camera }
import ./playback
import ./svg

// These are drawn in millimeters.
pub view Pockets() {
  for index, pocket in bench.pockets key index {
    <path class="bubble" clip-path="url(#inside-fossil)" d={svg.shape(pocket.bubble)}/>
    if playback.progress == 0.0 {
      channel = svg.line([bench.design.fossil.points[pocket.peak].mm(), pocket.vent_end])
      <path class="vent-wall" d={channel}/>
      <path class="vent" d={channel}/>
    }
  }
}

// Each number is at the vent's mouth, or at its pocket once the mold has begun to part.
pub view VentLabels(camera: Camera) {
  for index, pocket in bench.pockets key index {
    place = if playback.progress == 0.0 {
      pocket.vent_end
    } else {
      bench.design.fossil.points[pocket.peak].mm()
    }
    <g class="vent-label" transform={svg.moved(camera.project(place))}>
      <rect x="-21" y="-33" width="42" height="28" rx="14"/>
      <text y="-18">"V{index + 1}"</text>
    </g>
  }
}
