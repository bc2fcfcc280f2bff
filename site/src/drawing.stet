// The section through the fossil and its mold.
import ./bench
import ./camera { Camera }
import ./fossil_view { Fossil }
import ./svg

live camera = Camera.fitting(bench.plan.layers.shell.ring)

pub view Drawing() {
  <svg class="drawing" viewBox="-500 -500 1000 1000" role="group" aria-label="The mold in section">
    <g class="world" transform={svg.seen_by(@camera)}>
      for index, piece in bench.plan.mold.pieces key index {
        <path class="shell-piece tint-{index}" d={svg.ring(piece.shell)}/>
        <path class="rubber-piece" d={svg.ring(piece.rubber)}/>
      }

      <Fossil design={bench.design}/>
    </g>
    <ScaleBar camera={@camera}/>
  </svg>
}

view ScaleBar(camera: Camera) {
  live block = F64(camera.scale_bar_mm()) * camera.zoom / 5.0

  <g class="scale-bar" transform="translate(-480 470)">
    for index in 0..5 {
      <rect class.filled={index % 2 == 0} x={F64(index) * @block} width={@block} height="10"/>
    }

    <text y="-10">"{camera.scale_bar_mm()} mm"</text>
  </g>
}
