// The section through the fossil and its mold.
import ./bench
import ./camera { Camera }
import ./fossil_view { Fossil }
import ./mold { Piece }
import ./plan { Release }
import ./svg
import ./words

live camera = Camera.fitting(bench.plan.layers.shell.ring)

pub view Drawing() {
  <svg class="drawing" viewBox="-500 -500 1000 1000" role="group" aria-label="The mold in section">
    <g class="world" transform={svg.seen_by(@camera)}>
      for index, piece in bench.plan.mold.pieces key index {
        <path class="shell-piece tint-{index}" d={svg.ring(piece.shell)}/>
        <path class="rubber-piece" d={svg.ring(piece.rubber)}/>
      }

      <Fossil design={bench.design}/>
    </g>
    for index, piece in bench.plan.mold.pieces key index {
      <PieceLabel index={index} piece={piece} release={bench.plan.releases[index]}/>
    }

    <ScaleBar camera={@camera}/>
  </svg>
}

// A piece's letter, and an arrow for the way that it's pulled.
view PieceLabel(index: Int, piece: Piece, release: Release) {
  live heading = release.pull.unit().turned(@camera.turn).angle().to_degrees()

  <g
    class="piece-label tint-{index}"
    class.stuck={release.fate != :free}
    transform={svg.moved(@camera.project(piece.grip(release.pull.unit())))}
  >
    <path class="pull" d="M20 0H54M43 -10L55 0L43 10" transform="rotate({@heading})"/>
    <circle r="19"/>
    <text>{words.letter(index)}</text>
  </g>
}

view ScaleBar(camera: Camera) {
  live block = F64(camera.scale_bar_mm()) * camera.zoom / 5.0

  <g class="scale-bar" transform="translate(-480 470)">
    for index in 0..5 {
      <rect class.filled={index % 2 == 0} x={F64(index) * @block} width={@block} height="10"/>
    }

    <text y="-10">"{camera.scale_bar_mm()} mm"</text>
  </g>
}
