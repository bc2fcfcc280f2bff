// The mold's pieces, wherever the pulling apart has taken them.
import ./bench
import ./camera { Camera }
import ./parting { Move }
import ./playback
import ./svg
import ./vec { Vec }
import ./words

// These are drawn in millimeters.
pub view Pieces() {
  for piece in 0..bench.plan.mold.pieces.size { <Shell piece={piece}/> }
  for piece in 0..bench.plan.mold.pieces.size { <Rubber piece={piece}/> }
}

fn shift(move: Move) -> Vec { playback.parting.shift(move, playback.progress) }

view Shell(piece: Int) {
  live outline = svg.ring(bench.plan.mold.pieces[piece].shell)

  <g class="shell-group tint-{piece}" transform={svg.moved(shift(:shell(piece)))}>
    <path class="shell-piece" d={@outline}/>
  </g>
}

view Rubber(piece: Int) {
  live outline = svg.ring(bench.plan.mold.pieces[piece].rubber)

  <g class="rubber-group tint-{piece}" transform={svg.moved(shift(:rubber(piece)))}>
    <path class="rubber-piece" d={@outline}/>
  </g>
}

// Where each stuck shell would be if it could pass through what holds it.
pub view Ghosts() {
  for piece in bench.plan.stuck_pieces() {
    if shift(:ghost(piece)).length() > 0.0 {
      <g class="ghost-shell tint-{piece}" transform={svg.moved(shift(:ghost(piece)))}>
        <path class="ghost-piece" d={svg.ring(bench.plan.mold.pieces[piece].shell)}/>
      </g>
    }
  }
}

// A piece's letter, and an arrow for the way that it's pulled. This is in the drawing's units.
pub view PieceLabel(piece: Int, camera: Camera) {
  live pull = bench.plan.releases[piece].pull.unit()
  live grip = bench.plan.mold.pieces[piece].grip(@pull)

  <g
    class="piece-label tint-{piece}"
    class.stuck={bench.plan.releases[piece].fate != :free}
    transform={svg.moved(camera.project(@grip + shift(:shell(piece))))}
  >
    <path
      class="pull"
      d="M20 0H54M43 -10L55 0L43 10"
      transform="rotate({@pull.turned(camera.turn).angle().to_degrees()})"
    />
    <circle r="19"/>
    <text>{words.letter(piece)}</text>
  </g>
}
