// What's drawn over the wax, in the drawing's units.
import ./bench
import ./camera { Camera }
import ./svg
import ./words

// Each label stands off its face, so as not to hide a small plug.
pub view PlugLabels(camera: Camera) {
  for index, plug in bench.design.plugs() key index {
    face = plug.face(bench.design.fossil)
    way_out = (face.to.mm() - face.from.mm()).outward().turned(camera.turn)
    <g class="plug-label" transform={svg.moved(camera.project(face.middle()) + way_out * 30.0)}>
      <text>{words.plug_name(index)}</text>
    </g>
  }
}
