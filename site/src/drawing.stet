// The section through the fossil and its mold.
import ./air_view { Bubbles, CupLevel, Sprue, VentChannels, VentLabels }
import ./bench
import ./camera { Camera }
import ./fossil_view { Fossil }
import ./fragile_controls { KeyboardBrush }
import ./hand
import ./handles { LineHandles, OpeningHandle }
import ./mold_view { Flags, Ghosts, PieceLabel, Pieces, Undercuts }
import ./outline_controls { KeyboardGrip }
import ./playback
import ./sketch
import ./sketch_view { SketchLines }
import ./svg
import ./tools
import ./wax_view { KeyboardTrowel, PlugEnds, PlugLabels, PlugPreview }
import ./words

pub view Drawing() {
  <svg
    class="drawing with-{tools.tool.name}"
    class.pouring={tools.is_pouring}
    class.apart={playback.progress > 0.0}
    class.flawed={bench.plan.flaw is not none}
    viewBox="-500 -500 1000 1000"
    role="group"
    aria-label="The mold in section"
    on.pointerdown={hand.press(event)}
    on.pointermove={hand.move(event)}
    on.pointerup={hand.lift(event)}
    on.pointercancel={hand.cancel()}
  >
    if sketch.is_open { <SketchLines/> } else { <Section/> }
    <ScaleBar camera={hand.camera}/>
  </svg>
}

view Section() {
  <g class="world" transform={svg.seen_by(hand.camera)}>
    <Pieces/>
    if tools.is_pouring { <Sprue/> }
    <Fossil design={bench.design} master={bench.master}><Bubbles/></Fossil>
    <VentChannels/>
    <Undercuts/>
    <Ghosts/>
  </g>
  for piece in 0..bench.plan.mold.pieces.size { <PieceLabel piece={piece} camera={hand.camera}/> }
  if tools.is_pouring { <CupLevel camera={hand.camera}/> }
  <PlugLabels camera={hand.camera}/>
  <VentLabels camera={hand.camera}/>
  match tools.tool {
    :outline => <KeyboardGrip/>
    :fragile => <KeyboardBrush/>
    :wax => {
      <PlugPreview/>
      <KeyboardTrowel/>
      <PlugEnds/>
    }
    :pour => <OpeningHandle/>
    :mold => {
      <LineHandles/>
      <OpeningHandle/>
    }
  }

  <Flags camera={hand.camera}/>
}

view ScaleBar(camera: Camera) {
  live block = F64(camera.scale_bar_mm()) * camera.zoom / 5.0

  <g class="scale-bar" transform="translate(-480 470)">
    for index in 0..5 {
      <rect class.filled={index % 2 == 0} x={F64(index) * @block} width={@block} height="10"/>
    }

    <text y="-10">"{camera.scale_bar_mm()} mm"</text>
  </g>
}

// The specimen's name, and what the colors mean. On paper it also has the choices that were made.
pub view Legend() {
  <header class="legend">
    <h2>{bench.design.name}</h2>
    <p class="choices">{words.choices(bench.design.settings)}</p>
    <ul aria-label="Key">
      <li class="key-rubber">"Rubber"</li>
      <li class="key-shell">"Shell"</li>
      <li class="key-fragile">"Fragile"</li>
      <li class="key-wax">"Wax"</li>
      <li class="key-mild">"Flexes out"</li>
      <li class="key-caught">"Catches"</li>
      <li class="key-air">"Air"</li>
    </ul>
  </header>
}
