// What's drawn over the wax, in the drawing's units.
import ./bench
import ./camera { Camera }
import ./hand
import ./keyboard { Cursor, KeyboardTool, steps_for }
import ./svg
import ./trowel { Choice }
import ./vec { Vec }
import ./wax { Plug }
import ./words

// Each label stands off its face, so as not to hide a small plug.
pub fn label_places(camera: Camera) -> List<Vec> {
  bench.design.plugs().map(plug => {
    face = plug.face(bench.design.fossil)
    way_out = (face.to.mm() - face.from.mm()).outward().turned(camera.turn)
    camera.project(face.middle()) + way_out * 30.0
  })
}

pub view PlugLabels(camera: Camera) {
  for index, place in label_places(camera) key index {
    <g class="plug-label" transform={svg.moved(place)}><text>{words.plug_name(index)}</text></g>
  }
}

fn spot_of(point: Int) -> Vec { hand.camera.project(bench.design.fossil.points[point].mm()) }

// The plug that she's about to place. One that isn't over a hollow is just a face.
pub view PlugPreview() {
  choice = trowel.choice else return
  ends = [spot_of(choice.anchor), spot_of(choice.point)]
  is_refused = choice.point != choice.anchor and choice.refusal_in(bench.design) is not none

  <g class="plug-preview" class.refused={is_refused}>
    if Plug.between(bench.design.fossil, choice.anchor, choice.point) is some(plug) {
      ring = plug.ring(bench.design.fossil).map(point => hand.camera.project(point.mm()))
      <path class="filling" d={svg.shape(ring)}/>
    }
    <path class="face" d={svg.line(ends)}/>
    for index, end in ends key index { <circle r="7" transform={svg.moved(end)}/> }
  </g>
}

// A knob for each end of each plug. It's the drawing that hears the pointer.
pub view PlugEnds() {
  for index, plug in bench.design.plugs() key index {
    <g class="plug-ends">
      for side, end in trowel.ends_of(plug) key side {
        <g
          class="handle"
          transform={svg.moved(end.knob(bench.design.fossil, hand.camera))}
          role="slider"
          tabindex="0"
          aria-label="{if side == 0 { "First" } else { "Second" }} end of {words.plug_name(index)}"
          aria-valuemin="0"
          aria-valuemax={bench.design.fossil.points.size - 1}
          aria-valuenow={end.point}
          on.keydown={
            if event.key is "Delete" | "Backspace" {
              return bench.apply(bench.design.without(plug))
            }
            steps = steps_for(event) else return
            point = (end.point + steps).floor_mod(bench.design.fossil.points.size)
            trowel.place(Choice { ..end, point })
          }
        >
          <circle class="reach" r="20"/>
          <circle class="knob" r={trowel.knob_radius - 2.0}/>
        </g>
      }
    </g>
  }
}

pub view KeyboardTrowel() {
  var cursor = Cursor {}

  <KeyboardTool
    aria-label="Keyboard trowel"
    cursor={edit @cursor}
    at={bench.design.fossil.points[@cursor.point()].mm()}
    on.step={trowel.aim(@cursor.point())}
    on.keydown.space.prevent={trowel.choose(@cursor.point())}
  />
}
