// The handles for the dividing lines and the opening, in the drawing's units. Each can be dragged,
// or moved with the arrow keys.
import ./aiming { Handle }
import ./bench
import ./hand
import ./keyboard { steps_for }
import ./mold { Seam }
import ./svg
import ./vec { Vec }
import ./words

pub view LineHandles() {
  for line, seam in bench.plan.mold.seams key line {
    is_lip = line == 0 or line == bench.plan.mold.pieces.size
    path = [seam.on_master, seam.on_rubber, seam.on_shell].map(at => hand.camera.project(at.mm()))
    knob = path[2] + way_out(seam) * if is_lip { 8.0 } else { 30.0 }
    <g class="line-handle" class.lip={is_lip}>
      <path class="seam" d={svg.line(path + [knob])}/>
      <Knob
        handle={:line(line)}
        label={words.line_name(line, bench.plan.mold.pieces.size)}
        point={bench.design.division.lines()[line]}
        at={knob}
      >
        <circle class="knob" r={if is_lip { 10 } else { 16 }}/>
        if not is_lip {
          <path
            class="grips"
            d="M-4 -4L0 -9L4 -4M-4 4L0 9L4 4"
            transform="rotate({way_out(seam).angle().to_degrees()})"
          />
        }
      </Knob>
    </g>
  }
}

pub view OpeningHandle() {
  live middle = bench.design.division.opening_middle()
  live seam = bench.plan.layers.seam_at(bench.master, bench.master.over(@middle))
  live heading = way_out(@seam)

  <Knob
    handle={:opening}
    label="Pouring opening"
    point={@middle}
    at={hand.camera.project(@seam.on_shell.mm()) + @heading * 62.0}
  >
    <path
      class="spout"
      d="M-24 -11L-42 0L-24 11Z"
      transform="rotate({@heading.angle().to_degrees()})"
    />
    <circle class="knob pour" r="28"/>
    <text class="pour">"Pour"</text>
  </Knob>
}

fn way_out(seam: Seam) -> Vec {
  (seam.on_shell.mm() - seam.on_rubber.mm()).unit().turned(hand.camera.turn)
}

view Knob(handle: Handle, label: Str, point: Int, at: Vec, children: view()) {
  <g
    class="handle"
    transform={svg.moved(at)}
    role="slider"
    tabindex="0"
    aria-label={label}
    aria-valuemin="0"
    aria-valuemax={bench.design.fossil.points.size - 1}
    aria-valuenow={point}
    on.pointerdown={hand.press_handle(handle)}
    on.pointermove={}
    on.keydown={
      steps = steps_for(event) else return
      bench.apply(aiming.stepped(bench.design, handle, point, steps) else return)
    }
  >
    <circle class="reach" r={if handle == :opening { 34 } else { 26 }}/>
    children()
  </g>
}
