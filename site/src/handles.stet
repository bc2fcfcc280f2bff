// The handles for the dividing lines and the opening, in the drawing's units. Each can be dragged,
// or moved with the arrow keys.
import ./bench
import ./design { Design }
import ./division { Division }
import ./hand { Grip }
import ./mold { Seam }
import ./svg
import ./vec { Vec }
import ./words

pub view LineHandles() {
  for line, seam in bench.plan.mold.seams key line {
    is_lip = line == 0 or line == bench.plan.mold.pieces.size
    path = [seam.on_fossil, seam.on_rubber, seam.on_shell].map(at => hand.camera.project(at.mm()))
    knob = path[2] + way_out(seam) * if is_lip { 8.0 } else { 30.0 }
    <g class="line-handle" class.lip={is_lip}>
      <path class="seam" d={svg.line(path + [knob])}/>
      <Handle
        grip={:line(line)}
        label={words.line_name(line, bench.plan.mold.pieces.size)}
        point={bench.design.division.lines()[line]}
        at={knob}
      >
        <circle class="knob" r={if is_lip { 10 } else { 16 }}/>
        if not is_lip {
          <path
            class="grips"
            d="M-4 -4L0 -9L4 -4M-4 4L0 9L4 4"
            transform="rotate({way_out(seam).angle().to_degrees()})"
          />
        }
      </Handle>
    </g>
  }
}

pub view OpeningHandle() {
  live middle = bench.design.division.opening_middle()
  live seam = bench.plan.layers.seam_at(bench.design.fossil, @middle)
  live heading = way_out(@seam)

  <Handle
    grip={:opening}
    label="Pouring opening"
    point={@middle}
    at={hand.camera.project(@seam.on_shell.mm()) + @heading * 62.0}
  >
    <path
      class="spout"
      d="M-24 -11L-42 0L-24 11Z"
      transform="rotate({@heading.angle().to_degrees()})"
    />
    <circle class="knob pour" r="28"/>
    <text class="pour">"Pour"</text>
  </Handle>
}

fn way_out(seam: Seam) -> Vec {
  (seam.on_shell.mm() - seam.on_rubber.mm()).unit().turned(hand.camera.turn)
}

view Handle(grip: Grip, label: Str, point: Int, at: Vec, children: view()) {
  <g
    class="handle"
    transform={svg.moved(at)}
    role="slider"
    tabindex="0"
    aria-label={label}
    aria-valuemin="0"
    aria-valuemax={bench.design.fossil.points.size - 1}
    aria-valuenow={point}
    on.pointerdown={hand.press_handle(grip)}
    on.pointermove={}
    on.keydown={if steps_for(event) is some(steps) { nudge(grip, steps) }}
  >
    <circle class="reach" r={if grip == :opening { 34 } else { 26 }}/>
    children()
  </g>
}

// How many stretches clockwise an arrow key asks to go.
pub fn steps_for(key: KeyEvent) -> Int? {
  way = match key.key {
    "ArrowRight" | "ArrowUp" => 1
    "ArrowLeft" | "ArrowDown" => -1
    else => return none
  }

  key.prevent_default()
  if key.shift { 5 * way } else { way }
}

fn nudge(grip: Grip, steps: Int) {
  before = bench.design.division
  moved: Division? = match grip {
    :line(line) => before.with_line_at(line, before.lines()[line] + steps)
    :opening => before.with_opening_at(before.opening_middle() + steps)
  }

  if moved is some(division) { bench.apply(Design { ..bench.design, division }) }
}
