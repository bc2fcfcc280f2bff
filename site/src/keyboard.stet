// Stepping along the fossil's outline with the arrow keys.
import ./bench
import ./hand
import ./svg
import ./vec { Vec }

// How many stretches clockwise an arrow key asks to go.
pub fn steps_for(key: KeyEvent) -> Int? {
  way = match key.key {
    "ArrowRight" | "ArrowUp" => 1
    "ArrowLeft" | "ArrowDown" => -1
    else => return none
  }

  key.prevent_default()
  if key.shift { 5 * way } else { way }
}

// Where a keyboard tool is, in steps clockwise from the outline's first point.
pub data Cursor { steps: Int = 0 }

// The fossil's point that it's at, which is also the stretch that starts there.
pub fn Cursor.point(self) -> Int { @steps.floor_mod(bench.design.fossil.points.size) }

// A ring that only shows while it has the focus, and whose cursor the arrow keys move. It's drawn
// `at` a place in millimeters.
pub view KeyboardTool(edit cursor: Cursor, at: Vec, radius: F64 = 14.0, on.step, ...circle) {
  <circle
    class="keyboard-tool"
    r={radius}
    transform={svg.moved(hand.camera.project(at))}
    role="slider"
    tabindex="0"
    aria-valuemin="0"
    aria-valuemax={bench.design.fossil.points.size - 1}
    aria-valuenow={@cursor.point()}
    on.keydown={
      @cursor.steps += steps_for(event) else return
      on.step()
    }
    ...
  />
}
