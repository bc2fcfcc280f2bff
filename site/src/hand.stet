// What the pointer is doing to the drawing.
import ./aiming
import ./bench
import ./camera { Camera, spot_under }
import ./design { Design }
import ./playback
import ./vec { Vec }

pub type Grip = line(Int) | opening

// A gesture works from the design and the view that it began with, so that the drawing doesn't
// slide away from under the pointer.
data Gesture { grip: Grip, pointer: Int, before: Design, camera: Camera }

var gesture: Gesture? = none

// The handle that has just been pressed. It hears of the press before the drawing does.
var pressed: Grip? = none

pub live camera =
  @gesture?.camera else Camera.fitting(playback.parting.extent(bench.plan, playback.progress))

pub fn press_handle(grip: Grip) { @pressed = grip }

pub fn press(event: PointerEvent) {
  handle = @pressed.take()
  if event.button != 0 or @gesture is not none { return }
  grip = handle else return
  @gesture = Gesture { grip, pointer: event.id, before: bench.design, camera: @camera }
}

pub fn move(event: PointerEvent) {
  held = @gesture else return
  if event.id != held.pointer { return }
  (at, layers) = (position(event), bench.plan.layers)
  match held.grip {
    :line(line) => bench.preview(Design {
      ..held.before,
      division: aiming.line_toward(held.before, layers, line, at),
    })
    :opening => bench.preview(Design {
      ..held.before,
      division: aiming.opening_toward(held.before, layers, at),
    })
  }
}

pub fn lift(event: PointerEvent) {
  if @gesture?.pointer != event.id { return }
  @gesture = none
  bench.commit()
}

// Puts back whatever is held.
pub fn cancel() {
  if @gesture.take() is not none { bench.discard() }
}

// If the design is replaced in the middle of a gesture, what was held is no longer there.
task let_go {
  restart on bench.replacements

  @gesture = none
}

fn position(event: PointerEvent) -> Vec {
  @camera.unproject(
    spot_under(Vec { x: event.x, y: event.y }, Vec { x: event.width, y: event.height })
  )
}
