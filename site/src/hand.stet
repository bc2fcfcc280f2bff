// What the pointer is doing to the drawing.
import ./aiming { Handle }
import ./bench
import ./camera { Camera, spot_under }
import ./design { Design }
import ./playback
import ./sketch
import ./tools
import ./trowel { Choice }
import ./vec { Vec }

// These are in the drawing's units.
pub const brush_radius = 30.0
const grab_radius = 45.0
const knob_reach = 26.0
const pull_reach = 130.0
const nudge = 10.0
const tap_radius = 12.0

// Under Wax, a press is a `tap` until it has moved away, and then it holds the `trowel`.
type Grip = handle(Handle) | brush | pen | outline(point: Int, from: Vec) | tap(from: Vec) | trowel

// A gesture works from the design and the view that it began with, so that the drawing doesn't
// slide away from under the pointer.
data Gesture { grip: Grip, pointer: Int, before: Design, camera: Camera, last: Vec }

var gesture: Gesture? = none

// The handle that has just been pressed. It hears of the press before the drawing does.
var pressed: Handle? = none

pub live is_holding = @gesture is not none

pub live camera = @gesture?.camera
  else if sketch.is_open {
    sketch.sheet
  } else {
    Camera.fitting(playback.parting.extent(bench.plan, playback.progress), turn: tools.turn)
  }

pub fn press_handle(handle: Handle) { @pressed = handle }

pub fn press(event: PointerEvent) {
  handle = @pressed.take()
  if event.button != 0 or @gesture is not none { return }
  at = position(event)
  grip: Grip = match (handle, tools.tool) {
    (some(it), _) => :handle(it)
    (none, :fragile) => :brush
    (none, :outline) if sketch.is_open => :pen
    (none, :outline) => grip_on_outline(at) else return
    (none, :wax) if trowel.choice is not none => :trowel
    (none, :wax) if is_near_outline(at) or plug_end_near(at, reach_of(event)) is not none =>
      :tap(at)
    else => return
  }

  @gesture = Gesture { grip, pointer: event.id, before: bench.design, camera: @camera, last: at }
  if grip == :brush { bench.preview(brushed(at, at)) }
  if grip == :pen { sketch.start_stroke(at) }
  if grip == :trowel { aim_trowel(at) }
}

fn is_near_outline(at: Vec) -> Bool {
  not bench.design.fossil.stretches_near(at, at, grab_radius / @camera.zoom).is_empty()
}

fn grip_on_outline(at: Vec) -> Grip? {
  if not is_near_outline(at) { return none }
  :outline(point: bench.design.fossil.nearest_point(at), from: at)
}

fn reach_of(event: PointerEvent) -> F64 {
  if event.touch { grab_radius } else { knob_reach }
}

// The knobs of plugs can be close together, so a press goes to the nearest and not the topmost.
fn plug_end_near(at: Vec, reach: F64) -> Choice? {
  var nearest: Choice? = none, least = reach
  for end in bench.design.wax.flat_map(plug => trowel.ends_of(plug)) {
    distance = end.knob(bench.design.fossil, @camera).distance(@camera.project(at))
    if distance < least { (nearest, least) = (end, distance) }
  }

  nearest
}

// A tap on a knob means that plug's end, so that the next plug can share it.
fn tapped_point(at: Vec) -> Int {
  plug_end_near(at, trowel.knob_radius)?.point else bench.design.fossil.nearest_point(at)
}

fn aim_trowel(at: Vec) { trowel.aim(bench.design.fossil.nearest_point(at)) }

pub fn move(event: PointerEvent) {
  if @gesture is none and trowel.choice is not none { aim_trowel(position(event)) }
  held = @gesture else return
  if event.id != held.pointer { return }
  at = position(event)
  var grip = held.grip
  match held.grip {
    :tap(from) => if at.distance(from) > tap_radius / @camera.zoom {
      match plug_end_near(from, reach_of(event)) {
        some(end) => trowel.begin(end)
        none => trowel.choose(held.before.fossil.nearest_point(from))
      }

      aim_trowel(at)
      grip = :trowel
    }
    :trowel => aim_trowel(at)
    :handle(handle) => bench.preview(aiming.dragged(held.before, bench.plan.layers, handle, at))
    :brush => bench.preview(brushed(held.last, at))
    :pen => sketch.extend_stroke(at)
    :outline(point, from) => {
      // A pull that would make the outline cross itself leaves it where it last was.
      pulled = held.before.fossil.pulled(point, at - from, pull_reach / @camera.zoom)
      if pulled is some(fossil) { bench.preview(held.before.reshaped(fossil)) }
    }
  }

  @gesture = Gesture { ..held, grip, last: at }
}

// The design after a stroke of the brush.
pub fn brushed(from: Vec, to: Vec) -> Design {
  var design = bench.design
  design.mark(
    design.fossil.stretches_near(from, to, brush_radius / @camera.zoom),
    not tools.is_erasing,
  )
  design
}

// The design after one of the outline's points is pulled a little way out, or pushed in. This is
// none if the outline would cross itself.
pub fn nudged(point: Int, is_outward: Bool) -> Design? {
  edge = bench.design.fossil.stretch(point)
  shift = (edge.to.mm() - edge.from.mm()).outward() * if is_outward { nudge } else { -nudge }
  fossil = try bench.design.fossil.pulled(point, shift / @camera.zoom, pull_reach / @camera.zoom)
  bench.design.reshaped(fossil)
}

pub fn lift(event: PointerEvent) {
  held = @gesture else return
  if event.id != held.pointer { return }
  @gesture = none
  match held.grip {
    :pen => sketch.end_stroke()
    :tap(from) => trowel.choose(tapped_point(from))
    :trowel => trowel.finish()
    :outline(_, _) => {
      trowel.tell_of_losses(held.before, bench.design)
      bench.commit()
    }
    :handle(_) | :brush => bench.commit()
  }
}

// Puts back whatever is held.
pub fn cancel() {
  trowel.cancel()
  held = @gesture.take() else return
  if held.grip == :pen { sketch.drop_stroke() } else { bench.discard() }
}

// If the design is replaced in the middle of a gesture, what was held is no longer there. The pen
// holds nothing of the design, and draws on.
task let_go {
  restart on bench.replacements

  if @gesture?.grip != :pen { @gesture = none }
}

fn position(event: PointerEvent) -> Vec {
  @camera.unproject(
    spot_under(Vec { x: event.x, y: event.y }, Vec { x: event.width, y: event.height })
  )
}
