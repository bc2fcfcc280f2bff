// A new outline that's being drawn. The design isn't touched until the outline is finished.
import widgets/toasts
import ./bench
import ./camera { Camera }
import ./starts
import ./tools
import ./tracing { Flaw }
import ./vec { Vec }

// The blank sheet is 200 mm square.
pub const sheet = Camera { center: Vec { x: 0.0, y: 0.0 }, zoom: 5.0 }
pub const closing_mm = 6.0
const shortest_step_mm = 1.0

// A drag can go far outside the drawing, and the pen stops this far from its middle.
const farthest_mm = 240.0

// A click is a stroke of one point. Each stroke is joined to the one before by a straight line.
var strokes: List<List<Vec>>? = none
pub var flaw: Flaw? = none

// A picture to trace over, which isn't saved.
pub var photo: File? = none

// A sketch waits while another tab of the panel is open.
pub live is_open = @strokes is not none and tools.tool == :outline
pub live path = @strokes.map(all => all.flat_map(stroke => stroke)) else []

pub fn begin() {
  tools.choose(:outline)
  @strokes = []
  @photo = none
  @flaw = none
}

pub fn abandon() { @strokes = none }

pub fn set_photo(file: File?) { @photo = file }

pub fn start_stroke(at: Vec) {
  @flaw = none
  if edit @strokes is some(all) { all.push([within_reach(at)]) }
}

pub fn extend_stroke(at: Vec) {
  last = @path.last() else return
  if last.distance(at) < shortest_step_mm { return }
  if edit @strokes is some(all) { all[all.size - 1].push(within_reach(at)) }
}

fn within_reach(at: Vec) -> Vec {
  if at.length() > farthest_mm { at.unit() * farthest_mm } else { at }
}

pub fn end_stroke() {
  if edit @strokes is some(all) and all.pop() is some(stroke) { all.push(tracing.smoothed(stroke)) }
  if tracing.closed(@path, closing_mm) is some(ring) { adopt(ring) }
}

pub fn undo_stroke() {
  @flaw = none
  if edit @strokes is some(all) { _ = all.pop() }
}

pub fn finish() { adopt(tracing.closed(@path, closing_mm) else @path) }

fn adopt(ring: [Vec]) {
  fossil = tracing.trace(ring) catch problem {
    @flaw = problem
    return
  }

  @strokes = none
  bench.apply(starts.from_outline(fossil, bench.design.settings))
  toasts.show("Now give its real size, and mark any fragile spots.")
}
