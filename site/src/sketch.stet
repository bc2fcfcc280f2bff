// A new outline that's being drawn. The design isn't touched until the outline is finished. Until
// then, or until it's canceled, its strokes are saved in the browser.
import json { Json }
import storage
import widgets/dialog
import widgets/toasts
import ./bench
import ./camera { Camera }
import ./exact { Point }
import ./starts
import ./tools
import ./tracing { Flaw }
import ./vec { Vec }

// The blank sheet is 200 mm square.
pub const sheet = Camera { center: Vec { x: 0.0, y: 0.0 }, zoom: 5.0 }
const shortest_step_mm = 1.0

// A drag can go far outside the drawing, and the pen stops this far from its middle.
const farthest_mm = 240.0

// A click is a stroke of one point. Each stroke is joined to the one before by a straight line.
data Unfinished { strokes: List<List<Point>> = [] }
Unfinished is Json

live store = storage.slot("sketch", Unfinished {})

// The stroke that's being drawn, which is saved when the pen lifts.
var stroke: List<Vec> = []
var is_drawing = false
pub var flaw: Flaw? = none

// A picture to trace over, which isn't saved.
pub var photo: File? = none

// A sketch waits while another tab of the panel is open.
pub live is_open = @is_drawing and tools.tool == :outline
pub live path = @store.value.strokes.flat_map(points => exact.in_mm(points)) + @stroke

// Opens the sheet, with whatever was left on it.
pub fn begin() {
  tools.choose(:outline)
  @is_drawing = true
}

pub fn put_away() { @is_drawing = false }

pub action cancel() {
  skip if running

  if not @path.is_empty() {
    is_agreed = await dialog.confirm(
      "Throw this sketch away?",
      detail: "Undo won’t bring its strokes back.",
      accept: "Throw it away",
      decline: "Keep drawing",
      is_destructive: true,
    )

    if not is_agreed { return }
  }

  throw_away()
}

fn throw_away() {
  put_away()
  @store.set(Unfinished {})
  @stroke = []
  @photo = none
  @flaw = none
}

pub fn set_photo(file: File?) { @photo = file }

pub fn start_stroke(at: Vec) {
  @flaw = none
  @stroke = [within_reach(at)]
}

pub fn extend_stroke(at: Vec) {
  last = @stroke.last() else return
  if last.distance(at) < shortest_step_mm { return }
  @stroke.push(within_reach(at))
}

fn within_reach(at: Vec) -> Vec {
  if at.length() > farthest_mm { at.unit() * farthest_mm } else { at }
}

pub fn end_stroke() {
  if @stroke.is_empty() { return }
  points = tracing.smoothed(@stroke).map(at => Point.nearest(at))
  @store.change(it => it.strokes.push(copy points))
  @stroke = []
  if @is_open and tracing.has_come_round(@path) { finish() }
}

pub fn drop_stroke() { @stroke = [] }

pub fn undo_stroke() {
  @flaw = none
  _ = @store.change(it => it.strokes.pop())
}

pub fn finish() {
  fossil = tracing.checked_outline(@path) catch problem {
    @flaw = problem
    return
  }

  bench.apply(starts.from_outline(fossil, bench.design.settings))
  throw_away()
  toasts.show("Now give its real size, and mark any fragile spots.")
}
