// The blank sheet on which an outline is drawn, and its controls.
import icons { Icon }
import uploads
import widgets/toasts
import ./camera
import ./sketch
import ./svg
import ./tracing
import ./vec { Vec }
import ./words

pub view SketchLines() {
  live points = sketch.path.map(at => sketch.sheet.project(at))

  if @points.first() is some(start) {
    <path class="sketch-fill" d={svg.shape(@points)}/>
    <path class="sketch-line" d={svg.line(@points)}/>
    <circle
      class="sketch-start"
      r={tracing.closing_mm * sketch.sheet.zoom}
      transform={svg.moved(start)}
    />
  } else if sketch.photo is none {
    <text class="sketch-prompt">"Draw around the fossil’s cross section"</text>
  }

  if sketch.flaw is some(:crosses_itself(near)) {
    <circle class="sketch-flaw" r="26" transform={svg.moved(sketch.sheet.project(near))}/>
  }

  <KeyboardPen/>
}

// A pen for the keyboard, which only shows while it has the focus.
view KeyboardPen() {
  var at = Vec { x: 0.0, y: 0.0 }

  <circle
    class="keyboard-tool"
    r="8"
    transform={svg.moved(sketch.sheet.project(@at))}
    role="application"
    tabindex="0"
    aria-label="Keyboard pen"
    on.keydown={@at = pen_moved(@at, event)}
    on.keydown.space.prevent={
      sketch.start_stroke(@at)
      sketch.end_stroke()
    }
  />
}

// An arrow key moves the pen by a millimeter, or ten with Shift, as far as the edge of the sheet.
fn pen_moved(at: Vec, key: KeyEvent) -> Vec {
  (x, y) = match key.key {
    "ArrowRight" => (1.0, 0.0)
    "ArrowLeft" => (-1.0, 0.0)
    "ArrowDown" => (0.0, 1.0)
    "ArrowUp" => (0.0, -1.0)
    else => return at
  }

  key.prevent_default()
  to = at + Vec { x, y } * if key.shift { 10.0 } else { 1.0 }
  edge = camera.side / 2.0 / sketch.sheet.zoom
  Vec { x: to.x.clamp(-edge, edge), y: to.y.clamp(-edge, edge) }
}

pub view Photo() {
  if sketch.is_open and sketch.photo is some(file) {
    <img class="photo" file={file} alt="The picture to trace" on.error={refuse_photo()}/>
  }
}

fn refuse_photo() {
  sketch.set_photo(none)
  toasts.show("That file couldn’t be shown as a picture.", kind: :error)
}

// This lies over the foot of the sheet and takes up no room, so that no button moves for it.
pub view SketchMessage() {
  if sketch.is_open and sketch.flaw is some(flaw) {
    <p class="alert danger sketch-message" role="alert">{words.sketch_flaw(flaw)}</p>
  }
}

pub view SketchControls() {
  <h2>"A new outline"</h2>
  <p class="hint">
    "Drag to draw freehand, or click from corner to corner. "
    "End in the ring where you began, and the mold wraps around it."
  </p>
  <uploads.FileButton
    accept="image/*"
    multiple={false}
    on.files={for file in value { sketch.set_photo(file) }}
  >
    <Icon name={icons.image}/>
    "Trace over a photo"
  </uploads.FileButton>
  <button disabled={sketch.path.size < 3} on.click={sketch.finish()}>"Close the outline"</button>
  <button disabled={sketch.path.is_empty()} on.click={sketch.undo_stroke()}>
    "Take back the last stroke"
  </button>
  <button class="ghost" on.click={sketch.cancel()}>"Cancel"</button>
  <p class="hint wide-only">
    "Without a mouse, Tab to the pen on the drawing. The arrow keys move it, farther with Shift, "
    "and Space puts down a corner."
  </p>
}
