// The fossil's name, shape and size.
import icons { Icon }
import widgets/toasts
import ./bench
import ./design { Design }
import ./hand
import ./keyboard { Cursor, KeyboardTool }
import ./outline { Span }
import ./settings { Length, Settings }
import ./sketch
import ./trowel

live span = bench.design.fossil.bounds().longest_side().round().to_int_clamped()

pub view OutlineControls() {
  <h2>"Cross section"</h2>
  <p class="hint">"Drag any part of the outline to reshape it, or start from a blank sheet."</p>
  <button on.click={sketch.begin()}><Icon name={icons.pencil}/>"Draw a new outline"</button>
  <label>
    "Name"
    <input
      id="name"
      maxlength="60"
      value={bench.design.name}
      on.change={bench.apply(Design { ..bench.design, name: value })}
    />
  </label>
  <label>
    "Size of the section, in mm"
    <input id="span" type="number" value={@span} on.change={resize(value)}/>
  </label>
  <label>
    "Length of the fossil, in mm"
    <input
      id="length"
      type="number"
      value={bench.design.settings.length_mm}
      on.change={set_length(value)}
    />
  </label>
  <p class="hint">
    "The size is the section’s width or height, whichever is greater. "
    "The length runs into the page, and only changes the quantities."
  </p>
  <p class="hint wide-only">
    "Without a mouse, Tab to the grip on the drawing. The arrow keys move it along, "
    "+ pulls the outline out, and - pushes it in."
  </p>
}

pub view KeyboardGrip() {
  var cursor = Cursor {}

  <KeyboardTool
    aria-label="Keyboard grip"
    cursor={edit @cursor}
    at={bench.design.fossil.points[@cursor.point()].mm()}
    on.keydown={
      // With Ctrl or Command, these keys zoom the browser.
      if event.key is "+" | "-" and not (event.ctrl or event.meta) {
        reshape(hand.nudged(@cursor.point(), event.key == "+") else return)
      }
    }
  />
}

fn resize(mm: Int) {
  longest_side = Span.of(mm) else return refuse("Give a size from 20 to 500 mm.")
  fossil = bench.design.fossil.resized(longest_side)
    else return refuse("This outline has details that are too fine for that size.")
  reshape(bench.design.reshaped(fossil))
}

fn reshape(next: Design) {
  trowel.tell_of_losses(bench.design, next)
  bench.apply(next)
}

// The field itself turns down any number that isn't a Length.
fn set_length(length_mm: Length) {
  bench.choose_settings(Settings { ..bench.design.settings, length_mm })
}

fn refuse(reason: Str) { toasts.show(reason, kind: :warning) }
