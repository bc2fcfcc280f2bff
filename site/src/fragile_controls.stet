// Marking the fragile spots.
import icons { Icon }
import ./bench
import ./design { Design }
import ./exact
import ./hand
import ./keyboard { Cursor, KeyboardTool }
import ./tools
import ./vec

pub view FragileControls() {
  live spots = bench.design.fragile_spots()
  live marked_mm =
    @spots.map(spot => vec.path_length(exact.in_mm(bench.design.fossil.points_along(spot)))).sum()

  <h2>"Fragile spots"</h2>
  <p class="hint">
    "Brush along the outline wherever it’s thin, cracked or crumbly. "
    "An undercut there is always flagged, however shallow it is and however soft the rubber."
  </p>
  <div class="field">
    <div class="segmented" role="group" aria-label="Brush">
      <button aria-pressed={not tools.is_erasing} on.click={tools.set_erasing(false)}>
        <Icon name={icons.brush}/>
        "Mark"
      </button>
      <button aria-pressed={tools.is_erasing} on.click={tools.set_erasing(true)}>
        <Icon name={icons.eraser}/>
        "Erase"
      </button>
    </div>
  </div>
  <p class="spot-count">
    if @spots.is_empty() {
      "Nothing is marked yet."
    } else {
      "{@spots.size.with_noun("spot", "spots")}, along {@marked_mm.to_fixed(0)} mm of the outline."
    }
  </p>
  <button disabled={@spots.is_empty()} on.click={clear_marks()}>"Clear all marks"</button>
  <p class="hint wide-only">
    "Without a mouse, Tab to the brush on the drawing. The arrow keys move it, and Space uses it."
  </p>
}

fn clear_marks() {
  bench.apply(Design { ..bench.design, fragile: bench.design.fragile.map(_ => false) })
}

pub view KeyboardBrush() {
  var cursor = Cursor {}
  live middle = bench.design.fossil.stretch(@cursor.point()).middle()

  <KeyboardTool
    class="brush"
    aria-label="Keyboard brush"
    cursor={edit @cursor}
    at={@middle}
    radius={hand.brush_radius}
    on.keydown.space.prevent={bench.apply(hand.brushed(@middle, @middle))}
  />
}
