// The panel of choices.
import ./mold_controls { MoldControls }

pub view Controls() {
  <aside class="controls" aria-label="Design">
    <div class="panel"><MoldControls/></div>
  </aside>
}
