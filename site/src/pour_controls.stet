// How the mold stands for pouring.
import icons { Icon }
import ./air
import ./bench
import ./settings { Settings }
import ./slider { Slider }

live settings = bench.design.settings

pub view PourControls() {
  <h2>"Pouring"</h2>
  <p class="hint">
    "The mold now stands with its opening on top. Air rises as the resin goes in, and is trapped "
    "under each peak. Drag the opening to a peak, or tip the mold, to need fewer vents."
  </p>
  <Slider
    label="Tilt"
    amount={@settings.tilt_degrees}
    unit="°"
    least={-45}
    most={45}
    on.slide={bench.preview_settings(Settings { ..@settings, tilt_degrees: value })}
  />
  <button on.click={tip_for_fewest_vents()}>
    <Icon name={icons.wand_sparkles}/>"Tilt for the fewest vents"
  </button>
  <p class="vent-count" role="status">
    "At this tilt the mold needs {bench.pockets.size.with_noun("vent", "vents")}."
  </p>
  <p class="hint">
    "Cut each vent straight up, and carry it on with a straw to the level of the pouring cup. "
    "Pockets under {air.shallowest} mm deep aren’t shown, so brush on a first coat of resin."
  </p>
}

fn tip_for_fewest_vents() {
  tilt_degrees = air.best_tilt(bench.master, bench.plan.layers.shell.ring)
  bench.choose_settings(Settings { ..@settings, tilt_degrees })
}
