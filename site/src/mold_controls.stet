// The choices of rubber and shell.
import icons { Icon }
import widgets/toasts
import ./bench
import ./design { Design }
import ./division { PieceCount, most_pieces }
import ./settings { Settings, Stiffness }
import ./slider { Slider }
import ./suggest
import ./words

live settings = bench.design.settings

pub view MoldControls() {
  <h2>"Shell"</h2>
  <div class="field">
    <span id="piece-count">"Number of pieces"</span>
    <div class="segmented" role="group" aria-labelledby="piece-count">
      for count in 1..=most_pieces {
        <button
          aria-label={count.with_noun("piece", "pieces")}
          aria-pressed={count == bench.design.division.piece_count()}
          on.click={divide_into(count)}
        >
          "{count}"
        </button>
      }
    </div>
  </div>
  <p class="hint">"Drag the round handles to move the dividing lines and the opening."</p>
  <button on.click={find_layout()}>
    <Icon name={icons.wand_sparkles}/>"Find a layout that works"
  </button>
  <label>
    "Cradle"
    <select
      class="cradles"
      value={bench.design.cradle}
      on.change={bench.apply(Design { ..bench.design, cradle: value })}
    >
      <option value="">"None"</option>
      for piece in 0..bench.design.division.piece_count() {
        <option value={piece}>{words.letter(piece)}</option>
      }
    </select>
  </label>
  <p class="hint">"The fossil rests in this shell, so it comes off last."</p>
  <Slider
    label="Shell thickness"
    amount={@settings.shell_mm}
    unit=" mm"
    least={5}
    most={30}
    on.slide={bench.preview_settings(Settings { ..@settings, shell_mm: value })}
  />
  <h2>"Rubber"</h2>
  <label>
    "Stiffness"
    <select
      value={@settings.stiffness}
      on.change={bench.choose_settings(Settings { ..@settings, stiffness: value })}
    >
      for stiffness in Stiffness.all {
        <option value={stiffness.name}>"{stiffness.label}, Shore {stiffness.shore}A"</option>
      }
    </select>
  </label>
  <Slider
    label="Rubber thickness"
    amount={@settings.rubber_mm}
    unit=" mm"
    least={2}
    most={25}
    on.slide={bench.preview_settings(Settings { ..@settings, rubber_mm: value })}
  />
  <p class="hint give">
    "This rubber should peel out of undercuts up to {@settings.give_mm().to_fixed(1)} mm deep. "
    "A thicker coat gives less, but fills hollows that would lock the shell."
  </p>
}

fn divide_into(count: PieceCount) {
  can_mend = bench.plan.flaw is not none and not bench.plan.mold.has_bad_opening(bench.master)
  if count == bench.design.division.piece_count() and not can_mend { return }
  division = suggest.lines_for(bench.design, count) else {
    toasts.show("There’s no room for {count.with_noun("piece", "pieces")}.", kind: :warning)
    return
  }

  bench.apply(bench.design.laid_out(division))
}

fn find_layout() {
  division = suggest.working_layout(bench.design) else {
    toasts.show(words.no_layout(bench.plan), kind: :warning)
    return
  }

  bench.apply(bench.design.laid_out(division))
  toasts.show(words.layout_found(bench.plan))
}
