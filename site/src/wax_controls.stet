// Packing hollows with wax.
import icons { Icon }
import widgets/toasts
import ./bench
import ./design { Design }
import ./packing
import ./trowel { Choice }
import ./wax { Plug }
import ./words

pub view WaxControls() {
  <h2>"Plugs of wax"</h2>
  <p class="hint">
    "Press two points of the outline, or drag from one to the other, and wax fills the hollow "
    "between them. Drag a knob to move an end. The cast won’t show what wax hides."
  </p>
  <button on.click={find_packing()}><Icon name={icons.wand_sparkles}/>"Find where to pack"</button>
  <ul class="plug-list" tabindex="-1" aria-label="Plugs">
    for index, plug in bench.design.plugs() key plug.from {
      name = words.plug_name(index)
      <li>
        <span><b>{name}</b> " {words.plug_size(plug, bench.design.fossil)}"</span>
        <button
          class="ghost icon"
          aria-label="Remove {name}"
          on.click={bench.apply(bench.design.without(plug))}
        >
          <Icon name={icons.x}/>
        </button>
      </li>
    }
  </ul>
  <button
    disabled={bench.design.wax.is_empty()}
    on.click={bench.apply(Design { ..bench.design, wax: [] })}
  >
    "Clear all wax"
  </button>
  <p class="choice" role="status">
    if trowel.choice is some(choice) {
      {prospect(choice, bench.design)}
    } else if bench.design.wax.is_empty() {
      "Nothing is packed yet."
    }
  </p>
  if trowel.choice is not none {
    <button class="ghost" on.click={trowel.cancel()}>"Cancel"</button>
  }
  <p class="hint wide-only">
    "Without a mouse, Tab to the trowel on the drawing. The arrow keys move it, farther with Shift, "
    "and Space chooses each end. The arrow keys move a knob too, and Delete removes its plug."
  </p>
}

// What would come of placing the plug as it's aimed.
fn prospect(choice: Choice, design: Design) -> Text {
  if choice.point == choice.anchor { return "Now choose the other end." }
  if choice.refusal_in(design) is some(refusal) { return words.refusal(refusal, design) }
  plug = Plug.between(design.fossil, choice.anchor, choice.point) else panic("it wasn't refused")
  "This plug would be {words.plug_size(plug, design.fossil)}."
}

fn find_packing() {
  trowel.cancel()
  match packing.plugs_to_add(bench.design) {
    none =>
      toasts.show("No packing was found. Move a dividing line, or add a piece.", kind: :warning)
    some([]) => toasts.show("The mold already comes off, so no more wax is needed.")
    some(plugs) => {
      bench.apply(bench.design.with_plugs(plugs))
      toasts.show("Added {plugs.size.with_noun("plug", "plugs")} of wax.")
    }
  }
}
