import icons { Icon }
import widgets/menus
import widgets/toasts
import widgets/tooltips
import ./commands
import ./controls { Controls }
import ./drawing { Drawing, Legend }
import ./hand
import ./playback { PullBar }
import ./report { Report }
import ./sketch
import ./specimens { Specimen }
import ./starts

view Page() {
  <div class="planner" class.sketching={sketch.is_open} on.keydown.escape={hand.cancel()}>
    <TopBar/>
    <Controls/>
    <main class="stage"><Legend/><Drawing/><PullBar/></main>
    <Report/>
    <toasts.ToastList/>
    <tooltips.Tooltips/>
  </div>
}

view TopBar() {
  <header class="top-bar">
    <h1><Icon name={icons.shell}/>"Fossil Mold Planner"</h1>
    <menus.Menu aria-label="Specimens">
      view label() { "Specimens" <Icon name={icons.chevron_down}/> }
      for specimen in Specimen.all {
        <menus.MenuItem on.click={commands.start_from(starts.from_specimen(specimen))}>
          {specimen.label}
        </menus.MenuItem>
      }
    </menus.Menu>
    <button disabled={sketch.is_open} on.click={sketch.begin()}>
      <Icon name={icons.pencil}/>"Draw your own"
    </button>
    <div class="row end">
      <IconButton
        label="Undo"
        icon={icons.undo_2}
        disabled={not commands.can_undo}
        on.click={commands.undo()}
      />
      <IconButton
        label="Redo"
        icon={icons.redo_2}
        disabled={not commands.can_redo}
        on.click={commands.redo()}
      />
    </div>
  </header>
}

view IconButton(label: Str, icon: icons.Drawing, ...button) {
  <button class="ghost icon" aria-label={label} data-tip={label} ...><Icon name={icon}/></button>
}
