import icons { Icon }
import uploads
import widgets/menus
import ./commands { Command }
import ./sketch
import ./specimens { Specimen }
import ./starts

pub view TopBar() {
  <header class="top-bar">
    <h1><Icon name={icons.shell}/>"Fossil Mold Planner"</h1>
    <div class="row starts">
      <menus.Menu aria-label="Specimens">
        view label() { "Specimens" <Icon name={icons.chevron_down}/> }
        for specimen in Specimen.all {
          <menus.MenuItem on.click={commands.start_from(starts.from_specimen(specimen))}>
            {specimen.label}
          </menus.MenuItem>
        }
      </menus.Menu>
      <button disabled={sketch.is_open} on.click={sketch.begin()}>
        <Icon name={icons.pencil}/>
        "Draw your own"
      </button>
    </div>
    <div class="row end">
      <CommandButton command={:undo} icon={icons.undo_2}/>
      <CommandButton command={:redo} icon={icons.redo_2}/>
      <uploads.FileButton
        class="ghost icon"
        aria-label="Open a design"
        data-tip="Open a design"
        accept=".json,application/json"
        multiple={false}
        on.files={for file in value { commands.open_file(file) }}
      >
        <Icon name={icons.folder_open}/>
      </uploads.FileButton>
      <CommandButton command={:download} icon={icons.download}/>
      <CommandButton command={:print} icon={icons.printer}/>
      <CommandButton command={:help} icon={icons.info}/>
    </div>
  </header>
}

view CommandButton(command: Command, icon: icons.Drawing) {
  <button
    class="ghost icon"
    aria-label={command.label}
    data-tip={command.label}
    disabled={not commands.can_run(command)}
    on.click={commands.run(command)}
  >
    <Icon name={icon}/>
  </button>
}
