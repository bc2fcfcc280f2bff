// What the top bar and the shortcuts do. These reach across the design, the sketch and the pointer.
import browser
import json
import widgets/shortcuts
import widgets/toasts
import ./bench
import ./design { Design }
import ./hand
import ./playback
import ./sketch
import ./tools

pub table Command | label: Str               | keys: Str {
  pull_apart      | "Pull apart or close up" | "p"
  let_go          | "Cancel a drag"          | "escape"
  undo            | "Undo"                   | "mod+z"
  redo            | "Redo"                   | "mod+shift+z"
  download        | "Download the design"    | "mod+s"
  print           | "Print the plan"         | ""
  help            | "How it works"           | "?"
}

pub const shortcut_list: List<shortcuts.Command<Command>> =
  Command.all.map(id => shortcuts.Command { id, label: id.label, keys: id.keys })

pub var shows_help = false

pub fn can_run(command: Command) -> Bool {
  match command {
    :undo if hand.is_holding => true
    :undo => if sketch.is_open { not sketch.path.is_empty() } else { bench.can_undo }
    :redo => bench.can_redo and not sketch.is_open
    :pull_apart => bench.plan.flaw is none and not sketch.is_open
    :download | :print => not sketch.is_open
    :let_go | :help => true
  }
}

pub fn run(command: Command) {
  if not can_run(command) { return }
  match command {
    :pull_apart => playback.toggle()
    :let_go => hand.cancel()
    :undo if hand.is_holding => hand.cancel()
    :undo if sketch.is_open => sketch.undo_stroke()
    :undo => bench.undo()
    :redo => bench.redo()
    :download => download()
    :print => print_plan()
    :help => @shows_help = true
  }
}

// The shortcut works in the middle of typing, before the field has reported its change.
action download() {
  queue if running

  for (id, has_focus) in Window.find(".controls input[id]", "id") {
    if has_focus { Window.report_change(id) }
  }

  // The change is sent after one draw, and has been handled by the next.
  await next_draw()
  await next_draw()
  Files.download(File([json.encode(bench.design)], file_name(bench.design.name)))
}

// The order's directions are those of the drawing when it's closed and not turned. The browser can
// print without the page's button, so this listens for the browser.
task lay_out_for_paper {
  loop {
    await Window.wait_for(["beforeprint"])
    if not sketch.is_open { show_mold() }
  }
}

fn show_mold() {
  tools.choose(:mold)
  tools.finish_turning()
}

action print_plan() {
  skip if running

  show_mold()
  await next_draw()
  Window.print()
}

pub fn close_help() { @shows_help = false }

pub fn start_from(design: Design) {
  sketch.put_away()
  playback.close()
  bench.apply(design)
}

pub action open_file(file: File) {
  queue if running

  text = (await Files.read_text(file)) else ""
  match json.try_decode<Design>(text) {
    some(design) => start_from(design)
    none => toasts.show("That file isn’t a design from this planner.", kind: :error)
  }
}

fn file_name(name: Str) -> Text {
  "{if name.is_blank() { "Fossil" } else { name.trim() }} mold.json"
}
