import widgets/dialog
import widgets/shortcuts
import widgets/toasts
import widgets/tooltips
import ./commands
import ./controls { Controls }
import ./drawing { Drawing, Legend }
import ./help { Help }
import ./playback { PullBar }
import ./report { Report }
import ./sketch
import ./sketch_view { Photo, SketchMessage }
import ./top_bar { TopBar }

view Page() {
  var listener = shortcuts.Listener()

  <div
    class="planner"
    class.sketching={sketch.is_open}
    on.keydown={
      if @listener.press(event, commands.shortcut_list) is some(command) { commands.run(command) }
    }
  >
    <TopBar/>
    <Controls/>
    <main class="stage"><Legend/><Photo/><Drawing/><PullBar/><SketchMessage/></main>
    <Report/>
    if commands.shows_help { <Help/> }
    <dialog.ConfirmDialog/>
    <toasts.ToastList/>
    <tooltips.Tooltips/>
  </div>
}
