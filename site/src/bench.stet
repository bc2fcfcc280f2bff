// The design that's being worked on, which is saved in the browser, and its history.
//
// A drag or a slider shows its changes as a draft. The draft is saved, as one step for Undo, when
// the gesture ends.
import storage
import extra/undo
import ./air
import ./design { Design }
import ./master { Master }
import ./plan { Plan }
import ./settings { Settings }
import ./starts
import ./warnings { before_building, before_packing }

const first_design = starts.from_specimen(:vertebra)

live store = storage.slot("design", first_design, on.outside_change: forget())
var draft: Design? = none
var history = undo.History<Design>.new(max_steps: 200)

// This counts the times that the design has been changed by anything but a draft's end.
pub var replacements = 0

pub live design = @draft else @store.value
pub live master = Master(@design)
pub live plan = Plan.around(@master)

pub live upright_turn = air.upright_turn(@master, @design.settings.tilt_degrees)

pub live pockets = air.pockets(@master, @plan.layers.shell.ring, @upright_turn)

pub live warnings = before_building(@master, @plan, @upright_turn) + before_packing(@design, @plan)

pub live can_undo = @history.can_undo()
pub live can_redo = @history.can_redo()

pub fn preview(next: Design) { @draft = next }
pub fn preview_settings(settings: Settings) { preview(Design { ..@design, settings }) }
pub fn discard() { @draft = none }

pub fn commit() {
  next = @draft.take() else return
  if next == @store.value { return }
  @history.record(@store.value)
  @store.set(next)
}

pub fn apply(next: Design) {
  interrupt()
  preview(next)
  commit()
}

pub fn choose_settings(settings: Settings) { apply(Design { ..@design, settings }) }

pub fn undo() {
  interrupt()
  var saved = copy @store.value
  if @history.undo(edit saved) { @store.set(saved) }
}

pub fn redo() {
  interrupt()
  var saved = copy @store.value
  if @history.redo(edit saved) { @store.set(saved) }
}

// Another tab has changed the design, and going back from here would erase its work.
fn forget() {
  interrupt()
  @history.clear()
}

fn interrupt() {
  discard()
  @replacements += 1
}
