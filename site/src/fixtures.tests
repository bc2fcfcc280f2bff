// Helpers for the page tests.
import json
import test_tabs { BrowserTab, css, open_tab }
import ./design { Design }
import ./specimens { Specimen }
import ./vec { Vec }

// Opens the page with this design already saved.
pub fn open_with(design: Design) -> BrowserTab {
  tab = open_tab("/")
  save_from_elsewhere(tab, design)
  tab.reload()
  tab
}

// The page hears this as a change in another tab.
pub fn save_from_elsewhere(tab: BrowserTab, design: Design) {
  tab.store(:local, "design", json.encode(design))
}

pub fn choose_specimen(tab: BrowserTab, specimen: Specimen) {
  tab.click("Specimens")
  tab.click(specimen.label)
}

pub fn open_file(tab: BrowserTab, body: [u8]) {
  tab.add_file("mold.json", "application/json", body)
  tab.type(css(".top-bar input[type=file]"), "mold.json")
}

pub fn verdict(tab: BrowserTab) -> Text { tab.texts(css(".verdict strong")).join("") }

// Each shell and its bearing, such as "A toward 30°".
pub fn pulls_in(tab: BrowserTab) -> List<Text> {
  tab.texts(css(".order li"))
    .filter_map(step => step.cut(',').0.strip_prefix("Slide shell ").map(it => "{it}"))
}

pub fn warnings_in(tab: BrowserTab) -> List<Text> { tab.texts(css(".before-building li")) }

pub fn volumes_in(tab: BrowserTab) -> List<Text> { tab.texts(css(".quantities td:nth-child(2)")) }

pub const all_clear = "None. Each piece of rubber lifts straight off."

// The numbers in an element's transform, such as "rotate(26)" or "translate(3 -4)".
pub fn transform_of(tab: BrowserTab, selector: Str) -> List<F64> {
  transform = tab.attribute(css(selector), "transform") else panic("it has no transform")
  numbers = transform.cut('(').1 else panic("it has no numbers")
  numbers.replace(")", "").words().list().map(it => it.to_float() else panic("not a number"))
}

// The points of a path that's made of straight lines.
pub fn points_of(tab: BrowserTab, selector: Str) -> List<Vec> {
  path = tab.attribute(css(selector), "d") else panic("nothing is drawn")
  path[1..].replace("M", "L").replace("Z", "").split('L').list().map(pair => {
    (x, y) = pair.cut(' ')
    Vec { x: x.to_float() else panic("not a number"), y: y?.to_float() else panic("not a number") }
  })
}

pub fn saved_design(tab: BrowserTab) -> Design {
  json.try_decode<Design>(tab.stored(:local, "design") else "") else panic("nothing is saved")
}

// A spot is a place in the drawing, whose units run from -500 to 500. This is the spot of a place
// on the brick, in millimeters. Its mold is 70 by 50, and 810 units wide.
pub fn on_brick(x: F64, y: F64) -> Vec { Vec { x: x - 20.0, y: y - 10.0 } * (810.0 / 70.0) }

// The block's mold is 132 by 72.
pub fn on_block(x: F64, y: F64) -> Vec { Vec { x: x - 50.0, y: y - 20.0 } * (810.0 / 132.0) }

pub fn point_to(tab: BrowserTab, spot: Vec) { tab.point_at(css(".drawing"), spot.x, spot.y) }

// Presses at the first spot and moves through the rest, without letting go.
pub fn start_drag(tab: BrowserTab, spots: [Vec]) {
  point_to(tab, spots[0])
  tab.pointer_down()
  for spot in spots[1..] { point_to(tab, spot) }
}

pub fn drag(tab: BrowserTab, spots: [Vec]) {
  start_drag(tab, spots)
  tab.pointer_up()
}

pub fn press(tab: BrowserTab, spot: Vec) { drag(tab, [spot]) }

// Presses a handle, which is given by its label, without letting go.
pub fn hold(tab: BrowserTab, handle: Str) {
  tab.hover(handle)
  tab.pointer_down()
}

pub fn drag_handle(tab: BrowserTab, handle: Str, to: Vec) {
  hold(tab, handle)
  point_to(tab, to)
  tab.pointer_up()
}

// Puts corners down on the sheet. They're in millimeters, and the sheet has five units to each.
pub fn click_corners(tab: BrowserTab, corners: [(F64, F64)]) {
  for (x, y) in corners { press(tab, Vec { x, y } * 5.0) }
}
