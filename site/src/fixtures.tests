// Helpers for the page tests.
import json
import test_tabs { BrowserTab, css, open_tab }
import ./design { Design }
import ./vec { Vec }

// Opens the page with this design already saved.
pub fn open_with(design: Design) -> BrowserTab {
  tab = open_tab("/")
  tab.store(:local, "design", json.encode(design))
  tab.reload()
  tab
}

pub fn verdict(tab: BrowserTab) -> Text { tab.texts(css(".verdict strong")).join("") }

// The numbers in an element's transform, such as "rotate(26)" or "translate(3 -4)".
pub fn transform_of(tab: BrowserTab, selector: Str) -> List<F64> {
  transform = tab.attribute(css(selector), "transform") else panic("it has no transform")
  numbers = transform.cut('(').1 else panic("it has no numbers")
  numbers.replace(")", "").words().list().map(it => it.to_float() else panic("not a number"))
}

// The points of a path that's made of straight lines.
pub fn points_of(tab: BrowserTab, selector: Str) -> List<Vec> {
  path = tab.attribute(css(selector), "d") else panic("nothing is drawn")
  path[1..].replace("M", "L").replace("Z", "").split('L').list().map(pair => {
    (x, y) = pair.cut(' ')
    Vec { x: x.to_float() else panic("not a number"), y: y?.to_float() else panic("not a number") }
  })
}

pub fn saved_design(tab: BrowserTab) -> Design {
  json.try_decode<Design>(tab.stored(:local, "design") else "") else panic("nothing is saved")
}

// Moves the pointer to a place in the drawing, whose units run from -500 to 500.
pub fn point_to(tab: BrowserTab, spot: Vec) { tab.point_at(css(".drawing"), spot.x, spot.y) }

// The same for a place on the brick, in millimeters. Its mold is 70 by 50, and 810 units wide.
pub fn point_to_brick(tab: BrowserTab, x: F64, y: F64) {
  point_to(tab, Vec { x: x - 20.0, y: y - 10.0 } * (810.0 / 70.0))
}

// The same for a place on the block, whose mold is 132 by 72.
pub fn point_to_block(tab: BrowserTab, x: F64, y: F64) {
  point_to(tab, Vec { x: x - 50.0, y: y - 20.0 } * (810.0 / 132.0))
}
