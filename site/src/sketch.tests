import codec
import json
import test_tabs { BoundingBox, BrowserTab, becomes_true, css, open_blank_tab, role }
import ./fixtures {
  choose_specimen, click_corners, drag, open_file, open_with, point_to, points_of,
  save_from_elsewhere, saved_design, start_drag, verdict,
}
import ./samples { halved_brick, one_piece_brick }
import ./shapes { at, brick, path, ring }
import ./vec { Vec }

with test_tabs

const take_back = "Take back the last stroke"

fn blank_sheet() -> BrowserTab {
  tab = open_with(halved_brick())
  tab.click("Draw your own")
  tab
}

test "clicking corners, and then the first again, makes an outline with a mold that works" {
  tab = blank_sheet()
  expect tab.count(css(".order li")) == 0
  click_corners(tab, [(-40, -20), (-40, 20), (40, 20), (40, -20), (-39, -21)])
  expect saved_design(tab).fossil.bounds().extent().distance(at(80, 40)) < 1.0
  expect verdict(tab) == "This mold comes off" and tab.value("Name") == "My fossil"
  tab.click("Undo")
  expect saved_design(tab).fossil == brick()
}

test "a freehand loop closes itself" {
  tab = blank_sheet()
  drag(tab, List.filled_by(25, step => at(250, 0).turned(F64(step * 15).to_radians())))
  expect saved_design(tab).fossil.bounds().extent().distance(at(99, 98)) < 2.0
}

test "an outline that crosses itself is kept for mending, and the design is untouched" {
  tab = blank_sheet()
  click_corners(tab, [(-40, -20), (40, -20), (-40, 20), (40, 20)])
  tab.click("Close the outline")
  expect tab.has_text(role(:alert), "crosses itself") and tab.count(css(".sketch-flaw")) == 1
  expect saved_design(tab).fossil == brick()
  tab.click("Undo")
  tab.click("Close the outline")
  expect saved_design(tab).fossil != brick() and tab.count(css(".sketch-flaw")) == 0
}

// Each click is a stroke of one point.
fn clicks_left(tab: BrowserTab) -> Int { points_of(tab, ".sketch-line").size }

fn expect_refused_as_crossing(tab: BrowserTab, clicks: Int) {
  expect clicks_left(tab) == clicks and tab.count(role(:alert)) == 0
  tab.click("Close the outline")
  expect tab.has_text(role(:alert), "The outline crosses itself in the red circle")
  expect clicks_left(tab) == clicks and saved_design(tab).fossil == brick()
}

test "a line that goes round nothing, or round too little, is refused with the reason and kept" {
  for (corners, reason) in [
    ([(0.0, 0.0), (20.0, 0.0), (40.0, 0.0)], "That line doesn’t go around anything yet."),
    (
      [(0.0, 0.0), (10.0, 0.0), (10.0, 10.0)],
      "That’s too small. Draw it larger, and give its real size afterward.",
    ),
  ] {
    tab = blank_sheet()
    click_corners(tab, corners)
    tab.click("Close the outline")
    expect tab.texts(role(:alert)) == [reason] and clicks_left(tab) == 3
    for _ in 0..3 { tab.click(take_back) }
    expect tab.is_disabled(take_back)
    tab.close()
  }
}

test "a spine that's crossed on the way back to its tip is kept for mending" {
  tab = blank_sheet()
  click_corners(tab, [
    (0, -80), (2, -41), (40, -38), (50, 0), (40, 40), (-40, 40), (-50, 0), (-40, -38), (3, -43),
  ])

  expect tab.is_visible("A new outline")
  expect_refused_as_crossing(tab, 9)
  tab.click(take_back)
  click_corners(tab, [(-2, -41)])
  tab.click("Close the outline")
  expect tab.value("Size of the section, in mm") == "120"
}

test "ends that run on by 5 mm are cut off, and ends that run on by 7 mm are a crossing" {
  tab = blank_sheet()
  click_corners(tab, [(-47, -20), (40, -20), (40, 20), (-40, 20), (-40, -27)])
  expect tab.is_visible("A new outline")
  expect_refused_as_crossing(tab, 5)
  for _ in 0..5 { tab.click(take_back) }
  click_corners(tab, [(-45, -20), (40, -20), (40, 20), (-40, 20), (-40, -25)])
  expect saved_design(tab).fossil.bounds().extent().distance(at(80, 40)) < 0.5
}

fn buttons(tab: BrowserTab) -> List<BoundingBox> { tab.bounding_boxes(css(".panel button")) }

fn tap_at(tab: BrowserTab, target: Str, spot: Vec, is_touch: Bool) {
  if is_touch {
    tab.finger_down(target, spot.x, spot.y)
    tab.finger_up()
  } else {
    tab.point_at(target, spot.x, spot.y)
    tab.pointer_down()
    tab.pointer_up()
  }
}

test "two taps on one spot take back two strokes, though the first clears a message" {
  set_time_limit(120s)
  for (width, height, is_touch) in [(390, 844, true), (700, 900, false)] {
    tab = open_blank_tab(browser: "{width} wide")
    if is_touch { tab.add_touch_screen() }
    tab.resize(width, height)
    tab.visit("/")
    tab.click("Draw your own")
    for corner in path([
      (-50, -40), (0, -60), (50, -40), (60, 10), (10, 50), (40, 55), (20, 10), (-20, 50), (-60, 10),
      (-50, -40),
    ]) {
      tap_at(tab, css(".drawing"), corner * 5.0, is_touch)
    }

    expect tab.has_text(role(:alert), "Take back the strokes that cross.")
    button = tab.bounding_box(take_back)
    tab.scroll_by(css(".panel h2"), 0, max(0.0, button.y + button.height - F64(height)))
    before = buttons(tab)
    for _ in 0..2 {
      tap_at(tab, take_back, at(button.width, button.height) / 2.0, is_touch)
      expect buttons(tab) == before
    }

    expect clicks_left(tab) == 8
    tab.click("Cancel")
    tab.click("Keep drawing")
    expect clicks_left(tab) == 8
  }
}

// There's one for each message: a crossing, a line round nothing, and an outline that's too small.
fn flawed_sketches() -> List<Unfinished> {
  lines = [
    ring([(-40, -20), (40, -20), (-40, 20), (40, 20)]),
    ring([(0, 0), (20, 0), (40, 0), (60, 0)]),
    ring([(0, 0), (9, 0), (9, 9), (0, 9)]),
  ]

  lines.map(line => Unfinished { strokes: line.map(point => [point]) })
}

// A page that's scrolled to its end moves everything if it gets shorter.
test "no message moves a button as it comes or goes, in any window, however it's scrolled" {
  set_time_limit(120s)
  tab = blank_sheet()
  for (width, height) in [(320, 568), (390, 844), (700, 900), (900, 700), (1280, 380)] {
    tab.resize(width, height)
    for is_at_end in [false, true] {
      for unfinished in flawed_sketches() {
        tab.store(:local, "sketch", json.encode(unfinished))
        tab.focus("Close the outline")
        tab.scroll_by("Close the outline", 0, if is_at_end { 2000.0 } else { -40.0 })
        before = (buttons(tab), tab.bounding_box(css(".drawing")))
        for (key, messages) in [("enter", 1), ("ctrl+z", 0)] {
          tab.press(key)
          expect tab.count(role(:alert)) == messages
          expect (buttons(tab), tab.bounding_box(css(".drawing"))) == before
        }
      }
    }
  }
}

test "Cancel asks before it drops any strokes, and doesn't on a blank sheet" {
  tab = blank_sheet()
  click_corners(tab, [(-40, -20), (40, -20), (40, 20)])
  tab.click("Cancel")
  expect tab.is_visible("Throw this sketch away?")
  tab.click("Keep drawing")
  expect clicks_left(tab) == 3
  tab.click("Cancel")
  tab.press("ctrl+z")
  tab.press("escape")
  expect clicks_left(tab) == 3 and not tab.is_visible("Throw this sketch away?")
  tab.click("Cancel")
  tab.click("Throw it away")
  expect not tab.is_visible("A new outline")
  tab.click("Draw your own")
  expect tab.is_visible("A new outline") and tab.count(css(".sketch-line")) == 0
  tab.click("Cancel")
  expect not tab.is_visible("A new outline") and not tab.is_visible("Throw this sketch away?")
}

test "a sketch waits while another tab of the panel is open, and Cancel drops it" {
  tab = blank_sheet()
  click_corners(tab, [(-40, -20), (40, -20)])
  expect tab.is_disabled("Close the outline")
  tab.click("Mold")
  expect verdict(tab) == "This mold comes off"
  tab.click("Outline")
  expect tab.count(css(".sketch-line")) == 1
  tab.click("Cancel")
  tab.click("Throw it away")
  expect tab.count(css(".sketch-line")) == 0 and tab.is_disabled("Undo")
  tab.click("Draw your own")
  expect tab.count(css(".sketch-line")) == 0
}

test "the sheet is blank again once an outline is finished" {
  tab = blank_sheet()
  click_corners(tab, [(-40, -20), (40, -20), (0, 20), (-40, -20)])
  tab.click("Draw your own")
  expect saved_design(tab).fossil != brick() and tab.count(css(".sketch-line")) == 0
}

test "a stroke goes on when another tab changes the design, and adds to that tab's strokes" {
  tab = blank_sheet()
  start_drag(tab, [at(200, 0)])
  save_from_elsewhere(tab, one_piece_brick())
  tab.store(:local, "sketch", `{"strokes":[[{"x":0,"y":0}]]}`)
  point_to(tab, at(200, 200))
  tab.pointer_up()
  tab.reload()
  tab.click("Draw your own")
  tab.click("Close the outline")
  expect saved_design(tab).fossil.bounds().extent().distance(at(40, 40)) < 1.0
}

test "Escape drops only the stroke that's being drawn" {
  tab = blank_sheet()
  click_corners(tab, [(-40, -20), (40, -20)])
  before = tab.attribute(css(".sketch-line"), "d")
  start_drag(tab, [at(200, 100), at(0, 200)])
  tab.press("escape")
  tab.pointer_up()
  expect tab.attribute(css(".sketch-line"), "d") == before
}

// This is a GIF of one pixel.
const picture = "R0lGODlhAQABAIAAAAAAAP///yH5BAEAAAAALAAAAAABAAEAAAIBRAA7"

test "a photo lies under the sketch until the outline is closed" {
  tab = blank_sheet()
  tab.add_file("bone.gif", "image/gif", codec.from_base64(picture) else [])
  tab.type(css(".controls input[type=file]"), "bone.gif")
  click_corners(tab, [(-40, -20), (40, -20), (0, 20)])
  expect tab.count(css(".photo")) == 1
  tab.click("Close the outline")
  expect tab.count(css(".photo")) == 0
}

test "a photo that isn't a picture is turned down, and costs her no stroke" {
  tab = blank_sheet()
  click_corners(tab, [(0, 0), (10, 0), (10, 10)])
  tab.add_file("bone.png", "image/png", "hello".bytes)
  tab.type(css(".controls input[type=file]"), "bone.png")
  expect becomes_true(5s, () => tab.is_visible("That file couldn’t be shown as a picture."))
  expect tab.count(css(".photo")) == 0 and clicks_left(tab) == 3
}

test "a stroke that strays far off the sheet still makes an outline" {
  tab = blank_sheet()
  tab.resize(3000, 500)
  drag(tab, path([(0, 0), (200, 0), (3200, 200), (3200, 400), (3100, 450), (0, 200), (0, 0)]))
  expect saved_design(tab).fossil != brick()
}

test "choosing a specimen puts the sketch away" {
  tab = blank_sheet()
  choose_specimen(tab, :ammonite)
  expect tab.value("Name") == "Ammonite" and tab.count(css(".fossil")) == 1
}

test "a sketch that's half drawn is still there after a look at the mold, and after a reload" {
  tab = blank_sheet()
  click_corners(tab, [(-40, -20), (40, -20), (40, 20)])
  drawn = tab.attribute(css(".sketch-line"), "d")
  tab.click("Mold")
  tab.click("Draw your own")
  expect tab.count(css(".sketch-line")) == 1 and tab.attribute(css(".sketch-line"), "d") == drawn
  tab.reload()
  tab.click("Draw your own")
  expect tab.count(css(".sketch-line")) == 1 and tab.attribute(css(".sketch-line"), "d") == drawn
}

type Detour = other_step | specimen | file | reload | other_tab

fn make_detour(tab: BrowserTab, detour: Detour) {
  match detour {
    :other_step => tab.click("Pour")
    :specimen => choose_specimen(tab, :ammonite)
    :file => open_file(tab, json.encode(halved_brick()).bytes)
    :reload => tab.reload()
    :other_tab => save_from_elsewhere(tab, one_piece_brick())
  }
}

test "no two things that she does on the way back to a sketch cost her a stroke" {
  set_time_limit(120s)
  tab = blank_sheet()
  click_corners(tab, [(-40, -20), (40, -20), (40, 20)])
  drawn = tab.attribute(css(".sketch-line"), "d")
  for first in Detour.all {
    for second in Detour.all {
      make_detour(tab, first)
      make_detour(tab, second)
      if not tab.is_disabled("Draw your own") { tab.click("Draw your own") }
      expect tab.count(css(".sketch-line")) == 1
      expect tab.attribute(css(".sketch-line"), "d") == drawn
    }
  }
}

// Each press moves the pen 10 mm with Shift, and 1 mm without.
test "an outline can be drawn with the keyboard alone" {
  tab = blank_sheet()
  expect tab.count(css(".drawing [tabindex]")) == 1
  keys = "space shift+right shift+right shift+right right space shift+down shift+down up space"
  for key in keys.words() { tab.press_in("Keyboard pen", key) }
  tab.press_in("Close the outline", "enter")
  expect saved_design(tab).fossil.bounds().extent() == at(31, 19)
}
