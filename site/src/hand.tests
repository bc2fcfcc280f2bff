import test_tabs { BrowserTab, css }
import ./fixtures {
  drag_handle, hold, on_brick, open_with, point_to, save_from_elsewhere, saved_design, verdict,
}
import ./samples { halved_brick, one_piece_brick }

with test_tabs

const divider = "Dividing line between A and B"

fn holding(handle: Str) -> BrowserTab {
  tab = open_with(halved_brick())
  hold(tab, handle)
  tab
}

fn saved_lines(tab: BrowserTab) -> List<Int> { saved_design(tab).division.lines() }

test "the verdict follows a dividing line as it's dragged, and the drag is one step for Undo" {
  tab = holding(divider)
  point_to(tab, on_brick(30, 37))
  point_to(tab, on_brick(57, 10))
  expect verdict(tab) == "Shell B won’t come off" and saved_design(tab) == halved_brick()
  tab.pointer_up()
  expect saved_lines(tab) == [25, 50, 15]
  tab.click("Undo")
  expect verdict(tab) == "This mold comes off" and tab.is_disabled("Undo")
}

test "a dividing line stops short of the opening" {
  tab = holding(divider)
  point_to(tab, on_brick(22, -10))
  tab.pointer_up()
  expect saved_lines(tab) == [25, 26, 15]
}

test "the opening is dragged whole, and a lip by itself" {
  tab = holding("Pouring opening")
  point_to(tab, on_brick(12, -18))
  tab.pointer_up()
  expect saved_lines(tab) == [17, 80, 7]
  drag_handle(tab, "Right lip of the opening", on_brick(30, -15))
  expect saved_lines(tab) == [30, 80, 7]
}

test "Escape puts a line back, and the rest of the drag does nothing" {
  tab = holding(divider)
  point_to(tab, on_brick(57, 10))
  tab.press("escape")
  point_to(tab, on_brick(57, 5))
  tab.pointer_up()
  expect verdict(tab) == "This mold comes off" and tab.is_disabled("Undo")
}

test "a drag lets go when another tab changes the design" {
  tab = holding(divider)
  point_to(tab, on_brick(30, 37))
  save_from_elsewhere(tab, one_piece_brick())
  point_to(tab, on_brick(57, 10))
  tab.pointer_up()
  expect saved_lines(tab) == [25, 15] and tab.count(css(".shell-piece")) == 1
}

test "a touch that's canceled changes nothing" {
  tab = open_with(halved_brick())
  tab.finger_down(divider, 10, 10)
  tab.finger_move(css(".drawing"), -400, 0)
  expect tab.attribute(divider, "aria-valuenow") != "80"
  tab.cancel_touch()
  expect tab.attribute(divider, "aria-valuenow") == "80" and tab.is_disabled("Undo")
}

test "the arrow keys move a line and the opening" {
  tab = open_with(halved_brick())
  tab.press_in(divider, "right")
  tab.press_in(divider, "shift+left")
  tab.press_in("Pouring opening", "left")
  expect saved_lines(tab) == [24, 76, 14]
}

test "a second finger neither moves nor drops what the first holds" {
  tab = open_with(halved_brick())
  tab.finger_down(css(".drawing"), 0, 320)
  tab.finger_down(css(".drawing"), -300, 0, finger: 2)
  tab.finger_move(css(".drawing"), -400, 0, finger: 2)
  tab.finger_up(finger: 2)
  expect tab.attribute(divider, "aria-valuenow") == "80"
  tab.finger_move(css(".drawing"), 400, 0)
  tab.finger_up()
  expect saved_lines(tab) == [25, 50, 15]
}
