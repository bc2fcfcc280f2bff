import test_tabs { css }
import ./fixtures { drag, on_brick, open_with, saved_design, start_drag, verdict }
import ./samples { halved_brick, halved_pocket }
import ./shapes { at }

with test_tabs

// On the brick the brush reaches 2.6 mm, so it takes three more stretches at each end.
test "a quick stroke marks all that it passes, and the eraser takes some back" {
  tab = open_with(halved_brick())
  tab.click("Fragile")
  expect tab.is_visible("Nothing is marked yet.") and tab.is_disabled("Clear all marks")
  drag(tab, [on_brick(10, 20), on_brick(30, 20)])
  expect tab.texts(css(".spot-count")) == ["1 spot, along 26 mm of the outline."]
  expect saved_design(tab).fragile_spots()[0][0] == 67
  tab.click("Erase")
  drag(tab, [on_brick(20, 20), on_brick(20, 20)])
  expect tab.texts(css(".spot-count")) == ["2 spots, along 20 mm of the outline."]
  expect tab.count(css(".fragile-spot")) == 2
}

test "a press on the drawing marks nothing unless the brush is in hand" {
  tab = open_with(halved_brick())
  drag(tab, [on_brick(10, 20), on_brick(30, 20)])
  expect tab.is_disabled("Undo")
}

test "marking an undercut by keys flags it, and clearing the marks lifts the flag" {
  tab = open_with(halved_pocket())
  tab.click("Fragile")
  for _ in 0..11 { tab.press_in("Keyboard brush", "shift+right") }
  tab.press_in("Keyboard brush", "space")
  expect verdict(tab) == "The shell comes off, but the rubber pulls on a fragile spot"
  tab.click("Clear all marks")
  expect verdict(tab) == "This mold comes off"
}

// The pocket's lip is at (38, 12). Its mold is 70 wide around (20, 15), and fills 810 units.
test "an undercut is flagged as soon as it's brushed, before the brush is lifted" {
  tab = open_with(halved_pocket())
  tab.click("Fragile")
  start_drag(tab, [at(18, -3) * (810.0 / 70.0)])
  expect verdict(tab) == "The shell comes off, but the rubber pulls on a fragile spot"
}
