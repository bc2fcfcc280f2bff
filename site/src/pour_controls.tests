import test_tabs { css, wait }
import ./fixtures { open_with }
import ./shapes { brick, design_of }

with test_tabs

test "tipping a brick traps air in a corner, and the best tilt is level again" {
  tab = open_with(design_of(brick(), [25, 80, 15]))
  tab.click("Pour")
  tab.type("Tilt", "30")
  expect tab.texts(css(".vent-count")) == ["At this tilt the mold needs 1 vent."]
  expect tab.texts(css(".vents span")) == ["17 mm left, 10 mm above the opening"]
  expect tab.texts(css(".vents small")) == ["In piece B, for air 7.5 mm deep"]
  tab.click("Tilt for the fewest vents")
  expect tab.value("Tilt") == "0" and tab.count(css(".bubble")) == 0
}

test "a mold that opens to the right is turned upright, and turned back to be pulled apart" {
  tab = open_with(design_of(brick(), [55, 110, 45]))
  tab.click("Pour")
  wait(1s)
  expect (tab.attribute(css(".world"), "transform") else "").ends_with("rotate(-90)")
  tab.type("How far apart", "50")
  wait(1s)
  expect (tab.attribute(css(".world"), "transform") else "").ends_with("rotate(0)")
}

test "pulling the mold apart reveals the air pockets" {
  var design = design_of(brick(), [25, 80, 15])
  design.settings.tilt_degrees = 30
  tab = open_with(design)
  expect not tab.is_visible(css(".bubble"))
  tab.type("How far apart", "50")
  expect tab.is_visible(css(".bubble"))
}
