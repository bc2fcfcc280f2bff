import test_tabs { css, open_tab, wait }
import ./camera { Camera }
import ./fixtures { open_with, points_of }
import ./plan { Plan }
import ./samples { halved_brick, sideways_brick, slab }
import ./shapes { at }

with test_tabs

test "tipping a brick traps air in a corner, and the best tilt is level again" {
  tab = open_with(halved_brick())
  tab.click("Pour")
  tab.type("Tilt", "30")
  expect tab.texts(css(".vent-count")) == ["At this tilt the mold needs 1 vent."]
  expect tab.texts(css(".vents span")) == ["17 mm left, 10 mm above the opening"]
  expect tab.texts(css(".vents small")) == ["In piece B, for air 7.5 mm deep"]
  tab.click("Tilt for the fewest vents")
  expect tab.value("Tilt") == "0" and tab.count(css(".bubble")) == 0
}

test "tilting the vertebra leads a vent up into the cavity, and the paper says which way it tilts" {
  tab = open_tab("/")
  for (tilt, vent, piece, side) in [(15, 3, "A", "right"), (-15, 2, "D", "left")] {
    tab.click("Pour")
    tab.type("Tilt", "{tilt}")
    expect tab.texts(css(".vents li:nth-child({vent}) small"))
      == ["In piece {piece}, for air 11.2 mm deep, leading up into the cavity"]
    tab.set_printing(true)
    expect tab.is_visible(
      "6 mm of Shore 30A rubber in a shell of 10 mm, poured with the opening tilted 15° to the {side}."
    )
    tab.set_printing(false)
  }
}

test "a mold that opens to the right is turned upright, and turned back to be pulled apart" {
  tab = open_with(sideways_brick())
  tab.click("Pour")
  wait(1s)
  expect (tab.attribute(css(".world"), "transform") else "").ends_with("rotate(-90)")
  tab.type("How far apart", "50")
  wait(1s)
  expect (tab.attribute(css(".world"), "transform") else "").ends_with("rotate(0)")
}

test "pulling the mold apart reveals the air pockets" {
  var design = halved_brick()
  design.settings.tilt_degrees = 30
  tab = open_with(design)
  expect not tab.is_visible(css(".bubble"))
  tab.type("How far apart", "50")
  expect tab.is_visible(css(".bubble"))
}

// The slab's high corner is 13.64 mm above the lower rim, so a cup of 14 mm is 0.36 above that.
test "the cup's level is marked across the mold, under Pour alone" {
  tab = open_with(slab())
  tab.click("Pour")
  expect tab.count(css(".cup-level")) == 0
  for tilt in [30, -30] {
    tab.type("Tilt", "{tilt}")
    wait(1s)
    [left, right] = points_of(tab, ".cup-level path") else panic("it isn't one line")
    seen = Camera.fitting(Plan.for_design(slab()).layers.shell.ring, turn: F64(tilt).to_radians())
    corner = seen.project(at(if tilt > 0 { 0 } else { 100 }, 0))
    expect left.y == right.y and ((corner.y - left.y) / seen.zoom).is_near(0.36, 0.01)
    expect left.x < corner.x < right.x and tab.texts(css(".cup-level text")) == ["Cup, 14 mm"]
  }

  tab.click("Mold")
  expect tab.count(css(".cup-level")) == 0 and tab.is_visible("Before you build")
}
