import test_tabs { BrowserTab, css, wait }
import ./fixtures { open_with }
import ./shapes { brick, design_of }

with test_tabs

fn place_of(tab: BrowserTab, selector: Str) -> Text {
  tab.attribute(css(selector), "transform") else "missing"
}

test "the mold pulls apart in order, and closes again" {
  tab = open_with(design_of(brick(), [25, 80, 15]))
  tab.click("Pull apart")
  wait(1s)
  expect tab.is_visible("Shell B slides clear")
  expect place_of(tab, ".shell-group.tint-0") == "translate(23.8 0)"
  expect place_of(tab, ".rubber-group.tint-0") == "translate(0 0)"
  wait(3s)
  expect place_of(tab, ".shell-group.tint-1") == "translate(-23.8 0)"
  expect place_of(tab, ".rubber-group.tint-1") == "translate(-11.9 0)"
  tab.click("Close up")
  wait(1s)
  expect tab.is_visible("The mold is closed") and tab.value("How far apart") == "0"
}

test "moving the slider stops the playing" {
  tab = open_with(design_of(brick(), [25, 80, 15]))
  tab.click("Pull apart")
  wait(200ms)
  tab.type("How far apart", "60")
  wait(3s)
  expect tab.value("How far apart") == "60" and tab.is_visible("Rubber A peels away")
}

test "a stuck shell stays where it is, and only its ghost moves" {
  tab = open_with(design_of(brick(), [25, 35, 15]))
  expect tab.count(css(".ghost-piece")) == 0
  tab.type("How far apart", "100")
  expect tab.is_visible("Shell B catches at the red")
  expect tab.count(css(".ghost-piece")) == 1
  expect place_of(tab, ".shell-group.tint-1") == "translate(0 0)"
}
