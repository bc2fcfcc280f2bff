import test_tabs { css, role, wait }
import ./fixtures { open_file, open_with, saved_design }
import ./samples { design_of, halved_brick, sideways_brick, uneven_brick }
import ./shapes { slotted }

with test_tabs

test "a design that's downloaded opens again as it was" {
  original = uneven_brick(fragile: [3, 4])
  tab = open_with(original)
  tab.click("Download the design")
  [file] = tab.downloads() else panic("there should be one")
  expect file.name == "Test piece mold.json"
  tab.click("3 pieces")
  open_file(tab, file.body)
  expect saved_design(tab) == original
}

test "a file that isn't a sound design is turned down" {
  tab = open_with(halved_brick())
  overlapping = json.encode(halved_brick()).replace("[0,55,110]", "[0,115,110]")
  open_file(tab, overlapping.bytes)
  expect tab.is_visible("That file isn’t a design from this planner.") and tab.is_disabled("Undo")
}

test "the shortcuts undo, redo, pull apart and open the help" {
  tab = open_with(halved_brick())
  tab.click("3 pieces")
  tab.press("ctrl+z")
  expect tab.count(css(".shell-piece")) == 2
  tab.press("ctrl+shift+z")
  expect tab.count(css(".shell-piece")) == 3
  tab.press("p")
  wait(100ms)
  expect tab.is_visible("Close up")
  tab.press("?")
  tab.click("Back to the mold")
  expect tab.count(role(:dialog)) == 0
}

test "typing a name isn't taken for a shortcut" {
  tab = open_with(halved_brick())
  tab.click("Outline")
  tab.press_in("Name", "p")
  expect tab.is_visible("Pull apart")
}

// The order's bearings would be wrong on a drawing that's still turned for pouring.
test "the plan is printed with the drawing turned back" {
  tab = open_with(sideways_brick())
  tab.click("Pour")
  wait(1s)
  tab.click("Print the plan")
  expect (tab.attribute(css(".world"), "transform") else "").ends_with("rotate(0)")
}

test "printing from the browser's own menu turns the drawing back" {
  tab = open_with(sideways_brick())
  tab.click("Pour")
  wait(1s)
  tab.set_printing(true)
  expect (tab.attribute(css(".world"), "transform") else "").ends_with("rotate(0)")
}

test "a printout has the same drawing, whichever step was open and however far apart it was" {
  set_time_limit(120s)
  tab = open_with(design_of(slotted(), [75, 125, 12, 68]))
  var printouts = Set<Text>()
  for step in ["Mold", "Outline", "Fragile", "Wax", "Pour"] {
    for apart in ["0", "60"] {
      tab.click(step)
      tab.type("How far apart", apart)
      wait(1s)
      tab.set_printing(true)
      expect tab.is_visible(css(".piece-label.tint-0")) and tab.count(css(".vent")) == 1
      places = [".world", ".shell-group.tint-0"].map(it => tab.attribute(css(it), "transform"))
      printouts.add(places.map(it => it else "missing").join(" "))
      tab.set_printing(false)
    }
  }

  expect printouts.size == 1
}
