import test_tabs { css, open_tab, role }
import ./fixtures { open_with }
import ./samples { block }
import ./tools { Tool }

with test_tabs

// Every step takes the pointer on the drawing, and so does the blank sheet.
test "wherever the drawing takes the pointer, it has something that answers the arrow keys" {
  tab = open_tab("/")
  for step in Tool.all.map(tool => "{tool.label}") + ["Draw your own"] {
    tab.click(step)
    expect tab.count(css(".drawing [tabindex]")) > 0
    first = css(".drawing > [tabindex]")
    before = tab.attribute(first, "transform")
    tab.press_in(first, "right")
    expect tab.attribute(first, "transform") != before
  }
}

test "the keyboard's grip, brush and trowel each step round the outline, and change nothing" {
  tab = open_tab("/")
  for (step, tool) in [("Outline", "grip"), ("Fragile", "brush"), ("Wax", "trowel")] {
    tab.click(role(:tab, step))
    label = "Keyboard {tool}"
    expect tab.attribute(label, "aria-valuemax") == "229"
    expect tab.attribute(label, "aria-valuenow") == "0"
    for (key, point) in [("left", "229"), ("shift+right", "4")] {
      tab.press_in(label, key)
      expect tab.attribute(label, "aria-valuenow") == point
    }

    expect tab.is_disabled("Undo")
  }
}

test "the keyboard's trowel aims a plug as it moves" {
  tab = open_with(block())
  tab.click(role(:tab, "Wax"))
  for _ in 0..13 { tab.press_in("Keyboard trowel", "shift+right") }
  tab.press_in("Keyboard trowel", "space")
  for _ in 0..8 { tab.press_in("Keyboard trowel", "shift+right") }
  expect tab.is_visible("This plug would be 20 mm across, hiding 40 mm of the outline.")
}
