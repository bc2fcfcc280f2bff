import test_tabs { BrowserTab, css, open_tab }
import ./fixtures {
  choose_specimen, drag, on_block, on_brick, open_file, open_with, point_to, saved_design,
  start_drag,
}
import ./samples { block, halved_brick, packed_block }
import ./shapes { at, brick }

with test_tabs

const size_field = "Size of the section, in mm"
const length_field = "Length of the fossil, in mm"

fn open_outline() -> BrowserTab {
  tab = open_with(halved_brick(fragile: [70]))
  tab.click("Outline")
  tab
}

fn enter(tab: BrowserTab, field: Str, text: Str) {
  tab.type(field, text)
  tab.press("enter")
}

test "pulling the outline keeps its marks and lines, and stops before it crosses itself" {
  tab = open_outline()
  drag(tab, [on_brick(10, 20), on_brick(10, 12), on_brick(10, -9)])
  design = saved_design(tab)
  expect design.fossil.points[90].mm().distance(at(10, 12)) < 0.2
  expect design.fragile_spots() == [[70]] and design.division == halved_brick().division
}

test "a press that's far from the outline takes hold of nothing" {
  tab = open_outline()
  drag(tab, [on_brick(20, 10), on_brick(25, 12)])
  expect tab.is_disabled("Undo")
}

test "twice the size and half the length takes twice the resin" {
  tab = open_outline()
  enter(tab, size_field, "80")
  enter(tab, length_field, "50")
  expect saved_design(tab).fossil.bounds().extent() == at(80, 40)
  expect tab.texts(css(".quantities td"))[7] == "180 mL"
}

test "a size that's out of range is turned down, with the reason" {
  tab = open_outline()
  enter(tab, size_field, "9000")
  expect tab.is_visible("Give a size from 20 to 500 mm.")
  expect tab.value(size_field) == "40" and tab.is_disabled("Undo")
}

test "a length is taken from 5 to 2000 mm, and the field puts any other back as she leaves it" {
  tab = open_tab("/")
  tab.click("Outline")
  for length in ["4", "2001"] {
    enter(tab, length_field, length)
    expect tab.has_text(css(".quantities p"), "For a fossil 70 mm long") and tab.is_disabled("Undo")
  }

  tab.focus("Name")
  expect tab.value(length_field) == "70"
  for (length, water) in [("5", "350 mL"), ("2000", "9.2 L")] {
    enter(tab, length_field, length)
    expect tab.texts(css(".quantities p"))
      == ["For a fossil {length} mm long, with 10% spare. Mix the plaster into {water} of water."]
  }
}

test "a name that's half entered is kept when a drag begins, and so is the drag" {
  tab = open_outline()
  tab.type("Name", "Rib")
  drag(tab, [on_brick(10, 20), on_brick(10, 12)])
  expect saved_design(tab).name == "Rib" and saved_design(tab).fossil != brick()
}

test "a name that has just been typed is in the file that the shortcut downloads" {
  tab = open_outline()
  tab.type("Name", "Rib")
  tab.press("ctrl+s")
  expect tab.downloads().map(file => file.name) == ["Rib mold.json"]
}

test "a file's name leaves out the spaces round the fossil's, and has one even if that's blank" {
  tab = open_tab("/")
  tab.click("Outline")
  for name in ["   ", " Rib "] {
    enter(tab, "Name", name)
    tab.click("Download the design")
  }

  expect tab.downloads().map(file => file.name) == ["Fossil mold.json", "Rib mold.json"]
}

// This goes by the fields that the panel has, so that one that's added later is tried too.
test "the shortcut and the button download the same file, whichever field she's in" {
  labels = open_outline().texts(css(".controls label"))
  expect labels.size >= 3
  for index, label in labels {
    tab = open_outline()
    tab.type(label, "75")
    tab.press("ctrl+s")
    expect tab.is_focused(label)
    tab.click("Download the design")
    [by_shortcut, by_button] = tab.downloads()[2 * index..] else panic("there should be two")
    expect by_shortcut.body == by_button.body
    tab.click("Undo")
    expect tab.is_disabled("Undo")
  }
}

// A press moves the outline by 10 of the drawing's units, which is 0.86 mm on the brick.
test "the outline can be reshaped with the keyboard alone" {
  tab = open_outline()
  expect tab.count(css(".drawing [tabindex]")) == 1
  for key in ["shift+right", "shift+right", "+"] { tab.press_in("Keyboard grip", key) }
  expect saved_design(tab).fossil.points[10].mm().distance(at(10, -0.86)) < 0.01
  for key in ["-", "-"] { tab.press_in("Keyboard grip", key) }
  expect saved_design(tab).fossil.points[10].mm().distance(at(10, 0.86)) < 0.1
  expect saved_design(tab).fossil.points[90].mm() == at(10, 20)
}

fn expect_doubled_plug(tab: BrowserTab) {
  expect tab.texts(css(".plugs li")) == ["W1: 40 mm across, hiding 80 mm of the outline"]
  expect tab.texts(css(".quantities td"))[9..11] == ["Wax", "88 mL"]
}

test "a plug is resized with the outline, and outlasts a reload and a download" {
  tab = open_with(packed_block())
  tab.click("Outline")
  enter(tab, size_field, "200")
  expect_doubled_plug(tab)
  tab.reload()
  expect_doubled_plug(tab)
  tab.click("Download the design")
  choose_specimen(tab, :trilobite)
  expect tab.count(css(".plug")) == 0
  open_file(tab, tab.downloads()[0].body)
  expect_doubled_plug(tab)
}

const plug_lost = "W1 no longer fits the outline, and was removed."

test "a plug goes if the floor is pulled up through its face, and one Undo brings back both" {
  design = packed_block()
  tab = open_with(design)
  tab.click("Outline")
  start_drag(tab, [on_block(75, 10)])
  for (y, plugs) in [(-3.0, 0), (5.0, 1), (-3.0, 0)] {
    point_to(tab, on_block(75, y))
    expect tab.count(css(".plug")) == plugs and not tab.is_visible(plug_lost)
  }

  tab.pointer_up()
  expect saved_design(tab).wax.is_empty() and tab.is_visible(plug_lost)
  tab.click("Undo")
  expect saved_design(tab) == design and tab.is_disabled("Undo")
}

// The plug is 1 mm thick. Its ends follow the pull too, so each press takes 0.9 mm off that.
test "a plug goes, and she's told, when a key pulls the floor through its face" {
  tab = open_with(block().packed(74, 96))
  tab.click("Outline")
  for _ in 0..17 { tab.press_in("Keyboard grip", "shift+right") }
  for _ in 0..2 { tab.press_in("Keyboard grip", "+") }
  expect saved_design(tab).wax.is_empty() and tab.is_visible(plug_lost)
}

test "a plug goes, and she's told, when a smaller size rounds its hollow away" {
  dented = block().fossil.pulled(20, at(0, 0.001), 1.0) else panic("it's sound")
  tab = open_with(block().reshaped(dented).packed(19, 21))
  tab.click("Outline")
  enter(tab, size_field, "20")
  expect saved_design(tab).wax.is_empty() and tab.is_visible(plug_lost)
}
