import test_tabs { BrowserTab, css, open_tab, role }
import ./fixtures {
  drag, drag_handle, on_block, open_with, point_to, press, pulls_in, save_from_elsewhere,
  saved_design, verdict, volumes_in, warnings_in,
}
import ./samples { block, half_packed_block, one_piece_brick, packed_block }

with test_tabs

fn saved_ends(tab: BrowserTab) -> List<(Int, Int)> {
  saved_design(tab).wax.map(plug => (plug.from, plug.to))
}

// This takes the keyboard's trowel to a point that's a multiple of five, and chooses it.
fn choose(tab: BrowserTab, point: Int) {
  loop {
    now = tab.attribute("Keyboard trowel", "aria-valuenow")?.to_int() else panic("it has no place")
    if now == point { return tab.press_in("Keyboard trowel", "space") }
    tab.press_in("Keyboard trowel", if now < point { "shift+right" } else { "shift+left" })
  }
}

fn open_wax(design: Design) -> BrowserTab {
  tab = open_with(design)
  tab.click(role(:tab, "Wax"))
  tab
}

test "Wax is the step between Fragile and Mold" {
  tab = open_wax(block())
  expect tab.texts(role(:tab)) == ["Outline", "Fragile", "Wax", "Mold", "Pour"]
  expect tab.is_visible("Nothing is packed yet.") and tab.is_disabled("Clear all wax")
}

test "two presses place a plug, which she sees first, as one step for Undo" {
  tab = open_wax(block())
  press(tab, on_block(85, 0))
  point_to(tab, on_block(60, 0))
  expect tab.count(css(".plug-preview.refused")) == 1
  point_to(tab, on_block(65, 0))
  expect tab.count(css(".plug-preview:not(.refused) .filling")) == 1 and saved_ends(tab) == []
  expect tab.is_visible("This plug would be 20 mm across, hiding 40 mm of the outline.")
  press(tab, on_block(65, 0))
  expect saved_ends(tab) == [(65, 105)] and verdict(tab) == "This mold comes off"
  expect tab.count(css(".plug-preview")) == 0
  tab.click("Undo")
  expect saved_design(tab) == block() and tab.is_disabled("Undo")
}

test "a finger drags a plug from one end to the other" {
  tab = open_wax(block())
  tab.finger_down(css(".drawing"), 92, -123)
  tab.finger_move(css(".drawing"), 215, -123)
  expect tab.count(css(".plug-preview .filling")) == 1
  tab.finger_up()
  expect saved_ends(tab) == [(65, 105)]
}

test "a plug is placed by keys, and clearing the wax gives the first report again" {
  tab = open_wax(block())
  before = tab.texts(css(".report"))
  for point in [65, 105] { choose(tab, point) }
  expect saved_ends(tab) == [(65, 105)] and tab.texts(css(".report")) != before
  tab.click("Clear all wax")
  expect tab.texts(css(".report")) == before and saved_design(tab) == block()
}

test "a plug that's refused changes nothing, and she's told why" {
  set_time_limit(120s)
  touches = "face would run inside the fossil, or touch it between its ends."
  for (design, ends, reason) in [
    (block(), [60, 110], touches),
    (block(), [85, 185], touches),
    (block(), [10, 20], touches),
    (half_packed_block(), [65, 95], "would partly overlap W1."),
    (block(lines: [55, 85, 210, 45]), [65, 105], "would bury the dividing line between A and B."),
    (block(lines: [85, 210, 45]), [65, 105], "would bury the right lip of the opening."),
  ] {
    tab = open_wax(design)
    for point in ends { choose(tab, point) }
    expect tab.has_text(css(".toast"), reason)
    expect saved_design(tab) == design and tab.is_disabled("Undo")
    tab.close()
  }
}

test "a larger plug replaces one that lies under it" {
  tab = open_wax(half_packed_block())
  for point in [65, 105] { choose(tab, point) }
  expect tab.texts(css(".plugs li")) == ["W1: 20 mm across, hiding 40 mm of the outline"]
}

test "one plug is removed, and the other takes its name" {
  tab = open_wax(block().packed(65, 80).packed(80, 105))
  tab.click("Remove W1")
  expect saved_ends(tab) == [(80, 105)] and tab.texts(css(".plug-label")) == ["W1"]
}

test "a first end is forgotten on Escape, on another step, and when the design is replaced" {
  tab = open_wax(block())
  for way in 0..5 {
    choose(tab, 125)
    expect tab.is_visible("Now choose the other end.")
    match way {
      0 => tab.press("escape")
      1 => tab.click("Cancel")
      2 => choose(tab, 125)
      3 => for step in ["Mold", "Wax"] { tab.click(role(:tab, step)) }
      else => save_from_elsewhere(tab, one_piece_brick())
    }

    expect tab.count(css(".plug-preview")) == 0 and tab.is_visible("Nothing is packed yet.")
  }
}

test "either end is dragged, as one step for Undo, and stays if it's dropped where it can't go" {
  tab = open_wax(packed_block())
  drag_handle(tab, "First end of W1", on_block(65, 10))
  drag_handle(tab, "Second end of W1", on_block(85, 5))
  drag_handle(tab, "Second end of W1", on_block(95, 0))
  expect saved_ends(tab) == [(75, 100)] and tab.has_text(css(".toast"), "inside the fossil")
  tab.click("Undo")
  expect saved_ends(tab) == [(75, 105)]
}

test "a tap on a knob starts a plug that shares that end, and each can then be dragged from it" {
  tab = open_wax(block().packed(65, 85))
  tab.click("Second end of W1")
  press(tab, on_block(85, 0))
  expect saved_ends(tab) == [(65, 85), (85, 105)]
  drag(tab, [on_block(73.7, 8.7), on_block(70, 10)])
  expect saved_ends(tab) == [(65, 80), (85, 105)]
}

test "the keys move an end as far as the next plug, and remove a plug" {
  tab = open_wax(block().packed(65, 84).packed(85, 105))
  tab.press_in("First end of W1", "shift+right")
  for _ in 0..2 { tab.press_in("Second end of W1", "right") }
  expect saved_ends(tab) == [(70, 85), (85, 105)] and tab.is_focused("Second end of W1")
  expect tab.is_visible("That plug would partly overlap W2.")
  tab.press("delete")
  expect saved_ends(tab) == [(85, 105)]
}

const find = "Find where to pack"

test "the block's plug is found, and then no more is needed" {
  tab = open_wax(block())
  tab.click(find)
  expect saved_design(tab) == packed_block() and tab.is_visible("Added 1 plug of wax.")
  tab.click(find)
  expect tab.is_visible("The mold already comes off, so no more wax is needed.")
  tab.click("Undo")
  expect saved_design(tab) == block() and tab.is_disabled("Undo")
}

test "she's told when no packing is found, and nothing changes" {
  tab = open_wax(block(lines: [55, 45]))
  tab.click(find)
  expect tab.has_text(css(".toast"), "No packing was found.") and tab.is_disabled("Undo")
}

test "the first screen's advice to pack with wax can be followed, and undone" {
  tab = open_tab("/")
  tab.click(role(:tab, "Wax"))
  tab.click(find)
  expect verdict(tab) == "This mold comes off"
  expect tab.count(css(".shell-piece")) == 4 and tab.count(css(".plug")) == 1
  tab.click("Undo")
  expect tab.texts(css(".flagged .tag")) == ["A1"]
  expect tab.texts(css(".flagged span")) == ["At a fragile spot, 0.9 mm deep"]
}

test "the vertebra's plan, once it's packed, is the one that README.md walks through" {
  tab = open_tab("/")
  expect verdict(tab) == "The shell comes off, but the rubber pulls on a fragile spot"
  tab.click(role(:tab, "Wax"))
  tab.click(find)
  expect verdict(tab) == "This mold comes off"
  expect tab.texts(css(".plugs li")) == ["W1: 13 mm across, hiding 14 mm of the outline"]
  expect warnings_in(tab) == ["W1 lies on a fragile spot. Seal the spot before packing it."]
  expect pulls_in(tab) == ["A toward 32°", "B toward 116°", "C toward 242°", "D toward 338°"]
  expect tab.count(css(".vents li")) == 4
  expect volumes_in(tab) == ["450 mL", "950 mL", "660 mL", "1 mL"]
}

test "a line at a plug's end skips over it, and a number or a layout keeps the wax" {
  tab = open_wax(block(lines: [55, 65, 210, 45]))
  for point in [65, 105] { choose(tab, point) }
  tab.click("Mold")
  tab.press_in("Dividing line between A and B", "right")
  expect saved_design(tab).division.lines() == [55, 105, 210, 45]
  for button in ["5 pieces", "Find a layout that works"] {
    tab.click(button)
    expect saved_ends(tab) == [(65, 105)] and verdict(tab) == "This mold comes off"
  }

  expect tab.count(css(".shell-piece")) == 2
}
