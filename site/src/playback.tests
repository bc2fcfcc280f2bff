import random
import test_tabs { BrowserTab, css, open_tab, wait }
import ./design { Design }
import ./fixtures { open_with, save_from_elsewhere, transform_of, verdict }
import ./samples { design_of, halved_brick, keyed, locked_brick, tucked_slot }
import ./shapes { slotted }

with test_tabs

fn place_of(tab: BrowserTab, selector: Str) -> Text {
  tab.attribute(css(selector), "transform") else "missing"
}

test "the mold pulls apart in order, and closes again" {
  tab = open_with(halved_brick())
  tab.click("Pull apart")
  wait(1s)
  expect tab.is_visible("Shell B slides clear")
  expect place_of(tab, ".shell-group.tint-0") == "translate(23.8 0)"
  expect place_of(tab, ".rubber-group.tint-0") == "translate(0 0)"
  wait(3s)
  expect place_of(tab, ".shell-group.tint-1") == "translate(-23.8 0)"
  expect place_of(tab, ".rubber-group.tint-1") == "translate(-11.9 0)"
  tab.click("Close up")
  wait(1s)
  expect tab.is_visible("The mold is closed") and tab.value("How far apart") == "0"
}

test "moving the slider stops the playing" {
  tab = open_with(halved_brick())
  tab.click("Pull apart")
  wait(200ms)
  tab.type("How far apart", "60")
  wait(3s)
  expect tab.value("How far apart") == "60" and tab.is_visible("Rubber A peels away")
}

test "a stuck shell stays where it is, and only its ghost moves" {
  tab = open_with(locked_brick())
  expect tab.count(css(".ghost-piece")) == 0
  tab.type("How far apart", "100")
  expect tab.is_visible("Shell B catches at the red")
  expect tab.count(css(".ghost-piece")) == 1
  expect place_of(tab, ".shell-group.tint-1") == "translate(0 0)"
}

test "each shell and its rubber move along the bearing that the order gives" {
  tab = open_tab("/")
  tab.type("How far apart", "100")
  for piece, bearing in [30.0, 116.0, 242.0, 338.0] {
    for layer in ["shell", "rubber"] {
      [x, y] = transform_of(tab, ".{layer}-group.tint-{piece}") else panic("it isn't a move")
      expect x.atan2(-y).to_degrees().floor_mod(360.0).is_near(bearing, 0.05)
    }
  }
}

// The order is A, C, B, D and E, and each of the ten moves takes a tenth of the slider.
test "a piece that's keyed into a notch stays put until the two that hold it have gone" {
  tab = open_with(keyed())
  tab.type("How far apart", "19")
  expect tab.is_visible("Shell C slides clear")
  expect place_of(tab, ".shell-group.tint-1") == "translate(0 0)"
  tab.type("How far apart", "29")
  expect tab.is_visible("Shell B slides clear")
}

// Each of the eight moves takes an eighth of the slider.
test "rubber that's tucked under its neighbor stays put until that has gone" {
  tab = open_with(tucked_slot())
  tab.type("How far apart", "74")
  expect tab.is_visible("Rubber C peels away")
  expect place_of(tab, ".rubber-group.tint-1") == "translate(0 0)"
  tab.type("How far apart", "86")
  expect tab.is_visible("Rubber B peels away")
}

// Piece B lies over the slot, and the arm on the right needs a vent.
fn over_slot() -> Design { design_of(slotted(), [12, 17, 64, 130, 4]) }

fn expect_closed(tab: BrowserTab) {
  expect tab.is_visible("Pull apart") and tab.value("How far apart") == "0"
  expect tab.is_visible("The mold is closed")
}

test "a mold that's pulled apart closes once it can't be built, and stays closed after Undo" {
  tab = open_with(over_slot())
  tab.type("How far apart", "100")
  expect tab.is_enabled("Close up") and tab.count(css(".vent")) == 0
  tab.press_in("Dividing line between B and C", "left")
  expect verdict(tab) == "Piece B has no room for a shell"
  expect_closed(tab)
  expect tab.is_visible(css(".vent")) and tab.is_visible(css(".vent-label"))
  tab.click("Undo")
  wait(1s)
  expect_closed(tab)
  tab.click("Pull apart")
  wait(10s)
  expect tab.value("How far apart") == "100" and tab.is_enabled("Close up")
}

type Act = play | slide | pause | narrow | widen | undo | redo | other_tab_seals | other_tab_mends

test "whatever is done, a mold is closed unless it can be built" {
  set_time_limit(120s)
  tab = open_with(over_slot())
  var rng = random.new(1)
  for _ in 0..300 {
    match Act.all[rng.below(Act.all.size)] {
      :play => tab.press("p")
      :slide => if tab.is_enabled("How far apart") { tab.type("How far apart", "70") }
      :pause => wait(200ms)
      :narrow => tab.press_in("Dividing line between B and C", "left")
      :widen => tab.press_in("Dividing line between B and C", "right")
      :undo => tab.press("ctrl+z")
      :redo => tab.press("ctrl+shift+z")
      :other_tab_seals => save_from_elsewhere(tab, design_of(slotted(), [42, 80, 130, 38]))
      :other_tab_mends => save_from_elsewhere(tab, over_slot())
    }

    if tab.is_visible("There are none until the mold can be built.") {
      expect_closed(tab)
    } else {
      expect tab.is_enabled(css(".pull-bar button")) and tab.is_enabled("How far apart")
    }
  }
}
