// How deep the page says that undercuts are, on outlines that she has drawn.
import test_tabs { BrowserTab, css }
import ./design { Design }
import ./fixtures { open_with, verdict }
import ./samples { slot_under, small_lip }
import ./shapes { at }

with test_tabs

const caught = "The shell comes off, but the rubber is caught"

fn open_in_two_pieces(design: Design) -> BrowserTab {
  tab = open_with(design)
  expect tab.count(css(".shell-piece")) == 2 and tab.has_text(css(".order"), "A toward 90°")
  tab
}

fn flags(tab: BrowserTab) -> List<Text> { tab.texts(css(".flagged span")) }

fn too_deep(mm: Int) -> Text { "Too deep for this rubber, {mm}.0 mm deep" }

test "a roof that rises 12 mm in steps catches the rubber, as a slope does" {
  steps = open_in_two_pieces(slot_under([
    (36, -8), (32, -8), (32, -12), (28, -12), (28, -16), (24, -16), (24, -12), (20, -12), (20, -8),
    (16, -8),
  ]))

  expect verdict(steps) == caught
  expect flags(steps) == [too_deep(8), too_deep(12), too_deep(12), too_deep(8)]
  slope = open_in_two_pieces(slot_under([(26, -16)]))
  expect verdict(slope) == caught and flags(slope) == [too_deep(12)]
}

fn two_steps(first: F64, second: F64) -> Design {
  slot_under([(36, first), (32, first), (32, second), (20, second), (20, first), (16, first)])
}

test "two steps of 3 mm catch the rubber, and two of 2 mm don't" {
  deep = open_in_two_pieces(two_steps(-7, -10))
  expect verdict(deep) == caught and flags(deep) == [too_deep(6), too_deep(6)]
  shallow = open_in_two_pieces(two_steps(-6, -8))
  expect verdict(shallow) == "This mold comes off"
  expect shallow.has_text(css(".mild"), "up to 4.0 mm deep")
}

test "a lip of 1 mm on a large block is 1 mm deep, and is only flagged if it's fragile" {
  var design = small_lip()
  tab = open_in_two_pieces(design)
  expect verdict(tab) == "This mold comes off" and flags(tab).is_empty()
  expect tab.has_text(css(".mild"), "up to 1.0 mm deep")
  design.mark(design.fossil.stretches_near(at(90, 0), at(100, 0), 4.0), true)
  expect flags(open_in_two_pieces(design)) == List.filled(2, "At a fragile spot, 1.0 mm deep")
}
