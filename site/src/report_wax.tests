// What wax adds to the report, and what it changes there.
import test_tabs { css }
import ./fixtures { all_clear, open_with, verdict, volumes_in, warnings_in }
import ./samples { block, design_of, half_packed_block, packed_block }
import ./shapes { slotted }

with test_tabs

const seal_first = "lies on a fragile spot. Seal the spot before packing it."

test "the block is stuck without wax, and its report has none" {
  tab = open_with(block())
  expect verdict(tab) == "Shell A won’t come off" and tab.count(css(".vents li")) == 1
  expect volumes_in(tab) == ["280 mL", "630 mL", "420 mL"]
  expect not tab.texts(css(".report")).join("").lower_ascii().contains("wax")
}

test "the block comes off with wax in its notch, and the wax is in the report, on paper too" {
  tab = open_with(packed_block())
  for is_printing in [false, true] {
    tab.set_printing(is_printing)
    expect verdict(tab) == "This mold comes off"
    expect tab.texts(css(".order li")) == [
      "Slide shell A toward 90°, clear at 90° only Tight",
      "Slide shell B toward 270°, clear at 270° only Tight",
      "Peel the rubber in the order A, B, each the way its shell went",
      "Pick out the wax",
    ]
    expect tab.is_visible(all_clear) and tab.count(css(".vents li")) == 0
    expect tab.is_visible("W1: 20 mm across, hiding 40 mm of the outline")
    expect tab.is_visible("The cast won’t show what’s hidden under the wax.")
    expect volumes_in(tab) == ["270 mL", "620 mL", "440 mL", "22 mL"]
    expect tab.texts(css(".quantities td"))[9..] == ["Wax", "22 mL", "20 g"]
    expect warnings_in(tab).is_empty()
  }
}

test "wax that slopes across the notch leaves an undercut, which is fragile if the floor is" {
  tab = open_with(half_packed_block())
  expect tab.texts(css(".plugs li")) == ["W1: 22 mm across, hiding 30 mm of the outline"]
  expect verdict(tab) == "Shell A won’t come off" and volumes_in(tab)[3] == "11 mL"
  expect tab.texts(css(".flagged span")) == ["Too deep for this rubber, 10.0 mm deep"]
  fragile = open_with(block(fragile: List.filled_by(20, step => 75 + step)).packed(75, 105))
  expect fragile.texts(css(".flagged span")) == ["At a fragile spot, 10.0 mm deep"]
}

test "wax over all of a fragile notch leaves no flag, and one warning" {
  tab = open_with(block(fragile: List.filled_by(20, step => 75 + step)).packed(65, 105))
  expect verdict(tab) == "This mold comes off" and tab.count(css(".flagged li")) == 0
  expect warnings_in(tab) == ["W1 {seal_first}"]
}

test "the warnings about wax come last, and only for plugs on fragile spots" {
  design = block(lines: [47, 210, 45], fragile: [90]).packed(85, 105).packed(65, 85)
  tab = open_with(design)
  expect warnings_in(tab) == ["The opening is only 2.0 mm wide.", "W2 {seal_first}"]
  expect tab.count(css(".plugs li")) == 2 and volumes_in(tab)[3] == "11 mL"
}

test "a mold that can't be built lists its wax, but still has no warning" {
  tab = open_with(design_of(slotted(), [45, 130, 35], fragile: [40]).packed(35, 45))
  expect verdict(tab) == "The opening is sealed over"
  expect tab.count(css(".plugs li")) == 1 and warnings_in(tab).is_empty()
}
