import test_tabs { css, open_tab }
import ./fixtures { open_with }
import ./samples { halved_brick, vented_slot }

with test_tabs

// materials.tests works these out by hand: 84.9 mL of rubber, 278.6 of plaster and 88 of resin.
test "a brick needs no vents, and its quantities are listed" {
  tab = open_with(halved_brick())
  expect tab.is_visible("None needed. Air rises out through the opening.")
  expect tab.texts(css(".quantities td")) == [
    "Silicone", "85 mL", "98 g", "Plaster, dry", "280 mL", "310 g", "Resin, one cast", "88 mL",
    "93 g",
  ]
  expect tab.has_text(css(".quantities p"), "into 190 mL of water")
}

test "the arm that has no opening gets a vent, in the list and on the drawing" {
  tab = open_with(vented_slot())
  expect tab.texts(css(".vents span")) == ["23 mm right, 0 mm below the opening"]
  expect tab.texts(css(".vents small")) == ["In piece A, for air 20.0 mm deep"]
  tab.click("Pour")
  expect tab.attribute(css(".vent"), "d") == "M31 0L31 -15"
  expect tab.texts(css(".vent-label")) == ["V1"] and tab.count(css(".bubble")) == 1
}

// With 8 pieces, V4 starts on the line between B and C, and rises just inside B.
test "the vertebra's vents name each piece that they run through, on paper too" {
  tab = open_tab("/")
  expect tab.texts(css(".vents small")).map(it => it.cut(',').0)
    == ["In piece D", "In piece D", "In piece A", "In piece A"]
  tab.click("8 pieces")
  for is_printing in [false, true] {
    tab.set_printing(is_printing)
    expect tab.texts(css(".vents small")) == [
      "In piece G, for air 20.2 mm deep",
      "In pieces G and H, for air 14.3 mm deep",
      "In pieces B and A, for air 14.3 mm deep",
      "In pieces C and B, for air 20.2 mm deep",
    ]
  }
}
