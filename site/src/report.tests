import test_tabs { css }
import ./fixtures { open_with, verdict }
import ./shapes { brick, design_of }

with test_tabs

test "a brick's order is listed, and its arrows point the same ways" {
  tab = open_with(design_of(brick(), [25, 80, 15]))
  expect verdict(tab) == "This mold comes off"
  expect tab.texts(css(".order li")) == [
    "Slide shell A toward 3 o’clock",
    "Slide shell B toward 9 o’clock",
    "Peel each rubber piece the way its shell went",
  ]
  expect tab.attribute(css(".piece-label.tint-0 .pull"), "transform") == "rotate(0)"
  expect tab.attribute(css(".piece-label.tint-1 .pull"), "transform") == "rotate(180)"
}

test "no order is listed while one shell is locked" {
  tab = open_with(design_of(brick(), [25, 35, 15]))
  expect verdict(tab) == "Shell B won’t come off"
  expect tab.count(css(".order li")) == 0
  expect tab.texts(css(".stuck-shells .letter")) == ["B"]
  expect tab.texts(css(".piece-label.stuck")) == ["B"]
}
