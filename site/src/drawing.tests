import test_tabs { BrowserTab, css }
import ./fixtures { open_with }
import ./shapes { at, brick, design_of }
import ./vec { Bounds, Vec }

with test_tabs

// The box around a path that's drawn in millimeters, to the nearest one.
fn bounds_of(tab: BrowserTab, selector: Str) -> (Vec, Vec) {
  path = tab.attribute(css(selector), "d") else panic("nothing is drawn")
  points = path.replace("M", "").replace("Z", "").split('L').list().map(pair => {
    (x, y) = pair.cut(' ')
    at((x.to_float() else 0.0).round(), (y?.to_float() else 0.0).round())
  })

  bounds = Bounds.around(points)
  (bounds.low, bounds.high)
}

test "the fossil, its mark and each layer of each piece are drawn where they lie" {
  tab = open_with(design_of(brick(), [25, 70, 15], fragile: [44, 45, 46]))
  expect bounds_of(tab, ".fossil") == (at(0, 0), at(40, 20))
  expect bounds_of(tab, ".fragile-spot") == (at(40, 4), at(40, 7))
  expect bounds_of(tab, ".tint-0 .rubber-piece") == (at(25, -5), at(45, 25))
  expect bounds_of(tab, ".tint-0 .shell-piece") == (at(25, -15), at(55, 35))
  expect bounds_of(tab, ".tint-1 .rubber-piece") == (at(-5, -5), at(30, 25))
  expect bounds_of(tab, ".tint-1 .shell-piece") == (at(-15, -15), at(30, 35))
}

test "the scale bar measures true against the fossil" {
  tab = open_with(design_of(brick(), [25, 80, 15]))
  expect tab.texts(css(".scale-bar text")) == ["20 mm"]
  bar = tab.bounding_boxes(css(".scale-bar rect"))
  expect ((bar[4].x - bar[0].x) / tab.bounding_box(css(".fossil")).width).is_near(16.0 / 40.0, 0.01)
}
