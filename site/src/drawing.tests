import test_tabs { BrowserTab, css, open_tab, wait }
import ./fixtures { open_with, points_of, save_from_elsewhere, transform_of }
import ./samples {
  any_design, block, design_of, half_packed_block, halved_brick, halved_pocket, packed_block,
  uneven_brick, vented_slot,
}
import ./shapes { at, brick, toothed }
import ./vec { Bounds, Vec }

with test_tabs

// The box around a path that's drawn in millimeters, to the nearest one.
fn bounds_of(tab: BrowserTab, selector: Str) -> (Vec, Vec) {
  bounds = Bounds.around(points_of(tab, selector).map(it => at(it.x.round(), it.y.round())))
  (bounds.low, bounds.high)
}

test "the fossil, its mark and each layer of each piece are drawn where they lie" {
  tab = open_with(uneven_brick(fragile: [44, 45, 46]))
  expect bounds_of(tab, ".fossil") == (at(0, 0), at(40, 20))
  expect bounds_of(tab, ".fragile-spot") == (at(40, 4), at(40, 7))
  expect bounds_of(tab, ".tint-0 .rubber-piece") == (at(25, -5), at(45, 25))
  expect bounds_of(tab, ".tint-0 .shell-piece") == (at(25, -15), at(55, 35))
  expect bounds_of(tab, ".tint-1 .rubber-piece") == (at(-5, -5), at(30, 25))
  expect bounds_of(tab, ".tint-1 .shell-piece") == (at(-15, -15), at(30, 35))
}

test "the scale bar measures true against the fossil" {
  tab = open_with(halved_brick())
  expect tab.texts(css(".scale-bar text")) == ["20 mm"]
  bar = tab.bounding_boxes(css(".scale-bar rect"))
  expect ((bar[4].x - bar[0].x) / tab.bounding_box(css(".fossil")).width).is_near(16.0 / 40.0, 0.01)
}

test "a bubble fills the arm that has no opening, down to the slot's floor" {
  tab = open_with(vented_slot())
  tab.click("Pour")
  expect bounds_of(tab, ".bubble") == (at(23, 0), at(40, 20))
}

// This shell comes nearest to working straight down, where it's held by the top's two corners.
test "a locked shell is shaded behind the edges that catch" {
  tab = open_with(design_of(brick(), [35, 5]))
  (low, high) = bounds_of(tab, ".hook .catch")
  expect (low, high) == (at(-5, -5), at(45, 0))
  expect bounds_of(tab, ".hook .trapped") == (at(-5, -1005), high)
}

// The undercut's middle stretch is at (30, 12.5). The mold is a hair over 70 wide, around (20, 15).
test "a flag is pinned to the middle of its undercut" {
  tab = open_with(halved_pocket(fragile: [69]))
  expect tab.attribute(css(".flag"), "transform") == "translate(115.7 -28.93)"
}

fn expect_tags_apart(tab: BrowserTab) {
  tags = tab.bounding_boxes(css(".flag rect"))
  for index, tag in tags { expect not tags[..index].any(other => other.overlaps(tag)) }
}

test "each staff runs from its own pin to its own tag" {
  tab = open_tab("/")
  tab.click("2 pieces")
  for nth in 1..=4 {
    flag = ":nth-child({nth} of .flag)"
    ([x, y], [across, down]) = (transform_of(tab, flag), transform_of(tab, "{flag} g")) else {
      panic("they aren't moves")
    }

    [from, to] = points_of(tab, ":nth-child({nth} of .flag-staff)") else panic("it isn't one line")
    expect from == at(x, y) and to.distance(at(x + across, y + down)) < 0.02
  }
}

test "the vertebra in two pieces has four tags that are apart, closed or pulled apart" {
  tab = open_tab("/")
  tab.click("2 pieces")
  for apart in ["0", "100"] {
    tab.type("How far apart", apart)
    expect tab.texts(css(".flag")) == ["A1", "A2", "B1", "B2"]
    expect_tags_apart(tab)
  }
}

// The phone's tags are larger. A mold that can't be built can't be pulled apart.
test "in any mold, on any screen, the tags are apart and in the drawing" {
  set_time_limit(120s)
  tab = open_tab("/")
  tab.set_reduced_motion(true)
  var most_tags = 0
  crowded = design_of(toothed(40), [125, 41, 117])
  for index, sample in [crowded, crowded] + List.filled_by(8, seed => any_design(u32(seed))) {
    var design = copy sample
    design.fragile.fill(true)
    save_from_elsewhere(tab, design)
    if tab.count(css(".flag")) == 0 { continue }
    if index % 2 == 0 { tab.resize(1280, 800) } else { tab.resize(360, 740) }
    for step in ["Pour", "Mold", "Pull apart"] {
      if tab.is_disabled(step) { continue }
      tab.click(step)
      wait(100ms)
      expect_tags_apart(tab)
      sheet = tab.bounding_box(css(".drawing"))
      for tag in tab.bounding_boxes(css(".flag rect")) {
        expect sheet.x <= tag.x <= sheet.x + sheet.width - tag.width
        expect sheet.y <= tag.y <= sheet.y + sheet.height - tag.height
      }
    }

    most_tags = max(most_tags, tab.count(css(".flag")))
  }

  expect most_tags > 10
}

test "a plug is drawn over the true outline and its marks, and stays as the mold comes apart" {
  tab = open_with(block(fragile: [80, 81]).packed(65, 105))
  expect tab.texts(css(".key-wax")) == ["Wax"]
  for apart in ["0", "100"] {
    tab.type("How far apart", apart)
    expect bounds_of(tab, ".world > .plug") == (at(65, 0), at(85, 10))
    expect points_of(tab, ".fossil-edge") == block().fossil.path()
    expect bounds_of(tab, ".fragile-spot") == (at(70, 10), at(72, 10))
    expect tab.texts(css(".plug-label")) == ["W1"]
  }
}

test "an undercut is drawn along the face, and not along what that hides" {
  line = points_of(open_with(half_packed_block()), ".undercut-line")
  expect line.has(at(75, 5)) and not line.has(at(85, 10))
}

test "air rises into the place of the wax" {
  var tilted = packed_block()
  tilted.settings.tilt_degrees = -10
  expect points_of(open_with(tilted), ".bubble").has(at(75, 0))
}

test "no flag's tag hides a plug's label" {
  tab = open_with(block(fragile: [80]).packed(65, 85))
  (label, tags) = (tab.bounding_box(css(".plug-label")), tab.bounding_boxes(css(".flag rect")))
  expect tags.size == 2 and not tags.any(tag => tag.overlaps(label))
}
