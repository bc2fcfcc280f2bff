// The report's warnings, under "Before you build".
import test_tabs { css }
import ./fixtures { open_with, verdict, warnings_in }
import ./samples { sealed_slot, slab }
import ./starts

with test_tabs

fn cup_of(mm: Int) -> Text {
  "Build a pouring cup at least {mm} mm above the opening's lower rim."
}

test "a slab is told to have a cup as it's tilted, and still comes off" {
  tab = open_with(slab())
  tab.click("Pour")
  for (tilt, cup_mm) in [(0, 0), (16, 0), (17, 1), (30, 14), (-30, 14)] {
    tab.type("Tilt", "{tilt}")
    expect tab.is_visible("Before you build") == (cup_mm > 0)
    expect warnings_in(tab) == if cup_mm > 0 { [cup_of(cup_mm)] } else { List<Text>() }
    expect verdict(tab) == "This mold comes off"
  }
}

// Its top is 26.01 mm above the lower rim, and that's rounded up.
test "the shark tooth needs a cup when it's tilted 30°" {
  var design = starts.from_specimen(:tooth)
  design.settings.tilt_degrees = 30
  tab = open_with(design)
  expect verdict(tab) == "This mold comes off" and warnings_in(tab) == [cup_of(27)]
}

test "a narrow opening or a narrow shell is named with its width" {
  expect warnings_in(open_with(slab(lips: (49, 51)))) == ["The opening is only 2.0 mm wide."]
  expect warnings_in(open_with(slab(lines: [52, 48]))) == ["Shell B is only 4.0 mm wide."]
  for design in [slab(lips: (49, 52)), slab(lines: [53, 48])] {
    expect not open_with(design).is_visible("Before you build")
  }
}

// The high corner is 51 sin 30° - 16 cos 30° = 11.6 mm above the lower rim.
test "the warnings come in order, right under the verdict, and on paper too" {
  tab = open_with(slab(lips: (49, 51), lines: [54, 50, 47], tilt_degrees: 30))
  for is_printing in [false, true] {
    tab.set_printing(is_printing)
    expect tab.texts(css(".verdict + section h2")) == ["Before you build"]
    expect warnings_in(tab) == [
      cup_of(12),
      "The opening is only 2.0 mm wide.",
      "Shell B is only 4.0 mm wide.",
      "Shell C is only 3.0 mm wide.",
    ]
    (above, below) = (tab.bounding_box(css(".verdict")), tab.bounding_box(css(".before-building")))
    expect below.x == above.x and 0.0 < below.y - above.y - above.height < 30.0
  }
}

test "a mold with a stuck shell has its warnings, and one that can't be built has none" {
  stuck = open_with(slab(lips: (49, 51), lines: []))
  expect verdict(stuck) == "Shell A won’t come off" and stuck.is_visible("Before you build")
  sealed = open_with(sealed_slot())
  expect verdict(sealed) == "The opening is sealed over"
    and not sealed.is_visible("Before you build")
}
