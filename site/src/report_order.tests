// The report's removal order, and the stuck shells that it lists when there's none.
import json
import test_tabs { BrowserTab, css, open_tab }
import ./design { Design }
import ./exact
import ./fixtures { choose_specimen, open_file, open_with, transform_of, verdict }
import ./master { Master }
import ./plan { Plan }
import ./samples { halved_brick, keyed, locked_brick, slab, wedge, wedged_notch }
import ./shapes { at }
import ./sliding { Direction }
import ./specimens { Specimen }
import ./starts

with test_tabs

test "a brick's order is listed, and its arrows point the same ways" {
  tab = open_with(halved_brick())
  expect verdict(tab) == "This mold comes off"
  expect tab.texts(css(".order li")) == [
    "Slide shell A toward 90°, clear at 90° only Tight",
    "Slide shell B toward 270°, clear at 270° only Tight",
    "Peel the rubber in the order A, B, each the way its shell went",
  ]
  expect tab.attribute(css(".order li:nth-child(2) path"), "transform") == "rotate(180)"
  expect tab.attribute(css(".piece-label.tint-0 .pull"), "transform") == "rotate(0)"
  expect tab.attribute(css(".piece-label.tint-1 .pull"), "transform") == "rotate(180)"
}

test "a mold of one piece comes off in two steps" {
  tab = open_tab("/")
  open_file(tab, json.encode(wedge()).bytes)
  expect verdict(tab) == "This mold comes off"
  expect tab.texts(css(".order li")) == [
    "Slide shell A toward 180°, clear from 147° to 213°",
    "Peel the rubber the way its shell went",
  ]
}

// Shell D once read "toward 11:30", which is 345°, and it catches if it's pulled that way.
test "the first screen's order gives each pull to the degree" {
  tab = open_tab("/")
  expect tab.texts(css(".order li"))[..4] == [
    "Slide shell A toward 30°, clear from 29° to 39°",
    "Slide shell B toward 116°, clear from 89° to 143°",
    "Slide shell C toward 242°, clear from 218° to 264°",
    "Slide shell D toward 338°, clear from 321° to 340°",
  ]
  expect tab.has_text(css(".bearings"), "clockwise from straight up")
  expect tab.has_text(css(".bearings"), "shell alone, and the rubber must keep to the bearing")
}

// An arrow is drawn pointing right, so it's turned by 90° less than its bearing.
test "the first screen's arrows point along the same bearings" {
  tab = open_tab("/")
  for piece, turn in [300.0, 26.0, 152.0, 248.0] {
    for arrow in [".order li:nth-child({piece + 1}) path", ".piece-label.tint-{piece} .pull"] {
      expect transform_of(tab, arrow)[0].is_near(turn, 0.001)
    }
  }
}

fn range_for(tab: BrowserTab, letter: Str) -> Text {
  step = tab.texts(css(".order li")).first_where(it => it.starts_with("Slide shell {letter}"))
  step?.cut_text(", ").1 else panic("it has no range")
}

test "a range may pass 0°, and no specimen has a tight step or a warning" {
  tab = open_tab("/")
  for specimen in Specimen.all {
    choose_specimen(tab, specimen)
    expect tab.count(css(".range")) > 0 and tab.count(css(".tight")) == 0
    expect not tab.is_visible("Before you build")
    if specimen == :trilobite { expect range_for(tab, "B") == "clear from 178° to 184°" }
    if specimen == :tooth { expect range_for(tab, "C") == "clear from 310° to 50°" }
  }
}

test "a slab's halves are both tight, and it still comes off" {
  tab = open_with(slab())
  expect tab.texts(css(".range")) == ["clear at 90° only Tight", "clear at 270° only Tight"]
  expect verdict(tab) == "This mold comes off"
}

test "a shell's range opens out toward the side where its neighbor has gone" {
  tab = open_with(slab(lines: [52, 48]))
  expect tab.texts(css(".order .letter")) == ["A", "B", "C"]
  expect tab.texts(css(".order li"))[1] == "Slide shell B toward 180°, clear from 90° to 180°"
}

test "each shell slides clear when it's pulled as the order words it" {
  set_time_limit(120s)
  for specimen in Specimen.all { expect_clear_as_worded(starts.from_specimen(specimen)) }
}

fn expect_clear_as_worded(design: Design) {
  (master, mold) = (Master(design), Plan.for_design(design).mold)
  lines = open_with(design).texts(css(".order li"))
  var on = List.filled_by(mold.pieces.size, piece => piece)
  for line in lines[..mold.pieces.size] {
    ["Slide", "shell", letter, "toward", degrees, ..] = line.words().list() else panic("not a step")
    piece = "ABCDEFGH".find(letter[0]) else panic("not a letter")
    angle = (degrees.replace("°,", "").to_float() else panic("not an angle")).to_radians()
    tip = exact.Point.nearest(at(angle.sin(), -angle.cos()) * 100.0)
    on.retain(other => other != piece)
    walls = mold.core(master) + on.flat_map(other => exact.edges(mold.pieces[other].shell))
    shell = exact.edges(mold.pieces[piece].shell)
    expect sliding.slides_clear(shell, walls, Direction { x: tip.x, y: tip.y })
  }

  expect on.is_empty()
}

// The slopes are at 45°, but rounded to micrometers, so a pull straight along one catches.
test "a piece that's keyed into a notch is listed after the two that hold it" {
  tab = open_with(keyed())
  expect tab.texts(css(".order .letter")) == ["A", "C", "B", "D", "E"]
  expect tab.texts(css(".order li"))[2] == "Slide shell B toward 0°, clear from 316° to 44°"
}

test "no order is listed while one shell is locked" {
  tab = open_with(locked_brick())
  expect verdict(tab) == "Shell B won’t come off"
  expect tab.count(css(".order li")) == 0
  expect tab.texts(css(".stuck-shells .letter")) == ["B"]
  expect tab.texts(css(".piece-label.stuck")) == ["B"]
  expect tab.count(css(".tint-1 .hook")) == 1 and tab.count(css(".tint-0 .hook")) == 0
}

test "a piece that's only held by its neighbors is told apart from those that are hooked" {
  tab = open_with(wedged_notch())
  expect verdict(tab) == "Shells A, B and C won’t come off"
  expect tab.texts(css(".stuck-shells span")) == [
    "Hooked on the rubber in every direction tried",
    "Held in by another shell that’s stuck",
    "Hooked on the rubber in every direction tried",
  ]
}
