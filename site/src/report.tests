import test_tabs { BrowserTab, css, open_tab }
import ./design { Design }
import ./exact
import ./fixtures { choose_specimen, open_with, save_from_elsewhere, transform_of, verdict }
import ./overlap
import ./plan { Plan }
import ./samples {
  any_design, block, caught_pocket, design_of, half_packed_block, halved_brick, halved_pocket,
  halved_two_pockets, keyed, locked_brick, packed_block, pierced_trilobite, sealed_slot, slab,
  specimen_with, tucked_slot, under_ledge, wedged_notch,
}
import ./shapes { at, outline_of, pocketed, slotted }
import ./sliding { Direction }
import ./specimens { Specimen }
import ./starts

with test_tabs

const all_clear = "None. Each piece of rubber lifts straight off."

test "a brick's order is listed, and its arrows point the same ways" {
  tab = open_with(halved_brick())
  expect verdict(tab) == "This mold comes off"
  expect tab.texts(css(".order li")) == [
    "Slide shell A toward 90°, clear at 90° only Tight",
    "Slide shell B toward 270°, clear at 270° only Tight",
    "Peel the rubber in the order A, B, each the way its shell went",
  ]
  expect tab.attribute(css(".order li:nth-child(2) path"), "transform") == "rotate(180)"
  expect tab.attribute(css(".piece-label.tint-0 .pull"), "transform") == "rotate(0)"
  expect tab.attribute(css(".piece-label.tint-1 .pull"), "transform") == "rotate(180)"
}

// Shell D once read "toward 11:30", which is 345°, and it catches if it's pulled that way.
test "the first screen's order gives each pull to the degree" {
  tab = open_tab("/")
  expect tab.texts(css(".order li"))[..4] == [
    "Slide shell A toward 30°, clear from 29° to 39°",
    "Slide shell B toward 116°, clear from 89° to 143°",
    "Slide shell C toward 242°, clear from 218° to 264°",
    "Slide shell D toward 338°, clear from 321° to 340°",
  ]
  expect tab.has_text(css(".bearings"), "clockwise from straight up")
  expect tab.has_text(css(".bearings"), "shell alone, and the rubber must keep to the bearing")
}

fn range_for(tab: BrowserTab, letter: Str) -> Text {
  step = tab.texts(css(".order li")).first_where(it => it.starts_with("Slide shell {letter}"))
  step?.cut_text(", ").1 else panic("it has no range")
}

test "a range may pass 0°, and no specimen has a tight step or a warning" {
  tab = open_tab("/")
  for specimen in Specimen.all {
    choose_specimen(tab, specimen)
    expect tab.count(css(".range")) > 0 and tab.count(css(".tight")) == 0
    expect not tab.is_visible("Before you build")
    if specimen == :trilobite { expect range_for(tab, "B") == "clear from 178° to 184°" }
    if specimen == :tooth { expect range_for(tab, "C") == "clear from 310° to 50°" }
  }
}

test "a slab's halves are both tight, and it still comes off" {
  tab = open_with(slab())
  expect tab.texts(css(".range")) == ["clear at 90° only Tight", "clear at 270° only Tight"]
  expect verdict(tab) == "This mold comes off"
}

test "a shell's range opens out toward the side where its neighbor has gone" {
  tab = open_with(slab(lines: [52, 48]))
  expect tab.texts(css(".order .letter")) == ["A", "B", "C"]
  expect tab.texts(css(".order li"))[1] == "Slide shell B toward 180°, clear from 90° to 180°"
}

// An arrow is drawn pointing right, so it's turned by 90° less than its bearing.
test "the first screen's arrows point along the same bearings" {
  tab = open_tab("/")
  for piece, turn in [300.0, 26.0, 152.0, 248.0] {
    for arrow in [".order li:nth-child({piece + 1}) path", ".piece-label.tint-{piece} .pull"] {
      expect transform_of(tab, arrow)[0].is_near(turn, 0.001)
    }
  }
}

test "each shell slides clear when it's pulled as the order words it" {
  set_time_limit(120s)
  for specimen in Specimen.all { expect_clear_as_worded(starts.from_specimen(specimen)) }
}

fn expect_clear_as_worded(design: Design) {
  mold = Plan.for_design(design).mold
  lines = open_with(design).texts(css(".order li"))
  var on = List.filled_by(mold.pieces.size, piece => piece)
  for line in lines[..mold.pieces.size] {
    ["Slide", "shell", letter, "toward", degrees, ..] = line.words().list() else panic("not a step")
    piece = "ABCDEFGH".find(letter[0]) else panic("not a letter")
    angle = (degrees.replace("°,", "").to_float() else panic("not an angle")).to_radians()
    tip = exact.Point.nearest(at(angle.sin(), -angle.cos()) * 100.0)
    on.retain(other => other != piece)
    walls = mold.core(design.fossil) + on.flat_map(other => exact.edges(mold.pieces[other].shell))
    shell = exact.edges(mold.pieces[piece].shell)
    expect sliding.slides_clear(shell, walls, Direction { x: tip.x, y: tip.y })
  }

  expect on.is_empty()
}

test "no order is listed while one shell is locked" {
  tab = open_with(locked_brick())
  expect verdict(tab) == "Shell B won’t come off"
  expect tab.count(css(".order li")) == 0
  expect tab.texts(css(".stuck-shells .letter")) == ["B"]
  expect tab.texts(css(".piece-label.stuck")) == ["B"]
  expect tab.count(css(".tint-1 .hook")) == 1 and tab.count(css(".tint-0 .hook")) == 0
}

// The pocket's lip hangs down by 4 mm, and hides as much of the wall behind it.
test "undercuts that the rubber flexes out of are counted and drawn, but not flagged" {
  tab = open_with(halved_pocket())
  expect tab.texts(css(".mild")) == ["The rubber flexes out of 2 shallow ones, up to 4.0 mm deep."]
  expect tab.count(css(".undercut-line.is-flexes")) == 2 and tab.count(css(".flag")) == 0
}

// Rubber A has to go 8 cos 10° - 7 sin 10° = 6.7 mm sideways to pass the ledge, and gives 4.6.
test "an undercut isn't made shallower by a dividing line that runs through it" {
  tab = open_with(under_ledge())
  expect verdict(tab) == "The shell comes off, but the rubber is caught"
  expect tab.texts(css(".flagged .tag")) == ["A1", "A2"]
  expect tab.texts(css(".flagged span")) == List.filled(2, "Too deep for this rubber, 6.7 mm deep")
}

// Inside the claw's curve, rubber F and rubber G are each in the other's way. This rubber gives
// 1.5.
test "two pieces of rubber that lock together aren't said to come off" {
  lines = [2, 11, 50, 70, 80, 112, 130, 164, 182]
  var design = specimen_with(:claw, lines, rubber_mm: 23, shell_mm: 14)
  design.settings.stiffness = :firm
  design.fragile.fill(false)
  tab = open_with(design)
  expect verdict(tab) == "The shell comes off, but the rubber is caught"
  expect not tab.is_visible(all_clear)
  expect tab.texts(css(".holds .letter")) == ["G"]
  expect tab.texts(css(".holds span")) == ["Caught behind rubber F, 5.7 mm deep"]
  expect tab.count(css(".tint-6 .hold.is-too_deep")) == 1 and tab.count(css(".hold")) == 1
}

test "rubber that flexes past its neighbor is listed, and the mold comes off" {
  cup = outline_of([(0, 0), (10, 0), (10, 30), (40, 30), (40, 0), (50, 0), (50, 40), (0, 40)])
  var design = design_of(cup, [180, 5, 20, 65, 105, 170])
  (design.settings.rubber_mm, design.settings.shell_mm) = (8, 5)
  tab = open_with(design)
  expect verdict(tab) == "This mold comes off"
  expect tab.texts(css(".holds span")) == ["Flexes past rubber C, 0.6 mm deep"]
  expect tab.count(css(".tint-3 .hold.is-flexes")) == 1
}

test "rubber that's tucked under its neighbor is listed after it, and then lifts straight off" {
  tab = open_with(tucked_slot())
  expect tab.texts(css(".order .letter")) == ["A", "B", "C", "D"]
  expect tab.is_visible("Peel the rubber in the order A, C, B, D, each the way its shell went")
  expect tab.is_visible(all_clear)
}

test "a fragile undercut is flagged in the list and on the drawing" {
  tab = open_with(halved_pocket(fragile: [69]))
  expect tab.texts(css(".flagged span")) == ["At a fragile spot, 4.0 mm deep"]
  expect tab.texts(css(".flagged .tag")) == ["A1"] and tab.texts(css(".flag.is-fragile")) == ["A1"]
  expect tab.attribute(css(".undercut-line.is-fragile"), "d") == "M30 10L30 11L30 12L30 13L30 14"
}

test "a later piece's flags are shown, though the first piece has none" {
  tab = open_with(halved_two_pockets(fragile: [171]))
  expect tab.texts(css(".flagged span")) == List.filled(2, "At a fragile spot, 1.0 mm deep")
  expect tab.texts(css(".flagged .tag")) == ["B1", "B2"]
  expect tab.texts(css(".flag.is-fragile")) == ["B1", "B2"]
  expect tab.count(css(".undercut-line.is-fragile")) == 2
}

test "every flag of every piece is listed and drawn, when the whole fossil is fragile" {
  var design = specimen_with(:vertebra, [5, 70, 190])
  design.fragile.fill(true)
  counts = Plan.for_design(design).releases.map(release => release.flagged.size)
  expect counts[0] > 0 and counts[1] > 3
  names = List.filled_by(counts[0], index => "A{index + 1}")
    + List.filled_by(counts[1], index => "B{index + 1}")

  tab = open_with(design)
  expect tab.texts(css(".flagged .tag.is-fragile")) == names
  expect tab.texts(css(".flag.is-fragile")) == names
  expect tab.count(css(".undercut-line.is-fragile")) == names.size
}

test "a fragile undercut is flagged even when there's no order" {
  tab = open_with(design_of(pocketed(), [25, 15], fragile: [57]))
  expect verdict(tab) == "Shell A won’t come off"
  expect tab.count(css(".flagged .is-fragile")) > 0
}

// The slopes are at 45°, but rounded to micrometers, so a pull straight along one catches.
test "a piece that's keyed into a notch is listed after the two that hold it" {
  tab = open_with(keyed())
  expect tab.texts(css(".order .letter")) == ["A", "C", "B", "D", "E"]
  expect tab.texts(css(".order li"))[2] == "Slide shell B toward 0°, clear from 316° to 44°"
}

test "a piece that's only held by its neighbors is told apart from those that are hooked" {
  tab = open_with(wedged_notch())
  expect verdict(tab) == "Shells A, B and C won’t come off"
  expect tab.texts(css(".stuck-shells span")) == [
    "Hooked on the rubber in every direction tried",
    "Held in by another shell that’s stuck",
    "Hooked on the rubber in every direction tried",
  ]
}

test "a mold that can't be built has no order, no quantities and no pulling apart" {
  tab = open_with(sealed_slot())
  expect verdict(tab) == "The opening is sealed over"
  expect tab.count(css(".order li")) == 0 and tab.count(css(".quantities td")) == 0
  expect tab.is_disabled("Pull apart")
}

test "a line that cuts through the fossil is named, and there's no order" {
  tab = open_with(pierced_trilobite())
  expect verdict(tab) == "Dividing line between B and C cuts through the fossil"
  expect tab.count(css(".order li")) == 0 and tab.is_disabled("Pull apart")
}

test "it's the deepest of the shallow undercuts that's given" {
  tab = open_with(halved_two_pockets())
  expect tab.texts(css(".mild")) == ["The rubber flexes out of 4 shallow ones, up to 3.0 mm deep."]
}

test "the verdict is green just when there's an order and nothing is flagged" {
  set_time_limit(120s)
  designs = [
    halved_pocket(),
    caught_pocket(),
    halved_pocket(fragile: [69]),
    locked_brick(),
    design_of(pocketed(), [25, 62, 128, 15]),
  ]

  tones = designs.map(design => open_with(design).attribute(css(".verdict"), "class") else "")
  expect tones == ["success", "warning", "warning", "danger", "danger"].map(it => "verdict is-{it}")
}

// Rubber C is at the bottom of the slot, shut in by B and D.
test "the rubber isn't said to lift straight off a mold that can't be built" {
  tab = open_with(design_of(slotted(), [135, 175, 30, 50, 85, 125]))
  expect verdict(tab) == "Piece C has no room for a shell" and not tab.is_visible(all_clear)
}

test "in any mold that gets the all-clear, the rubber can be taken off with nothing in its way" {
  set_time_limit(120s)
  tab = open_tab("/")
  var cleared = 0
  for seed in 0..40 {
    design = any_design(u32(seed))
    save_from_elsewhere(tab, design)
    if not tab.is_visible(all_clear) { continue }
    cleared += 1
    plan = Plan.for_design(design)
    var on = plan.mold.pieces.map(piece => piece.rubber)
    expect not overlap.is_among(on + [design.fossil.points])
    for peel in plan.peels {
      rubber = plan.mold.pieces[peel.piece].rubber
      on.retain(other => other != rubber)
      shift = plan.releases[peel.piece].pull.unit() * 3.0
      expect not (on + [design.fossil.points]).any(it => overlap.overlaps(rubber, shift, it))
    }

    expect on.is_empty()
  }

  expect cleared > 0
}

fn warnings_in(tab: BrowserTab) -> List<Text> { tab.texts(css(".before-building li")) }

fn cup_of(mm: Int) -> Text {
  "Build a pouring cup at least {mm} mm above the opening's lower rim."
}

test "a slab is told to have a cup as it's tilted, and still comes off" {
  tab = open_with(slab())
  tab.click("Pour")
  for (tilt, cup_mm) in [(0, 0), (16, 0), (17, 1), (30, 14), (-30, 14)] {
    tab.type("Tilt", "{tilt}")
    expect tab.is_visible("Before you build") == (cup_mm > 0)
    expect warnings_in(tab) == if cup_mm > 0 { [cup_of(cup_mm)] } else { List<Text>() }
    expect verdict(tab) == "This mold comes off"
  }
}

// Its top is 26.01 mm above the lower rim, and that's rounded up.
test "the shark tooth needs a cup when it's tilted 30°" {
  var design = starts.from_specimen(:tooth)
  design.settings.tilt_degrees = 30
  tab = open_with(design)
  expect verdict(tab) == "This mold comes off" and warnings_in(tab) == [cup_of(27)]
}

test "a narrow opening or a narrow shell is named with its width" {
  expect warnings_in(open_with(slab(lips: (49, 51)))) == ["The opening is only 2.0 mm wide."]
  expect warnings_in(open_with(slab(lines: [52, 48]))) == ["Shell B is only 4.0 mm wide."]
  for design in [slab(lips: (49, 52)), slab(lines: [53, 48])] {
    expect not open_with(design).is_visible("Before you build")
  }
}

// The high corner is 51 sin 30° - 16 cos 30° = 11.6 mm above the lower rim.
test "the warnings come in order, right under the verdict, and on paper too" {
  tab = open_with(slab(lips: (49, 51), lines: [54, 50, 47], tilt_degrees: 30))
  for is_printing in [false, true] {
    tab.set_printing(is_printing)
    expect tab.texts(css(".verdict + section h2")) == ["Before you build"]
    expect warnings_in(tab) == [
      cup_of(12),
      "The opening is only 2.0 mm wide.",
      "Shell B is only 4.0 mm wide.",
      "Shell C is only 3.0 mm wide.",
    ]
    (above, below) = (tab.bounding_box(css(".verdict")), tab.bounding_box(css(".before-building")))
    expect below.x == above.x and 0.0 < below.y - above.y - above.height < 30.0
  }
}

test "a mold with a stuck shell has its warnings, and one that can't be built has none" {
  stuck = open_with(slab(lips: (49, 51), lines: []))
  expect verdict(stuck) == "Shell A won’t come off" and stuck.is_visible("Before you build")
  sealed = open_with(sealed_slot())
  expect verdict(sealed) == "The opening is sealed over"
    and not sealed.is_visible("Before you build")
}

fn volumes_in(tab: BrowserTab) -> List<Text> { tab.texts(css(".quantities td:nth-child(2)")) }

const seal_first = "lies on a fragile spot. Seal the spot before packing it."

test "the block is stuck without wax, and its report has none" {
  tab = open_with(block())
  expect verdict(tab) == "Shell A won’t come off" and tab.count(css(".vents li")) == 1
  expect volumes_in(tab) == ["280 mL", "630 mL", "420 mL"]
  expect not tab.texts(css(".report")).join("").lower_ascii().contains("wax")
}

test "with wax in its notch it comes off, and the wax is in the report, on paper too" {
  tab = open_with(packed_block())
  for is_printing in [false, true] {
    tab.set_printing(is_printing)
    expect verdict(tab) == "This mold comes off"
    expect tab.texts(css(".order li")) == [
      "Slide shell A toward 90°, clear at 90° only Tight",
      "Slide shell B toward 270°, clear at 270° only Tight",
      "Peel the rubber in the order A, B, each the way its shell went",
      "Pick out the wax",
    ]
    expect tab.is_visible(all_clear) and tab.count(css(".vents li")) == 0
    expect tab.is_visible("W1: 20 mm across, hiding 40 mm of the outline")
    expect tab.is_visible("The cast won’t show what’s hidden under the wax.")
    expect volumes_in(tab) == ["270 mL", "620 mL", "440 mL", "22 mL"]
    expect tab.texts(css(".quantities td"))[9..] == ["Wax", "22 mL", "20 g"]
    expect warnings_in(tab).is_empty()
  }
}

test "wax that slopes across the notch leaves an undercut, which is fragile if the floor is" {
  tab = open_with(half_packed_block())
  expect tab.texts(css(".plugs li")) == ["W1: 22 mm across, hiding 30 mm of the outline"]
  expect verdict(tab) == "Shell A won’t come off" and volumes_in(tab)[3] == "11 mL"
  expect tab.texts(css(".flagged span")) == ["Too deep for this rubber, 10.0 mm deep"]
  fragile = open_with(block(fragile: List.filled_by(20, step => 75 + step)).packed(75, 105))
  expect fragile.texts(css(".flagged span")) == ["At a fragile spot, 10.0 mm deep"]
}

test "wax over all of a fragile notch leaves no flag, and one warning" {
  tab = open_with(block(fragile: List.filled_by(20, step => 75 + step)).packed(65, 105))
  expect verdict(tab) == "This mold comes off" and tab.count(css(".flagged li")) == 0
  expect warnings_in(tab) == ["W1 {seal_first}"]
}

test "the warnings about wax come last, and only for plugs on fragile spots" {
  design = block(lines: [47, 210, 45], fragile: [90]).packed(85, 105).packed(65, 85)
  tab = open_with(design)
  expect warnings_in(tab) == ["The opening is only 2.0 mm wide.", "W2 {seal_first}"]
  expect tab.count(css(".plugs li")) == 2 and volumes_in(tab)[3] == "11 mL"
}

test "a mold that can't be built lists its wax, but still has no warning" {
  tab = open_with(design_of(slotted(), [45, 130, 35], fragile: [40]).packed(35, 45))
  expect verdict(tab) == "The opening is sealed over"
  expect tab.count(css(".plugs li")) == 1 and warnings_in(tab).is_empty()
}

test "the order says which shell to rest the fossil in, above its steps and on paper too" {
  tab = open_with(keyed(cradle: 1))
  expect tab.texts(css(".cradle, .order li"))[0] == "Rest the fossil in shell B."
  expect tab.texts(css(".order .letter")) == ["A", "C", "D", "E", "B"]
  tab.set_printing(true)
  expect tab.is_visible("Rest the fossil in shell B.")
}

test "a shell that the cradle holds in is named, and the cradle isn't" {
  tab = open_with(keyed(cradle: 0))
  expect verdict(tab) == "Shell B won’t come off" and tab.count(css(".order, .cradle")) == 0
  expect tab.is_visible("The cradle is in the way. Choose another, or move a dividing line.")
  expect tab.texts(css(".stuck-shells span")) == ["Held in by the cradle"]
  expect tab.texts(css(".piece-label.stuck")) == ["B"]
}

test "the cradle isn't blamed for a shell that's hooked on the rubber" {
  tab = open_with(Design { ..locked_brick(), cradle: 0 })
  expect verdict(tab) == "Shell B won’t come off"
  expect tab.has_text(css(".verdict"), "Move a dividing line, add a piece")
  expect tab.texts(css(".stuck-shells span")) == ["Hooked on the rubber in every direction tried"]
}
