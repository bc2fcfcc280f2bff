// The report's undercuts, and the rubber that's held by other rubber.
import test_tabs { css, open_tab }
import ./fixtures { all_clear, open_with, save_from_elsewhere, verdict }
import ./overlap
import ./plan { Plan }
import ./samples {
  any_design, design_of, halved_pocket, halved_two_pockets, specimen_with, tucked_slot, under_ledge,
}
import ./shapes { outline_of, pocketed, slotted }

with test_tabs

// The pocket's lip hangs down by 4 mm, and hides as much of the wall behind it.
test "undercuts that the rubber flexes out of are counted and drawn, but not flagged" {
  tab = open_with(halved_pocket())
  expect tab.texts(css(".mild")) == ["The rubber flexes out of 2 shallow ones, up to 4.0 mm deep."]
  expect tab.count(css(".undercut-line.is-flexes")) == 2 and tab.count(css(".flag")) == 0
}

test "the depth that's given for the shallow undercuts is that of the deepest" {
  tab = open_with(halved_two_pockets())
  expect tab.texts(css(".mild")) == ["The rubber flexes out of 4 shallow ones, up to 3.0 mm deep."]
}

// Rubber A has to go 8 cos 10° - 7 sin 10° = 6.7 mm sideways to pass the ledge, and gives 4.6.
test "an undercut isn't made shallower by a dividing line that runs through it" {
  tab = open_with(under_ledge())
  expect verdict(tab) == "The shell comes off, but the rubber is caught"
  expect tab.texts(css(".flagged .tag")) == ["A1", "A2"]
  expect tab.texts(css(".flagged span")) == List.filled(2, "Too deep for this rubber, 6.7 mm deep")
}

test "a fragile undercut is flagged in the list and on the drawing" {
  tab = open_with(halved_pocket(fragile: [69]))
  expect tab.texts(css(".flagged span")) == ["At a fragile spot, 4.0 mm deep"]
  expect tab.texts(css(".flagged .tag")) == ["A1"] and tab.texts(css(".flag.is-fragile")) == ["A1"]
  expect tab.attribute(css(".undercut-line.is-fragile"), "d") == "M30 10L30 11L30 12L30 13L30 14"
}

test "a later piece's flags are shown, though the first piece has none" {
  tab = open_with(halved_two_pockets(fragile: [171]))
  expect tab.texts(css(".flagged span")) == List.filled(2, "At a fragile spot, 1.0 mm deep")
  expect tab.texts(css(".flagged .tag")) == ["B1", "B2"]
  expect tab.texts(css(".flag.is-fragile")) == ["B1", "B2"]
  expect tab.count(css(".undercut-line.is-fragile")) == 2
}

test "every flag of every piece is listed and drawn, when the whole fossil is fragile" {
  var design = specimen_with(:vertebra, [5, 70, 190])
  design.fragile.fill(true)
  counts = Plan.for_design(design).releases.map(release => release.flagged.size)
  expect counts[0] > 0 and counts[1] > 3
  names = List.filled_by(counts[0], index => "A{index + 1}")
    + List.filled_by(counts[1], index => "B{index + 1}")

  tab = open_with(design)
  expect tab.texts(css(".flagged .tag.is-fragile")) == names
  expect tab.texts(css(".flag.is-fragile")) == names
  expect tab.count(css(".undercut-line.is-fragile")) == names.size
}

test "a fragile undercut is flagged even when there's no order" {
  tab = open_with(design_of(pocketed(), [25, 15], fragile: [57]))
  expect verdict(tab) == "Shell A won’t come off"
  expect tab.count(css(".flagged .is-fragile")) > 0
}

// Inside the claw's curve, rubber F and rubber G are each in the other's way. This rubber gives
// 1.5.
test "two pieces of rubber that lock together aren't said to come off" {
  lines = [2, 11, 50, 70, 80, 112, 130, 164, 182]
  var design = specimen_with(:claw, lines, rubber_mm: 23, shell_mm: 14)
  design.settings.stiffness = :firm
  design.fragile.fill(false)
  tab = open_with(design)
  expect verdict(tab) == "The shell comes off, but the rubber is caught"
  expect not tab.is_visible(all_clear)
  expect tab.texts(css(".holds .letter")) == ["G"]
  expect tab.texts(css(".holds span")) == ["Caught behind rubber F, 5.7 mm deep"]
  expect tab.count(css(".tint-6 .hold.is-too_deep")) == 1 and tab.count(css(".hold")) == 1
}

test "rubber that flexes past its neighbor is listed, and the mold comes off" {
  cup = outline_of([(0, 0), (10, 0), (10, 30), (40, 30), (40, 0), (50, 0), (50, 40), (0, 40)])
  var design = design_of(cup, [180, 5, 20, 65, 105, 170])
  (design.settings.rubber_mm, design.settings.shell_mm) = (8, 5)
  tab = open_with(design)
  expect verdict(tab) == "This mold comes off"
  expect tab.texts(css(".holds span")) == ["Flexes past rubber C, 0.6 mm deep"]
  expect tab.count(css(".tint-3 .hold.is-flexes")) == 1
}

test "rubber that's tucked under its neighbor is listed after it, and then lifts straight off" {
  tab = open_with(tucked_slot())
  expect tab.texts(css(".order .letter")) == ["A", "B", "C", "D"]
  expect tab.is_visible("Peel the rubber in the order A, C, B, D, each the way its shell went")
  expect tab.is_visible(all_clear)
}

// Rubber C is at the bottom of the slot, shut in by B and D.
test "the rubber isn't said to lift straight off a mold that can't be built" {
  tab = open_with(design_of(slotted(), [135, 175, 30, 50, 85, 125]))
  expect verdict(tab) == "Piece C has no room for a shell" and not tab.is_visible(all_clear)
}

test "in any mold that gets the all-clear, the rubber can be taken off with nothing in its way" {
  set_time_limit(120s)
  tab = open_tab("/")
  var cleared = 0
  for seed in 0..40 {
    design = any_design(u32(seed))
    save_from_elsewhere(tab, design)
    if not tab.is_visible(all_clear) { continue }
    cleared += 1
    plan = Plan.for_design(design)
    var on = plan.mold.pieces.map(piece => piece.rubber)
    expect not overlap.is_among(on + [design.fossil.points])
    for peel in plan.peels {
      rubber = plan.mold.pieces[peel.piece].rubber
      on.retain(other => other != rubber)
      shift = plan.releases[peel.piece].pull.unit() * 3.0
      expect not (on + [design.fossil.points]).any(it => overlap.overlaps(rubber, shift, it))
    }

    expect on.is_empty()
  }

  expect cleared > 0
}
