import test_tabs { css, open_tab }
import ./fixtures { open_with, saved_design, verdict }
import ./samples {
  any_design, bad_left_lip, bad_right_lip, crowded_slot, design_of, halved_brick, halved_pocket,
  sealed_slot, slot_under, uneven_brick,
}
import ./shapes { outline_of, pocketed }
import ./specimens { Specimen }
import ./starts

with test_tabs

test "one piece locks on a brick, and a layout of two is found again" {
  tab = open_with(halved_brick())
  tab.click("1 piece")
  expect verdict(tab) == "Shell A won’t come off"
  tab.click("Find a layout that works")
  expect verdict(tab) == "This mold comes off" and tab.is_visible("Found a layout of 2 pieces.")
  expect tab.attribute("2 pieces", "aria-pressed") == "true"
}

test "choosing the number of pieces that there already are leaves the lines alone" {
  tab = open_with(uneven_brick())
  tab.click("2 pieces")
  expect saved_design(tab).division.lines() == [25, 70, 15] and tab.is_disabled("Undo")
}

test "the trilobite in 5 to 8 pieces, and the vertebra in 8, can be built" {
  set_time_limit(120s)
  for (specimen, fewest) in [(Specimen.trilobite, 5), (Specimen.vertebra, 8)] {
    tab = open_with(starts.from_specimen(specimen))
    for count in fewest..=8 {
      tab.click("{count} pieces")
      expect tab.count(css(".shell-piece")) == count and tab.is_enabled("Pull apart")
      expect tab.count(css(".quantities tbody tr")) == 3
    }
  }
}

test "choosing the number that there already are mends lines that can't be built" {
  tab = open_with(crowded_slot())
  expect verdict(tab) == "Piece B has no room for a shell"
  tab.click("3 pieces")
  expect verdict(tab) == "This mold comes off" and tab.count(css(".shell-piece")) == 3
}

// A lip is so deep in a hollow that the piece beside it never has room for a shell.
test "a number of pieces that can't be built is refused with a message, and changes nothing" {
  design = any_design(932)
  tab = open_with(design)
  tab.click("5 pieces")
  expect tab.is_visible("There’s no room for 5 pieces.")
  expect saved_design(tab) == design and tab.is_disabled("Undo")
}

test "a number of pieces is taken while the opening is sealed, or a lip cuts through the fossil" {
  for (design, flaw) in [
    (sealed_slot(), "The opening is sealed over"),
    (bad_right_lip(), "Right lip of the opening cuts through the fossil"),
    (bad_left_lip(), "Left lip of the opening cuts through the fossil"),
  ] {
    tab = open_with(design)
    tab.click("2 pieces")
    expect tab.is_disabled("Undo")
    tab.click("3 pieces")
    expect tab.count(css(".shell-piece")) == 3 and verdict(tab) == flaw
  }
}

test "stiffer or thicker rubber is caught in an undercut of 4 mm" {
  tab = open_with(halved_pocket())
  expect verdict(tab) == "This mold comes off" and tab.has_text(css(".give"), "up to 5.5 mm")
  tab.type("Stiffness", "Firm, Shore 40A")
  expect tab.texts(css(".flagged span")) == List.filled(2, "Too deep for this rubber, 4.0 mm deep")
  tab.click("Undo")
  tab.type("Rubber thickness", "24")
  expect verdict(tab) == "The shell comes off, but the rubber is caught"
  expect tab.has_text(css(".give"), "up to 2.5 mm")
}

test "a thicker shell is saved, and takes more plaster" {
  tab = open_with(halved_brick())
  tab.type("Shell thickness", "20")
  tab.reload()

  // (1428.5 + 110 × 20 + 600π) × 150 less 1428.5 × 110, and a tenth more, is 737 mL.
  expect tab.value("Shell thickness") == "20" and tab.is_visible("740 mL")
}

test "she's told when no layout spares a fragile spot" {
  tab = open_with(design_of(pocketed(), [25, 15], fragile: [57, 63, 69]))
  tab.click("Find a layout that works")
  expect tab.has_text(css(".toast"), "but none that spares every fragile spot")
  expect verdict(tab) == "The shell comes off, but the rubber pulls on a fragile spot"
}

test "she's told when no layout frees all of the rubber, and her own lines stay" {
  design = slot_under([(26, -16)])
  tab = open_with(design)
  tab.click("Find a layout that works")
  expect tab.is_visible(
    "Found a layout of 2 pieces that comes off, but none that frees all of this rubber."
  )
  expect saved_design(tab) == design and tab.is_disabled("Undo")
}

test "she's told when no layout is found, and nothing changes" {
  bottle = outline_of([
    (0, 0), (12, 0), (12, 8), (8, 8), (8, 28), (40, 28), (40, 8), (36, 8), (36, 0), (48, 0),
    (48, 36), (0, 36),
  ])

  tab = open_with(design_of(bottle, [180, 170]))
  tab.click("Find a layout that works")
  expect tab.is_visible("No layout was found. Try thicker rubber, or move the opening.")
  expect tab.is_disabled("Undo")
}

test "the advice on the first screen can be followed" {
  tab = open_tab("/")
  expect verdict(tab) == "The shell comes off, but the rubber pulls on a fragile spot"
  tab.click("Find a layout that works")
  expect verdict(tab) == "This mold comes off"
}

// On these ragged outlines, the search's own best leaves the rubber caught, has no order, or does
// as well as her five pieces with three.
test "asking for a layout doesn't spoil or deny one that already comes off" {
  for (seed, pieces) in [(16767, 4), (5663, 4), (10137, 3)] {
    tab = open_with(any_design(u32(seed)))
    expect verdict(tab) == "This mold comes off"
    tab.click("Find a layout that works")
    expect verdict(tab) == "This mold comes off"
    expect tab.is_visible("Found a layout of {pieces} pieces.")
  }
}
