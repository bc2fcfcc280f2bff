import ./samples {
  any_cradled, any_design, any_packed, block, design_of, halved_brick, one_piece_brick,
  packed_block, wedge,
}
import ./shapes { Radius, brick, pocketed, slotted, star }
import ./starts

test "a brick is split in the middle of the side that's across from the opening" {
  expect lines_for(one_piece_brick(), 2) == halved_brick().division
  expect working_layout(design_of(brick(), [25, 30, 35, 40, 15])) == halved_brick().division
}

test "a fossil that tapers from its opening needs only one piece" {
  expect working_layout(wedge())?.piece_count() == 1
}

test "the lines are for as many pieces as were asked for" (radii: [Radius; 5], count: PieceCount) {
  set_time_limit(120s)
  division = lines_for(design_of(star(radii), [6, 0]), count) else panic("no lines")
  expect division.piece_count() == count and division.stretches_of(:opening) == [0, 1, 2, 3, 4, 5]
}

test "a third piece is added if two would leave the rubber caught in a slot" {
  design = design_of(slotted(), [135, 125])
  halves = lines_for(design, 2) else panic("no lines")
  expect Plan.for_design(Design { ..design, division: halves }).count_flagged(:too_deep) > 0
  expect working_layout(design)?.piece_count() == 3
}

// In this rubber, her four pieces and the search's three both pull on a fragile spot.
test "of two layouts that pull on a fragile spot, hers stays if only the other catches rubber" {
  var design = any_design(4511)
  design.settings.stiffness = :hard
  proposal = best_proposal(design) else panic("there's one")
  (own, proposed) = (Plan.for_design(design), Plan.for_design(design.laid_out(proposal)))
  expect Verdict.of(own) == :pulls_on_fragile and Verdict.of(proposed) == :pulls_on_fragile
  expect proposed.is_rubber_caught() and proposed.releases.size < own.releases.size
  expect working_layout(design) == design.division
}

test "eight pieces are found for a thickly coated vertebra, with no line through a spine" {
  var design = starts.from_specimen(:vertebra)
  design.settings.rubber_mm = 25
  division = lines_for(design, 8) else panic("no lines")
  expect Plan.for_design(Design { ..design, division }).flaw is none
}

test "no dividing line that's proposed cuts through the fossil" (seed: u32, count: PieceCount) {
  set_time_limit(120s)
  design = any_design(seed)
  division = lines_for(design, count) else return
  seams = Plan.for_design(Design { ..design, division }).mold.seams
  expect not seams[1..count].any(seam => seam.cuts_through(Master(design).surface()))
}

// The claim would hold if no lines were ever found, so this starts from lines that show there are.
test "lines that can be built are found wherever some could be placed by hand" (seed: u32) {
  set_time_limit(120s)
  design = any_design(seed)
  if Plan.for_design(design).flaw is not none { return }
  division = lines_for(design, design.division.piece_count()) else panic("no lines")
  expect division.piece_count() == design.division.piece_count()
  expect Plan.for_design(Design { ..design, division }).flaw is none
}

test "the cheapest lines are kept if they can be built" (seed: u32, count: PieceCount) {
  set_time_limit(120s)
  design = any_design(seed)
  division = cheapest_division(design, piece_costs(design), count) else return
  if Plan.for_design(Design { ..design, division }).flaw is not none { return }
  expect lines_for(design, count) == division
}

// Only the first line that cuts through is named, so the verdict alone would miss this lip.
test "a bad lip is noticed behind a dividing line that's bad too" {
  design = design_of(pocketed(), [100, 60, 62])
  expect Plan.for_design(design).flaw == :through_master(1)
  expect lines_for(design, 3)?.piece_count() == 3
}

test "lines that can be built are found around any wax, and none is under it" (seed: u32) {
  set_time_limit(120s)
  design = any_packed(seed)
  if Plan.for_design(design).flaw is not none { return }
  division = lines_for(design, design.division.piece_count()) else panic("no lines")
  expect division.piece_count() == design.division.piece_count()
  expect division.stretches_of(:opening) == design.division.stretches_of(:opening)
  expect not division.lines().any(point => design.is_buried(point))
}

test "wax saves the block a piece" {
  expect working_layout(block())?.piece_count() == 3
  expect working_layout(packed_block())?.lines() == [55, 210, 45]
}

test "a cradle has no say in the lines for a number of pieces" (seed: u32, count: PieceCount) {
  set_time_limit(120s)
  design = any_cradled(seed)
  expect lines_for(design, count) == lines_for(Design { ..design, cradle: none }, count)
}
