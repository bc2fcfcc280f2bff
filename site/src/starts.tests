import ./plan { Plan }
import ./shapes { star }

test "a new outline gets an opening on top, and a mold that comes off" {
  design = from_outline(star([60, 20, 60, 20, 60, 20, 60, 20]), Settings {})
  expect design.fossil.points[design.division.opening_middle()].mm().y < -60.0
  expect Plan.for_design(design).order is not none
}

test "each specimen starts with a fragile spot and a removal order" (specimen: Specimen) {
  design = from_specimen(specimen)
  expect design.fragile.has(true) and Plan.for_design(design).order is not none
}
