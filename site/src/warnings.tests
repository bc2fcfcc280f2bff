import ./air
import ./design { Design }
import ./samples { any_design, any_packed, design_of, divided, sealed_slot, slab }
import ./settings { Tilt }
import ./shapes { notched }

fn warnings_for(design: Design) -> List<Warning> {
  master = Master(design)
  before_building(
    master,
    Plan.around(master),
    air.upright_turn(master, design.settings.tilt_degrees),
  )
}

fn cup_mm(design: Design) -> Int? {
  if warnings_for(design).first() is some(:cup(cup)) { cup.height_mm } else { none }
}

// The high corner is 55 sin θ - 16 cos θ above the lower rim, which passes zero at 16.2°.
test "a slab needs a cup once it's tilted 17°" {
  tilts: List<Tilt> = [0, 16, -16, 17, -17, 30, -30]
  expect tilts.map(tilt => cup_mm(slab(tilt_degrees: tilt)))
    == [none, none, none, some(1), some(1), some(14), some(14)]
}

// The lips are on its ends, 5 mm down, so both rims are as far below its top.
test "a cavity that rises through the opening needs a cup, even when it's level" {
  var design = slab()
  design.division = divided(design.fossil, [105, 170, 235])
  expect cup_mm(design) == 5
}

// This measures from the line between the lips, and turns nothing.
fn expect_true_cup(take design: Design, tilt: Tilt) {
  design.settings.tilt_degrees = tilt
  plan = Plan.for_design(design)
  if plan.flaw is not none { return }
  (right, left) = lips(plan.mold)
  along = (right.on_master.mm() - left.on_master.mm()).unit()
  up = along.outward() * F64(tilt).to_radians().cos() - along * F64(tilt).to_radians().sin()
  top = Master(design).outline.path().map(at => at.dot(up)).max() else panic("it has points")
  short = max(0.0, top - min(right.on_shell.mm().dot(up), left.on_shell.mm().dot(up)))
  expect short - 0.002 < F64(cup_mm(design) else 0) < short + 1.002
}

test "a cup reaches the top of the cavity, with less than 1 mm to spare" (seed: u32, tilt: Tilt) {
  set_time_limit(120s)
  expect_true_cup(any_design(seed), tilt)
  expect_true_cup(any_packed(seed), tilt)
}

test "an opening of 2 mm is too narrow, and one of 3 isn't" {
  expect warnings_for(slab(lips: (49, 51))) == [:narrow_opening(20)]
  expect warnings_for(slab(lips: (49, 52))).is_empty()
}

// The lips are 16 of the 42 stretches up each slope, and lean together by 45°. So they're 22.9 mm
// apart at the fossil, and 15 √2 less at the shell's outside. The notch's arms need a cup.
test "an opening is measured where it's narrowest" {
  expect warnings_for(design_of(notched(), [58, 160, 26])) is [:cup(_), :narrow_opening(16)]
}

test "a shell of 4 mm is too narrow, and one of 5 isn't" {
  expect warnings_for(slab(lines: [52, 48])) == [:narrow_shell(1, 40)]
  expect warnings_for(slab(lines: [53, 48])).is_empty()
}

// Piece B has 2 mm of the fossil, but its shell goes round a quarter circle of rubber as well.
test "a shell is measured along the rubber, and not along the fossil" {
  var design = slab()
  design.division = divided(design.fossil, [55, 119, 121, 45])
  expect warnings_for(design).is_empty()
}

expect [2.949, 2.95, 52.05 - 49.1, 4.949, 4.95].map(mm => in_tenths(mm)) == [29, 30, 30, 49, 50]

test "a mold that can't be built has no warnings, though its opening has no width" {
  expect warnings_for(sealed_slot()).is_empty()
}
