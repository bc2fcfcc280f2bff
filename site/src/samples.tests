// Whole designs for the tests: first the named ones, and then those that are made from a seed, from
// all over what the page lets someone choose.
import random { Rng }
import ./design { Design }
import ./division { Division }
import ./outline { Outline }
import ./settings { Settings, Stiffness, Tilt }
import ./shapes { at, brick, notched, outline_of, path, pocketed, ragged, slotted, two_pockets }
import ./specimens { Specimen }
import ./starts
import ./tracing
import ./vec { Vec }

// `lines` are the outline's points at the right lip, each dividing line and the left lip.
pub fn design_of(fossil: Outline, lines: [Int], fragile: [Int] = []) -> Design {
  Design {
    name: "Test piece",
    fossil,
    fragile: List.filled_by(fossil.stretch_count(), stretch => fragile.has(stretch)),
    division: divided(fossil, lines),
    settings: Settings { rubber_mm: 5, shell_mm: 10, length_mm: 100 },
  }
}

pub fn divided(fossil: Outline, lines: [Int]) -> Division {
  Division.at_points(fossil.stretch_count(), lines) else panic("the lines are out of order")
}

pub fn specimen_with(
  specimen: Specimen,
  lines: [Int],
  rubber_mm: Int = 6,
  shell_mm: Int = 10,
) -> Design {
  design = starts.from_specimen(specimen)
  Design {
    ..design,
    division: divided(design.fossil, lines),
    settings: Settings { rubber_mm, shell_mm },
  }
}

// The second dividing line is under the left spine, and at point 134 it cuts through that.
pub fn pierced_trilobite(line: Int = 134) -> Design {
  specimen_with(:trilobite, [176, 24, line, 168], rubber_mm: 25, shell_mm: 30)
}

// The opening is in the middle of the top, and the line in the middle of the bottom. It comes off.
pub fn halved_brick(fragile: [Int] = []) -> Design { design_of(brick(), [25, 80, 15], fragile) }

// The line is 10 mm to the right of the middle.
pub fn uneven_brick(fragile: [Int] = []) -> Design { design_of(brick(), [25, 70, 15], fragile) }

// The opening is in the right side.
pub fn sideways_brick() -> Design { design_of(brick(), [55, 110, 45]) }

// The one shell wraps three sides and part of the fourth, and is locked.
pub fn one_piece_brick(fragile: [Int] = []) -> Design { design_of(brick(), [25, 15], fragile) }

// Shell A is a strip on top that lifts off, and shell B has all the rest and is locked.
pub fn locked_brick() -> Design { design_of(brick(), [25, 35, 15]) }

// A triangle in one piece, which comes off downward. The lips are just below its top corners, since
// a shell that reached those would hook round them.
pub fn wedge() -> Design {
  design_of(outline_of([(0, 0), (40, 0), (20, 30)]), [41, 111])
}

// Rubber A fills the pocket, and flexes out of its undercut of 4 mm.
pub fn halved_pocket(fragile: [Int] = []) -> Design {
  design_of(pocketed(), [25, 128, 15], fragile)
}

// The same in rubber that's too hard to flex out.
pub fn caught_pocket() -> Design {
  var design = halved_pocket()
  design.settings.stiffness = :hard
  design
}

// Piece A has the deep pocket, and piece B the shallow one.
pub fn halved_two_pockets(fragile: [Int] = []) -> Design {
  design_of(two_pockets(), [25, 116, 15], fragile)
}

// In these two, a lip is so far up inside the pocket that it cuts through the fossil.
pub fn bad_right_lip() -> Design { design_of(pocketed(), [62, 128, 15]) }
pub fn bad_left_lip() -> Design { design_of(pocketed(), [100, 15, 62]) }

// The opening is on the slot's floor, and the rubber closes over it.
pub fn sealed_slot() -> Design { design_of(slotted(), [42, 130, 38]) }

// Piece B is all down in the slot, and has no room for a shell.
pub fn crowded_slot() -> Design { design_of(slotted(), [135, 30, 50, 125]) }

// A line runs from halfway up the slot's right wall to the middle of its mouth, so rubber C lies
// over 3 mm of rubber B. Both go straight up.
pub fn tucked_slot() -> Design { design_of(slotted(), [135, 175, 50, 85, 125]) }

// The opening is on the left arm, so the right one needs a vent.
pub fn vented_slot() -> Design { design_of(slotted(), [12, 130, 4]) }

// Shell B is keyed into the V, and can't come off until A and C have.
pub fn keyed(cradle: Int? = none) -> Design {
  Design { ..design_of(notched(), [230, 20, 64, 100, 160, 220]), cradle }
}

// Shell B is keyed in the same way, but A and C are both locked.
pub fn wedged_notch() -> Design { design_of(notched(), [170, 20, 64, 160]) }

// A slab of 100 by 20 in 6 mm of rubber. Its lips are on top and its dividing lines are underneath,
// each so many millimeters from its left end.
pub fn slab(lips: (Int, Int) = (45, 55), lines: [Int] = [50], tilt_degrees: Tilt = 0) -> Design {
  fossil = outline_of([(0, 0), (100, 0), (100, 20), (0, 20)])
  Design {
    ..design_of(fossil, [lips.1] + lines.map(line => 220 - line) + [lips.0]),
    settings: Settings { tilt_degrees },
  }
}

// A block of 100 by 40 in 6 mm of rubber, with a notch in its top that's 20 wide and 10 deep. The
// notch's corners are points 65, 75, 95 and 105 of 300.
pub fn block(lines: [Int] = [55, 210, 45], fragile: [Int] = []) -> Design {
  fossil = outline_of([(0, 0), (65, 0), (65, 10), (85, 10), (85, 0), (100, 0), (100, 40), (0, 40)])
  Design { ..design_of(fossil, lines, fragile), settings: Settings { length_mm: 100 } }
}

// One plug fills the whole notch, and the mold comes off.
pub fn packed_block() -> Design { block().packed(65, 105) }

// The plug slopes from the notch's bottom left corner to its top right one.
pub fn half_packed_block() -> Design { block().packed(75, 105) }

// A notch whose left wall has a ledge at its top, which juts out by 8 mm and is left bare in the
// opening. Piece A is on that wall from 7 to 30 mm below the ledge, and its shell goes at 10°.
pub fn under_ledge() -> Design {
  fossil = outline_of([
    (0, 0), (13, 0), (13, 3), (5, 3), (5, 54), (20, 54), (31, -3), (37, -3), (37, 59), (0, 59),
  ])

  Design {
    ..design_of(fossil, [31, 54, 86, 151, 248, 302]),
    settings: Settings { rubber_mm: 7, shell_mm: 5 },
  }
}

// What she gets by putting down these corners on a fresh page, and closing the outline.
pub fn drawn(corners: [(F64, F64)]) -> Design {
  fossil = tracing.checked_outline(path(corners)) catch _ { panic("it has a flaw") }
  starts.from_outline(fossil, Settings {})
}

// A block with a slot in its right side. The slot's roof runs through these corners.
pub fn slot_under(roof: [(F64, F64)]) -> Design {
  mouth: List<(F64, F64)> = [(-40, -30), (40, -30), (40, -4), (36, -4)]
  rest: List<(F64, F64)> = [(16, -4), (12, -4), (12, 4), (40, 4), (40, 30), (-40, 30)]
  drawn(mouth + roof + rest)
}

// A block of 200 by 200, with a slot whose lip of 1 mm is much shorter than a stretch.
pub fn small_lip() -> Design {
  drawn([
    (-100, -100), (100, -100), (100, -2), (97, -2), (97, -3), (90, -3), (90, 3), (100, 3),
    (100, 100), (-100, 100),
  ])
}

// Generated numbers lean toward the small, so this spreads its choices evenly from a seed.
pub fn any_design(seed: u32) -> Design {
  var rng = random.new(seed)
  fossil = any_fossil(edit rng)
  count = fossil.stretch_count()
  spots = List.filled_by(rng.below(4), _ => rng.below(count))
  Design {
    name: "Test piece",
    fossil,
    fragile: List.filled_by(count, stretch => spots.any(spot => (spot - stretch).abs() < 3)),
    division: any_division(edit rng, fossil),
    settings: Settings {
      stiffness: Stiffness.all[rng.below(Stiffness.all.size)],
      rubber_mm: 2 + rng.below(24),
      shell_mm: 5 + rng.below(26),
    },
  }
}

fn any_fossil(edit rng: Rng) -> Outline {
  specimen = starts.from_specimen(Specimen.all[rng.below(Specimen.all.size)]).fossil
  corners = List.filled_by(12, _ => (i8(rng.below(256) - 128), i8(rng.below(256) - 128)))
  fossil = if rng.chance(0.5) { specimen } else { ragged(corners) else specimen }
  if rng.chance(0.5) { fossil } else { fossil.resized(20 + rng.below(200)) else fossil }
}

// Each dividing line is somewhere in its own share of the outline, so that many such molds work.
fn any_division(edit rng: Rng, fossil: Outline) -> Division {
  count = fossil.stretch_count()
  (start, covered) = (rng.below(count), count - 2 - rng.below(count / 5))
  dividers = rng.below(division.most_pieces)
  share = covered / max(1, dividers)
  offsets = List.filled_by(dividers, index => index * share + 1 + rng.below(share - 1))
  divided(fossil, ([0] + offsets + [covered]).map(offset => start + offset))
}

// Notches like `under_ledge`, of any slope and with lines anywhere down them. Few other molds that
// come off have rubber under an overhang that isn't its own.
pub fn any_ledge(seed: u32) -> Design {
  var rng = random.new(seed)
  (jut, floor) = (F64(7 + rng.below(7)), F64(14 + rng.below(10)))
  (rim, top) = (floor + F64(5 + rng.below(20)), -F64(rng.below(30)))
  fossil = outline_of([
    (0, 0), (jut, 0), (jut, 3), (5, 3), (5, 50), (floor, 50), (rim, top), (rim + 6.0, top),
    (rim + 6.0, 55), (0, 55),
  ])

  lip = fossil.nearest_point(at(5, 3)) + rng.below(10)
  first = lip + 2 + rng.below(25)
  rest = [at(rim + 3.0, top), at(5, 55), at(0, 10)].map(place => fossil.nearest_point(place))
  Design {
    ..design_of(fossil, [lip, first, first + 2 + rng.below(50)] + rest),
    settings: Settings { rubber_mm: 2 + rng.below(8), shell_mm: 5 },
  }
}

// Any design, with or without wax, and with any of its shells as the cradle.
pub fn any_cradled(seed: u32) -> Design {
  var rng = random.new(~seed)
  design = if rng.chance(0.5) { any_design(seed) } else { any_packed(seed) }
  Design { ..design, cradle: rng.below(design.division.piece_count()) }
}

// Any design, with plugs of all sizes wherever they happen to fit.
pub fn any_packed(seed: u32) -> Design {
  var design = any_design(seed), rng = random.new(seed)
  count = design.fossil.stretch_count()
  for _ in 0..30 {
    first = rng.below(count)
    design = design.packed(first, (first + 2 + rng.below(count / 3)) % count) catch _ { continue }
  }

  design
}

// A block of any size in two halves, with a slot in its right side. The slot's roof and its floor
// each go up and down by steps and slopes, which may be much shorter than a stretch.
pub fn any_slot(seed: u32) -> Design {
  var rng = random.new(seed)
  half = F64(40 + rng.below(120))
  roof = any_terraces(edit rng, half)
  floor = any_terraces(edit rng, half).reversed().map(corner => at(corner.x, -corner.y))
  corners = [at(-half, -half), at(half, -half)] + roof + floor + [at(half, half), at(-half, half)]
  fossil = tracing.unchecked_outline(corners) catch _ { panic("the roof is above the floor") }
  lines = [at(10, -half), at(0, half), at(-10, -half)].map(place => fossil.nearest_point(place))
  Design { ..design_of(fossil, lines), settings: Settings {} }
}

fn any_terraces(edit rng: Rng, mouth: F64) -> List<Vec> {
  var corners = List<Vec>(), x = mouth, y = -F64(1 + rng.below(3))
  for _ in 0..2 + rng.below(6) {
    width = F64(2 + rng.below(4))
    corners.extend([at(x, y), at(x - width, y)])
    x -= width + if rng.chance(0.25) { 3.0 } else { 0.0 }
    y = min(-1.0, y + F64(rng.below(8) - 4))
  }

  corners + [at(mouth - 60.0, y)]
}
