import ./exact { Point }
import ./settings { Stiffness }
import ./shapes { Radius, brick, design_of, distance_to_ring, pocketed, slotted, star }
import ./vec { Vec }

test "a brick's two halves come off to the sides" {
  plan = Plan.for_design(design_of(brick(), [25, 80, 15]))
  expect plan.order == [
    Step { piece: 0, pull: Direction.at_degrees(0) },
    Step { piece: 1, pull: Direction.at_degrees(180) },
  ]
  expect plan.releases.all(it => it.flagged.is_empty() and it.mild.is_empty())
}

test "a shell that wraps three sides and part of the fourth is locked" {
  plan = Plan.for_design(design_of(brick(), [25, 15]))
  expect plan.order is none and plan.releases[0].fate == :locked
  expect not plan.releases[0].catches.is_empty()
}

test "no order is offered while one shell is locked, though another comes off" {
  plan = Plan.for_design(design_of(brick(), [25, 35, 15]))
  expect plan.order is none and plan.releases.map(it => it.fate) == [:free, :locked]
}

test "no order is offered for a mold that can't be built" {
  plan = Plan.for_design(design_of(slotted(), [42, 130, 38]))
  expect plan.flaw == :sealed and plan.order is none
}

fn severities(design: Design) -> List<Severity> {
  release = Plan.for_design(design).releases[0]
  (release.flagged + release.mild).map(finding => finding.severity)
}

test "soft rubber flexes out of an undercut that's too deep for hard rubber" {
  var design = design_of(pocketed(), [25, 128, 15])
  expect severities(design) == [:flexes, :flexes]
  design.settings.stiffness = :hard
  expect severities(design) == [:too_deep, :too_deep]
}

test "an undercut at a fragile spot is flagged in any rubber" (stiffness: Stiffness) {
  var design = design_of(pocketed(), [25, 128, 15], fragile: [57])
  design.settings.stiffness = stiffness
  expect severities(design).has(:fragile)
}

// Whether the point is inside the ring by more than a hair, going by the count of crossings.
fn is_well_inside(point: Vec, ring: [Vec]) -> Bool {
  var is_inside = false
  for index, from in ring {
    to = ring[(index + 1) % ring.size]
    if (from.y > point.y) == (to.y > point.y) { continue }
    if from.toward(to, (point.y - from.y) / (to.y - from.y)).x > point.x {
      is_inside = not is_inside
    }
  }

  is_inside and distance_to_ring(point, ring) > 0.002
}

fn overlaps(moving: [Point], shift: Vec, standing: [Point]) -> Bool {
  (here, there) = (exact.in_mm(moving).map(at => at + shift), exact.in_mm(standing))
  here.any(at => is_well_inside(at, there)) or there.any(at => is_well_inside(at, here))
}

type Shift = Int where 0 <= it <= 12

// The proof is about edges. This acts each order out, and looks for one solid inside another.
test "no shell is ever inside anything as it comes off" (radii: [Radius; 7], shifts: [Shift; 4]) {
  set_time_limit(120s)
  fossil = star(radii)
  lines = [6, 20 + shifts[0], 45 + shifts[1], 70 + shifts[2], 95 + shifts[3], 0]
  plan = Plan.for_design(design_of(fossil, lines))
  if plan.flaw is not none { return }
  var on: List<Int> = [0, 1, 2, 3, 4]
  for step in plan.freed {
    on.retain(piece => piece != step.piece)
    pieces = plan.mold.pieces
    standing = pieces.map(it => it.rubber) + on.map(piece => pieces[piece].shell) + [fossil.points]
    for distance in [0.0, 0.5, 6.0, 25.0] {
      expect not standing.any(
        it => overlaps(pieces[step.piece].shell, step.pull.unit() * distance, it)
      )
    }
  }
}
