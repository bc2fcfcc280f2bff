import ./exact { Point }
import ./settings { Stiffness }
import ./shapes { Radius, brick, design_of, distance_to_ring, pocketed, ragged, slotted, star }
import ./vec { Vec }

test "a brick's two halves come off to the sides" {
  plan = Plan.for_design(design_of(brick(), [25, 80, 15]))
  expect plan.order == [
    Step { piece: 0, pull: Direction.at_degrees(0) },
    Step { piece: 1, pull: Direction.at_degrees(180) },
  ]
  expect plan.releases.all(it => it.flagged.is_empty() and it.mild.is_empty())
}

test "a shell that wraps three sides and part of the fourth is locked" {
  plan = Plan.for_design(design_of(brick(), [25, 15]))
  expect plan.order is none and plan.releases[0].fate == :locked
  expect not plan.releases[0].catches.is_empty()
}

test "no order is offered while one shell is locked, though another comes off" {
  plan = Plan.for_design(design_of(brick(), [25, 35, 15]))
  expect plan.order is none and plan.releases.map(it => it.fate) == [:free, :locked]
}

test "no order is offered for a mold that can't be built" {
  plan = Plan.for_design(design_of(slotted(), [42, 130, 38]))
  expect plan.flaw == :sealed and plan.order is none
}

fn severities(design: Design) -> List<Severity> {
  release = Plan.for_design(design).releases[0]
  (release.flagged + release.mild).map(finding => finding.severity)
}

test "soft rubber flexes out of an undercut that's too deep for hard rubber" {
  var design = design_of(pocketed(), [25, 128, 15])
  expect severities(design) == [:flexes, :flexes]
  design.settings.stiffness = :hard
  expect severities(design) == [:too_deep, :too_deep]
}

test "an undercut at a fragile spot is flagged in any rubber" (stiffness: Stiffness) {
  var design = design_of(pocketed(), [25, 128, 15], fragile: [57])
  design.settings.stiffness = stiffness
  expect severities(design).has(:fragile)
}

// Whether the point is inside the ring by more than a hair, going by the count of crossings.
fn is_well_inside(point: Vec, ring: [Vec]) -> Bool {
  var is_inside = false
  for index, from in ring {
    to = ring[(index + 1) % ring.size]
    if (from.y > point.y) == (to.y > point.y) { continue }
    if from.toward(to, (point.y - from.y) / (to.y - from.y)).x > point.x {
      is_inside = not is_inside
    }
  }

  is_inside and distance_to_ring(point, ring) > 0.002
}

fn overlaps(moving: [Point], shift: Vec, standing: [Point]) -> Bool {
  (here, there) = (exact.in_mm(moving).map(at => at + shift), exact.in_mm(standing))
  here.any(at => is_well_inside(at, there)) or there.any(at => is_well_inside(at, here))
}

type Shift = Int where 0 <= it <= 12

// The proof is about edges. This acts the removal out, and looks for one solid inside another.
fn expect_no_overlap(design: Design) {
  plan = Plan.for_design(design)
  if plan.flaw is not none { return }
  pieces = plan.mold.pieces
  core = pieces.map(it => it.rubber) + [design.fossil.points]
  var on = List.filled_by(pieces.size, piece => piece)
  for step in plan.freed {
    on.retain(piece => piece != step.piece)
    standing = core + on.map(piece => pieces[piece].shell)
    for distance in [0.0, 0.5, 6.0, 25.0] {
      shift = step.pull.unit() * distance
      expect not standing.any(it => overlaps(pieces[step.piece].shell, shift, it))
    }
  }
}

fn five_pieces(shifts: [Shift; 4]) -> List<Int> {
  [6, 20 + shifts[0], 45 + shifts[1], 70 + shifts[2], 95 + shifts[3], 0]
}

test "no shell is ever inside anything as it comes off" (radii: [Radius; 7], shifts: [Shift; 4]) {
  set_time_limit(120s)
  expect_no_overlap(design_of(star(radii), five_pieces(shifts)))
}

test "nor is one on a ragged outline" (corners: [(i8, i8); 12], shifts: [Shift; 4]) {
  set_time_limit(120s)
  expect_no_overlap(design_of(ragged(corners) else return, five_pieces(shifts)))
}

test "each stretch is under one piece's rubber, or open" (
  corners: [(i8, i8); 12],
  shifts: [Shift; 4],
) {
  set_time_limit(120s)
  design = design_of(ragged(corners) else return, five_pieces(shifts))
  faces = Plan.for_design(design).mold.pieces.map(piece => exact.edges(piece.rubber))
  for stretch, edge in exact.edges(design.fossil.points) {
    covers = faces.map(face => face.count(it => it == Edge { from: edge.to, to: edge.from }))
    expect covers == List.filled_by(5, piece => if design.division.owner(stretch) == :piece(piece) {
      1
    } else {
      0
    })
  }
}

test "no direction that was left untried would free a locked shell" (radii: [Radius; 6]) {
  set_time_limit(120s)
  design = design_of(star(radii), [6, 50, 90, 0])
  plan = Plan.for_design(design)
  core = plan.mold.core(design.fossil)
  for piece, release in plan.releases {
    if release.fate != :locked { continue }
    shell = exact.edges(plan.mold.pieces[piece].shell)
    expect not pulls.directions.any(pull => sliding.slides_clear(shell, core, pull))
  }
}
