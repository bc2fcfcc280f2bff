import ./air
import ./materials
import ./overlap { overlaps }
import ./samples {
  any_cradled, any_design, any_ledge, any_packed, any_slot, design_of, halved_brick, halved_pocket,
  keyed, locked_brick, one_piece_brick, pierced_trilobite, sealed_slot, specimen_with,
}
import ./settings { Stiffness }
import ./shapes { Radius, distance_to_ring, notched, ragged, star }
import ./sidestep
import ./vec { Vec }
import ./words

test "a brick's two halves come off to the sides" {
  plan = Plan.for_design(halved_brick())
  expect plan.order == [Step { piece: 0, bearing: 90 }, Step { piece: 1, bearing: 270 }]
  expect plan.releases.all(it => it.flagged.is_empty() and it.mild.is_empty())
}

test "a shell that wraps three sides and part of the fourth is locked" {
  plan = Plan.for_design(one_piece_brick())
  expect plan.order is none and plan.releases[0].fate == :stuck(:locked)
  expect not plan.releases[0].catches.is_empty()
}

test "no order is offered while one shell is locked, though another comes off" {
  plan = Plan.for_design(locked_brick())
  expect plan.order is none and plan.releases.map(it => it.fate) == [:free, :stuck(:locked)]
}

test "no order is offered for a mold that can't be built" {
  plan = Plan.for_design(sealed_slot())
  expect plan.flaw == :sealed and plan.order is none
}

fn severities(design: Design) -> List<Severity> {
  release = Plan.for_design(design).releases[0]
  (release.flagged + release.mild).map(finding => finding.severity)
}

test "soft rubber flexes out of an undercut that's too deep for hard rubber" {
  var design = halved_pocket()
  expect severities(design) == [:flexes, :flexes]
  design.settings.stiffness = :hard
  expect severities(design) == [:too_deep, :too_deep]
}

test "an undercut at a fragile spot is flagged in any rubber" (stiffness: Stiffness) {
  var design = halved_pocket(fragile: [57])
  design.settings.stiffness = stiffness
  expect severities(design).has(:fragile)
}

// The lip is deep under the right spine, so rubber A is a long wedge that's drawn across its tip.
test "a fragile spot is flagged when only the cut side of the rubber would drag on it" {
  lines = [49, 71, 76, 83, 155, 161, 173, 9, 21]
  var design = specimen_with(:trilobite, lines, rubber_mm: 16, shell_mm: 30)
  design.fossil = design.fossil.resized(171) else panic("it can be resized")
  plan = Plan.for_design(design)
  expect plan.order is not none
  [finding] = plan.releases[0].flagged.filter(it => it.severity == :fragile) else panic("not one")
  spine = finding.stretches.filter(it => design.fragile[it])
  expect spine == List.filled_by(9, step => 33 + step)
  expect spine.all(it => design.division.owner(it) == :opening)
}

fn expect_true_depths(design: Design) {
  master = Master(design)
  (plan, outline) = (Plan.around(master), master.outline.path())
  for step in plan.order else [] {
    (release, pull) = (plan.releases[step.piece], step.pull().unit())
    findings = release.flagged + release.mild
    bits = sidestep.bits_along(exact.edges(plan.mold.pieces[step.piece].rubber))
    deepest = findings.map(finding => finding.depth).max() else 0.0
    expect deepest.is_near(sidestep.widest(bits, outline, pull), 0.01)
    for finding in findings {
      if finding.stretches.any(it => master.division.owner(it) != :piece(step.piece)) { continue }
      own_bits = sidestep.bits_on(finding.stretches.map(it => master.outline.stretch(it)))
      expect finding.depth.is_near(sidestep.widest(own_bits, outline, pull), 0.01)
    }
  }
}

test "an undercut is just as deep as its rubber has to give" (seed: u32) {
  set_time_limit(120s)
  expect_true_depths(any_design(seed))
  expect_true_depths(any_ledge(seed))
}

test "under any steps and slopes, the mold comes off just if the rubber gives enough" (seed: u32) {
  set_time_limit(120s)
  design = any_slot(seed)
  plan = Plan.for_design(design)
  bits = sidestep.bits_along(exact.edges(plan.mold.pieces[0].rubber))
  needed = sidestep.widest(bits, Master(design).outline.path(), plan.releases[0].pull.unit())
  expect (words.banner(plan).headline == "This mold comes off") == (needed < 5.001)
  expect_true_depths(design)
}

// Rubber lies on the far side of a spine here, within 2 µm of a wall that's behind it.
test "the depths are true beside the point of a needle" { expect_true_depths(any_design(1002)) }

type Shift = Int where 0 <= it <= 12

// The proof is about edges. This looks for one solid inside another, first in the closed mold and
// then as the removal is acted out.
fn expect_no_overlap(design: Design) {
  plan = Plan.for_design(design)
  if plan.flaw is not none { return }
  pieces = plan.mold.pieces
  plugs = design.wax.map(plug => plug.ring(design.fossil))
  core = pieces.map(it => it.rubber) + [design.fossil.points] + plugs
  expect not overlap.is_among(core + pieces.map(it => it.shell))
  var on = List.filled_by(pieces.size, piece => piece)
  for step in plan.freed {
    on.retain(piece => piece != step.piece)
    standing = core + on.map(piece => pieces[piece].shell)
    for distance in [0.0, 0.5, 6.0, 25.0] {
      shift = step.pull().unit() * distance
      expect not standing.any(it => overlaps(pieces[step.piece].shell, shift, it))
    }
  }
}

fn five_pieces(shifts: [Shift; 4]) -> List<Int> {
  [6, 20 + shifts[0], 45 + shifts[1], 70 + shifts[2], 95 + shifts[3], 0]
}

test "no shapes overlap as a star's mold comes off" (radii: [Radius; 7], shifts: [Shift; 4]) {
  set_time_limit(120s)
  expect_no_overlap(design_of(star(radii), five_pieces(shifts)))
}

test "no shapes overlap as a ragged outline's mold comes off" (
  corners: [(i8, i8); 12],
  shifts: [Shift; 4],
) {
  set_time_limit(120s)
  expect_no_overlap(design_of(ragged(corners) else return, five_pieces(shifts)))
}

test "no shapes overlap as a mold of any thickness and any lines comes off" (seed: u32) {
  set_time_limit(120s)
  expect_no_overlap(any_design(seed))
}

test "no shapes overlap as a mold with any wax comes off" (seed: u32) {
  set_time_limit(120s)
  expect_no_overlap(any_packed(seed))
}

test "no shapes overlap as a mold with any cradle comes off" (seed: u32) {
  set_time_limit(120s)
  expect_no_overlap(any_cradled(seed))
}

// The line starts under the left spine, and the thick rubber's crease is on the spine's far side.
test "no order is offered when a line runs through the trilobite's spine" {
  design = pierced_trilobite()
  plan = Plan.for_design(design)
  expect overlap.is_among([design.fossil.points, plan.mold.pieces[1].rubber])
  expect plan.flaw == :through_master(2) and plan.order is none
}

test "a line under the trilobite's spine is refused just where its rubber would overlap the fossil" {
  set_time_limit(120s)
  for point in 120..160 {
    design = pierced_trilobite(line: point)
    plan = Plan.for_design(design)
    solids = plan.mold.pieces.map(it => it.rubber) + [design.fossil.points]
    expect (plan.flaw == :through_master(2)) == overlap.is_among(solids)
  }
}

test "the rubber and the shell are as thick as was asked, all the way round" (seed: u32) {
  set_time_limit(120s)
  design = any_design(seed)
  (path, settings) = (design.fossil.path(), design.settings)
  for piece in Plan.for_design(design).mold.pieces {
    expect piece.lining.all(point => is_about(point.mm(), path, settings.rubber_mm))
    expect piece.back.all(
      point => is_about(point.mm(), path, settings.rubber_mm + settings.shell_mm)
    )
  }
}

fn is_about(point: Vec, path: [Vec], away_mm: Int) -> Bool {
  0.99 < distance_to_ring(point, path) / F64(away_mm) < 1.03
}

test "each stretch is under one piece's rubber, or open" (
  corners: [(i8, i8); 12],
  shifts: [Shift; 4],
) {
  set_time_limit(120s)
  design = design_of(ragged(corners) else return, five_pieces(shifts))
  faces = Plan.for_design(design).mold.pieces.map(piece => exact.edges(piece.rubber))
  for stretch, edge in exact.edges(design.fossil.points) {
    covers = faces.map(face => face.count(it => it == Edge { from: edge.to, to: edge.from }))
    expect covers == List.filled_by(5, piece => if design.division.owner(stretch) == :piece(piece) {
      1
    } else {
      0
    })
  }
}

test "no direction that was left untried would free a locked shell" (radii: [Radius; 6]) {
  set_time_limit(120s)
  design = design_of(star(radii), [6, 50, 90, 0])
  plan = Plan.for_design(design)
  core = plan.mold.core(Master(design))
  for piece, release in plan.releases {
    if release.fate != :stuck(:locked) { continue }
    shell = exact.edges(plan.mold.pieces[piece].shell)
    expect not pulls.directions.any(pull => sliding.slides_clear(shell, core, pull))
  }
}

fn fates_in(design: Design) -> List<Fate> { Plan.for_design(design).releases.map(it => it.fate) }

test "a keyed shell can be the cradle, but there's no order if the cradle holds it in" {
  expect Plan.for_design(keyed(cradle: 1)).order?.map(step => step.piece) == [0, 2, 3, 4, 1]
  expect fates_in(keyed(cradle: 0)) == [:waiting, :stuck(:pinned), :free, :free, :free]
  plan = Plan.for_design(keyed(cradle: 0))
  expect plan.order is none and plan.stuck_pieces() == [1]
  expect not plan.releases[1].catches.is_empty() and plan.releases[0].catches.is_empty()
}

test "a cradle isn't called stuck for waiting on a shell that's locked" {
  design = locked_brick()
  expect fates_in(Design { ..design, cradle: 0 }) == [:waiting, :stuck(:locked)]
  expect fates_in(Design { ..design, cradle: 1 }) == [:free, :stuck(:locked)]
}

// This tries the orders one by one, and doesn't count on a free shell being safe to take first.
fn can_end_with(cradle: Int, left: [Int], shells: [Body], core: [Edge]) -> Bool {
  left.is_empty() or left.any(piece => {
    rest = left.filter(other => other != piece)
    walls = rest.flat_map(other => shells[other].edges) + core
    (piece == cradle) == rest.is_empty()
      and shells[piece].pulls.any(
        bearing => sliding.slides_clear(shells[piece].edges, walls, Direction.toward(bearing))
      )
      and can_end_with(cradle, rest, shells, core)
  })
}

test "there's an order just if some order ends with the cradle" (shifts: [Shift; 2]) {
  set_time_limit(120s)
  lines = [230, 14 + shifts[0], 58 + shifts[1], 100, 160, 220]
  master = Master(Design { ..design_of(notched(), lines), cradle: (shifts[0] + shifts[1]) % 5 })
  plan = Plan.around(master)
  (shells, core) = (bodies(master, plan.mold), plan.mold.core(master))
  cradle = master.cradle else panic("it has one")
  expect (plan.order is not none) == can_end_with(cradle, [0, 1, 2, 3, 4], shells, core)
}

test "a cradle changes no shape, vent or quantity, and is only stuck if it was anyway" (seed: u32) {
  set_time_limit(120s)
  design = any_cradled(seed)
  cradle = design.cradle else panic("it has one")
  masters = [Master(Design { ..design, cradle: none }), Master(design)]
  plans = masters.map(master => Plan.around(master))
  expect plans[0].mold == plans[1].mold and plans[0].flaw == plans[1].flaw
  expect supplies(masters[0], plans[0]) == supplies(masters[1], plans[1])
  (before, after) = (plans[0].stuck_pieces(), plans[1].stuck_pieces())
  expect before.all(piece => after.has(piece)) and before.has(cradle) == after.has(cradle)
  expect (plans[1].order is none) == (plans[1].flaw is not none or not after.is_empty())
}

fn supplies(master: Master, plan: Plan) -> (List<air.Pocket>, List<materials.Amount>) {
  turn = air.upright_turn(master, master.settings.tilt_degrees)
  (air.pockets(master, plan.layers.shell.ring, turn), materials.estimate(master, plan.mold))
}
