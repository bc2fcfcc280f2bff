import ./air
import ./exact
import ./mold { Piece }
import ./overlap { is_well_inside }
import ./samples {
  any_design, any_packed, bad_left_lip, bad_right_lip, caught_pocket, crowded_slot, design_of,
  halved_brick, halved_pocket, locked_brick, sealed_slot,
}
import ./settings { Tilt }
import ./shapes { brick, distance_to_ring, outline_of, slotted }

expect listed(["A"]) == "A" and listed(["A", "B", "D"]) == "A, B and D"

test "the verdict names the worst thing that's wrong" {
  designs = [
    halved_brick(),
    caught_pocket(),
    halved_pocket(fragile: [57]),
    locked_brick(),
    crowded_slot(),
    sealed_slot(),
    bad_right_lip(),
    bad_left_lip(),
  ]

  expect designs.map(design => banner(Plan.for_design(design)).headline) == [
    "This mold comes off",
    "The shell comes off, but the rubber is caught",
    "The shell comes off, but the rubber pulls on a fragile spot",
    "Shell B won’t come off",
    "Piece B has no room for a shell",
    "The opening is sealed over",
    "Right lip of the opening cuts through the fossil",
    "Left lip of the opening cuts through the fossil",
  ]
}

test "a mold whose shapes overlap is said to" {
  plan = Plan { ..Plan.for_design(halved_brick()), flaw: :overlapping }
  expect banner(plan).headline == "The mold runs into itself"
}

expect [0.001, 4.0, 4.01].map(mm => depth(mm)) == ["0.1 mm", "4.0 mm", "4.1 mm"]

test "a quantity is never rounded down" {
  expect [0.2, 88.0, 101.0, 991.0, 1210.0, 45100.0].map(grams => rough(grams, "g", "kg"))
    == ["1 g", "88 g", "110 g", "1 kg", "1.3 kg", "46 kg"]
}

expect [22.36, 22.5, 0.7 + 0.1 + 0.7].map(mm => length(mm)) == ["22 mm", "23 mm", "2 mm"]

fn pieces_named(detail: Str) -> List<Int> {
  names = detail.cut_text(", for air").0.replace(",", "").words().list()
  names.filter_map(word => if word.size == 1 { "ABCDEFGH".find(word[0]) } else { none })
}

fn layers_of(piece: Piece) -> List<List<Vec>> {
  [exact.in_mm(piece.rubber), exact.in_mm(piece.shell)]
}

fn vents_of(design: Design, tilt: Tilt) -> List<Text> {
  (master, plan) = (Master(design), Plan.for_design(design))
  turn = air.upright_turn(master, tilt)
  air.pockets(master, plan.layers.shell.ring, turn)
    .map(pocket => vent_detail(pocket, master, plan.mold))
}

// The vent is at point 71, in the middle of the right arm's top, where lines run straight up.
test "a vent that runs right along a dividing line is in both pieces, and one beside it isn't" {
  expect [70, 71, 72].map(line => vents_of(design_of(slotted(), [12, line, 130, 4]), 0)) == [
    ["In piece B, for air 20.0 mm deep"],
    ["In pieces B and A, for air 20.0 mm deep"],
    ["In piece A, for air 20.0 mm deep"],
  ]
}

// The vent is at the brick's top left corner, whose line runs out at 45°.
test "a vent that starts on a dividing line isn't in a piece that it leaves behind" {
  expect vents_of(design_of(brick(), [25, 80, 0, 15]), 30) == ["In piece C, for air 7.5 mm deep"]
}

// A spike stands 10 mm from a tower, whose two dividing lines run out level over it.
test "a vent that runs through three pieces names them from the bottom up" {
  tower = outline_of([(0, 0), (10, 0), (10, 40), (17, 40), (20, 36), (23, 40), (23, 50), (0, 50)])
  expect vents_of(design_of(tower, [8, 20, 30, 2]), 0)
    == ["In pieces C, B and A, for air 4.0 mm deep"]
}

// This walks up each vent in small steps, and looks at which piece it's in.
fn expect_true_routes(design: Design, tilt: Tilt) {
  (master, plan) = (Master(design), Plan.for_design(design))
  if plan.flaw is not none { return }
  turn = air.upright_turn(master, tilt)
  solids = plan.mold.pieces.map(piece => layers_of(piece))
  for pocket in air.pockets(master, plan.layers.shell.ring, turn) {
    :piece(first) = master.division.owner(pocket.peak) else continue
    start = master.outline.points[pocket.peak].mm()
    steps = List.filled_by(100, step => start.toward(pocket.vent_end, F64(step + 1) / 100.0))
    var met: List<Int> = [first]
    for at in steps {
      piece = solids.find_where(rings => rings.any(ring => is_well_inside(at, ring))) else continue
      if not met.has(piece) { met.push(piece) }
    }

    // A piece that's only grazed can lie between two steps.
    named = pieces_named(vent_detail(pocket, master, plan.mold))
    expect named.filter(piece => met.has(piece)) == met
    for grazed in named.filter(piece => not met.has(piece)) {
      step_mm = start.distance(steps[0])
      expect solids[grazed].any(ring => steps.any(at => distance_to_ring(at, ring) < step_mm))
    }
  }
}

test "a vent names the pieces that it runs through, from the bottom up" (seed: u32, tilt: Tilt) {
  set_time_limit(120s)
  expect_true_routes(any_design(seed), tilt)
  expect_true_routes(any_packed(seed), tilt)
}
