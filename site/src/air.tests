import ./coat { Coat }
import ./design { Design }
import ./mold { Piece }
import ./outline { Outline }
import ./overlap { is_well_inside }
import ./plan { Plan }
import ./samples { any_design, any_packed, design_of }
import ./shapes { Radius, at, brick, distance_to_ring, outline_of, slotted, star }

fn pockets_of(fossil: Outline, lines: [Int], tilt: Int = 0) -> List<Pocket> {
  master = Master(design_of(fossil, lines))
  pockets(master, Coat.around(master.outline.path(), 5.0).ring, upright_turn(master, tilt))
}

test "a brick that's filled through a level side traps no air" {
  for lines in [[25, 15], [55, 45], [85, 75], [115, 105]] {
    expect pockets_of(brick(), lines) == []
  }
}

test "tipping a brick clockwise traps air in its left corner" {
  [pocket] = pockets_of(brick(), [25, 15], tilt: 30) else panic("there should be one")
  expect pocket.peak == 0 and pocket.depth.is_near(7.5, 0.01)
  expect pocket.from_opening.distance(at(-17.32, -10)) < 0.01
  expect vec.area(pocket.bubble).is_near(15.0 * 8.66 / 2.0, 0.1)
}

test "the arm that has no opening is vented at the middle of its top" {
  [pocket] = pockets_of(slotted(), [12, 4]) else panic("there should be one")
  expect pocket.depth == 20.0 and pocket.from_opening == at(23, 0)
  expect pocket.vent_end.distance(at(31, -5)) < 0.01 and not pocket.rejoins_cavity
}

test "a bump in the floor isn't a pocket" { expect pockets_of(slotted(), [135, 125]) == [] }

test "a vent under an overhang comes up into the cavity" {
  hook = outline_of([
    (0, 0), (30, 0), (30, 5), (10, 5), (10, 20), (20, 20), (20, 12), (26, 12), (26, 25), (0, 25),
  ])

  [pocket] = pockets_of(hook, [8, 2]) else panic("there should be one")
  expect pocket.depth == 8.0 and pocket.rejoins_cavity and pocket.vent_end == at(23, 5)
}

// This model knows nothing of peaks. It lets a bubble creep from point to point, never dipping by
// more than `shallowest` from the highest that it has been, and asks whether it can get out.
fn can_escape(heights: [F64], exits: [Int], start: Int) -> Bool {
  if exits.has(start) { return true }
  for way in [1, -1] {
    for step in 1..heights.size {
      index = (start + step * way).floor_mod(heights.size)
      if heights[index] < heights[start] - shallowest - 0.002 { break }
      if exits.has(index) { return true }
      if heights[index] > heights[start] + 0.002 {
        if can_escape(heights, exits, index) { return true }
        break
      }
    }
  }

  false
}

test "with the vents cut, a bubble gets out from under any roof" (radii: [Radius; 12], tilt: Tilt) {
  fossil = star(radii)
  turn = upright_turn(Master(design_of(fossil, [8, 2])), tilt)
  cavity = fossil.path().map(point => point.turned(turn))
  var exits = [2, 3, 4, 5, 6, 7, 8] + pockets_of(fossil, [8, 2], tilt: tilt).map(it => it.peak)
  var roof = List<Int>()
  for index, point in cavity {
    (into, out) = (point - around(cavity, index - 1), around(cavity, index + 1) - point)
    if into.x > 0.0 and out.x > 0.0 { roof.push(index) }

    // At the tip of a ledge, a bubble floats free, up to a higher roof that's tried in its turn.
    if into.cross(out) < 0.0 and (into.x > 0.0) != (out.x > 0.0) { exits.push(index) }
  }

  expect roof.all(index => can_escape(cavity.map(point => -point.y), exits, index))
}

// The pieces to cut for the design's only vent, and the depth of its air.
fn vent_of(design: Design, tilt: Tilt = 0) -> (List<Int>, F64) {
  (master, plan) = (Master(design), Plan.for_design(design))
  [pocket] = pockets(master, plan.layers.shell.ring, upright_turn(master, tilt))
    else panic("there should be one")
  (pocket.pieces_to_cut(master, plan.mold), pocket.depth)
}

// The vent is at point 71, in the middle of the right arm's top, where lines run straight up.
test "a vent that runs right along a dividing line is in both pieces, and one beside it isn't" {
  vents = [70, 71, 72].map(line => vent_of(design_of(slotted(), [12, line, 130, 4])))
  expect vents[0] == ([1], 20.0) and vents[1] == ([1, 0], 20.0) and vents[2] == ([0], 20.0)
}

// The vent is at the brick's top left corner, whose line runs out at 45°.
test "a vent that starts on a dividing line isn't in a piece that it leaves behind" {
  expect vent_of(design_of(brick(), [25, 80, 0, 15]), tilt: 30) == ([2], 7.5)
}

// A spike stands 10 mm from a tower, whose two dividing lines run out level over it.
test "a vent that runs through three pieces names them from the bottom up" {
  tower = outline_of([(0, 0), (10, 0), (10, 40), (17, 40), (20, 36), (23, 40), (23, 50), (0, 50)])
  expect vent_of(design_of(tower, [8, 20, 30, 2])) == ([2, 1, 0], 4.0)
}

fn layers_of(piece: Piece) -> List<List<Vec>> {
  [exact.in_mm(piece.rubber), exact.in_mm(piece.shell)]
}

// This walks up each vent in small steps, and looks at which piece it's in.
fn expect_true_routes(design: Design, tilt: Tilt) {
  (master, plan) = (Master(design), Plan.for_design(design))
  if plan.flaw is not none { return }
  turn = upright_turn(master, tilt)
  solids = plan.mold.pieces.map(piece => layers_of(piece))
  for pocket in pockets(master, plan.layers.shell.ring, turn) {
    :piece(first) = master.division.owner(pocket.peak) else continue
    start = master.outline.points[pocket.peak].mm()
    steps = List.filled_by(100, step => start.toward(pocket.vent_end, F64(step + 1) / 100.0))
    var met: List<Int> = [first]
    for at in steps {
      piece = solids.find_where(rings => rings.any(ring => is_well_inside(at, ring))) else continue
      if not met.has(piece) { met.push(piece) }
    }

    // A piece that's only grazed can lie between two steps.
    named = pocket.pieces_to_cut(master, plan.mold)
    expect named.filter(piece => met.has(piece)) == met
    for grazed in named.filter(piece => not met.has(piece)) {
      step_mm = start.distance(steps[0])
      expect solids[grazed].any(ring => steps.any(at => distance_to_ring(at, ring) < step_mm))
    }
  }
}

test "a vent names the pieces that it runs through, from the bottom up" (seed: u32, tilt: Tilt) {
  set_time_limit(120s)
  expect_true_routes(any_design(seed), tilt)
  expect_true_routes(any_packed(seed), tilt)
}
