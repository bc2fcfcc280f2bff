import ./coat { Coat }
import ./outline { Outline }
import ./samples { design_of }
import ./shapes { Radius, at, brick, outline_of, slotted, star }

fn pockets_of(fossil: Outline, lines: [Int], tilt: Int = 0) -> List<Pocket> {
  master = Master(design_of(fossil, lines))
  pockets(master, Coat.around(master.outline.path(), 5.0).ring, upright_turn(master, tilt))
}

test "a brick that's filled through a level side traps no air" {
  for lines in [[25, 15], [55, 45], [85, 75], [115, 105]] {
    expect pockets_of(brick(), lines) == []
  }
}

test "tipping a brick clockwise traps air in its left corner" {
  [pocket] = pockets_of(brick(), [25, 15], tilt: 30) else panic("there should be one")
  expect pocket.peak == 0 and pocket.depth.is_near(7.5, 0.01)
  expect pocket.from_opening.distance(at(-17.32, -10)) < 0.01
  expect vec.area(pocket.bubble).is_near(15.0 * 8.66 / 2.0, 0.1)
}

test "the arm that has no opening is vented at the middle of its top" {
  [pocket] = pockets_of(slotted(), [12, 4]) else panic("there should be one")
  expect pocket.depth == 20.0 and pocket.from_opening == at(23, 0)
  expect pocket.vent_end.distance(at(31, -5)) < 0.01 and not pocket.rejoins_cavity
}

test "a bump in the floor isn't a pocket" { expect pockets_of(slotted(), [135, 125]) == [] }

test "a vent under an overhang comes up into the cavity" {
  hook = outline_of([
    (0, 0), (30, 0), (30, 5), (10, 5), (10, 20), (20, 20), (20, 12), (26, 12), (26, 25), (0, 25),
  ])

  [pocket] = pockets_of(hook, [8, 2]) else panic("there should be one")
  expect pocket.depth == 8.0 and pocket.rejoins_cavity and pocket.vent_end == at(23, 5)
}

// This model knows nothing of peaks. It lets a bubble creep from point to point, never dipping by
// more than `shallowest` from the highest that it has been, and asks whether it can get out.
fn can_escape(heights: [F64], exits: [Int], start: Int) -> Bool {
  if exits.has(start) { return true }
  for way in [1, -1] {
    for step in 1..heights.size {
      index = (start + step * way).floor_mod(heights.size)
      if heights[index] < heights[start] - shallowest - 0.002 { break }
      if exits.has(index) { return true }
      if heights[index] > heights[start] + 0.002 {
        if can_escape(heights, exits, index) { return true }
        break
      }
    }
  }

  false
}

test "with the vents cut, a bubble gets out from under any roof" (radii: [Radius; 12], tilt: Tilt) {
  fossil = star(radii)
  turn = upright_turn(Master(design_of(fossil, [8, 2])), tilt)
  cavity = fossil.path().map(point => point.turned(turn))
  var exits = [2, 3, 4, 5, 6, 7, 8] + pockets_of(fossil, [8, 2], tilt: tilt).map(it => it.peak)
  var roof = List<Int>()
  for index, point in cavity {
    (into, out) = (point - around(cavity, index - 1), around(cavity, index + 1) - point)
    if into.x > 0.0 and out.x > 0.0 { roof.push(index) }

    // At the tip of a ledge, a bubble floats free, up to a higher roof that's tried in its turn.
    if into.cross(out) < 0.0 and (into.x > 0.0) != (out.x > 0.0) { exits.push(index) }
  }

  expect roof.all(index => can_escape(cavity.map(point => -point.y), exits, index))
}
