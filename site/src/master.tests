import ./samples { any_packed, block, design_of, packed_block }
import ./shapes { flask, outline_of, path }
import ./vec

test "the block with its notch packed is a plain block" {
  master = Master(packed_block())
  expect master.outline == outline_of([(0, 0), (100, 0), (100, 40), (0, 40)])
  expect master.division.lines() == [55, 190, 45] and not master.fragile.has(true)
  expect [64, 65, 85, 104, 105].map(stretch => master.over(stretch)) == [64, 65, 75, 84, 85]
}

test "a face is fragile all along if one stretch under it is" {
  stretch = each(65, 85, 104)
  master = Master(block(fragile: [stretch]).packed(65, 105))
  expect master.fragile == List.filled_by(280, index => 65 <= index < 85)
}

test "a face isn't fragile if only the stretches beside it are" {
  master = Master(block(fragile: [64, 105]).packed(65, 105))
  expect master.fragile == List.filled_by(280, index => index == 64 or index == 85)
}

test "wax may leave the opening with most of the stretches" {
  master = Master(design_of(flask(), [0, 134]).packed(14, 120))
  expect master.outline.points.size == 120 and master.division.stretches_of(:opening).size == 90
}

test "wax may leave fewer stretches than any fossil has" {
  crack = List.filled_by(10, step => (19.0, F64(step)))
    + List.filled_by(11, step => (20.0, F64(10 - step)))
  fossil = Outline.through(path([(0.0, 0.0)] + crack + [(40.0, 0.0), (20.0, 40.0)]))
    else panic("it's sound")
  expect Master(design_of(fossil, [0, 23]).packed(1, 21)).outline.points.size == 5
}

// Rounded, the face's middle would be at the very point that it hides.
test "a face that's a hair above the fossil stays whole" {
  rest = List.filled_by(22, step => (21.0 - F64(step), 20.0))
  fossil = Outline.through(path([(0.0, 0.0), (10.0, 0.001), (20.0, 0.001)] + rest))
    else panic("it's sound")
  master = Master(design_of(fossil, [5, 4]).packed(0, 2))
  expect master.outline.points == [fossil.points[0]] + fossil.points[2..]
}

// Rounded, the face's middle would be at the tip of the hook that hangs over it.
test "a face that's a hair below an overhang stays whole" {
  hook = [(0.0, 0.0), (10.0, 1.0), (20.0, -0.001), (20.0, -5.0), (10.0, -0.001), (21.0, -9.0)]
  rest = List.filled_by(22, step => (21.0 - F64(step), 20.0))
  fossil = Outline.through(path(hook + rest)) else panic("it's sound")
  master = Master(design_of(fossil, [9, 8]).packed(0, 2))
  expect master.outline.points == [fossil.points[0]] + fossil.points[2..]
}

test "the master's area is the fossil's and the plugs' together" (seed: u32) {
  set_time_limit(120s)
  design = any_packed(seed)
  added = vec.area(Master(design).outline.path()) - vec.area(design.fossil.path())
  faces = design.wax.map(plug => plug.across_mm(design.fossil)).sum()
  expect added.is_near(design.wax.map(plug => plug.area(design.fossil)).sum(), 0.001 * faces)
}

test "each stretch is the master's too, or is under a face that has its owner" (seed: u32) {
  set_time_limit(120s)
  design = any_packed(seed)
  master = Master(design)
  for stretch, edge in exact.edges(design.fossil.points) {
    over = master.over(stretch)
    expect master.division.owner(over) == design.division.owner(stretch)
    if design.wax.first_where(it => it.stretches(design.fossil).has(stretch)) is some(plug) {
      face = plug.face(design.fossil)
      middle = master.outline.stretch(over).middle()
      expect middle.distance_to_segment(face.from.mm(), face.to.mm()) < 0.001
      expect master.fragile[over] == plug.stretches(design.fossil).any(it => design.fragile[it])
    } else {
      expect master.outline.stretch(over) == edge
        and master.fragile[over] == design.fragile[stretch]
    }
  }
}
