import ./samples { any_packed, block, half_packed_block }

fn of_block(design: Design, piece: Int) -> Hollows {
  Hollows.of_piece(design, Master(design), piece)
}

test "the first proposal for the block is its notch, with or without some wax in it" {
  for design in [block(), half_packed_block()] {
    expect of_block(design, 0).proposals(5)[0] == [Plug { from: 65, to: 105 }]
    expect of_block(design, 1).all().is_empty()
  }
}

test "a piece's hollows are just the new plugs that she could place on it" (seed: u32) {
  set_time_limit(120s)
  design = any_packed(seed)
  hollows = Hollows.of_piece(design, Master(design), 0).all().map(hollow => hollow.plug)
  points = design.division.stretches_of(:piece(0)) + [design.division.lines()[1]]
  start = Int(seed) % points.size
  for to in points[start + 1..] {
    plug = Plug { from: points[start], to }
    packed = design.packed(plug.from, to) catch _ { design }
    expect hollows.has(plug) == (packed.wax.has(plug) and not design.wax.has(plug))
  }
}
