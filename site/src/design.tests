import ./samples { block, design_of, half_packed_block, one_piece_brick, packed_block }
import ./shapes { at, brick, outline_of }

test "a spot that runs across the outline's first point is one spot" {
  var design = one_piece_brick(fragile: [0, 1, 50, 119])
  expect design.fragile_spots() == [[50], [119, 0, 1]]
  design.mark([0, 50], false)
  expect design.fragile_spots() == [[1], [119]]
}

test "a saved design whose marks don't fit its outline isn't read" {
  saved = json.encode(one_piece_brick())
  expect json.try_decode<Design>(saved) is not none
  expect json.try_decode<Design>(saved.replace("[false,", "[")) is none
}

test "a plug whose face touches the fossil is refused" {
  for (first, second) in [(60, 110), (85, 185), (10, 20)] {
    expect block().packed(first, second) fails Refusal.touches_fossil
  }
}

test "a plug replaces those that are wholly under it, and can't partly overlap one" {
  design = half_packed_block()
  expect design.packed(65, 95) fails Refusal.overlaps(Plug { from: 75, to: 105 })
  expect design.packed(80, 100) fails Refusal.overlaps(Plug { from: 75, to: 105 })
  expect design.packed(105, 65).wax == [Plug { from: 65, to: 105 }]
  expect design.packed(105, 75) == design
}

test "two plugs may share an end, and are numbered from the right lip" {
  (left, right) = (Plug { from: 65, to: 85 }, Plug { from: 85, to: 105 })
  design = block().packed(85, 105).packed(65, 85)
  expect design.plugs() == [left, right] and design.packed(65, 105).wax.size == 1
  expect block(lines: [85, 210, 45]).packed(65, 85).packed(85, 105).plugs() == [right, left]
}

test "a plug can't bury a line or a lip, but may end at one" {
  expect block(lines: [55, 85, 210, 45]).packed(65, 105) fails Refusal.buries(1)
  expect block(lines: [110, 210, 70]).packed(65, 105) fails Refusal.buries(2)
  expect block(lines: [55, 65, 105, 210, 45]).packed(65, 105).wax.size == 1
}

test "a plug keeps its ends as the outline changes, until it no longer fits" {
  design = packed_block()
  for (rise, count) in [(9.0, 1), (10.0, 0), (12.0, 0)] {
    fossil = design.fossil.pulled(85, at(0, -rise), 5.0) else panic("it doesn't cross itself")
    expect design.reshaped(fossil).wax == design.wax[..count]
  }
}

test "wax is saved, and a design from before there was any has none" {
  design = packed_block()
  expect json.try_decode<Design>(json.encode(design)) == design
  older = json.encode(design).replace(`,"wax":[{"from":65,"to":105}]`, "")
  expect not older.contains("wax") and json.try_decode<Design>(older) == block()
}

test "a saved design whose plugs break a rule isn't read" {
  saved = json.encode(block(lines: [55, 70, 210, 45]).packed(75, 105))
  for plugs in [
    `{"from":105,"to":75}`,
    `{"from":75,"to":110}`,
    `{"from":75,"to":75}`,
    `{"from":75,"to":405}`,
    `{"from":-225,"to":105}`,
    `{"from":65,"to":105}`,
    `{"from":75,"to":105},{"from":75,"to":105}`,
    `{"from":75,"to":105},{"from":80,"to":100}`,
    `{"from":75,"to":105},{"from":70,"to":80}`,
  ] {
    expect json.try_decode<Design>(saved.replace(`{"from":75,"to":105}`, plugs)) is none
  }
}

test "a saved design with too few stretches, or an opening of over half of them, isn't read" {
  wide = json.encode(design_of(brick(), [25, 85]))
  expect json.try_decode<Design>(wide) is not none
  expect json.try_decode<Design>(wide.replace("[0,60]", "[0,59]")) is none
  small = json.encode(design_of(outline_of([(0, 0), (6, 0), (6, 6), (0, 6)]), [0, 20]))
  smaller = small.replace(`{"x":1000,"y":0},`, "").replace("[false,", "[").replace(":24,", ":23,")
  expect json.try_decode<Design>(small) is not none and json.try_decode<Design>(smaller) is none
}

test "a cradle is saved, and a design from before there was one has none" {
  design = Design { ..block(), cradle: 1 }
  expect json.try_decode<Design>(json.encode(design)) == design
  older = json.encode(design).replace(`,"cradle":1`, "")
  expect not older.contains("cradle") and json.try_decode<Design>(older) == block()
}

test "a saved design whose cradle isn't one of its shells isn't read" {
  saved = json.encode(Design { ..block(), cradle: 1 })
  expect json.try_decode<Design>(saved.replace(`"cradle":1`, `"cradle":0`))?.cradle == 0
  for cradle in ["2", "8", "-1", "0.5", `"B"`] {
    expect json.try_decode<Design>(saved.replace(`"cradle":1`, `"cradle":` + cradle)) is none
  }
}

test "a new layout keeps the cradle only if no line changes" {
  design = Design { ..block(), cradle: 1 }
  expect design.laid_out(design.division) == design
  for other in [block(lines: [55, 211, 45]), block(lines: [55, 45])] {
    expect design.laid_out(other.division) == other
  }
}
