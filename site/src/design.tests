import ./shapes { brick, design_of }

test "a spot that runs across the outline's first point is one spot" {
  var design = design_of(brick(), [25, 15], fragile: [0, 1, 50, 119])
  expect design.fragile_spots() == [[50], [119, 0, 1]]
  design.mark([0, 50], false)
  expect design.fragile_spots() == [[1], [119]]
}

test "a saved design whose marks don't fit its outline isn't read" {
  saved = json.encode(design_of(brick(), [25, 15]))
  expect json.try_decode<Design>(saved) is not none
  expect json.try_decode<Design>(saved.replace("[false,", "[")) is none
}
