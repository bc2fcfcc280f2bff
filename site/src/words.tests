import ./shapes { brick, design_of, pocketed, slotted }

expect listed(["A"]) == "A" and listed(["A", "B", "D"]) == "A, B and D"

test "the verdict names the worst thing that's wrong" {
  var hard = design_of(pocketed(), [25, 128, 15])
  hard.settings.stiffness = :hard
  designs = [
    design_of(brick(), [25, 80, 15]),
    hard,
    design_of(pocketed(), [25, 128, 15], fragile: [57]),
    design_of(brick(), [25, 35, 15]),
    design_of(slotted(), [135, 30, 50, 125]),
    design_of(slotted(), [42, 130, 38]),
    design_of(pocketed(), [62, 128, 15]),
    design_of(pocketed(), [100, 15, 62]),
  ]

  expect designs.map(design => verdict(Plan.for_design(design)).headline) == [
    "This mold comes off",
    "The shell comes off, but the rubber is caught",
    "The shell comes off, but the rubber pulls on a fragile spot",
    "Shell B won’t come off",
    "Piece B has no room for a shell",
    "The opening is sealed over",
    "Right lip of the opening cuts through the fossil",
    "Left lip of the opening cuts through the fossil",
  ]
}

test "a mold whose shapes overlap is said to" {
  plan = Plan { ..Plan.for_design(design_of(brick(), [25, 80, 15])), flaw: :overlapping }
  expect verdict(plan).headline == "The mold runs into itself"
}

expect [0.001, 4.0, 4.01].map(mm => depth(mm)) == ["0.1 mm", "4.0 mm", "4.1 mm"]

test "a quantity is never rounded down" {
  expect [0.2, 88.0, 101.0, 991.0, 1210.0, 45100.0].map(grams => rough(grams, "g", "kg"))
    == ["1 g", "88 g", "110 g", "1 kg", "1.3 kg", "46 kg"]
}

expect [22.36, 22.5, 0.7 + 0.1 + 0.7].map(mm => length(mm)) == ["22 mm", "23 mm", "2 mm"]
