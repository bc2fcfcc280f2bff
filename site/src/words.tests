import ./samples {
  bad_left_lip, bad_right_lip, caught_pocket, crowded_slot, halved_brick, halved_pocket,
  locked_brick, sealed_slot,
}
import ./shapes { at }

expect listed(["A"]) == "A" and listed(["A", "B", "D"]) == "A, B and D"

test "the verdict names the worst thing that's wrong" {
  designs = [
    halved_brick(),
    caught_pocket(),
    halved_pocket(fragile: [57]),
    locked_brick(),
    crowded_slot(),
    sealed_slot(),
    bad_right_lip(),
    bad_left_lip(),
  ]

  expect designs.map(design => banner(Plan.for_design(design)).headline) == [
    "This mold comes off",
    "The shell comes off, but the rubber is caught",
    "The shell comes off, but the rubber pulls on a fragile spot",
    "Shell B won’t come off",
    "Piece B has no room for a shell",
    "The opening is sealed over",
    "Right lip of the opening cuts through the fossil",
    "Left lip of the opening cuts through the fossil",
  ]
}

test "a mold whose shapes overlap is said to" {
  plan = Plan { ..Plan.for_design(halved_brick()), flaw: :overlapping }
  expect banner(plan).headline == "The mold runs into itself"
}

expect [0.001, 4.0, 4.01].map(mm => depth(mm)) == ["0.1 mm", "4.0 mm", "4.1 mm"]

test "a quantity is never rounded down" {
  expect [0.2, 88.0, 101.0, 991.0, 1210.0, 45100.0].map(grams => rough(grams, "g", "kg"))
    == ["1 g", "88 g", "110 g", "1 kg", "1.3 kg", "46 kg"]
}

expect [22.36, 22.5, 0.7 + 0.1 + 0.7].map(mm => length(mm)) == ["22 mm", "23 mm", "2 mm"]

test "a vent's pieces are named in the order that they're given" {
  here = at(0, 0)
  pocket = Pocket {
    peak: 0,
    depth: 4.0,
    bubble: [],
    vent_end: here,
    rejoins_cavity: false,
    from_opening: here,
  }

  expect vent_detail(pocket, [1]) == "In piece B, for air 4.0 mm deep"
  expect vent_detail(pocket, [1, 0]) == "In pieces B and A, for air 4.0 mm deep"
  expect vent_detail(pocket, [2, 1, 0]) == "In pieces C, B and A, for air 4.0 mm deep"
  expect vent_detail(pocket, []) == "Beside the opening"
}
