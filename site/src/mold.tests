import math { pi }
import ./shapes { at, brick, divided, slotted }
import ./vec

fn mold_of(fossil: Outline, lines: [Int]) -> Mold {
  Mold.cut(fossil, Layers.around(fossil, 5, 10), divided(fossil, lines))
}

test "each half of a brick's mold has the area that it should" {
  mold = mold_of(brick(), [25, 80, 15])
  expect mold.flaw() is none
  for piece in mold.pieces {
    expect vec.area(exact.in_mm(piece.rubber)).is_near(55.0 * 5.0 + pi * 25.0 / 2.0, 0.5)
    expect vec.area(exact.in_mm(piece.shell)).is_near(55.0 * 10.0 + pi * 200.0 / 2.0, 3.0)
  }
}

test "a seam runs square to the surface" {
  seam = mold_of(brick(), [25, 80, 15]).seams[1]
  expect seam.on_fossil.mm() == at(20, 20)
  expect seam.on_rubber.mm().distance(at(20, 25)) < 0.01
  expect seam.on_shell.mm().distance(at(20, 35)) < 0.01
}

test "lines down in a bridged slot make a mold that can't be built" {
  expect mold_of(slotted(), [42, 130, 38]).flaw() == :sealed
  expect mold_of(slotted(), [135, 30, 50, 125]).flaw() == :crowded(1)
  expect mold_of(slotted(), [135, 40, 125]).flaw() is none
}
