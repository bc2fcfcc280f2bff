import math { pi }
import ./design { Design }
import ./overlap
import ./samples {
  bad_left_lip, bad_right_lip, crowded_slot, design_of, halved_brick, sealed_slot, specimen_with,
  uneven_brick,
}
import ./shapes { at, brick, pocketed, slotted }
import ./vec

fn mold_of(design: Design) -> Mold { Mold.cut(Master(design), Layers.around(Master(design))) }

fn flaw_of(design: Design) -> Flaw? { mold_of(design).flaw(Master(design)) }

test "each half of a brick's mold has the area that it should" {
  mold = mold_of(halved_brick())
  expect flaw_of(halved_brick()) is none
  for piece in mold.pieces {
    expect vec.area(exact.in_mm(piece.rubber)).is_near(55.0 * 5.0 + pi * 25.0 / 2.0, 0.5)
    expect vec.area(exact.in_mm(piece.shell)).is_near(55.0 * 10.0 + pi * 200.0 / 2.0, 3.0)
  }
}

test "a seam runs square to the surface" {
  seam = mold_of(halved_brick()).seams[1]
  expect seam.on_master.mm() == at(20, 20)
  expect seam.on_rubber.mm().distance(at(20, 25)) < 0.01
  expect seam.on_shell.mm().distance(at(20, 35)) < 0.01
}

test "lines down in a bridged slot make a mold that can't be built" {
  expect flaw_of(sealed_slot()) == :sealed
  expect flaw_of(crowded_slot()) == :crowded(1)
  expect flaw_of(design_of(slotted(), [135, 40, 125])) is none
}

// The way out of the pocket is by its mouth, and point 62 is tucked up behind the lip.
test "a line or a lip can't leave a hollow by way of the fossil" {
  expect flaw_of(design_of(pocketed(), [25, 62, 128, 15])) == :through_master(1)
  expect flaw_of(bad_right_lip()) == :through_master(0)
  expect flaw_of(bad_left_lip()) == :through_master(2)
  expect flaw_of(design_of(pocketed(), [25, 73, 128, 15])) is none
}

// The rubber fits down beside the tall spine, but the shell bridges over the short one.
test "a lip can't cut through the fossil on its way across the shell" {
  design = specimen_with(:vertebra, [57, 113, 148, 166, 20], rubber_mm: 2, shell_mm: 29)
  expect overlap.is_among([design.fossil.points, mold_of(design).pieces[3].shell])
  expect flaw_of(design) == :through_master(4)
}

test "the silhouette holds the fossil and every piece, and nothing else" {
  mold = mold_of(uneven_brick())
  parts = mold.pieces.flat_map(piece => [piece.rubber, piece.shell]) + [brick().points]
  total = parts.map(part => vec.area(exact.in_mm(part))).sum()
  expect vec.area(exact.in_mm(mold.silhouette)).is_near(total, 1e-6)
}

// No real coat is known to go this wrong, so one point of each is moved by hand.
test "a layer that strays into the fossil is caught" {
  master = Master(halved_brick())
  sound = Layers.around(master)
  var dented = copy sound
  dented.rubber.ring[sound.rubber.over[50]] = at(39, 10)
  expect Mold.cut(master, dented).flaw(master) == :overlapping

  // This shell reaches across the opening, and into the other one.
  var reaching = copy sound
  reaching.shell.ring[sound.shell.over[sound.rubber.over[26]]] = at(10, -13)
  reaching.shell.ring[sound.shell.over[sound.rubber.over[27]]] = at(10, -20)
  expect Mold.cut(master, reaching).flaw(master) == :overlapping
}
