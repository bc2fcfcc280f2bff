import math { pi }
import ./exact { Point }
import ./shapes { Radius, at, brick, distance_to_ring, ragged, slotted, star }

test "a brick's coat has straight sides and round corners" {
  coat = Coat.around(brick().path(), 5.0)
  expect vec.area(coat.ring).is_near(800.0 + 120.0 * 5.0 + pi * 25.0, 0.5)
  expect coat.ring[coat.over[10]].distance(at(10, -5)) < 0.01
  expect coat.ring[coat.over[40]].distance(at(43.54, -3.54)) < 0.05
}

test "a thin coat goes down into a slot, and a thicker one bridges it" {
  thin = Coat.around(slotted().path(), 2.0)
  expect thin.ring[thin.over[40]].distance(at(20, 18)) < 0.01
  thick = Coat.around(slotted().path(), 5.0)
  expect thick.ring[thick.over[40]].distance(at(20, -4)) < 0.05
}

test "a slot that's just two thicknesses wide is bridged" {
  coat = Coat.around(slotted().path(), 3.0)
  expect coat.ring.all(point => not (17.0 < point.x < 23.0 and 1.0 < point.y < 20.0))
}

type Thickness = Int where 2 <= it <= 25

test "a coat is a solid ring of even thickness" (radii: [Radius; 14], thickness: Thickness) {
  expect_even_coat(star(radii).path(), thickness)
}

test "a ragged outline's coat is solid and even" (corners: [(i8, i8); 16], thickness: Thickness) {
  expect_even_coat(ragged(corners)?.path() else return, thickness)
}

fn expect_even_coat(shape: [Vec], thickness: Int) {
  coat = Coat.around(shape, F64(thickness))
  expect exact.is_solid(coat.ring.map(point => Point.nearest(point)))
  expect coat.ring.all(point => 0.99 < distance_to_ring(point, shape) / F64(thickness) < 1.03)

  // Going once around the shape goes once around its coat.
  steps = List.filled_by(shape.size, index => {
    (coat.over[(index + 1) % shape.size] - coat.over[index]).floor_mod(coat.ring.size)
  })

  expect steps.sum() == coat.ring.size
}
