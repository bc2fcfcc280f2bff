import random
import ./overlap
import ./samples { any_design, block }
import ./shapes { flask, outline_of }

test "a plug's ends can be given in either order" {
  fossil = block().fossil
  plug = Plug { from: 65, to: 105 }
  expect Plug.between(fossil, 65, 105) == plug and Plug.between(fossil, 105, 65) == plug
  expect (plug.across_mm(fossil), plug.hidden_mm(fossil), plug.area(fossil)) == (20.0, 40.0, 200.0)
}

test "no face runs along the fossil, through it or over one of its corners" {
  for (first, second) in [(60, 110), (85, 185), (10, 20), (65, 106), (10, 11), (10, 10), (0, 160)] {
    expect Plug.between(block().fossil, first, second) is none
  }
}

test "no face grazes the tip of a spike" {
  fossil = outline_of([(0, 0), (6, 8), (12, 0), (18, 8), (24, 0), (24, 20), (0, 20)])
  expect Plug.between(fossil, 0, 40) is none and Plug.between(fossil, 0, 20) is not none
}

test "a plug can hide the outline's first point" {
  fossil = outline_of([(6, 8), (12, 0), (12, 20), (0, 20), (0, 0)])
  plug = Plug.between(fossil, 2, 70) else panic("it fits")
  expect plug.stretches(fossil) == [70, 71, 0, 1] and plug.hidden_count(fossil) == 4
  expect [69, 70, 71, 0, 1, 2].filter(point => plug.buries(point)) == [71, 0, 1]
}

test "a plug fills all that's behind a narrow mouth" {
  expect Plug.between(flask(), 120, 14)?.area(flask()) == 26.0 * 26.0 + 4.0
}

test "a plug that fits is one solid shape, and no part of it is in the fossil" (seed: u32) {
  set_time_limit(120s)
  fossil = any_design(seed).fossil
  var rng = random.new(seed)
  for _ in 0..20 {
    (first, second) = (rng.below(fossil.points.size), rng.below(fossil.points.size))
    ring = Plug.between(fossil, first, second)?.ring(fossil) else continue
    expect exact.is_solid(ring) and not overlap.is_among([ring, fossil.points])
  }
}
