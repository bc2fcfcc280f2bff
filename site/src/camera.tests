import ./shapes { at, path }

test "a fitted shape fills the drawing, less its margins" {
  camera = Camera.fitting(path([(10, 10), (100, 40)]))
  expect camera.project(at(10, 10)) == at(-405, -135)
  expect camera.scale_bar_mm() == 20
}

test "a turned point is found again" {
  camera = Camera.fitting(path([(10, 10), (100, 40)]), turn: 1.0)
  expect camera.unproject(camera.project(at(3, 7))).distance(at(3, 7)) < 1e-9
}

expect spot_under(at(650, 0), at(800, 500)) == at(500, -500)
