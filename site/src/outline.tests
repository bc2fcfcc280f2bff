import ./shapes { at, brick }

test "an outline is resized by its longest side, and keeps its proportions" {
  resized = brick().resized(100) else panic("refused")
  expect resized.bounds().extent() == at(100, 50)
}

test "a pull moves the held point all the way, and leaves those out of reach" {
  pulled = brick().pulled(0, at(0, -6), 10.0) else panic("refused")
  expect pulled.points[0].mm() == at(0, -6)
  expect pulled.points[5].mm() == at(5, -3)
  expect pulled.points[115].mm() == at(0, 2)
  expect pulled.points[10].mm() == at(10, 0)
}

expect brick().pulled(20, at(0, 30), 10.0) is none
expect brick().nearest_point(at(44, 3.2)) == 43
expect brick().stretches_near(at(10, -1), at(10, -1), 1.5) == [8, 9, 10, 11]
expect brick().stretches_near(at(9.5, -5), at(9.5, 25), 0.1) == [9, 90]

test "a saved outline that crosses itself isn't read" {
  saved = json.encode(brick())
  expect json.try_decode<Outline>(saved) == brick()
  expect json.try_decode<Outline>(saved.replace(`"x":5000,"y":0`, `"x":5000,"y":30000`)) is none
}
