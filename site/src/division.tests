fn of_thirty(points: [Int]) -> Division {
  Division.at_points(30, points) else panic("the lines are out of order")
}

test "the parts share out the outline, even across its first point" {
  division = of_thirty([25, 2, 10, 22])
  expect division.stretches_of(:piece(0)) == [25, 26, 27, 28, 29, 0, 1]
  expect division.stretches_of(:piece(1)) == [2, 3, 4, 5, 6, 7, 8, 9]
  expect division.stretches_of(:piece(2)).size == 12
  expect division.stretches_of(:opening) == [22, 23, 24]
  expect division.owner(0) == :piece(0) and division.owner(22) == :opening
}

test "a line can't meet or pass its neighbors" {
  division = of_thirty([25, 2, 10, 22])
  expect division.with_line_at(1, 9)?.lines() == [25, 9, 10, 22]
  expect division.with_line_at(0, 1)?.lines() == [1, 2, 10, 22]
  expect division.with_line_at(1, 10) is none
  expect division.with_line_at(1, 15) is none
  expect division.with_line_at(3, 25) is none
}

test "the opening takes at most half of the outline" {
  expect of_thirty([0, 20]).with_line_at(1, 15) is not none
  expect of_thirty([0, 20]).with_line_at(1, 14) is none
}

test "the opening keeps its width as it moves, and can hop over a dividing line" {
  division = of_thirty([25, 2, 10, 21])
  expect division.with_opening_at(20)?.lines() == [22, 2, 10, 18]
  expect division.with_opening_at(6)?.lines() == [8, 10, 2, 4]
  expect division.with_opening_at(9) is none
}

test "saved lines that are out of order aren't read" {
  expect json.try_decode<Division>(`{"stretch_count":30,"start":4,"offsets":[0,9,20]}`) is not none
  expect json.try_decode<Division>(`{"stretch_count":30,"start":4,"offsets":[0,21,20]}`) is none
}
