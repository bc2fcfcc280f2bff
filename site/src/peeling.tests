import ./shapes { box, ring }

const up = Direction { x: 0, y: -1 }
const down = Direction { x: 0, y: 1 }

// The upper block lies over 3 mm of the lower one.
fn blocks(upper_pull: Direction) -> List<Skin> {
  [
    Skin { edges: exact.edges(box(0, 10, 10, 20)), pull: up },
    Skin { edges: exact.edges(box(7, 0, 20, 10)), pull: upper_pull },
  ]
}

expect order(blocks(up)) == [Peel { piece: 1, hold: none }, Peel { piece: 0, hold: none }]

test "of two pieces that hold each other, one has to give and the other is then free" {
  [first, second] = order(blocks(down)) else panic("there should be two")
  expect first.piece == 0 and first.hold?.by == 1 and first.hold?.depth == 3.0
  expect first.hold?.catches == exact.edges(ring([(0, 10), (10, 10)]))[..1]
  expect first.is_caught(2.9) and not first.is_caught(3.0)
  expect second == Peel { piece: 1, hold: none }
}

test "of two pieces that hold each other, the one that's held least is peeled first" {
  expect order(blocks(Direction { x: -1, y: 1 })).map(it => it.piece) == [0, 1]
  expect order(blocks(Direction { x: -1, y: 1 }).reversed()).map(it => it.piece) == [1, 0]
}
