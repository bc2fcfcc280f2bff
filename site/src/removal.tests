import ./exact { Point }
import ./shapes { box, ring }

const left = 270
const right = 90
const up = 0

fn body(shape: [Point], pulls: List<Bearing>) -> Body { Body { edges: exact.edges(shape), pulls } }

fn floor() -> List<Edge> { exact.edges(box(-50, 10, 50, 20)) }

test "a piece waits for the one that's in its way" {
  bodies = [body(box(0, 0, 10, 10), [right]), body(box(10, 0, 20, 10), [right])]
  expect take_apart(bodies, floor()) == Removal {
    steps: [Step { piece: 1, bearing: right }, Step { piece: 0, bearing: right }],
    stuck: [],
  }
}

test "a piece waits to go its best way, even if it could go another" {
  bodies = [body(box(0, 0, 10, 10), [right, up]), body(box(10, 0, 20, 10), [up])]
  expect take_apart(bodies, floor()).steps
    == [Step { piece: 1, bearing: up }, Step { piece: 0, bearing: right }]
}

test "two pieces that are each in the other's way are both stuck" {
  bodies = [
    body(box(0, 0, 10, 10), [right]),
    body(box(10, 0, 20, 10), [left]),
    body(box(30, 0, 40, 10), [up]),
  ]

  expect take_apart(bodies, floor())
    == Removal { steps: [Step { piece: 2, bearing: up }], stuck: [0, 1] }
}

test "a piece that's hooked on the core is stuck" {
  hook = ring([(40, 0), (60, 0), (60, 30), (40, 30), (40, 20), (50, 20), (50, 10), (40, 10)])
  expect take_apart([body(hook, [up, left])], floor()).stuck == [0]
  expect take_apart([body(hook, [up, left, right])], floor()).stuck == []
}

test "the cradle waits for the others, which have to get past it" {
  bodies = [body(box(0, 0, 10, 10), [right, up]), body(box(10, 0, 20, 10), [up])]
  expect take_apart(bodies, floor(), cradle: 1) == Removal {
    steps: [Step { piece: 0, bearing: up }, Step { piece: 1, bearing: up }],
    stuck: [],
  }
}

test "a cradle that's in another piece's way stays on" {
  bodies = [body(box(0, 0, 10, 10), [right]), body(box(10, 0, 20, 10), [right])]
  expect take_apart(bodies, floor(), cradle: 1) == Removal { steps: [], stuck: [0, 1] }
}

test "the only piece can be the cradle" {
  expect take_apart([body(box(0, 0, 10, 10), [up])], floor(), cradle: 0).stuck == []
}
