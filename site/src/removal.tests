import ./exact { Point }
import ./shapes { box, ring }

const left = Direction { x: -1, y: 0 }
const right = Direction { x: 1, y: 0 }
const up = Direction { x: 0, y: -1 }

fn body(shape: [Point], pulls: List<Direction>) -> Body {
  Body { edges: exact.edges(shape), pulls }
}

fn floor() -> List<Edge> { exact.edges(box(-50, 10, 50, 20)) }

test "a piece waits for the one that's in its way" {
  bodies = [body(box(0, 0, 10, 10), [right]), body(box(10, 0, 20, 10), [right])]
  expect take_apart(bodies, floor()) == Removal {
    steps: [Step { piece: 1, pull: right }, Step { piece: 0, pull: right }],
    stuck: [],
  }
}

test "a piece waits to go its best way, even if it could go another" {
  bodies = [body(box(0, 0, 10, 10), [right, up]), body(box(10, 0, 20, 10), [up])]
  expect take_apart(bodies, floor()).steps
    == [Step { piece: 1, pull: up }, Step { piece: 0, pull: right }]
}

test "two pieces that are each in the other's way are both stuck" {
  bodies = [
    body(box(0, 0, 10, 10), [right]),
    body(box(10, 0, 20, 10), [left]),
    body(box(30, 0, 40, 10), [up]),
  ]

  expect take_apart(bodies, floor())
    == Removal { steps: [Step { piece: 2, pull: up }], stuck: [0, 1] }
}

test "a piece that's hooked on the core is stuck" {
  hook = ring([(40, 0), (60, 0), (60, 30), (40, 30), (40, 20), (50, 20), (50, 10), (40, 10)])
  expect take_apart([body(hook, [up, left])], floor()).stuck == [0]
  expect take_apart([body(hook, [up, left, right])], floor()).stuck == []
}
