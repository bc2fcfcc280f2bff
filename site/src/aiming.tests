import ./plan { Plan }
import ./samples { block }
import ./shapes { at }

test "a line skips over a plug, unless another stands at its far end" {
  design = block(lines: [55, 65, 210, 45]).packed(65, 105)
  beyond = stepped(design, :line(1), 65, 1) else panic("it has room")
  expect beyond.division.lines() == [55, 105, 210, 45]
  expect stepped(beyond, :line(1), 105, -5) == design
  expect stepped(block(lines: [55, 65, 105, 45]).packed(65, 105), :line(1), 65, 1) is none
}

test "a lip skips over a plug, and so does the whole opening, which keeps its width" {
  design = block(lines: [65, 210, 55]).packed(65, 105)
  expect stepped(design, :line(0), 65, 1)?.division.lines() == [105, 210, 55]
  expect stepped(design, :opening, 60, 1)?.division.lines() == [115, 210, 105]
}

test "a line that's dragged onto a plug goes to its nearer end" {
  design = block(lines: [55, 60, 210, 45]).packed(65, 105)
  layers = Plan.for_design(design).layers
  expect dragged(design, layers, :line(1), at(73, -16)).division.lines()[1] == 65
  expect dragged(design, layers, :line(1), at(77, -16)).division.lines()[1] == 105
  expect dragged(design, layers, :line(1), at(90, -16)).division.lines()[1] == 110
}
