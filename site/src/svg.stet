// Text for SVG's attributes.
import ./camera { Camera }
import ./exact { Edge, Point }
import ./sliding { Direction }
import ./vec { Vec }

fn pair(point: Vec) -> Text { "{point.x.round_to(2)} {point.y.round_to(2)}" }

pub fn line(points: [Vec]) -> Text {
  if points.is_empty() { "" } else { "M" + points.map(point => pair(point)).join("L") }
}

pub fn shape(points: [Vec]) -> Text { line(points) + "Z" }
pub fn lines(paths: [List<Vec>]) -> Text { paths.map(path => line(path)).join("") }
pub fn ring(points: [Point]) -> Text { shape(exact.in_mm(points)) }
pub fn trail(points: [Point]) -> Text { line(exact.in_mm(points)) }
pub fn strokes(edges: [Edge]) -> Text { edges.map(edge => trail([edge.from, edge.to])).join("") }

// All that lies behind some edges, as seen from the way they're pulled.
pub fn shadows(edges: [Edge], pull: Direction) -> Text {
  back = pull.unit() * -1000.0
  edges
    .map(edge => shape([edge.from.mm(), edge.to.mm(), edge.to.mm() + back, edge.from.mm() + back]))
    .join("")
}

pub fn moved(by: Vec) -> Text { "translate({pair(by)})" }

pub fn seen_by(camera: Camera) -> Text {
  "scale({camera.zoom}) {moved(-camera.center)} rotate({camera.turn.to_degrees()})"
}

expect shape([Vec { x: 1.0, y: 2.504 }, Vec { x: -3.0, y: 0.0 }]) == "M1 2.5L-3 0Z"
