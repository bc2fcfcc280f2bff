// Fossils to start from. They're sketches, and not drawings of any real specimen.
import json { Json }
import math { pi, tau }
import ./vec { Vec }

pub table Specimen | label: Str          | length_mm: Int {
  vertebra         | "Dinosaur vertebra" | 70
  ammonite         | "Ammonite"          | 35
  trilobite        | "Trilobite"         | 18
  tooth            | "Shark tooth"       | 22
  claw             | "Raptor claw"       | 20
}

pub Specimen is Json

// `lines` are near the mold's lips and dividing lines, in order, and `fragile` near its fragile
// spots. `etching` is what's drawn inside the outline, and is only for show.
pub data Sketch {
  outline: List<Vec>,
  lines: List<Vec>,
  fragile: List<Vec>,
  etching: List<List<Vec>>,
}

pub fn Specimen.sketch(self) -> Sketch {
  match self {
    :vertebra => vertebra()
    :ammonite => ammonite()
    :trilobite => trilobite()
    :tooth => tooth()
    :claw => claw()
  }
}

fn vertebra() -> Sketch {
  half = points([
    7, -74, 14, -72, 13, -62, 8, -50, 7, -34, 8, -23, 12, -24, 16, -35, 21, -39, 23, -32, 23, -23,
    30, -21, 44, -29, 58, -40, 68, -43, 72, -35, 64, -24, 48, -12, 33, -3, 24, 7, 27, 15, 36, 26,
    39, 43, 33, 60, 16, 71,
  ])

  wing = rounded(points([16, -11, 32, -12, 48, -21, 63, -34]))
  Sketch {
    outline: closed_curve(mirrored(half)),
    lines: points([7, -74, 69, -31, 0, 71, -71, -36, -7, -74]),
    fragile: points([70, -39, -70, -39, 20, -38]),
    etching: [
      oval(at(0, -6), 9, 11), oval(at(0, 41), 30, 24), oval(at(0, 41), 21, 16.5),
      oval(at(0, 41), 11, 8.5), points([0, -64, 0, -26]), wing, flipped(wing),
    ],
  }
}

fn ammonite() -> Sketch {
  rim = List.filled_by(73, step => whorl(tau * F64(step - 72) / 72.0))
  lip = points([55, 9, 47, 12, 40, 8])
  walls = List.filled_by(66, step => {
    angle = -0.1 - F64(step) * 0.29
    (outer, inner) = (whorl(angle), whorl(angle - tau))
    rounded([outer, outer.toward(inner, 0.5).turned(-0.16), inner])
  })

  Sketch {
    outline: closed_curve(rim[4..] + lip),
    lines: points([15, -51, 52, 9, -32, 27, 0, -52]),
    fragile: points([56, 8]),
    etching: walls + [List.filled_by(200, step => whorl(-tau - F64(step) * 0.1))],
  }
}

fn whorl(angle: F64) -> Vec { Vec.at_angle(angle) * (60.0 * (0.095 * angle).exp()) }

fn trilobite() -> Sketch {
  half = points([
    10, -60, 26, -54, 38, -42, 44, -24, 47, -4, 47, 10, 43, 8, 38, -12, 34, -24, 29, -25, 30, -12,
    31, 4, 29, 22, 25, 38, 18, 52, 7, 60,
  ])

  axis = rounded(points([0, -53, 11, -51, 11, -30, 10, 0, 8, 30, 4, 51, 0, 52]))
  segments = List.filled_by(12, step => {
    y = -27.0 + F64(step) * 6.3
    rounded(points([-34, y + 7.0, -20, y - 1.0, -9, y, 0, y + 2.5, 9, y, 20, y - 1.0, 34, y + 7.0]))
  })

  Sketch {
    outline: closed_curve(mirrored(half)),
    lines: points([7, -60, 46, 10, -46, 10, -7, -60]),
    fragile: points([46, 7, -46, 7]),
    etching: segments + [axis, flipped(axis), oval(at(20, -40), 3, 5), oval(at(-20, -40), 3, 5)],
  }
}

fn tooth() -> Sketch {
  half = points([
    6, -33, 20, -42, 34, -54, 46, -53, 51, -38, 48, -22, 38, -12, 30, 6, 20, 32, 8, 56, 1, 66,
  ])

  groove = points([12, -8, 5, 38])
  Sketch {
    outline: closed_curve(mirrored(half)),
    lines: points([47, -52, 0, 66, -44, -54, 34, -53]),
    fragile: points([0, 65]),
    etching: [
      rounded(points([-49, -24, -22, -20, 0, -29, 22, -20, 49, -24])),
      rounded(points([-42, -14, -20, -12, 0, -23, 20, -12, 42, -14])),
      points([0, -14, 0, 48]),
      groove,
      flipped(groove),
    ],
  }
}

fn claw() -> Sketch {
  Sketch {
    outline: closed_curve(points([
      -52, -50, -38, -46, -24, -58, -2, -54, 24, -38, 44, -12, 53, 20, 50, 48, 42, 63, 38, 60, 36,
      40, 27, 16, 10, -2, -12, -9, -24, 2, -40, 2, -44, -12, -42, -24, -54, -36,
    ])),
    lines: points([-9, -56, 41, 63, -42, 0, -24, -56]),
    fragile: points([41, 61]),
    etching: [
      rounded(points([-26, -32, 4, -32, 30, -10, 43, 20, 43, 50])),
      rounded(points([-24, -25, 2, -25, 24, -7, 37, 16])),
      rounded(points([-36, -44, -31, -30, -37, -14])),
    ],
  }
}

fn at(x: F64, y: F64) -> Vec { Vec { x, y } }

// Reads x, y, x, y and so on.
fn points(numbers: [F64]) -> List<Vec> {
  List.filled_by(numbers.size / 2, index => at(numbers[2 * index], numbers[2 * index + 1]))
}

fn flipped(path: [Vec]) -> List<Vec> { path.map(point => at(-point.x, point.y)) }
fn mirrored(right_half: [Vec]) -> List<Vec> { right_half + flipped(right_half).reversed() }

fn oval(center: Vec, across: F64, down: F64) -> List<Vec> {
  List.filled_by(41, step => {
    turn = Vec.at_angle(pi * F64(step) / 20.0)
    center + at(turn.x * across, turn.y * down)
  })
}

// Cutting each corner off, again and again, leaves a smooth curve.
fn corners_cut(path: [Vec]) -> List<Vec> {
  var cut = List<Vec>()
  for index in 1..path.size {
    cut.extend([0.25, 0.75].map(share => path[index - 1].toward(path[index], share)))
  }

  cut
}

fn closed_curve(corners: [Vec]) -> List<Vec> {
  var curve: List<Vec> = corners
  for _ in 0..3 { curve = corners_cut(curve + [curve[0]]) }
  curve
}

fn rounded(corners: [Vec]) -> List<Vec> {
  var curve: List<Vec> = corners
  for _ in 0..2 {
    curve = [curve[0]] + corners_cut(curve) + [curve[curve.size - 1]]
  }

  curve
}
