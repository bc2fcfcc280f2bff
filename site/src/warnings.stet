// What would keep a mold from being filled or made. None of this changes the verdict, which is only
// about removal.
import ./design { Design }
import ./exact { Point }
import ./master { Master }
import ./mold { Mold, Seam }
import ./plan { Plan }
import ./vec

// Widths are in tenths of a millimeter.
const narrowest_opening = 30
const narrowest_shell = 50

// `rim` is the opening's lower rim, with the mold standing as it's poured.
pub data Cup { rim: Point, height_mm: Int }

pub type Warning =
  | cup(Cup)
  | narrow_opening(tenths: Int)
  | narrow_shell(piece: Int, tenths: Int)
  | unsealed(plug: Int)

// `turn` stands the mold up for pouring.
pub fn before_building(master: Master, plan: Plan, turn: F64) -> List<Warning> {
  require plan.mold.seams.size > 0
  claim plan.flaw is none or result.is_empty()

  // The harm that must never happen: the resin runs out at a rim before the cavity is full. A cup
  // is asked for first of all, and is tall enough whichever rim she measures from.
  claim plan.flaw is not none or every point in master.outline.points {
    every lip in [plan.mold.seams[0], plan.mold.seams[plan.mold.seams.size - 1]] {
      rise = standing(lip.on_shell, turn).y - standing(point, turn).y
      rise <= 0 or (result.first() is some(:cup(cup)) and rise <= 1000 * cup.height_mm)
    }
  }

  if plan.flaw is not none { return [] }
  var found = List<Warning>()
  if cup_for(master, plan.mold, turn) is some(cup) { found.push(:cup(cup)) }
  opening = in_tenths(opening_width(plan.mold))
  if opening < narrowest_opening { found.push(:narrow_opening(opening)) }
  for index, piece in plan.mold.pieces {
    tenths = in_tenths(vec.path_length(exact.in_mm(piece.lining)))
    if tenths < narrowest_shell { found.push(:narrow_shell(index, tenths)) }
  }

  found
}

// The warnings that come last: one for each plug that lies on a fragile spot, in their order.
pub fn before_packing(design: Design, plan: Plan) -> List<Warning> {
  claim plan.flaw is none or result.is_empty()
  claim plan.flaw is not none or every index, plug in design.plugs() {
    result.has(:unsealed(index)) == plug.is_on_fragile_spot(design.fragile)
  }

  if plan.flaw is not none { return [] }
  var found = List<Warning>()
  for index, plug in design.plugs() {
    if plug.is_on_fragile_spot(design.fragile) { found.push(:unsealed(index)) }
  }

  found
}

// Where a point is once the mold has been turned to stand for pouring. As ever, y runs down.
fn standing(point: Point, turn: F64) -> Point { Point.nearest(point.mm().turned(turn)) }

fn cup_for(master: Master, mold: Mold, turn: F64) -> Cup? {
  // No cup is asked for that isn't needed, and one a millimeter shorter wouldn't do.
  claim if result is some(cup) {
    cup.height_mm > 0 and any point in master.outline.points {
      cup.rim.y - standing(point, turn).y > 1000 * (cup.height_mm - 1)
    }
  }

  (first, last) = lips(mold)
  (right, left) = (standing(first.on_shell, turn), standing(last.on_shell, turn))
  rim = if right.y >= left.y { right } else { left }
  top = try master.outline.points.map(point => standing(point, turn).y).min()
  if top >= rim.y { return none }
  Cup { rim, height_mm: (rim.y - top).ceil_div(1000) }
}

fn lips(mold: Mold) -> (Seam, Seam) { (mold.seams[0], mold.seams[mold.seams.size - 1]) }

fn opening_width(mold: Mold) -> F64 {
  (first, last) = lips(mold)
  at_master = first.on_master.mm().distance(last.on_master.mm())
  at_rubber = first.on_rubber.mm().distance(last.on_rubber.mm())
  min(min(at_master, at_rubber), first.on_shell.mm().distance(last.on_shell.mm()))
}

// A width that's halfway between two tenths goes up, even if its float is a hair short.
fn in_tenths(mm: F64) -> Int {
  (mm * 10.0 + 1e-6).round().to_int() else panic("a width is finite")
}
