// Rough quantities to mix. The master is taken to have the same section all along its length, and
// each layer closes over both of its ends, so one that tapers will need less.
import ./design { Design }
import ./exact { Point }
import ./master { Master }
import ./mold { Mold }
import ./vec

// Some always stays in the cup.
pub const spare_percent = 10

// Plaster is weighed dry, so its figure is the powder in a milliliter of mix.
pub table Material | label: Str        | grams_per_ml: F64 {
  rubber           | "Silicone"        | 1.15
  shell            | "Plaster, dry"    | 1.1
  cast             | "Resin, one cast" | 1.05
  wax              | "Wax"             | 0.9
}

pub data Amount { material: Material, ml: F64 }

pub fn Amount.grams(self) -> F64 { @ml * @material.grams_per_ml }

// The water that this much plaster is mixed into.
pub fn Amount.water_ml(self) -> F64 { @grams() * 0.6 }

pub fn estimate(master: Master, mold: Mold) -> List<Amount> {
  cast_area = area(master.outline.points)
  rubber_area = mold.pieces.map(piece => area(piece.rubber)).sum()
  shell_area = mold.pieces.map(piece => area(piece.shell)).sum()
  cast_length = F64(master.settings.length_mm)
  rubber_length = cast_length + 2.0 * F64(master.settings.rubber_mm)
  shell_length = rubber_length + 2.0 * F64(master.settings.shell_mm)

  // Each layer is what it and all within it take up, less what's within it.
  cast = cast_area * cast_length
  with_rubber = (cast_area + rubber_area) * rubber_length
  with_shell = (cast_area + rubber_area + shell_area) * shell_length
  [
    to_mix(:rubber, with_rubber - cast),
    to_mix(:shell, with_shell - with_rubber),
    to_mix(:cast, cast),
  ]
}

pub fn wax_for(design: Design) -> List<Amount> {
  if design.wax.is_empty() { return [] }
  plugs_area = design.wax.map(plug => plug.area(design.fossil)).sum()
  [to_mix(:wax, plugs_area * F64(design.settings.length_mm))]
}

fn area(ring: [Point]) -> F64 { vec.area(exact.in_mm(ring)) }

fn to_mix(material: Material, cubic_mm: F64) -> Amount {
  Amount { material, ml: cubic_mm / 1000.0 * (1.0 + F64(spare_percent) / 100.0) }
}
