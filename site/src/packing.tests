import ./materials
import ./samples { any_packed, block, half_packed_block, packed_block }
import ./specimens { Specimen }
import ./starts
import ./suggest
import ./words

fn halved(specimen: Specimen) -> Design {
  design = starts.from_specimen(specimen)
  Design { ..design, division: suggest.lines_for(design, 2) else panic("there's room") }
}

fn wax_ml(design: Design) -> F64 { materials.wax_for(design).map(amount => amount.ml).sum() }

test "the block needs just its notch packed, and then no more" {
  expect plugs_to_add(block()) == [Plug { from: 65, to: 105 }]
  expect plugs_to_add(half_packed_block()) == [Plug { from: 65, to: 105 }]
  expect plugs_to_add(packed_block()) == []
}

test "no wax frees the block in one piece" { expect plugs_to_add(block(lines: [55, 45])) is none }

test "the vertebra as shipped takes one small plug" {
  design = starts.from_specimen(:vertebra)
  packed = design.with_plugs(plugs_to_add(design) else panic("none was found"))
  expect comes_off(packed) and packed.wax.size == 1 and wax_ml(packed) <= 3.0
}

test "four specimens that are stuck in two pieces come off with wax" {
  set_time_limit(120s)
  specimen: Specimen = each(:vertebra, :ammonite, :trilobite, :claw)
  design = halved(specimen)
  expect not Plan.for_design(design).stuck_pieces().is_empty()
  packed = design.with_plugs(plugs_to_add(design) else panic("none was found"))
  expect comes_off(packed) and packed.division == design.division
  if specimen == :vertebra { expect wax_ml(packed) <= 150.0 }
  if specimen == :trilobite { expect wax_ml(packed) <= 16.0 }
}

// This places each plug as she would, and reads the verdict's own words.
test "whatever is found could be placed by hand, is all needed and uncovers nothing" (seed: u32) {
  set_time_limit(120s)
  design = any_packed(seed)
  plugs = plugs_to_add(design) else return
  for left_out in 0..=plugs.size {
    var packed = copy design
    for index, plug in plugs {
      if index != left_out { packed = packed.packed(plug.to, plug.from) }
    }

    headline = words.banner(Plan.for_design(packed)).headline
    expect (headline == "This mold comes off") == (left_out == plugs.size)
    hidden = packed.wax.flat_map(plug => plug.stretches(design.fossil))
    expect design.wax.all(plug => plug.stretches(design.fossil).all(it => hidden.has(it)))
  }
}
