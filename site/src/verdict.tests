import ./samples { caught_pocket, halved_pocket, keyed, locked_brick, sealed_slot }

test "the verdict is the worst thing that's wrong" {
  caught_and_fragile = Design { ..caught_pocket(), fragile: halved_pocket(fragile: [69]).fragile }
  for (design, verdict) in [
    (halved_pocket(), Verdict.comes_off),
    (caught_pocket(), Verdict.rubber_caught),
    (caught_and_fragile, Verdict.pulls_on_fragile),
    (keyed(cradle: 0), Verdict.cradle_in_the_way),
    (Design { ..locked_brick(), cradle: 0 }, Verdict.stuck),
    (sealed_slot(), Verdict.flawed(:sealed)),
  ] {
    expect Verdict.of(Plan.for_design(design)) == verdict
  }
}
