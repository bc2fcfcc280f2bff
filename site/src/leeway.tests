import ./samples { any_design, any_packed, slab }
import ./starts

fn leeways(design: Design) -> List<Leeway> {
  (master, plan) = (Master(design), Plan.for_design(design))
  List.filled_by(plan.freed.size, index => {
    Leeway.of_step(plan.mold, master, plan.freed[index], plan.freed[..index])
  })
}

fn ends(design: Design) -> List<(Bearing, Bearing)> { leeways(design).map(it => (it.from, it.to)) }

test "the vertebra's ranges are those that the owner measured" {
  expect ends(starts.from_specimen(:vertebra)) == [(29, 39), (89, 143), (218, 264), (321, 340)]
}

test "each half of a slab goes one way only" { expect ends(slab()) == [(90, 90), (270, 270)] }

test "a range is tight if its ends are under 6° apart, even across 0°" {
  for (from, to) in [(90, 90), (10, 15), (357, 2)] { expect Leeway { from, to }.is_tight() }
  for (from, to) in [(178, 184), (357, 3), (310, 50)] { expect not Leeway { from, to }.is_tight() }
}

// This tries every wall, with none set aside.
fn expect_true_ranges(design: Design) {
  plan = Plan.for_design(design)
  if plan.order is none { return }
  var on = plan.mold.pieces.map(piece => piece.shell)
  for index, leeway in leeways(design) {
    shell = plan.mold.pieces[plan.freed[index].piece].shell
    on.retain(other => other != shell)
    walls = plan.mold.core(Master(design)) + on.flat_map(other => exact.edges(other))
    width = (leeway.to - leeway.from).floor_mod(360)
    for turn in -1..=width + 1 {
      pull = Direction.toward((leeway.from + turn).floor_mod(360))
      expect slides_clear(exact.edges(shell), walls, pull) == (0 <= turn <= width)
    }
  }
}

test "a range is clear throughout, and can't be a degree longer" (seed: u32) {
  set_time_limit(120s)
  expect_true_ranges(any_design(seed))
  expect_true_ranges(any_packed(seed))
}
