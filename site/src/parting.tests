import ./design { Design }
import ./exact
import ./samples { any_cradled, any_design, halved_brick, locked_brick, sealed_slot, wedged_notch }
import ./shapes { at }
import ./sidestep
import ./verdict { Verdict }

test "the shells come off one at a time, and then the rubber" {
  parting = Parting(Plan.for_design(halved_brick()))
  expect parting.moves == [:shell(0), :shell(1), :rubber(0), :rubber(1)]
  expect parting.shift(:shell(0), 0.25).distance(at(70.0 * 0.34, 0)) < 0.01
  expect parting.shift(:shell(1), 0.25).length() == 0.0
  expect [0.0, 0.25, 0.26, 1.0].map(progress => parting.move_at(progress))
    == [none, some(:shell(0)), some(:shell(1)), some(:rubber(1))]
}

test "a stuck shell never moves, and nor does any rubber" {
  parting = Parting(Plan.for_design(locked_brick()))
  expect parting.moves == [:shell(0), :ghost(1)]
  expect parting.shift(:shell(1), 1.0).length() == 0.0
}

expect Parting(Plan.for_design(sealed_slot())).move_at(1.0) is none

// Most random molds have no order, so each seed tries several.
test "in a mold that comes off, no rubber is held by other rubber deeper than it gives" (
  seed: u32,
) {
  set_time_limit(120s)
  for step in 0..4 {
    design = any_design(seed *% 4 +% u32(step))
    plan = Plan.for_design(design)
    if Verdict.of(plan) != :comes_off { continue }
    (parting, pieces) = (Parting(plan), plan.mold.pieces)
    var on = List.filled_by(pieces.size, piece => piece)
    for move in parting.moves {
      :rubber(piece) = move else continue
      on.retain(other => other != piece)
      bits = sidestep.bits_along(exact.edges(pieces[piece].rubber))
      for other in on {
        standing = exact.in_mm(pieces[other].rubber)
        depth = sidestep.widest(bits, standing, parting.pulls[piece])
        expect depth <= design.settings.give_mm()
      }
    }

    expect on.is_empty()
  }
}

test "the cradle stays on while another shell is stuck, and is tried last if it's stuck too" {
  moves = [locked_brick(), halved_brick()].map(design => {
    Parting(Plan.for_design(Design { ..design, cradle: 0 })).moves
  })

  expect moves[0] == [:ghost(1)]
  expect moves[1] == [:shell(1), :shell(0), :rubber(0), :rubber(1)]
  all_stuck = Design { ..wedged_notch(), cradle: 0 }
  expect Parting(Plan.for_design(all_stuck)).moves == [:ghost(1), :ghost(2), :ghost(0)]
}

test "no shell moves or is tried after the cradle" (seed: u32) {
  set_time_limit(120s)
  design = any_cradled(seed)
  cradle = design.cradle else panic("it has one")
  moves = Parting(Plan.for_design(design)).moves
  turn = moves.find_where(move => move == :shell(cradle) or move == :ghost(cradle)) else return
  expect moves[turn + 1..].all(move => move is :rubber(_))
}
