// Finds where to pack wax so that the mold comes off. Every step is judged by the plan's verdict.
import ./design { Design }
import ./hollows { Hollow, Hollows }
import ./master { Master }
import ./plan { Plan }
import ./verdict { Verdict }
import ./wax { Plug }

// Each proposal and each trim takes a plan, and these keep the search to a few seconds.
const most_proposals = 30
const most_trims = 80

// A plug is trimmed to less than each of these shares of its area in turn, for as long as it can
// be.
const trim_shares = [0.5, 0.8, 0.95]

pub fn comes_off(design: Design) -> Bool { Verdict.of(Plan.for_design(design)) == :comes_off }

// This is empty if the mold comes off already, and none if no packing is found.
pub fn plugs_to_add(design: Design) -> List<Plug>? {
  claim if result is some(plugs) { are_just_enough(design, plugs) }

  if are_enough(design, []) { return List<Plug>() }
  master = Master(design)
  pieces = List.filled_by(design.division.piece_count(), it => Hollows.of_piece(design, master, it))
  ample = needed(design, try first_working(design, pieces))
  needed(design, trimmed(design, ample, pieces.flat_map(piece => piece.all())))
}

fn are_enough(design: Design, plugs: [Plug]) -> Bool { comes_off(design.with_plugs(plugs)) }

// The mold comes off with these plugs, and doesn't if any one of them is left out.
spec fn are_just_enough(design: Design, plugs: [Plug]) -> Bool {
  are_enough(design, plugs) and every plug in plugs { not are_enough(design, all_but(plugs, plug)) }
}

fn all_but(plugs: [Plug], plug: Plug) -> List<Plug> { plugs.filter(other => other != plug) }

// The pieces hardly affect each other, so all that are in trouble try their next proposal at once.
fn first_working(design: Design, pieces: [Hollows]) -> List<Plug>? {
  claim if result is some(plugs) { are_enough(design, plugs) }

  var untried = pieces.map(piece => piece.proposals(most_proposals).reversed())
  var chosen = pieces.map(_ => List<Plug>())
  loop {
    plugs = chosen.flat_map(it => it)
    plan = Plan.for_design(design.with_plugs(plugs))
    if Verdict.of(plan) == :comes_off { return plugs }
    var has_changed = false
    for piece in 0..pieces.size {
      if not is_in_trouble(plan, piece) { continue }
      chosen[piece] = untried[piece].pop() else continue
      has_changed = true
    }

    if not has_changed { return none }
  }
}

// A shell that's only held by others may come free once those that are locked have.
fn is_in_trouble(plan: Plan, piece: Int) -> Bool {
  release = plan.releases[piece]
  plan.flaw is not none
    or release.fate == :stuck(:locked)
    or (release.is_stuck() and not plan.releases.any(other => other.fate == :stuck(:locked)))
    or not release.flagged.is_empty()
    or plan.peels.any(
      peel => peel.is_caught(plan.give) and (peel.piece == piece or peel.hold?.by == piece)
    )
}

fn needed(design: Design, plugs: [Plug]) -> List<Plug> {
  claim if are_enough(design, plugs) { are_just_enough(design, result) }

  // One pass drops nearly all of the spare plugs, though dropping one can make an earlier one
  // spare.
  var kept: List<Plug> = plugs
  for plug in plugs {
    invariant if are_enough(design, plugs) { are_enough(design, kept) }

    if are_enough(design, all_but(kept, plug)) { kept = all_but(kept, plug) }
  }

  loop {
    invariant if are_enough(design, plugs) { are_enough(design, kept) }

    spare = kept.first_where(plug => are_enough(design, all_but(kept, plug))) else return kept
    kept = all_but(kept, spare)
  }
}

// A proposal leaves no overhang at all, but rubber flexes and bridges, so smaller plugs often do.
fn trimmed(design: Design, plugs: [Plug], hollows: [Hollow]) -> List<Plug> {
  claim if are_enough(design, plugs) { are_enough(design, result) }

  var kept: List<Plug> = plugs, untried: List<Hollow> = hollows
  for _ in 0..most_trims {
    invariant if are_enough(design, plugs) { are_enough(design, kept) }

    smaller = next_trim(design, kept, untried) else break
    trial = kept.map(plug => if smaller.is_under(plug) { smaller } else { plug })
    if are_enough(design, trial) {
      kept = trial
    } else {
      untried.retain(hollow => not hollow.plug.is_under(smaller))
    }
  }

  kept
}

// The trim that aims to save the most wax. Of the plugs that are small enough for that, it's the
// one that hides the most, which is the likeliest to work, and rules out the most if it doesn't.
fn next_trim(design: Design, plugs: [Plug], untried: [Hollow]) -> Plug? {
  var best: Plug? = none, most_saved = 0.0
  for plug in plugs {
    area = plug.area(design.fossil)
    under = untried.filter(hollow => hollow.plug.is_under(plug))
    for share in trim_shares {
      if area * (1.0 - share) <= most_saved { break }
      widest = under
          .filter(hollow => hollow.area < area * share)
          .max_by(hollow => hollow.plug.hidden_count(design.fossil))
        else continue
      (best, most_saved) = (widest.plug, area * (1.0 - share))
    }
  }

  best
}
