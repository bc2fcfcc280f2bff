// Works out what a design comes to. The brief's rules about the removal order and fragile spots are
// claimed here, about the very values that the page shows.
import ./course { Course }
import ./design { Design }
import ./exact { Edge }
import ./fates { Attempt, Fate }
import ./master { Master }
import ./mold { Flaw, Layers, Mold, Piece }
import ./peeling { Peel, Skin, are_true_to, is_peeled }
import ./pulls
import ./removal { Body, Step, are_safe, is_taken, leaves_for_last }
import ./sliding { Direction, is_clear }
import ./undercuts { Undercut, endangers, spares }

pub type Severity = flexes | too_deep | fragile
pub data Finding { stretches: List<Int>, depth: F64, severity: Severity }

// How one piece comes off. Its shell and its rubber go the same way.
pub data Release {
  pull: Direction,
  fate: Fate,
  catches: List<Edge>,  // Where a shell that's stuck runs into something.
  flagged: List<Finding>,
  mild: List<Finding>,  // The undercuts that the rubber flexes out of.
}

pub fn Release.is_stuck(self) -> Bool { @fate is :stuck(_) }

pub data Plan {
  layers: Layers,
  mold: Mold,
  flaw: Flaw?,
  releases: List<Release>,
  freed: List<Step>,  // The shells that can be taken off, which may not be all of them.
  order: List<Step>?,
  cradle: Int?,
  peels: List<Peel>,  // The order for the rubber, which is empty if the shells have none.
  give: F64,          // The deepest undercut or hold that the rubber flexes out of, in millimeters.
}

pub spec fn has_fragile_flag(release: Release, stretch: Int) -> Bool {
  any finding in release.flagged {
    finding.severity == :fragile and finding.stretches.has(stretch)
  }
}

pub spec fn flags_all_danger(master: Master, piece: Int, release: Release) -> Bool {
  every stretch in master.division.stretches_of(:piece(piece)) {
    if endangers(master.surface(), master.fragile, stretch, release.pull) {
      has_fragile_flag(release, stretch)
    }
  }
}

pub spec fn has_finding(release: Release, stretch: Int) -> Bool {
  (any finding in release.flagged { finding.stretches.has(stretch) })
    or any finding in release.mild { finding.stretches.has(stretch) }
}

// Each stretch that the rubber runs into is part of an undercut, whoever's stretch it is, and so is
// measured. If the stretch is fragile, then that very undercut is flagged.
pub spec fn shows_every_catch(master: Master, piece: Piece, release: Release) -> Bool {
  surface = master.surface()
  every wall in 0..surface.size {
    is_clear(exact.edges(piece.rubber), [surface[wall]], release.pull)
      or (has_finding(release, wall)
        and if master.fragile[wall] { has_fragile_flag(release, wall) })
  }
}

pub spec fn is_sorted_out(release: Release, give: F64) -> Bool {
  (every finding in release.flagged { finding.severity != :flexes })
    and every finding in release.mild { finding.severity == :flexes and not (finding.depth > give) }
}

// Every shell slides clear, and no rubber has a flag, is caught behind other rubber or would drag
// on a fragile spot.
pub spec fn Plan.comes_off_unharmed(self, master: Master) -> Bool {
  surface = master.surface()
  @order == @freed
    and @mold.is_sound()
    and @mold.adds_up(master)
    and are_safe(@freed, bodies(master, @mold), @mold.core(master))
    and are_true_to(@peels, skins(@mold, @releases))
    and (every peel in @peels { not peel.is_caught(master.settings.give_mm()) })
    and every piece in 0..master.division.piece_count() {
      (release, rubber) = (@releases[piece], exact.edges(@mold.pieces[piece].rubber))
      is_taken(piece, @freed)
        and is_peeled(piece, @peels)
        and release.flagged.is_empty()
        and spares(rubber, surface, master.fragile, release.pull)
        and every stretch in master.division.stretches_of(:piece(piece)) {
          not endangers(surface, master.fragile, stretch, release.pull)
        }
    }
}

pub fn Plan.for_design(design: Design) -> Plan { Plan.around(Master(design)) }

pub fn Plan.around(master: Master) -> Plan {
  spec count = master.division.piece_count()
  claim result.mold.pieces.size == count and result.releases.size == count

  // Each piece's rubber lies on the stretches that belong to it.
  claim every index, piece in result.mold.pieces {
    piece.lies_on(master, master.division.stretches_of(:piece(index)))
  }

  // An order is offered only if it takes off every shell, and each slides clear the way it's shown.
  claim if result.order is some(steps) {
    steps == result.freed and every piece in 0..count { is_taken(piece, steps) }
  }

  claim are_safe(result.freed, bodies(master, result.mold), result.mold.core(master))
  claim every step in result.freed { result.releases[step.piece].pull == step.pull() }
  claim every piece in 0..count {
    (result.releases[piece].fate == :free) == is_taken(piece, result.freed)
  }

  // The cradle stays on while any other shell does, and so it ends any order.
  claim result.cradle == master.cradle and leaves_for_last(master.cradle, result.freed, count)
  claim if result.order is some(steps) and master.cradle is some(cradle) {
    steps.last()?.piece == cradle
  }

  // With an order, every piece of rubber is peeled once, and clears the rest or is said to be held.
  claim are_true_to(result.peels, skins(result.mold, result.releases))
  claim if result.order is not none {
    every piece in 0..count { is_peeled(piece, result.peels) }
  }

  claim identical(result.give, master.settings.give_mm())

  // Those claims are about edges, and only speak for solids if the shapes are sound and start
  // apart.
  claim if result.order is not none { result.flaw is none }
  claim if result.flaw is none { result.mold.is_sound() }
  claim result.mold.adds_up(master)

  // An order isn't held back from a mold that can be built and whose shells all come free.
  claim if result.flaw is none and (every piece in 0..count { is_taken(piece, result.freed) }) {
    result.order is not none
  }

  // Undercuts at fragile spots are flagged, whatever the rubber, and even if there's no order.
  claim every piece in 0..count { flags_all_danger(master, piece, result.releases[piece]) }
  claim every piece in 0..count {
    shows_every_catch(master, result.mold.pieces[piece], result.releases[piece])
  }

  // No finding that the rubber flexes out of is flagged, and no other goes unflagged.
  claim every release in result.releases { is_sorted_out(release, master.settings.give_mm()) }

  layers = Layers.around(master)
  mold = Mold.cut(master, layers)
  (shells, core) = (bodies(master, mold), mold.core(master))
  outcome = removal.take_apart(shells, core, cradle: master.cradle)
  prove outcome.stuck.is_empty() or not is_taken(outcome.stuck[0], outcome.steps)

  releases = List.filled_by(shells.size, piece => {
    attempt = match outcome.steps.first_where(step => step.piece == piece) {
      some(step) => Attempt { pull: step.pull(), fate: :free, catches: [] }
      none => fates.nearest_miss(master, mold, piece, shells, outcome.stuck)
    }

    release(master, mold, piece, attempt)
  })

  flaw = mold.flaw(master)
  order: List<Step>? = if flaw is none and outcome.stuck.is_empty() { outcome.steps } else { none }
  peels = if order is none { List<Peel>() } else { peeling.order(skins(mold, releases)) }
  give = master.settings.give_mm()
  Plan {
    layers,
    mold,
    flaw,
    releases,
    freed: outcome.steps,
    order,
    cradle: master.cradle,
    peels,
    give,
  }
}

// The harm that must never happen, which goes by the whole of a piece's rubber and not by its
// stretches: it's dragged into a fragile stretch, and there's no flag.
pub proof fn never_drags_unflagged(master: Master, piece: Int) {
  require 0 <= piece < master.division.piece_count()

  claim if Plan.around(master) returns plan {
    (release, rubber) = (plan.releases[piece], exact.edges(plan.mold.pieces[piece].rubber))
    spares(rubber, master.surface(), master.fragile, release.pull)
      or any finding in release.flagged { finding.severity == :fragile }
  }
}

// The harm that must never happen: she takes the cradle from under the fossil while another shell
// is still on it, whether or not there's an order.
pub proof fn cradle_outlasts_the_others(design: Design, index: Int, other: Int) {
  spec steps = Plan.for_design(design).freed

  require 0 <= index < steps.size and steps[index].piece == design.cradle
  require 0 <= other < Plan.for_design(design).releases.size and other != design.cradle

  claim is_taken(other, steps[..index])
}

// The vents and the quantities are worked out from these shapes, and never from the order.
pub proof fn cradle_changes_no_shape(master: Master, cradle: Int?) {
  require master.division.allows_cradle(cradle)

  claim if Plan.around(master) returns before
      and Plan.around(Master { ..master, cradle }) returns after {
    identical(after.layers, before.layers)
      and after.mold == before.mold
      and after.flaw == before.flaw
  }
}

// Whether some rubber is held behind other rubber, more deeply than it gives.
pub fn Plan.is_interlocked(self) -> Bool { @peels.any(peel => peel.is_caught(@give)) }

pub fn Plan.is_rubber_caught(self) -> Bool { @count_flagged(:too_deep) > 0 or @is_interlocked() }

pub fn Plan.stuck_pieces(self) -> List<Int> {
  List.filled_by(@releases.size, piece => piece).filter(piece => @releases[piece].is_stuck())
}

pub fn Plan.count_flagged(self, severity: Severity) -> Int {
  claim (result > 0) == @flags(severity)

  @releases.sum(release => release.flagged.count(finding => finding.severity == severity))
}

pub spec fn Plan.flags(self, severity: Severity) -> Bool {
  any release in @releases {
    any finding in release.flagged { finding.severity == severity }
  }
}

// The shells as they're drawn, each with the directions to try.
fn bodies(master: Master, mold: Mold) -> List<Body> {
  claim result.size == mold.pieces.size
  claim every piece in 0..result.size {
    result[piece].edges == exact.edges(mold.pieces[piece].shell)
  }

  List.filled_by(mold.pieces.size, piece => Body {
    edges: exact.edges(mold.pieces[piece].shell),
    pulls: pulls.worth_trying(master, piece, mold.pieces[piece]),
  })
}

// The pieces of rubber as they're drawn, each going the way that its shell went.
fn skins(mold: Mold, releases: [Release]) -> List<Skin> {
  require releases.size == mold.pieces.size
  claim result.size == mold.pieces.size
  claim every piece in 0..result.size {
    result[piece].edges == exact.edges(mold.pieces[piece].rubber)
      and result[piece].pull == releases[piece].pull
  }

  List.filled_by(releases.size, piece => Skin {
    edges: exact.edges(mold.pieces[piece].rubber),
    pull: releases[piece].pull,
  })
}

// Adds the undercuts that the piece's rubber meets as it follows its shell.
fn release(master: Master, mold: Mold, piece: Int, attempt: Attempt) -> Release {
  claim result.pull == attempt.pull and result.fate == attempt.fate
  claim flags_all_danger(master, piece, result)
  claim shows_every_catch(master, mold.pieces[piece], result)
  claim is_sorted_out(result, master.settings.give_mm())

  (surface, pull) = (master.surface(), attempt.pull)
  covered = master.division.stretches_of(:piece(piece))
  rubber = exact.edges(mold.pieces[piece].rubber)
  found = undercuts.find(surface, master.fragile, covered, rubber, pull)
  course = Course(surface, covered, pull)
  findings =
    found.map(it => weigh(it, course.depth(it.stretches, rubber), master.settings.give_mm()))
  Release {
    pull,
    fate: attempt.fate,
    catches: attempt.catches,
    flagged: findings.filter(finding => finding.severity != :flexes),
    mild: findings.filter(finding => finding.severity == :flexes),
  }
}

// No rubber is soft enough to excuse an undercut at a fragile spot.
fn weigh(undercut: Undercut, depth: F64, give: F64) -> Finding {
  severity: Severity = if undercut.is_fragile {
    :fragile
  } else if depth > give {
    :too_deep
  } else {
    :flexes
  }

  Finding { stretches: undercut.stretches, depth, severity }
}
