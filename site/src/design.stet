// All that the preparator has drawn and chosen. The rest is worked out from this.
import json { Json }
import ./division { Division }
import ./exact
import ./outline { Outline, fewest_stretches }
import ./settings { Settings }
import ./specimens { Specimen }
import ./wax { Plug }

// `fragile` says of each stretch whether it's marked.
pub data Design {
  name: Text,
  fossil: Outline,
  fragile: List<Bool>,
  division: Division,
  settings: Settings,
  specimen: Specimen? = none,  // The specimen that it began as, if it wasn't drawn by hand.
  wax: List<Plug> = [],
  cradle: Int? = none,  // The piece whose shell the fossil rests in.
}
  where fragile.size == fossil.points.size
    and fossil.points.size >= fewest_stretches
    and wax.all(plug => plug.fits(fossil))
    and are_side_by_side(wax)
    and can_divide(division, fossil, wax)
    and division.allows_cradle(cradle)

pub Design is Json { is_saved = true }

// However a design was come by, even from a file, no face meets the outline between its ends, no
// stretch is under two plugs, and no line is under one.
pub proof fn every_plug_keeps_the_rules(design: Design, index: Int, stretch: Int) {
  require 0 <= index < design.wax.size and 0 <= stretch < design.fossil.points.size

  spec plug = design.wax[index]
  claim exact.is_met_only_at_ends(
    plug.face(design.fossil),
    exact.edges(design.fossil.points)[stretch],
  )
  claim every other in 0..index {
    not (plug.hides(stretch) and design.wax[other].hides(stretch))
  }

  claim every point in design.division.lines() { not plug.buries(point) }
}

fn are_side_by_side(plugs: [Plug]) -> Bool {
  claim result == every later in 0..plugs.size {
    every earlier in 0..later { not plugs[earlier].overlaps(plugs[later]) }
  }

  for index, plug in plugs {
    if plugs[..index].any(earlier => earlier.overlaps(plug)) { return false }
  }

  true
}

fn can_divide(division: Division, fossil: Outline, plugs: [Plug]) -> Bool {
  division.stretch_count == fossil.points.size
    and division.covers_half()
    and plugs.all(plug => not division.lines().any(point => plug.buries(point)))
}

pub fn Design.allows(self, division: Division) -> Bool { can_divide(division, @fossil, @wax) }

// The design with a whole new layout. Unless the lines are the same, its shells aren't the ones
// that she chose the cradle from.
pub fn Design.laid_out(self, division: Division) -> Design {
  Design { ..self, division, cradle: if division == @division { @cradle } else { none } }
}

pub fn Design.mark(edit self, stretches: [Int], is_fragile: Bool) {
  for stretch in stretches { @fragile[stretch] = is_fragile }
}

// Each run of marked stretches, clockwise.
pub fn Design.fragile_spots(self) -> List<List<Int>> {
  start = @fragile.find(false) else 0
  var spots = List<List<Int>>(), is_in_spot = false
  for step in 0..@fragile.size {
    stretch = (start + step) % @fragile.size
    if @fragile[stretch] {
      if not is_in_spot { spots.push([]) }
      spots[spots.size - 1].push(stretch)
    }

    is_in_spot = @fragile[stretch]
  }

  spots
}

// Why a plug can't be placed.
pub type Refusal = touches_fossil | overlaps(Plug) | buries(line: Int)

// The design with a plug between two of the outline's points, in place of any that lie under it.
pub fn Design.packed(self, first: Int, second: Int) -> Design fails Refusal {
  plug = Plug.between(@fossil, first, second) else fail Refusal.touches_fossil
  kept = @wax.filter(other => not other.is_under(plug))
  if kept.first_where(other => other.overlaps(plug)) is some(other) { fail Refusal.overlaps(other) }
  if @division.lines().find_where(point => plug.buries(point)) is some(line) {
    fail Refusal.buries(line)
  }

  @with_plugs([plug])
}

// These plugs have to keep the rules, and they replace any that lie under them.
pub fn Design.with_plugs(self, added: [Plug]) -> Design {
  claim result.fossil == @fossil and result.fragile == @fragile
  claim result.division == @division and result.settings == @settings and result.cradle == @cradle
  claim every plug in added { result.wax.has(plug) }

  // Nothing that was packed is uncovered.
  claim every plug in @wax {
    result.wax.has(plug) or added.any(other => plug.is_under(other))
  }

  kept = @wax.filter(plug => not added.any(other => plug.is_under(other)))

  // With one order, the same plugs make the same design.
  Design { ..self, wax: (kept + added).sorted_by(plug => plug.from) }
}

pub fn Design.without(self, plug: Plug) -> Design {
  Design { ..self, wax: @wax.filter(other => other != plug) }
}

// The plugs keep their ends, and those that no longer fit are left out.
pub fn Design.reshaped(self, fossil: Outline) -> Design {
  claim result.cradle == @cradle

  Design { ..self, fossil, wax: @wax.filter(plug => plug.fits(fossil)) }
}

// The plugs as they're numbered, clockwise from the right lip.
pub fn Design.plugs(self) -> List<Plug> {
  lip = @division.lines()[0]
  @wax.sorted_by(plug => (plug.from - lip).floor_mod(@fossil.points.size))
}

pub fn Design.is_buried(self, point: Int) -> Bool { @wax.any(plug => plug.buries(point)) }
