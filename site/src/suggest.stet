// Proposes dividing lines. The costs don't ask whether a shell has room, or is in another's way, so
// a proposal may not work, and it's the plan that decides.
import ./design { Design }
import ./division { Division, PieceCount, most_pieces }
import ./exact { Edge, Point }
import ./master { Master }
import ./mold { Layers, Mold }
import ./plan { Plan }
import ./pulls
import ./sliding { Direction }
import ./verdict { Verdict }

// These are weighed against a millimeter of ordinary undercut, which costs 1.
const hooked_shell_cost = 100_000.0
const buried_line_cost = 30.0
const unevenness_cost = 6.0

// A lining that lifts off more slowly than this, for each millimeter of the pull, costs a little,
// so that lines aren't put at the very limit of what works.
const easy_lift = 0.25

// The best lines for this many pieces that can be built. The opening stays where it is, so if
// that's what's wrong, they're just the best lines.
pub fn lines_for(design: Design, count: PieceCount) -> Division? {
  claim if result is some(division) {
    can_be_built(design, division) or Plan.for_design(design).mold.has_bad_opening(Master(design))
  }

  // The harm that must never happen: choosing a number spoils a mold that could be built.
  claim if Plan.for_design(design).flaw is none and result is some(division) {
    can_be_built(design, division)
  }

  own = Plan.for_design(design)
  var costs = piece_costs(design)
  if own.mold.has_bad_opening(Master(design)) { return cheapest_division(design, costs, count) }

  loop {
    division = try cheapest_division(design, costs, count)
    master = Master(design.laid_out(division))
    proposed = Plan.around(master)
    if proposed.flaw is none { return division }
    if not rule_out(edit costs, master, proposed) { return none }
  }
}

// Bars what's wrong with a proposal from the next search, and returns false if nothing was barred.
fn rule_out(edit costs: List<List<F64>>, master: Master, plan: Plan) -> Bool {
  points = places(master)
  lines =
    master.division.lines().map(point => points.find(point) else panic("a line is at a place"))
  var has_barred = false
  for index, piece in plan.mold.pieces {
    if piece.is_solid() { continue }
    costs[lines[index + 1]][lines[index]] = F64.infinity()
    has_barred = true
  }

  // A line that fails even as the only one would be tried again with every neighbor in turn.
  var halved = Master { ..master, cradle: none }
  for line in lines[1..lines.size - 1] {
    halved.division = Division.in_order(master.division.stretch_count, [
      points[0],
      points[line],
      points[points.size - 1],
    ]) else panic("the line is between the lips")

    if Mold.cut(halved, plan.layers).flaw(halved) is not none { costs[line].fill(F64.infinity()) }
  }

  has_barred
}

// The search can miss a layout that someone has made by hand, so the design's own is kept if it's
// the better one.
pub fn working_layout(design: Design) -> Division? {
  claim if result is some(division) { has_order(design, division) }

  // The harm that must never happen: asking for a layout leaves her worse off than her own did.
  claim if Plan.for_design(design).order is not none {
    result is some(division) and is_no_worse(design, division)
  }

  (own, found) = (Plan.for_design(design), best_proposal(design))
  if own.order is none { return found }
  division = found else return design.division
  proposed = Plan.for_design(design.laid_out(division))
  if drawbacks(own) < drawbacks(proposed) { design.division } else { division }
}

// The gravest comes first. Caught rubber counts even where the verdict only names a fragile spot.
fn drawbacks(plan: Plan) -> (Int, Bool, Int) {
  (Verdict.of(plan).rank(), plan.is_rubber_caught(), plan.releases.size)
}

// Of the proposals that have an order, the one with the best verdict, and then the fewest pieces.
fn best_proposal(design: Design) -> Division? {
  claim if result is some(division) { has_order(design, division) }

  costs = piece_costs(design)
  var best: Division? = none, best_rank = Verdict.stuck.rank()
  for count in 1..=most_pieces {
    invariant best_rank <= Verdict.stuck.rank()
    invariant if best is some(kept) { has_order(design, kept) }

    division = cheapest_division(design, costs, count) else continue
    verdict = Verdict.of(Plan.for_design(design.laid_out(division)))
    if verdict == :comes_off { return division }
    if verdict.rank() < best_rank { (best, best_rank) = (division, verdict.rank()) }
  }

  best
}

spec fn can_be_built(design: Design, division: Division) -> Bool {
  division.stretch_count == design.fossil.points.size
    and Plan.for_design(design.laid_out(division)).flaw is none
}

spec fn has_order(design: Design, division: Division) -> Bool {
  division.stretch_count == design.fossil.points.size
    and Plan.for_design(design.laid_out(division)).order is not none
}

spec fn is_no_worse(design: Design, division: Division) -> Bool {
  (own, found) = (Plan.for_design(design), Plan.for_design(design.laid_out(division)))
  own.flags(:fragile)
    or (not found.flags(:fragile) and (own.is_rubber_caught() or not found.is_rubber_caught()))
}

// The master's points, from one lip round to the other.
fn places(master: Master) -> List<Int> {
  (first, count) = (master.division.lines()[0], master.outline.points.size)
  List.filled_by(
    count - master.division.stretches_of(:opening).size + 1,
    step => (first + step) % count,
  )
}

// `result[to][from]` is what a piece between two places would cost, if it's pulled its best way.
fn piece_costs(design: Design) -> List<List<F64>> {
  master = Master(design)
  layers = Layers.around(master)
  points = places(master)
  lining = exact.edges(layers.rubber.ring.map(at => Point.nearest(at)))
  var costs = List.filled_by(points.size, to => List.filled(to, F64.infinity()))
  for pull in pulls.directions {
    var totals: List<F64> = [0.0]
    for step, harm in pulls.harms(master, points[..points.size - 1], pull) {
      totals.push(totals[step] + harm + lining_cost(layers.rubber.over, lining, points[step], pull))
    }

    for to, total in totals {
      for from in 0..to { costs[to][from] = min(costs[to][from], total - totals[from]) }
    }
  }

  surface = master.surface()
  for to, point in points {
    seam = layers.seam_at(master, point)
    length = seam.on_master.mm().distance(seam.on_rubber.mm())
    is_buried = length > 1.5 * F64(master.settings.rubber_mm)
    is_on_wax = design.is_buried(master.sources[point])

    // The last place is a lip, which has to stay where it is.
    is_barred = to < points.size - 1 and seam.cuts_through(surface)
    for from in 0..to {
      has_no_shell = layers.rubber.over[points[from]] == layers.rubber.over[point]
      if has_no_shell or is_on_wax or is_barred { costs[to][from] = F64.infinity() }
      if is_buried { costs[to][from] += buried_line_cost }
    }
  }

  costs
}

// What it costs to lift the shell off the rubber that lies over one stretch.
fn lining_cost(over: [Int], lining: [Edge], stretch: Int, pull: Direction) -> F64 {
  var cost = 0.0
  var index = over[stretch]
  while index != over[(stretch + 1) % over.size] {
    if sliding.opposes(lining[index], pull) { cost += hooked_shell_cost }
    along = lining[index].to.mm() - lining[index].from.mm()
    cost += max(0.0, easy_lift - along.outward().dot(pull.unit())) * along.length()
    index = (index + 1) % lining.size
  }

  cost
}

// Some pieces that run from the first lip to a place, and the places of their lines.
data Run { cost: F64, lines: List<Int> }

fn cheapest_division(design: Design, costs: [List<F64>], count: PieceCount) -> Division? {
  claim if result is some(division) { design.allows(division) }

  even_length = F64(costs.size) / F64(count)
  var runs = List.filled(costs.size, Run { cost: F64.infinity(), lines: [] })
  runs[0] = Run { cost: 0.0, lines: [0] }
  for _ in 0..count {
    runs = List.filled_by(costs.size, to => extended(runs, costs[to], even_length))
  }

  master = Master(design)
  points = places(master)
  lines = runs[runs.size - 1].lines.map(place => master.sources[points[place]])
  division = try Division.at_points(design.division.stretch_count, lines)
  if not design.allows(division) { panic("the costs bar a line on wax") }
  division
}

// The cheapest way to add a piece to one of the runs, given what it costs from each earlier place.
fn extended(runs: [Run], costs: [F64], even_length: F64) -> Run {
  var best = Run { cost: F64.infinity(), lines: [] }
  for from, piece_cost in costs {
    unevenness = (F64(costs.size - from) / even_length - 1.0).powi(2)
    cost = runs[from].cost + piece_cost + unevenness * unevenness_cost
    if cost < best.cost { best = Run { cost, lines: runs[from].lines + [costs.size] } }
  }

  best
}
