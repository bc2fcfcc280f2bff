// Whether a plan's mold comes off, and if not, the worst thing that's wrong. The report words this,
// and the searches for a layout and for a packing go by it.
import ./design { Design }
import ./master { Master }
import ./mold { Flaw }
import ./plan { Plan }

pub type Verdict =
  | comes_off
  | rubber_caught
  | pulls_on_fragile
  | cradle_in_the_way
  | stuck
  | flawed(Flaw)

pub fn Verdict.of(plan: Plan) -> Verdict {
  spec has_order = plan.flaw is none and plan.order is not none
  spec is_flagged = plan.flags(:fragile) or plan.flags(:too_deep) or plan.is_interlocked()
  claim (result == :comes_off) == (has_order and not is_flagged)
  claim result.has_order() == has_order

  // A fragile spot is never passed over for a lesser warning.
  claim (result == :pulls_on_fragile) == (has_order and plan.flags(:fragile))

  if plan.flaw is some(flaw) { return :flawed(flaw) }
  if plan.order is none {
    return if is_cradle_in_the_way(plan) { :cradle_in_the_way } else { :stuck }
  }

  if plan.count_flagged(:fragile) > 0 { return :pulls_on_fragile }
  if plan.is_rubber_caught() { :rubber_caught } else { :comes_off }
}

// Another cradle is no help while a shell is locked, or if this one is stuck too.
fn is_cradle_in_the_way(plan: Plan) -> Bool {
  fates = plan.releases.map(release => release.fate)
  fates.has(:stuck(:pinned)) and fates.has(:waiting) and not fates.has(:stuck(:locked))
}

pub fn Verdict.has_order(self) -> Bool { self is :comes_off | :rubber_caught | :pulls_on_fragile }

// The lower this is, the better the mold.
pub fn Verdict.rank(self) -> Int {
  match self {
    :comes_off => 0
    :rubber_caught => 1
    :pulls_on_fragile => 2
    :cradle_in_the_way | :stuck | :flawed(_) => 3
  }
}

// The harm that must never happen, from the design to the verdict: she's told that the mold comes
// off, and then a shell is stuck or the rubber drags on a fragile spot. `words.banner` claims that
// she's told so for this verdict alone.
pub proof fn good_news_is_true(design: Design) {
  spec plan = Plan.for_design(design)

  require Verdict.of(plan) == :comes_off

  claim plan.comes_off_unharmed(Master(design))

  prove plan.order is not none and plan.flaw is none
  prove not plan.flags(:fragile) and not plan.flags(:too_deep)
  prove plan.order == plan.freed
  prove every release in plan.releases {
    release.flagged.is_empty() or plan.flags(release.flagged[0].severity)
  }

  prove every release in plan.releases { release.flagged.is_empty() }
}
