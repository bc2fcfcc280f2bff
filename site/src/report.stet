// What the preparator takes to the bench.
import icons { Icon }
import ./bench
import ./leeway { Leeway }
import ./removal { Step }
import ./sketch
import ./supplies { Quantities, Vents }
import ./words

pub view Report() {
  <aside class="report" aria-label="Plan">
    if sketch.is_open {
      <p class="muted">"The plan will be here once the outline is closed."</p>
    } else {
      <Verdict/>
      if not bench.warnings.is_empty() { <BeforeYouBuild/> }
      if not bench.design.wax.is_empty() { <Wax/> }
      <section>
        <h2>"Removal order"</h2>
        if bench.plan.order is some(steps) { <Order steps={steps}/> } else { <NoOrder/> }
      </section>
      <Undercuts/>
      <Vents/>
      <Quantities/>
    }
  </aside>
}

view Verdict() {
  live banner = words.banner(bench.plan)
  live icon = match @banner.tone {
    :success => icons.circle_check
    :warning => icons.triangle_alert
    :danger => icons.lock
  }

  <div class="verdict is-{@banner.tone.name}">
    <Icon name={@icon}/>
    <strong role="status">{@banner.headline}</strong>
    <p>{@banner.advice}</p>
  </div>
}

view BeforeYouBuild() {
  <section class="before-building">
    <h2>"Before you build"</h2>
    <ul class="findings">
      for index, warning in bench.warnings key index {
        <li><Icon name={icons.triangle_alert}/><span>{words.warning(warning)}</span></li>
      }
    </ul>
  </section>
}

view Wax() {
  <section class="plugs">
    <h2>"Wax"</h2>
    <ul class="findings">
      for index, plug in bench.design.plugs() key index {
        <li>"{words.plug_name(index)}: {words.plug_size(plug, bench.design.fossil)}"</li>
      }
    </ul>
    <p class="muted footnote">"The cast won’t show what’s hidden under the wax."</p>
  </section>
}

view Order(steps: List<Step>) {
  if bench.plan.cradle is some(cradle) {
    <p class="cradle">"Rest the fossil in shell " <Letter piece={cradle}/> "."</p>
  }
  <ol class="order">
    for index, step in steps key step.piece {
      leeway = Leeway.of_step(bench.plan.mold, bench.master, step, steps[..index])
      <li>
        <span>
          "Slide shell "
          <Letter piece={step.piece}/>
          " toward {step.bearing}°, "
          <span class="range">
            {words.range(leeway)}
            if leeway.is_tight() { " " <b class="tight">"Tight"</b> }
          </span>
        </span>
        <svg viewBox="-12 -12 24 24" aria-hidden="true">
          <path
            d="M-8 0H8M2 -6L8 0L2 6"
            transform="rotate({step.pull().unit().angle().to_degrees()})"
          />
        </svg>
      </li>
    }

    <li><span>{words.peeling(bench.plan)}</span></li>
    if not bench.design.wax.is_empty() { <li><span>"Pick out the wax"</span></li> }
  </ol>
  <p class="muted footnote bearings">
    "Degrees run clockwise from straight up, with the drawing as it lies under Mold. "
    "Each range is for the shell alone, and the rubber must keep to the bearing."
  </p>
}

view NoOrder() {
  <p class="muted">"There’s no order until every shell slides clear."</p>
  if bench.plan.flaw is none {
    <ul class="findings stuck-shells">
      for piece, release in bench.plan.releases key piece {
        :stuck(jam) = release.fate else continue
        <li><Letter piece={piece}/><span>{words.why_stuck(jam)}</span></li>
      }
    </ul>
  }
}

view Undercuts() {
  live mild = bench.plan.releases.flat_map(release => release.mild.map(finding => finding.depth))
  live has_flags = bench.plan.releases.any(release => not release.flagged.is_empty())
  live has_holds = bench.plan.peels.any(peel => peel.hold is not none)

  <section>
    <h2>"Undercuts in the rubber"</h2>
    if @has_flags { <Flagged/> }
    if @has_holds { <Holds/> }
    if @mild.max() is some(deepest) {
      <p class="muted mild">
        "The rubber flexes out of {@mild.size.with_noun("shallow one", "shallow ones")}, "
        "up to {words.depth(deepest)} deep."
      </p>
    } else if not (@has_flags or @has_holds) {
      <p class="muted">
        if bench.plan.order is none {
          "None found so far. The rubber isn’t fully checked until there’s a removal order."
        } else {
          "None. Each piece of rubber lifts straight off."
        }
      </p>
    }
  </section>
}

view Flagged() {
  <ul class="findings flagged">
    for piece, release in bench.plan.releases key piece {
      for index, finding in release.flagged key index {
        <li>
          <b class="tag is-{finding.severity.name}">{words.flag_name(piece, index)}</b>
          <span>
            <strong>
              if finding.severity == :fragile {
                "At a fragile spot"
              } else {
                "Too deep for this rubber"
              }
            </strong>
            ", {words.depth(finding.depth)} deep"
          </span>
        </li>
      }
    }
  </ul>
}

view Holds() {
  <ul class="findings holds">
    for peel in bench.plan.peels key peel.piece {
      hold = peel.hold else continue
      <li>
        <Letter piece={peel.piece}/>
        <span>
          if peel.is_caught(bench.plan.give) {
            <strong>"Caught behind rubber {words.letter(hold.by)}"</strong>
          } else {
            "Flexes past rubber {words.letter(hold.by)}"
          }
          ", {words.depth(hold.depth)} deep"
        </span>
      </li>
    }
  </ul>
}

view Letter(piece: Int) { <b class="letter tint-{piece}">{words.letter(piece)}</b> }
