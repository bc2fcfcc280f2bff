// How the plan is put into words. Nothing is decided here.
import ./air { Pocket }
import ./design { Design, Refusal }
import ./fates { Jam }
import ./leeway { Leeway }
import ./outline { Outline }
import ./parting { Move }
import ./plan { Plan }
import ./settings { Settings }
import ./tracing
import ./vec { Vec }
import ./verdict { Verdict }
import ./warnings { Warning }
import ./wax { Plug }

pub fn letter(piece: Int) -> Text { "ABCDEFGH"[piece..piece + 1] }

pub fn line_name(line: Int, piece_count: Int) -> Text {
  if line == 0 { return "Right lip of the opening" }
  if line == piece_count { return "Left lip of the opening" }
  "Dividing line between {letter(line - 1)} and {letter(line)}"
}

pub fn flag_name(piece: Int, index: Int) -> Text { "{letter(piece)}{index + 1}" }

pub fn plug_name(index: Int) -> Text { "W{index + 1}" }

pub fn plug_size(plug: Plug, fossil: Outline) -> Text {
  "{length(plug.across_mm(fossil))} across, hiding {length(plug.hidden_mm(fossil))} of the outline"
}

// A length that's halfway between two millimeters goes up, even if its float is a hair short.
fn length(mm: F64) -> Text { "{(mm + 1e-7).round().to_fixed(0)} mm" }

// A depth is rounded up, so that an undercut never reads as none at all.
pub fn depth(mm: F64) -> Text {
  "{((mm * 10.0 - 1e-6).ceil().max_ignoring_nan(1.0) / 10.0).to_fixed(1)} mm"
}

// Gives "A", "A and B" or "A, B and C".
pub fn listed(items: [Text]) -> Text {
  last = items.last() else return ""
  if items.size == 1 { last } else { "{items[..items.size - 1].join(", ")} and {last}" }
}

// A quantity, rounded up to two figures, in the larger unit from a thousand on.
pub fn rough(amount: F64, unit: Str, thousand: Str) -> Text {
  var step = 1.0
  while amount > 100.0 * step { step *= 10.0 }
  rounded = (amount / step - 1e-9).ceil() * step
  if rounded < 1000.0 { "{rounded.to_fixed(0)} {unit}" } else { "{rounded / 1000.0} {thousand}" }
}

// Where a vent is, from the middle of the opening, as the mold stands for pouring.
pub fn vent_place(offset: Vec) -> Text {
  across = "{offset.x.abs().to_fixed(0)} mm {if offset.x < 0.0 { "left" } else { "right" }}"
  down = "{offset.y.abs().to_fixed(0)} mm {if offset.y < 0.0 { "above" } else { "below" }}"
  "{across}, {down} the opening"
}

pub fn vent_detail(pocket: Pocket, pieces: [Int]) -> Text {
  if pieces.is_empty() { return "Beside the opening" }
  letters = listed(pieces.map(piece => letter(piece)))
  noun = if pieces.size == 1 { "piece" } else { "pieces" }
  route = if pocket.rejoins_cavity { ", leading up into the cavity" } else { "" }
  "In {noun} {letters}, for air {depth(pocket.depth)} deep{route}"
}

pub type Tone = success | warning | danger
pub data Banner { tone: Tone, headline: Text, advice: Text }

// The plan's verdict, as it's shown at the top of the report.
pub fn banner(plan: Plan) -> Banner {
  claim (result.tone == :success) == (Verdict.of(plan) == :comes_off)
  claim (result.tone == :danger) == not Verdict.of(plan).has_order()
  claim (result.headline == "This mold comes off") == (result.tone == :success)
  claim if Verdict.of(plan) == :pulls_on_fragile {
    result.headline == "The shell comes off, but the rubber pulls on a fragile spot"
  }

  match Verdict.of(plan) {
    :comes_off => Banner {
      tone: :success,
      headline: "This mold comes off",
      advice: "In this section, every shell slides clear and no fragile spot is undercut.",
    }
    :rubber_caught => caution(
      "The shell comes off, but the rubber is caught",
      "Try a softer or thinner rubber, or change the dividing lines.",
    )
    :pulls_on_fragile => caution(
      "The shell comes off, but the rubber pulls on a fragile spot",
      "Change the dividing lines, or pack the undercut with wax before molding.",
    )
    :cradle_in_the_way => danger(
      stuck_headline(plan),
      "The cradle is in the way. Choose another, or move a dividing line.",
    )
    :stuck => danger(
      stuck_headline(plan),
      "Move a dividing line, add a piece, or fill the hollows with thicker rubber.",
    )
    :flawed(:sealed) => danger(
      "The opening is sealed over",
      "It lies in a hollow that the mold closes. Widen it, or move it to higher ground.",
    )
    :flawed(:through_master(line)) => danger(
      "{line_name(line, plan.releases.size)} cuts through the fossil",
      "It starts in a hollow, and has no straight way out. Move it up out of the hollow.",
    )
    :flawed(:overlapping) => danger(
      "The mold runs into itself",
      "A line is down in a hollow that the mold fills. Move it up out of it.",
    )
    :flawed(:crowded(piece)) => danger(
      "Piece {letter(piece)} has no room for a shell",
      "Its lines are down in a hollow that the mold fills. Move them up out of it.",
    )
  }
}

fn caution(headline: Str, advice: Str) -> Banner { Banner { tone: :warning, headline, advice } }
fn danger(headline: Str, advice: Str) -> Banner { Banner { tone: :danger, headline, advice } }

fn stuck_headline(plan: Plan) -> Text {
  stuck = plan.stuck_pieces().map(piece => letter(piece))
  "{if stuck.size == 1 { "Shell" } else { "Shells" }} {listed(stuck)} won’t come off"
}

pub table why_stuck(jam: Jam) -> Str {
  :locked => "Hooked on the rubber in every direction tried"
  :wedged => "Held in by another shell that’s stuck"
  :pinned => "Held in by the cradle"
}

pub fn warning(about: Warning) -> Text {
  match about {
    :cup(cup) => "Build a pouring cup at least {cup.height_mm} mm above the opening's lower rim."
    :narrow_opening(tenths) => "The opening is only {width(tenths)} wide."
    :narrow_shell(piece, tenths) => "Shell {letter(piece)} is only {width(tenths)} wide."
    :unsealed(plug) => "{plug_name(plug)} lies on a fragile spot. Seal the spot before packing it."
  }
}

fn width(tenths: Int) -> Text { "{tenths / 10}.{tenths % 10} mm" }

pub fn range(leeway: Leeway) -> Text {
  if leeway.from == leeway.to { return "clear at {leeway.from}° only" }
  "clear from {leeway.from}° to {leeway.to}°"
}

pub fn peeling(plan: Plan) -> Text {
  if plan.peels.size == 1 { return "Peel the rubber the way its shell went" }
  letters = plan.peels.map(peel => letter(peel.piece))
  "Peel the rubber in the order {letters.join(", ")}, each the way its shell went"
}

pub fn caption(move: Move?) -> Text {
  match move {
    none => "The mold is closed"
    some(:shell(piece)) => "Shell {letter(piece)} slides clear"
    some(:ghost(piece)) => "Shell {letter(piece)} catches at the red"
    some(:rubber(piece)) => "Rubber {letter(piece)} peels away"
  }
}

pub fn layout_found(plan: Plan) -> Text {
  pieces = plan.releases.size.with_noun("piece", "pieces")
  match Verdict.of(plan) {
    :pulls_on_fragile =>
      "Found a layout of {pieces} that comes off, but none that spares every fragile spot."
    :rubber_caught =>
      "Found a layout of {pieces} that comes off, but none that frees all of this rubber."
    else => "Found a layout of {pieces}."
  }
}

pub fn no_layout(plan: Plan) -> Text {
  if Verdict.of(plan) == :cradle_in_the_way {
    "No other layout was found, and the cradle is in the way. Try another cradle."
  } else {
    "No layout was found. Try thicker rubber, or move the opening."
  }
}

pub fn refusal(reason: Refusal, design: Design) -> Text {
  match reason {
    :touches_fossil => "That plug’s face would run inside the fossil, or touch it between its ends."
    :overlaps(plug) => {
      index = design.plugs().find(plug) else panic("it's one of the design's")
      "That plug would partly overlap {plug_name(index)}."
    }
    :buries(line) => {
      name = line_name(line, design.division.piece_count())
      "That plug would bury the {name[..1].lower_ascii()}{name[1..]}."
    }
  }
}

pub fn plugs_lost(names: [Text]) -> Text {
  (fits, was) = if names.size == 1 { ("fits", "was") } else { ("fit", "were") }
  "{listed(names)} no longer {fits} the outline, and {was} removed."
}

pub fn sketch_flaw(flaw: tracing.Flaw) -> Text {
  match flaw {
    :unfinished => "That line doesn’t go around anything yet."
    :too_small => "That’s too small. Draw it larger, and give its real size afterward."
    :crosses_itself(_) =>
      "The outline crosses itself in the red circle. Take back the strokes that cross."
  }
}

pub fn choices(settings: Settings) -> Text {
  rubber = "{settings.rubber_mm} mm of Shore {settings.stiffness.shore}A rubber"
  degrees = settings.tilt_degrees
  side = if degrees < 0 { "left" } else { "right" }
  tilt = if degrees == 0 { "level" } else { "tilted {degrees.abs()}° to the {side}" }
  "{rubber} in a shell of {settings.shell_mm} mm, poured with the opening {tilt}."
}
