// The plug that's being chosen. The design isn't touched until it's placed.
import widgets/toasts
import ./bench
import ./camera { Camera }
import ./design { Design, Refusal }
import ./outline { Outline }
import ./tools
import ./vec { Vec }
import ./wax { Plug }
import ./words

// This is in the drawing's units.
pub const knob_radius = 11.0

// One end is at the outline's point `anchor`, and the other is being tried at `point`. If that's
// the end of a plug that's already there, it's the one that's `moving`.
pub data Choice { anchor: Int, point: Int, moving: Plug? = none }

// The two ways to take hold of a plug.
pub fn ends_of(plug: Plug) -> List<Choice> {
  [
    Choice { anchor: plug.to, point: plug.from, moving: plug },
    Choice { anchor: plug.from, point: plug.to, moving: plug },
  ]
}

// Where an end's knob is in the drawing. It's a little way along the face, so that two plugs that
// share an end have a knob each. On a short face it's pushed out, clear of the other end's.
pub fn Choice.knob(self, fossil: Outline, camera: Camera) -> Vec {
  end = camera.project(fossil.points[@point].mm())
  other = camera.project(fossil.points[@anchor].mm())
  end.toward(other, 0.5)
    + (end - other).unit() * max(end.distance(other) / 2.0 - knob_radius, knob_radius)
}

var begun: Choice? = none

// A choice is of one design's points, and lapses if that design is replaced.
var begun_at = 0
pub live choice = if @begun_at == bench.replacements and tools.tool == :wax { @begun } else { none }

fn Choice.made_in(self, design: Design) -> Design {
  plug = @moving else return design.packed(@anchor, @point)
  design.without(plug).packed(@anchor, @point)
}

pub fn Choice.refusal_in(self, design: Design) -> Refusal? {
  _ = @made_in(design) catch refusal { return refusal }
  none
}

pub fn begin(next: Choice) {
  @begun = next
  @begun_at = bench.replacements
}

pub fn aim(point: Int) {
  held = @choice else return
  @begun = Choice { ..held, point }
}

// Takes this point as the first end, or else as the second.
pub fn choose(point: Int) {
  if @choice is none { return begin(Choice { anchor: point, point }) }
  aim(point)
  finish()
}

// Ending where it began calls the plug off.
pub fn finish() {
  held = @choice else return
  cancel()
  if held.point != held.anchor { place(held) }
}

pub fn cancel() { @begun = none }

pub fn place(chosen: Choice) {
  packed = chosen.made_in(bench.design) catch refusal {
    toasts.show(words.refusal(refusal, bench.design), kind: :warning)
    return
  }

  bench.apply(packed)
}

// Tells her which plugs a change of the outline has cost, by the names that they had.
pub fn tell_of_losses(before: Design, after: Design) {
  var lost = List<Text>()
  for index, plug in before.plugs() {
    if not after.wax.has(plug) { lost.push(words.plug_name(index)) }
  }

  if not lost.is_empty() { toasts.show(words.plugs_lost(lost), kind: :warning) }
}
