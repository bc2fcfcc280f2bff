// The plug that's being chosen. The design isn't touched until it's placed.
import widgets/toasts
import ./bench
import ./design { Design, Refusal }
import ./tools
import ./words

// One end is at the outline's point `anchor`, and the other is being tried at `point`.
pub data Choice { anchor: Int, point: Int }

var begun: Choice? = none

// A choice is of one design's points, and lapses if that design is replaced.
var begun_at = 0
pub live choice = if @begun_at == bench.replacements and tools.tool == :wax { @begun } else { none }

fn Choice.made_in(self, design: Design) -> Design { design.packed(@anchor, @point) }

pub fn Choice.refusal_in(self, design: Design) -> Refusal? {
  _ = @made_in(design) catch refusal { return refusal }
  none
}

pub fn begin(next: Choice) {
  @begun = next
  @begun_at = bench.replacements
}

pub fn aim(point: Int) {
  held = @choice else return
  @begun = Choice { ..held, point }
}

// Takes this point as the first end, or else as the second.
pub fn choose(point: Int) {
  if @choice is none { return begin(Choice { anchor: point, point }) }
  aim(point)
  finish()
}

// Ending where it began calls the plug off.
pub fn finish() {
  held = @choice else return
  cancel()
  if held.point != held.anchor { place(held) }
}

pub fn cancel() { @begun = none }

pub fn place(chosen: Choice) {
  packed = chosen.made_in(bench.design) catch refusal {
    toasts.show(words.refusal(refusal, bench.design), kind: :warning)
    return
  }

  bench.apply(packed)
}
