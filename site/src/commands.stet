// What the top bar does. These reach across the design, the sketch and the pointer.
import ./bench
import ./design { Design }
import ./hand
import ./playback
import ./sketch

pub live can_undo = if sketch.is_open { not sketch.path.is_empty() } else { bench.can_undo }
pub live can_redo = bench.can_redo and not sketch.is_open

pub fn undo() {
  if hand.is_holding {
    hand.cancel()
  } else if sketch.is_open {
    sketch.undo_stroke()
  } else {
    bench.undo()
  }
}

pub fn redo() {
  if @can_redo { bench.redo() }
}

pub fn start_from(design: Design) {
  sketch.abandon()
  playback.close()
  bench.apply(design)
}
