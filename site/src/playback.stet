// How far the drawing is pulled apart, and the bar that controls it.
import icons { Icon }
import ./bench
import ./parting { Parting }
import ./words

const seconds_a_move = 0.7
const seconds_to_close = 0.7

pub var progress = 0.0
var target = 0.0
pub live parting = Parting(bench.plan)

// Plays to the far end, or back if it's there or on its way.
pub fn toggle() {
  @target = if @target == 1.0 { 0.0 } else { 1.0 }
}

pub fn close() { seek(0.0) }

fn seek(to: F64) {
  @progress = to
  @target = to
}

pub fn prefers_stillness() -> Bool { Window.matches_media("(prefers-reduced-motion: reduce)") }

task play {
  run while @progress != @target

  var last_frame = await Window.next_frame()
  loop {
    now = await Window.next_frame()
    seconds = min(now - last_frame, 50.0) / 1000.0
    last_frame = now
    @progress = if prefers_stillness() {
      @target
    } else if @target > @progress {
      min(@target, @progress + seconds / (seconds_a_move * F64(max(1, @parting.moves.size))))
    } else {
      max(@target, @progress - seconds / seconds_to_close)
    }
  }
}

// A mold that can't be built has no moves, however it came to be that way.
task close_when_flawed {
  run while bench.plan.flaw is not none

  close()
}

pub view PullBar() {
  live is_stuck_shut = @parting.moves.is_empty()
  live percent = (@progress * 100.0).round().to_int_clamped(0, 100)

  <div class="pull-bar">
    <button class="primary" disabled={@is_stuck_shut} on.click={toggle()}>
      if @target == 1.0 {
        <Icon name={icons.shrink}/>
        "Close up"
      } else {
        <Icon name={icons.expand}/>
        "Pull apart"
      }
    </button>
    <input
      type="range"
      aria-label="How far apart"
      min="0"
      max="100"
      disabled={@is_stuck_shut}
      value={@percent}
      on.input={seek(F64(value) / 100.0)}
    />
    <p class="caption">{words.caption(@parting.move_at(@progress))}</p>
  </div>
}
