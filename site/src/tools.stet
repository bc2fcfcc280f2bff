// Which step of the work is open, and so what a press on the drawing does.
import ./bench
import ./playback

pub table Tool | label: Str {
  outline      | "Outline"
  fragile      | "Fragile"
  wax          | "Wax"
  mold         | "Mold"
  pour         | "Pour"
}

pub var tool = Tool.mold
pub var is_erasing = false

// The drawing turns upright for pouring, and back again to be pulled apart.
pub live is_pouring = @tool == :pour and playback.progress == 0.0
live wanted_turn = if @is_pouring { bench.upright_turn } else { 0.0 }
pub var turn = 0.0

task swing {
  run while @turn != @wanted_turn

  loop {
    _ = await Window.next_frame()
    gap = @wanted_turn - @turn
    if gap.abs() < 0.002 or playback.prefers_stillness() {
      finish_turning()
    } else {
      @turn += gap * 0.2
    }
  }
}

pub fn finish_turning() { @turn = @wanted_turn }

pub fn choose(next: Tool) {
  @tool = next
  playback.close()
}

pub fn set_erasing(erases: Bool) { @is_erasing = erases }
