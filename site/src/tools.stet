// Which step of the work is open, and so what a press on the drawing does.
import ./playback

pub table Tool | label: Str {
  outline      | "Outline"
  fragile      | "Fragile"
  mold         | "Mold"
}

pub var tool = Tool.mold
pub var is_erasing = false

pub fn choose(next: Tool) {
  @tool = next
  playback.close()
}

pub fn set_erasing(erases: Bool) { @is_erasing = erases }
