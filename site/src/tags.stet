// Finds room for each flag's tag. All of this is in the drawing's units.
import math { pi }
import ./camera { side }
import ./vec { Vec }

pub const width = 46.0
pub const height = 30.0

// What a tag takes up with its border on a phone, where narrow.css draws it 1.35 times as large.
const room = Vec { x: 66.0, y: 45.0 }

const shortest_staff = 58.0

// The places that are tried for a tag are about this far apart.
const stride = 20.0

// Any more tags than this stand in rows, since loose ones waste about half of the sheet.
const most_loose = 50

// A flag is pinned to its undercut, and stands at the angle `lean` if there's room.
pub data Flag { pin: Vec, lean: F64 }

// Where the middle of each flag's tag goes. No tag goes on one of the `labels`, which are no
// larger.
pub fn places(flags: [Flag], labels: [Vec] = []) -> List<Vec> {
  claim result.size == flags.size
  claim every later in 0..result.size {
    every earlier in 0..later { are_apart(result[earlier], result[later]) }
  }

  var placed = List<Vec>()
  for flag in flags { placed.push(place(flag, flags, placed, labels)) }
  placed
}

// The staff swings farther and farther to either side, and then grows. A tag only leaves the sheet
// once all of that has been tried.
fn place(flag: Flag, flags: [Flag], placed: [Vec], labels: [Vec]) -> Vec {
  claim placed.all(other => are_apart(other, result))

  var length = shortest_staff
  loop {
    is_sheet_full = length > side * 2.0.sqrt()
    swings = (pi * length / stride).ceil()
    for swing in 0..=swings.to_int_clamped(0, 1000) {
      for way in [1.0, -1.0] {
        tip = flag.pin + Vec.at_angle(flag.lean + way * pi * F64(swing) / swings) * length
        at = if flags.size > most_loose { in_row(tip) } else { tip }
        is_free = (is_on_sheet(at) or is_sheet_full)
          and placed.all(other => are_apart(other, at))
          and labels.all(label => are_apart(label, at))
          and not flags.any(other => covers(at, other.pin))
        if is_free { return at }
      }
    }

    length += stride
  }
}

fn in_row(tag: Vec) -> Vec {
  Vec { x: (tag.x / room.x).round() * room.x, y: (tag.y / room.y).round() * room.y }
}

fn are_apart(first: Vec, second: Vec) -> Bool {
  (first.x - second.x).abs() >= room.x or (first.y - second.y).abs() >= room.y
}

fn covers(tag: Vec, point: Vec) -> Bool {
  (tag.x - point.x).abs() < room.x / 2.0 and (tag.y - point.y).abs() < room.y / 2.0
}

fn is_on_sheet(tag: Vec) -> Bool {
  tag.x.abs() <= (side - room.x) / 2.0 and tag.y.abs() <= (side - room.y) / 2.0
}
