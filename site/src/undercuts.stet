// Finds where a piece's rubber is held under an overhang of the master. Throughout, `surface` has
// the master's stretches, and `fragile` says of each whether it's fragile.
import ./exact { Edge }
import ./sliding {
  Contact, Direction, is_clear, meets_at, never_meets, opposes, passes, rightward, slides_clear,
}

// Stretches that follow one another, which the rubber can't be drawn straight off or past. It's
// fragile if one of them is, or if the rubber from one of them would drag on a fragile stretch.
pub data Undercut { stretches: List<Int>, is_fragile: Bool }

// The rubber on one stretch, drawn along the pull, would run into a wall of the master. A stretch
// that's turned away from the pull runs into itself.
pub spec fn snags(surface: [Edge], stretch: Int, wall: Int, pull: Direction) -> Bool {
  opposes(surface[wall], pull) and not never_meets(surface[stretch], surface[wall], pull)
}

pub spec fn endangers(surface: [Edge], fragile: [Bool], stretch: Int, pull: Direction) -> Bool {
  any wall in 0..surface.size {
    snags(surface, stretch, wall, pull) and (fragile[stretch] or fragile[wall])
  }
}

// The harm that must never go unseen: rubber is dragged into a fragile stretch that it lies on.
pub proof fn dragging_endangers(surface: [Edge], fragile: [Bool], stretch: Int, pull: Direction) {
  require fragile.size == surface.size and 0 <= stretch < surface.size
  require fragile[stretch] and rightward(surface[stretch], pull) > 0
  claim endangers(surface, fragile, stretch, pull)

  at_once = Contact { on_edge: 1, on_wall: 1, travel: 0, whole: 2 }
  prove meets_at(surface[stretch], surface[stretch], pull, at_once)
  prove snags(surface, stretch, stretch, pull)
}

// No part of the rubber, drawn along the pull, runs into a fragile stretch.
pub spec fn spares(rubber: [Edge], surface: [Edge], fragile: [Bool], pull: Direction) -> Bool {
  every wall in 0..surface.size {
    if fragile[wall] { is_clear(rubber, [surface[wall]], pull) }
  }
}

// The stretch is part of an undercut, which is a fragile one if the stretch is.
pub fn is_shown(stretch: Int, is_fragile: Bool, undercuts: [Undercut]) -> Bool {
  undercuts.any(it => it.stretches.has(stretch) and (it.is_fragile or not is_fragile))
}

pub spec fn shows_all_struck(
  surface: [Edge],
  fragile: [Bool],
  rubber: [Edge],
  pull: Direction,
  undercuts: [Undercut],
) -> Bool {
  every wall in 0..surface.size {
    is_clear(rubber, [surface[wall]], pull) or is_shown(wall, fragile[wall], undercuts)
  }
}

// `covered` has the stretches of one piece, in order, and `rubber` has all the edges of its rubber.
pub fn find(
  surface: [Edge],
  fragile: [Bool],
  covered: [Int],
  rubber: [Edge],
  pull: Direction,
) -> List<Undercut> {
  require fragile.size == surface.size and covered.all(stretch => 0 <= stretch < surface.size)
  claim every stretch in covered {
    if endangers(surface, fragile, stretch, pull) { is_shown(stretch, true, result) }
  }

  claim shows_all_struck(surface, fragile, rubber, pull, result)

  var found = List<Undercut>(), is_in_undercut = false
  for done, stretch in covered {
    invariant every earlier in covered[..done] {
      if endangers(surface, fragile, earlier, pull) { is_shown(earlier, true, found) }
    }

    walls = walls_over(surface, stretch, pull)
    if not walls.is_empty() {
      is_fragile = fragile[stretch] or walls.any(wall => fragile[wall])
      add_stretch(edit found, stretch, is_fragile, is_in_undercut)
    }

    is_in_undercut = not walls.is_empty()
  }

  // The piece's stretches may be only part of what lies under an overhang, or its cut side may be
  // all that's in the way. So an overhang that isn't all the piece's own is an undercut too.
  found + overhangs(surface, fragile, rubber, pull).filter(overhang => {
    not overhang.stretches.all(wall => is_shown(wall, fragile[wall], found))
  })
}

// Each run of stretches that some edge of the rubber would run into.
fn overhangs(surface: [Edge], fragile: [Bool], rubber: [Edge], pull: Direction) -> List<Undercut> {
  proved require fragile.size == surface.size
  claim shows_all_struck(surface, fragile, rubber, pull, result)

  // Starting clear of them keeps a run whole where it passes the outline's first point.
  start = surface.find_where(wall => not opposes(wall, pull)) else 0
  var found = List<Undercut>(), is_in_undercut = false
  for step in 0..surface.size {
    invariant every wall in 0..surface.size {
      if start <= wall < start + step or wall < start + step - surface.size {
        is_clear(rubber, [surface[wall]], pull) or is_shown(wall, fragile[wall], found)
      }
    }

    wall = if start + step < surface.size { start + step } else { start + step - surface.size }
    is_struck = opposes(surface[wall], pull) and not slides_clear(rubber, [surface[wall]], pull)
    if is_struck { add_stretch(edit found, wall, fragile[wall], is_in_undercut) }
    is_in_undercut = is_struck
  }

  found
}

fn walls_over(surface: [Edge], stretch: Int, pull: Direction) -> List<Int> {
  proved require 0 <= stretch < surface.size
  claim result.all(wall => 0 <= wall < surface.size)
  claim every wall in 0..surface.size {
    if snags(surface, stretch, wall, pull) { result.has(wall) }
  }

  var walls = List<Int>()
  for index, wall in surface {
    if opposes(wall, pull) and not passes(surface[stretch], wall, pull) { walls.push(index) }
  }

  walls
}

// Adds the stretch to the last undercut if it `continues` that, and otherwise starts another.
fn add_stretch(edit found: List<Undercut>, stretch: Int, is_fragile: Bool, continues: Bool) {
  claim is_shown(stretch, is_fragile, found)
  claim every other: Int {
    every as_fragile: Bool {
      if is_shown(other, as_fragile, old found) { is_shown(other, as_fragile, found) }
    }
  }

  if not continues or found.is_empty() { found.push(Undercut { stretches: [], is_fragile }) }
  edit last = found[found.size - 1]
  last.stretches.push(stretch)
  last.is_fragile = last.is_fragile or is_fragile
}
