// Why the tests for a tangle miss no place where two edges meet.
part of exact

proof fn stays_between(from: Int, to: Int, part: Int, whole: Int) {
  require 0 <= part <= whole
  claim min(from, to) * whole <= between(from, to, part, whole) <= max(from, to) * whole
}

proof fn meeting_is_not_before(first: Edge, second: Edge, at: Meeting) {
  require meet_at(first, second, at)
  claim not first.is_before(second)

  // The meeting is within both edges' boxes, so those overlap.
  stays_between(first.from.x, first.to.x, at.on_first, at.whole)
  stays_between(first.from.y, first.to.y, at.on_first, at.whole)
  stays_between(second.from.x, second.to.x, at.on_second, at.whole)
  stays_between(second.from.y, second.to.y, at.on_second, at.whole)
}

// The meeting is on the first edge's line, so the second edge can't be all on one side of that.
proof fn meeting_is_on_line(first: Edge, second: Edge, at: Meeting) {
  require meet_at(first, second, at)
  claim not first.has_on_one_side(second)

  (from, to) = (first.side_of(second.from), first.side_of(second.to))
  prove between(from, to, at.on_second, at.whole) == 0
}

spec fn is_parted(first: Edge, second: Edge) -> Bool {
  first.is_before(second) or first.has_on_one_side(second)
}

proof fn meeting_is_not_parted(first: Edge, second: Edge, at: Meeting) {
  require meet_at(first, second, at)
  claim not is_parted(first, second) and not is_parted(second, first)

  swapped = Meeting { on_first: at.on_second, on_second: at.on_first, whole: at.whole }
  meeting_is_not_before(first, second, at)
  meeting_is_not_before(second, first, swapped)
  meeting_is_on_line(first, second, at)
  meeting_is_on_line(second, first, swapped)
}

proof fn parted_edges_are_apart(first: Edge, second: Edge) {
  claim if is_parted(first, second) or is_parted(second, first) { are_apart(first, second) }

  prove every at: Meeting {
    if meet_at(first, second, at) {
      not is_parted(first, second) and not is_parted(second, first)
    }
  } by {
    meeting_is_not_parted(first, second, at)
  }
}

spec data Way { x: Int, y: Int }

spec fn way_of(edge: Edge) -> Way {
  Way { x: edge.to.x - edge.from.x, y: edge.to.y - edge.from.y }
}

spec fn is_not_opposite(way: Way, next: Way) -> Bool {
  way.x * next.y != way.y * next.x or way.x * next.x + way.y * next.y > 0
}

// Going some way along one direction, and then along another, only leads back to the start if the
// two are opposite.
proof fn no_way_back(way: Way, next: Way, first: Int, second: Int) {
  require is_not_opposite(way, next) and first >= 0 and second >= 0
  require first * way.x + second * next.x == 0 and first * way.y + second * next.y == 0
  claim first == 0 and second == 0

  (turn, onward) = (way.x * next.y - way.y * next.x, way.x * next.x + way.y * next.y)
  prove first * turn == 0 and second * turn == 0

  // If there's no turn, both lead onward, and two terms that aren't negative add up to nothing.
  prove first * onward + second * (next.x * next.x + next.y * next.y) == 0
}

proof fn neighbors_meet_once(edge: Edge, next: Edge) {
  require edge.to == next.from
  claim if is_not_opposite(way_of(edge), way_of(next)) { meet_only_at_corner(edge, next) }

  if not is_not_opposite(way_of(edge), way_of(next)) { return }
  prove every at: Meeting {
    if meet_at(edge, next, at) { at.on_first == at.whole and at.on_second == 0 }
  } by {
    no_way_back(way_of(edge), way_of(next), at.whole - at.on_first, at.on_second)
  }
}

// A meeting is the same place whichever edge is named first, and whichever way the other runs.
proof fn meeting_is_mutual(edge: Edge, other: Edge, at: Meeting) {
  spec back = at.whole - at.on_second

  require meet_at(edge, other, at)

  claim meet_at(edge, other.reversed(), Meeting { ..at, on_second: back })
  claim meet_at(other, edge, Meeting { ..at, on_first: at.on_second, on_second: at.on_first })
  claim meet_at(other.reversed(), edge, Meeting { ..at, on_first: back, on_second: at.on_first })
}

proof fn reversed_meets_alike(edge: Edge, other: Edge) {
  spec share_only_a_corner = meet_only_at_corner(edge, other.reversed())
    or meet_only_at_corner(other, edge)
    or meet_only_at_corner(other.reversed(), edge)
  claim if share_only_a_corner { is_met_only_at_ends(edge, other) }

  if not share_only_a_corner { return }
  prove every at: Meeting {
    if meet_at(edge, other, at) { at.on_first == 0 or at.on_first == at.whole }
  } by {
    meeting_is_mutual(edge, other, at)
  }
}
