// How the outline is shared out between the mold's pieces and the pouring opening.
//
// "Lines" are the places where one part ends and the next begins. The first and the last are the
// opening's lips, and those between are the dividing lines. Piece k runs clockwise from line k to
// line k + 1, and the opening runs from the last line to the first.
import json { Json }
import ./outline { most_stretches }

pub const most_pieces = 8

pub type PieceCount = Int where 1 <= it <= most_pieces
pub type StretchCount = Int where 3 <= it <= most_stretches
pub type Part = piece(Int) | opening

// The lines go once around, in order.
fn are_in_order(offsets: [Int], stretch_count: Int) -> Bool {
  2 <= offsets.size <= most_pieces + 1
    and offsets[0] == 0
    and offsets.all(offset => 0 <= offset < stretch_count)
    and is_rising(offsets)
}

fn is_rising(numbers: [Int]) -> Bool {
  claim result == every later in 0..numbers.size {
    every earlier in 0..later { numbers[earlier] < numbers[later] }
  }

  for index in 1..numbers.size {
    if numbers[index - 1] >= numbers[index] { return false }
  }

  true
}

// `start` is the outline's point at the first line, and `offsets` count stretches from there.
pub type Division { pub readonly stretch_count: StretchCount, start: Int, offsets: List<Int> }
  where 0 <= start < stretch_count and are_in_order(offsets, stretch_count)

pub Division is Json

// The division whose lines are at these points of the fossil's outline, if they're in order and the
// opening isn't too wide.
pub fn Division.at_points(stretch_count: StretchCount, points: [Int]) -> Division? {
  claim if result is some(made) { made.stretch_count == stretch_count and made.covers_half() }

  division = try Division.in_order(stretch_count, points)
  if division.covers_half() { division } else { none }
}

// The same with an opening of any width, since wax can hide most of the pieces' stretches.
pub fn Division.in_order(stretch_count: StretchCount, points: [Int]) -> Division? {
  claim if result is some(made) { made.stretch_count == stretch_count }

  start = (try points.first()).floor_mod(stretch_count)
  offsets = points.map(point => (point - start).floor_mod(stretch_count))
  if not are_in_order(offsets, stretch_count) { return none }
  Division { stretch_count, start, offsets }
}

// The opening takes no more than half of the stretches.
pub fn Division.covers_half(self) -> Bool { @offsets[@offsets.size - 1] >= @stretch_count / 2 }

pub fn Division.piece_count(self) -> PieceCount { @offsets.size - 1 }

// The outline's point at each line.
pub fn Division.lines(self) -> List<Int> { @offsets.map(offset => @index_at(offset)) }

fn Division.index_at(self, offset: Int) -> Int {
  if @start + offset < @stretch_count { @start + offset } else { @start + offset - @stretch_count }
}

fn Division.offset_of(self, index: Int) -> Int {
  if index >= @start { index - @start } else { index - @start + @stretch_count }
}

pub fn Division.has_part(self, part: Part) -> Bool {
  match part {
    :piece(piece) => 0 <= piece < @piece_count()
    :opening => true
  }
}

// A cradle has to be one of the pieces.
pub fn Division.allows_cradle(self, cradle: Int?) -> Bool {
  cradle is not some(piece) or @has_part(:piece(piece))
}

// The offsets at which a part begins and ends.
fn Division.limits(self, part: Part) -> (Int, Int) {
  require @has_part(part)

  match part {
    :piece(piece) => (@offsets[piece], @offsets[piece + 1])
    :opening => (@offsets[@piece_count()], @stretch_count)
  }
}

// Where a part begins and ends among the outline's points, counting on past the last of them.
pub spec fn Division.span(self, part: Part) -> (Int, Int) {
  require @has_part(part)

  (@start + @limits(part).0, @start + @limits(part).1)
}

// The stretches that a part covers, clockwise. The mold is built and drawn from these lists.
pub fn Division.stretches_of(self, part: Part) -> List<Int> {
  require @has_part(part)
  claim result.size > 0 and result.all(stretch => 0 <= stretch < @stretch_count)
  claim every stretch in 0..@stretch_count { result.has(stretch) == (@owner(stretch) == part) }
  claim every later in 0..result.size {
    every earlier in 0..later { result[earlier] != result[later] }
  }

  (from, to) = @limits(part)
  stretches = List.filled_by(to - from, step => @index_at(from + step))
  prove every stretch in 0..@stretch_count {
    if @owner(stretch) == part { stretches[@offset_of(stretch) - from] == stretch }
  }

  stretches
}

pub fn Division.owner(self, stretch: Int) -> Part {
  require 0 <= stretch < @stretch_count
  claim @has_part(result)
  claim @limits(result).0 <= @offset_of(stretch) < @limits(result).1

  offset = @offset_of(stretch)
  for piece in 0..@piece_count() {
    if offset < @offsets[piece + 1] { return :piece(piece) }
  }

  :opening
}

// The brief's first rule: every stretch belongs to exactly one piece, or else to the opening.
pub proof fn every_stretch_has_one_part(division: Division, stretch: Int, other: Part) {
  require 0 <= stretch < division.stretch_count

  spec owner = division.owner(stretch)
  claim division.has_part(owner) and division.stretches_of(owner).has(stretch)
  claim if division.has_part(other) and other != owner {
    not division.stretches_of(other).has(stretch)
  }
}

// This is none if the line would meet or pass a neighbor.
pub fn Division.with_line_at(self, line: Int, point: Int) -> Division? {
  claim if result is some(moved) { moved.stretch_count == @stretch_count }

  var points = @lines()
  points[line] = point
  Division.at_points(@stretch_count, points)
}

// The outline's point in the middle of the opening.
pub fn Division.opening_middle(self) -> Int {
  (from, to) = @limits(:opening)
  @index_at((from + to) / 2)
}

// Moves the whole opening, and leaves the dividing lines. This is none if it would cover one.
pub fn Division.with_opening_at(self, middle: Int) -> Division? {
  claim if result is some(moved) { moved.stretch_count == @stretch_count }

  lines = @lines()
  shift = middle - @opening_middle()
  (first, last) = (lines[0] + shift, lines[@piece_count()] + shift)
  dividers = lines[1..@piece_count()].sorted_by(point => (point - first).floor_mod(@stretch_count))
  Division.at_points(@stretch_count, [first] + dividers + [last])
}
