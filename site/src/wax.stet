// Plugs of wax, each of which fills a hollow of the fossil up to a straight face.
import json { Json }
import ./exact { Edge, Point }
import ./outline { Outline }
import ./vec

// The face runs between these two of the outline's points, and hides the stretches that run
// clockwise from the one to the other.
pub data Plug { from: Int, to: Int }
pub Plug is Json

// The plug that has these ends, in either order. At most one order fits.
pub fn Plug.between(fossil: Outline, first: Int, second: Int) -> Plug? {
  [Plug { from: first, to: second }, Plug { from: second, to: first }].first_where(
    plug => plug.fits(fossil)
  )
}

pub fn Plug.hides(self, stretch: Int) -> Bool {
  if @from <= @to { @from <= stretch < @to } else { stretch >= @from or stretch < @to }
}

// A plug's own ends aren't buried.
pub fn Plug.buries(self, point: Int) -> Bool { @hides(point) and point != @from }

pub fn Plug.overlaps(self, other: Plug) -> Bool {
  claim result or every stretch: Int { not (@hides(stretch) and other.hides(stretch)) }

  @hides(other.from) or other.hides(@from)
}

pub fn Plug.is_under(self, other: Plug) -> Bool {
  claim if result {
    every stretch: Int { other.hides(stretch) or not @hides(stretch) }
  }

  other.hides(@from) and not @hides(other.to)
}

// How many stretches it hides.
pub fn Plug.hidden_count(self, fossil: Outline) -> Int {
  (@to - @from).floor_mod(fossil.stretch_count())
}

// The stretches that it hides, clockwise.
pub fn Plug.stretches(self, fossil: Outline) -> List<Int> {
  List.filled_by(@hidden_count(fossil), step => (@from + step) % fossil.stretch_count())
}

pub fn Plug.face(self, fossil: Outline) -> Edge {
  Edge { from: fossil.points[@from], to: fossil.points[@to] }
}

// Back along the stretches that it hides. The face closes the ring.
pub fn Plug.ring(self, fossil: Outline) -> List<Point> {
  fossil.points_along(@stretches(fossil)).reversed()
}

// A face that keeps off the outline is all inside the fossil or all outside it. It's outside, and
// over these stretches and not the rest, just if the ring runs clockwise.
pub fn Plug.fits(self, fossil: Outline) -> Bool {
  if not (0 <= @from < fossil.points.size and 0 <= @to < fossil.points.size) { return false }
  face = @face(fossil)
  not exact.edges(fossil.points).any(stretch => face.runs_into(stretch))
    and exact.is_clockwise(@ring(fossil))
}

pub fn Plug.is_on_fragile_spot(self, fragile: [Bool]) -> Bool {
  claim result == any stretch in 0..fragile.size { fragile[stretch] and @hides(stretch) }

  for stretch, is_fragile in fragile {
    if is_fragile and @hides(stretch) { return true }
  }

  false
}

pub fn Plug.across_mm(self, fossil: Outline) -> F64 {
  fossil.points[@from].mm().distance(fossil.points[@to].mm())
}

pub fn Plug.hidden_mm(self, fossil: Outline) -> F64 { vec.path_length(exact.in_mm(@ring(fossil))) }

// This is in square millimeters.
pub fn Plug.area(self, fossil: Outline) -> F64 { vec.area(exact.in_mm(@ring(fossil))) }
