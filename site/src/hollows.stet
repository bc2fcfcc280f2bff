// Proposes wax for each piece of the mold. Nothing here is trusted, since packing.stet plans each
// proposal before it's used.
import ./design { Design }
import ./exact { Edge }
import ./master { Master }
import ./pulls
import ./vec { Vec }
import ./wax { Plug }

// These are weighed against a square millimeter of wax, which costs 1.
const plug_cost = 2.0
const overhang_cost_per_mm = 10_000.0
const fragile_overhang_cost = 1_000_000.0

// A hollow that's smaller than this, in square millimeters, can't be told from a float's error.
const least_area = 1e-7

// A plug that could be added, and its area.
pub data Hollow { plug: Plug, area: F64 }

// One edge that a piece's rubber could lie on. It starts at an earlier one of the piece's bare
// points, and is either there already or the face of a `hollow`.
data Leg { start: Int, along: Vec, is_fragile: Bool, hollow: Hollow? }

// `legs` has those that end at each of the piece's bare points. `before` and `after` are the ways
// that the master runs just beyond its lines.
pub type Hollows { legs: List<List<Leg>>, before: Vec, after: Vec }

pub fn Hollows.of_piece(design: Design, master: Master, piece: Int) -> Hollows {
  points = design.division.stretches_of(:piece(piece)).filter(point => not design.is_buried(point))
    + [design.division.lines()[piece + 1]]
  walls = exact.edges(design.fossil.points)
  var legs = List.filled(points.size, List<Leg>())
  for end, to in points {
    for start, from in points[..end] {
      plug = Plug { from, to }
      face = plug.face(design.fossil)
      var hollow: Hollow? = none
      if start < end - 1 {
        if walls.any(wall => face.runs_into(wall)) { continue }
        area = plug.area(design.fossil)
        if area < least_area { continue }
        hollow = Hollow { plug, area }
      }

      is_fragile = plug.is_on_fragile_spot(design.fragile)
      legs[end].push(Leg { start, along: way_of(face), is_fragile, hollow })
    }
  }

  lines = master.division.lines()
  Hollows {
    legs,
    before: way_of(master.outline.stretch((lines[piece] - 1).floor_mod(master.fragile.size))),
    after: way_of(master.outline.stretch(lines[piece + 1])),
  }
}

fn way_of(edge: Edge) -> Vec { edge.to.mm() - edge.from.mm() }

pub fn Hollows.all(self) -> List<Hollow> {
  @legs.flat_map(legs => legs.filter_map(leg => leg.hollow))
}

// For each direction of pull, the least wax that leaves the least overhang, with the best first.
// Then there's the most wax that the piece can take.
pub fn Hollows.proposals(self, most: Int) -> List<List<Plug>> {
  routes = pulls.directions.map(direction => {
    pull = direction.unit()
    @cheapest_route((leg, end) => @cost(leg, end, pull))
  })

  var found = List<List<Plug>>()
  for route in routes.sorted_by(it => it.cost.ordered_bits()) {
    if found.size < most - 1 and not found.has(route.plugs) { found.push(route.plugs) }
  }

  found + [@cheapest_route((leg, _) => -(leg.hollow?.area else 0.0)).plugs]
}

fn Hollows.cost(self, leg: Leg, end: Int, pull: Vec) -> F64 {
  var overhang = max(0.0, leg.along.cross(pull))
  harm = if leg.is_fragile and overhang > 0.0 { fragile_overhang_cost } else { 0.0 }

  // At each of its lines, a shell goes halfway round the corner.
  if leg.start == 0 {
    overhang += max(0.0, (@before.unit() + leg.along.unit()).cross(pull))
  }

  if end == @legs.size - 1 {
    overhang += max(0.0, (leg.along.unit() + @after.unit()).cross(pull))
  }

  wax = if leg.hollow is some(hollow) { hollow.area + plug_cost } else { 0.0 }
  wax + harm + overhang * overhang_cost_per_mm
}

// A way along legs from the piece's first line, and the plugs that it takes.
data Route { cost: F64, plugs: List<Plug> }

fn Hollows.cheapest_route(self, cost_of: fn(Leg, Int) -> F64) -> Route {
  var routes: List<Route> = [Route { cost: 0.0, plugs: [] }]
  for end in 1..@legs.size {
    var least = F64.infinity(), best = @legs[end][0]
    for leg in @legs[end] {
      cost = routes[leg.start].cost + cost_of(leg, end)
      if cost < least { (least, best) = (cost, leg) }
    }

    var plugs = routes[best.start].plugs
    if best.hollow is some(hollow) { plugs.push(hollow.plug) }
    routes.push(Route { cost: least, plugs })
  }

  routes[routes.size - 1]
}
