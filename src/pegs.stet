// Finds the holes that touch the part's outline, and decides which of them can take a peg.
import ./geometry { Edge, Point, Polygon }
import ./grid
import ./holding { Contact, Wrench }
import ./placing { Distance, Setup }
import ./plane { Spot, is_on_edge }
import ./proofs/placement { same_spot_in_lowest_terms }
import ./rules { peg_fits }

pub data Peg { hole: Point, wrench: Wrench }

pub table Obstacle | message: Str {
  corner           | "on a corner"
  cutter           | "in the cutter's area"
}

pub data Pegs { usable: List<Peg> = [], ruled_out: List<(Point, Obstacle)> = [] }

spec fn all_fit(pegs: [Peg], setup: Setup) -> Bool {
  every peg in pegs {
    any edge in setup.outline.edges { peg_fits(peg, edge, setup) }
  }
}

// The holes come in order, counterclockwise around the part.
pub fn find(setup: Setup) -> Pegs {
  claim all_fit(result.usable, setup)

  var pegs = Pegs {}
  for edge in setup.outline.edges {
    for hole in holes_on(edge, setup.pitch) {
      if hole == edge.to { continue }  // The next edge starts here.
      match obstacle(hole, edge, setup.cutter_areas) {
        some(reason) => pegs.ruled_out.push((hole, reason))
        none => {
          peg = peg_against(edge, hole)
          prove peg_fits(peg, edge, setup)
          pegs.usable.push(peg)
        }
      }
    }
  }

  pegs
}

// Looks where the edge crosses each column of holes, or each row if it's upright.
fn holes_on(edge: Edge, pitch: Distance) -> List<Point> {
  claim every hole in result { hole.x % pitch == 0 and hole.y % pitch == 0 }
  claim every hole in result { is_on_edge(Spot { x: hole.x, y: hole.y, divisor: 1 }, edge) }

  axis: grid.Axis = if edge.from.x == edge.to.x { :row } else { :column }
  var holes = List<Point>()
  for line in grid.lines_crossed(edge, axis, pitch) {
    crossing = line.crossing(edge)
    along = crossing.whole() else continue
    point = line.point(along)
    proof same_spot_in_lowest_terms(point.x, point.y, crossing.divisor, edge)
    if along % pitch == 0 { holes.push(point) }
  }

  holes
}

fn obstacle(hole: Point, edge: Edge, cutter_areas: [Polygon]) -> Obstacle? {
  if hole == edge.from or hole == edge.to { return :corner }
  if cutter_areas.any(area => area.covers(hole)) { return :cutter }
  none
}

fn peg_against(edge: Edge, hole: Point) -> Peg {
  (push_x, push_y) = edge.inward()
  Peg { hole, wrench: Wrench(Contact { x: hole.x, y: hole.y, push_x, push_y }) }
}
