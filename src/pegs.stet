// Finds the holes that touch the part's outline, and decides which of them can take a peg.
import ./geometry { Edge, Point, Polygon }
import ./grid
import ./holding { Contact, Wrench }
import ./placing { Distance, Setup }

pub data Peg { hole: Point, wrench: Wrench }

pub table Obstacle | message: Str {
  corner           | "on a corner"
  cutter           | "in the cutter's area"
}

pub data Pegs { usable: List<Peg> = [], ruled_out: List<(Point, Obstacle)> = [] }

// The holes come in order, counterclockwise around the part.
pub fn find(setup: Setup) -> Pegs {
  var pegs = Pegs {}
  for edge in setup.outline.edges {
    for hole in holes_on(edge, setup.pitch) {
      if hole == edge.to { continue }  // The next edge starts here.
      match obstacle(hole, edge, setup.cutter_areas) {
        some(reason) => pegs.ruled_out.push((hole, reason))
        none => pegs.usable.push(peg_against(edge, hole))
      }
    }
  }

  pegs
}

// Looks where the edge crosses each column of holes, or each row if it's upright.
fn holes_on(edge: Edge, pitch: Distance) -> List<Point> {
  axis: grid.Axis = if edge.from.x == edge.to.x { :row } else { :column }
  var holes = List<Point>()
  for line in grid.lines_crossed(edge, axis, pitch) {
    along = line.crossing(edge).whole() else continue
    if along % pitch == 0 { holes.push(line.point(along)) }
  }

  holes
}

fn obstacle(hole: Point, edge: Edge, cutter_areas: [Polygon]) -> Obstacle? {
  if hole == edge.from or hole == edge.to { return :corner }
  if cutter_areas.any(area => area.covers(hole)) { return :cutter }
  none
}

fn peg_against(edge: Edge, hole: Point) -> Peg {
  (push_x, push_y) = edge.inward()
  Peg { hole, wrench: Wrench(Contact { x: hole.x, y: hole.y, push_x, push_y }) }
}
