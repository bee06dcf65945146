// Finds the holes that touch the part's outline, and decides which of them can take a peg.
import ./geometry { Edge, Point, Polygon }
import ./grid
import ./holding { Contact, Wrench }
import ./placing { Distance, Setup }
import ./plane { is_on_edge, is_within, spot_at }
import ./proofs/fitting { same_spot_in_lowest_terms }
import ./proofs/sides { share_only_corners }
import ./rules { are_in_different_holes, has_every_peg, peg_fits, takes_peg }

part proofs/pegs

pub data Peg { hole: Point, wrench: Wrench }

pub table Obstacle | message: Str {
  corner           | "on a corner"
  cutter           | "in the cutter's area"
}

pub data Pegs { usable: List<Peg> = [], ruled_out: List<(Point, Obstacle)> = [] }

spec fn all_fit(pegs: [Peg], setup: Setup) -> Bool {
  every peg in pegs {
    any edge in setup.outline.edges { peg_fits(peg, edge, setup) }
  }
}

// The holes come in order, counterclockwise around the part.
pub fn find(setup: Setup) -> Pegs {
  claim all_fit(result.usable, setup)
  claim has_every_peg(result.usable, setup), are_in_different_holes(result.usable)

  var pegs = Pegs {}
  for at, edge in setup.outline.edges {
    invariant has_pegs_on(pegs.usable, setup, at)  // The edges so far have all of their pegs.

    on_edge = find_on(edge, setup)
    proof edge_adds_pegs(pegs.usable, on_edge.usable, setup, at)
    pegs.usable.append(on_edge.usable)
    pegs.ruled_out.append(on_edge.ruled_out)
  }

  pegs
}

fn find_on(edge: Edge, setup: Setup) -> Pegs {
  claim are_pegs_on(result.usable, edge, setup)

  var pegs = Pegs {}
  holes = holes_on(edge, setup.pitch)
  for at, hole in holes {
    invariant are_in_different_holes(pegs.usable)
    invariant every peg in pegs.usable { peg_fits(peg, edge, setup) and holes[..at].has(peg.hole) }
    invariant every done in holes[..at] {
      if takes_peg(done, edge, setup) {
        any peg in pegs.usable { peg.hole == done }
      }
    }

    if hole == edge.to { continue }  // The next edge starts here.
    match obstacle(hole, edge, setup.cutter_areas) {
      some(reason) => pegs.ruled_out.push((hole, reason))
      none => {
        peg = peg_against(edge, hole)
        prove peg_fits(peg, edge, setup)
        pegs.usable.push(peg)
      }
    }
  }

  pegs
}

// Looks where the edge crosses each column of holes, or each row if it's upright.
fn holes_on(edge: Edge, pitch: Distance) -> List<Point> {
  claim every hole in result { hole.x % pitch == 0 and hole.y % pitch == 0 }
  claim every hole in result { is_on_edge(spot_at(hole), edge) }
  claim every hole: Point {
    if hole.x % pitch == 0 and hole.y % pitch == 0 and is_on_edge(spot_at(hole), edge) {
      result.has(hole)
    }
  }

  claim every at, hole in result {
    every earlier in 0..at { result[earlier] != hole }
  }

  axis: grid.Axis = if edge.from.x == edge.to.x { :row } else { :column }
  lines = grid.lines_crossed(edge, axis, pitch)
  var holes = List<Point>()
  for at, line in lines {
    invariant every hole in holes {
      any done in lines[..at] { done.level == axis.level(hole) }
    }

    invariant every done in lines[..at] {
      if hole_on(done, edge, pitch) is some(hole) { holes.has(hole) }
    }

    if hole_on(line, edge, pitch) is some(hole) { holes.push(hole) }
  }

  prove every hole: Point {
    if hole.x % pitch == 0 and hole.y % pitch == 0 and is_on_edge(spot_at(hole), edge) {
      holes.has(hole)
    }
  } by {
    line = grid.Line { axis, level: axis.level(hole) }
    prove line.is_crossed_by(edge) and line.level % pitch == 0
    prove hole_on(line, edge, pitch) == hole
  }

  holes
}

// The hole where a line crosses an edge, if there's one there.
fn hole_on(line: grid.Line, edge: Edge, pitch: Distance) -> Point? {
  require line.is_crossed_by(edge)
  claim every hole: Point {
    (result == hole)
      == (line.axis.level(hole) == line.level
        and line.axis.along(hole) % pitch == 0
        and is_on_edge(spot_at(hole), edge))
  }

  crossing = line.crossing(edge)
  prove every hole: Point {
    if line.axis.level(hole) == line.level and is_on_edge(spot_at(hole), edge) {
      line.axis.along(hole) * crossing.divisor == crossing.numerator
    }
  }

  along = try crossing.whole()
  point = line.point(along)
  proof same_spot_in_lowest_terms(point.x, point.y, crossing.divisor, edge)
  if along % pitch == 0 { point } else { none }
}

fn obstacle(hole: Point, edge: Edge, cutter_areas: [Polygon]) -> Obstacle? {
  if hole == edge.from or hole == edge.to { return :corner }
  if cutter_areas.any(area => area.covers(hole)) { return :cutter }
  none
}

fn peg_against(edge: Edge, hole: Point) -> Peg {
  (push_x, push_y) = edge.inward()
  Peg { hole, wrench: Wrench(Contact { x: hole.x, y: hole.y, push_x, push_y }) }
}
