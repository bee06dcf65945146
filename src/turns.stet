// Chooses the turns that a search tries, if the job lists none.
import big { Integer }
import ./coverage { Coverage }
import ./geometry { Edge, Polygon }
import ./placing { Turn, unturned }

// The coverage is partial if there's also an exact turn whose numbers are too long for a Turn.
pub data Turns { list: List<Turn>, coverage: Coverage = :complete }

// No turn at all, and each exact one that lays an edge along the grid, smallest angle first.
pub fn along_edges(outline: Polygon) -> Turns {
  var turns = Turns { list: [unturned] }
  for edge in outline.edges {
    (run, rise) = squaring_direction(edge)
    if i32.of(run) is some(x) and i32.of(rise) is some(y) {
      if Turn.toward(x, y) is some(turn) { turns.list.push_unique(turn) }
    } else if has_whole_length(run, rise) {
      turns.coverage = :partial
    }
  }

  turns.list.sort_with((a, b) => Int(a.rise) * b.run < Int(b.rise) * a.run)
  turns
}

// The direction that undoes the edge's slope, in its lowest terms. The board is the same after a
// quarter turn, so this is the one of four that has a run above 0 and a rise of 0 or more.
fn squaring_direction(edge: Edge) -> (Int, Int) {
  var run = edge.to.x - edge.from.x, rise = edge.from.y - edge.to.y
  while run <= 0 or rise < 0 { (run, rise) = (-rise, run) }
  factor = run.gcd(rise)
  (run / factor, rise / factor)
}

fn has_whole_length(run: Int, rise: Int) -> Bool {
  square = Integer.from_i128(i128(run) * run + i128(rise) * rise).magnitude
  square.sqrt().pow(2) == square
}
