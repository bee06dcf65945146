// Why going around the edges finds each peg, and finds it once.
part of pegs

spec fn are_pegs_on(pegs: [Peg], edge: Edge, setup: Setup) -> Bool {
  are_in_different_holes(pegs)
    and (every peg in pegs { peg_fits(peg, edge, setup) })
    and every hole: Point {
      if takes_peg(hole, edge, setup) {
        any peg in pegs { peg.hole == hole }
      }
    }
}

// These are just the pegs of the first `count` edges.
spec fn has_pegs_on(pegs: [Peg], setup: Setup, count: Int) -> Bool {
  edges = setup.outline.edges
  0 <= count <= edges.size
    and are_in_different_holes(pegs)
    and (every peg in pegs {
      any at in 0..count { peg_fits(peg, edges[at], setup) }
    })
    and every at in 0..count {
      every hole: Point {
        if takes_peg(hole, edges[at], setup) {
          any peg in pegs { peg.hole == hole and peg_fits(peg, edges[at], setup) }
        }
      }
    }
}

proof fn edge_adds_pegs(pegs: [Peg], more: [Peg], setup: Setup, count: Int) {
  spec edges = setup.outline.edges

  require has_pegs_on(pegs, setup, count),
    count < edges.size,
    are_pegs_on(more, edges[count], setup)

  claim has_pegs_on(pegs + more, setup, count + 1)

  // A hole that's within one edge is on no other.
  prove every peg in more {
    every at in 0..count { not is_within(spot_at(peg.hole), edges[at]) }
  } by {
    if is_within(spot_at(peg.hole), edges[at]) {
      share_only_corners(edges, at, count, spot_at(peg.hole))
    }
  }
}
