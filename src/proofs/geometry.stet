// Why a Polygon's outline doesn't touch itself.
part of geometry

proof fn how_edges_meet(first: Edge, second: Edge) {
  spec (a, b) = (spot_at(first.from), spot_at(first.to))
  spec (p, q) = (spot_at(second.from), spot_at(second.to))
  claim are_apart(first, second) or touch_or_cross(a, b, p, q)

  prove every spot: Spot {
    if is_on_edge(spot, first) and is_on_edge(spot, second) { touch_or_cross(a, b, p, q) }
  } by {
    how_paths_meet(spot, a, b, p, q)
  }
}

// The first `count` edges have been compared with their next one, and with all that come later.
spec fn is_checked(edges: [Edge], count: Int) -> Bool {
  count <= edges.size and every at in 0..count {
    every other in 0..edges.size {
      if other > at or follows(at, other, edges.size) { lie_properly(edges, at, other) }
    }
  }
}
