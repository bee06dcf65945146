// Why a Polygon's outline is the one that was given, and doesn't touch itself, whichever way it
// runs.
part of geometry

proof fn how_edges_meet(first: Edge, second: Edge) {
  spec (a, b) = (spot_at(first.from), spot_at(first.to))
  spec (p, q) = (spot_at(second.from), spot_at(second.to))
  claim are_apart(first, second) == not touch_or_cross(a, b, p, q)

  prove is_on_edge(a, first)
    and is_on_edge(b, first)
    and is_on_edge(p, second)
    and is_on_edge(q, second)
  if paths.straddle(p, q, a, b) { paths.straddling_paths_meet(p, q, a, b) }
  prove every spot: Spot {
    if is_on_edge(spot, first) and is_on_edge(spot, second) { touch_or_cross(a, b, p, q) }
  } by {
    how_paths_meet(spot, a, b, p, q)
  }
}

// The first `count` edges have been compared with their next one, and with all that come later.
spec fn is_checked(edges: [Edge], count: Int) -> Bool {
  count <= edges.size and every at in 0..count {
    every other in 0..edges.size {
      if other > at or follows(at, other, edges.size) { lie_properly(edges, at, other) }
    }
  }
}

proof fn no_start_is_higher(edges: [Edge], top: Int) {
  require is_closed(edges), 0 <= top < edges.size
  require every edge in edges { edge.to.y <= edges[top].to.y }
  claim every edge in edges { edge.from.y <= edges[top].to.y }
}

// Where an edge goes when the corners are reversed, and where it came from.
spec fn opposite(at: Int, size: Int) -> Int {
  if at == size - 1 { at } else { size - 2 - at }
}

spec fn is_reversal(edges: [Edge], backward: [Edge]) -> Bool {
  backward.size == edges.size and every at, edge in backward {
    edge.from == edges[opposite(at, edges.size)].to
      and edge.to == edges[opposite(at, edges.size)].from
  }
}

proof fn reversal_keeps_outline(edges: [Edge], backward: [Edge]) {
  require is_reversal(edges, backward), is_simple(edges)
  claim is_simple(backward)
  claim every spot: Spot { is_on_outline(spot, backward) == is_on_outline(spot, edges) }

  size = edges.size
  prove every at in 0..size {
    every spot: Spot {
      is_on_edge(spot, backward[at]) == is_on_edge(spot, edges[opposite(at, size)])
    }
  }

  prove every at in 0..size {
    every other in 0..size { lie_properly(backward, at, other) }
  } by {
    prove lie_properly(edges, opposite(other, size), opposite(at, size))
  }

  prove every spot: Spot {
    if is_on_outline(spot, edges) { is_on_outline(spot, backward) }
  } by {
    prove every at, edge in edges {
      is_on_edge(spot, edge) == is_on_edge(spot, backward[opposite(at, size)])
    }
  }
}

proof fn reversal_keeps_edges(edges: [Edge], backward: [Edge]) {
  require is_reversal(edges, backward)
  claim has_edges_of(edges, backward), has_edges_of(backward, edges)

  prove every at, edge in edges {
    backward[opposite(at, edges.size)].from == edge.to
      and backward[opposite(at, edges.size)].to == edge.from
  }
}

proof fn reversal_bends_left(edges: [Edge], backward: [Edge], top: Int, next: Int) {
  require is_reversal(edges, backward), is_simple(edges), is_simple(backward)
  require 0 <= top < edges.size, follows(top, next, edges.size)
  require every edge in edges { max(edge.from.y, edge.to.y) <= edges[top].to.y }
  require bend(edges[top].from, edges[top].to, edges[next].to) <= 0
  claim has_inside_on_left(backward)

  inside_is_on_left(backward, opposite(next, edges.size), opposite(top, edges.size))
}

spec fn trace_same_loop(a: [Point], b: [Point]) -> Bool {
  every spot: Spot { is_on_loop(spot, a) == is_on_loop(spot, b) }
}

proof fn shortcut_keeps_loop(points: [Point], at: Int) {
  require points.size >= 3, 0 <= at < points.size

  spec before = if at == 0 { points.size - 1 } else { at - 1 }
  spec after = if at == points.size - 1 { 0 } else { at + 1 }

  require is_between(spot_at(points[at]), spot_at(points[before]), spot_at(points[after]))

  claim trace_same_loop(points.without(at), points)

  shorter = points.without(at)
  shortcut = if at == 0 { before - 1 } else { before }
  prove every spot: Spot { is_on_loop(spot, shorter) == is_on_loop(spot, points) } by {
    splits_in_two(spot, spot_at(points[before]), spot_at(points[at]), spot_at(points[after]))
    prove is_on_leg(spot, shorter, shortcut)
      == (is_on_leg(spot, points, before) or is_on_leg(spot, points, at))
  }
}

spec fn joins(edges: [Edge], corners: [Point]) -> Bool {
  edges.size == corners.size and every at, edge in edges {
    edge.from == corners[at] and edge.to == corners[if at == corners.size - 1 { 0 } else { at + 1 }]
  }
}
