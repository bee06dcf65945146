// Why a shape has no point outside the bounds of its corners.
part of bounds

proof fn stays_within(low: Int, high: Int, from: Int, to: Int, at: Int, divisor: Int) {
  require low <= from <= high, low <= to <= high, divisor > 0
  require plane.are_either_side_of_zero(at - from * divisor, at - to * divisor)
  claim low * divisor <= at <= high * divisor
}

pub proof fn edge_is_within(bounds: Bounds, edge: Edge) {
  require bounds.has(edge.from), bounds.has(edge.to)
  claim every spot: Spot {
    if is_on_edge(spot, edge) { bounds.has_spot(spot) }
  } by {
    // It's between the edge's ends, both across and up.
    stays_within(bounds.left, bounds.right, edge.from.x, edge.to.x, spot.x, spot.divisor)
    stays_within(bounds.bottom, bounds.top, edge.from.y, edge.to.y, spot.y, spot.divisor)
  }
}

// No edge crosses a ray that's above or below them all.
proof fn ray_passes_by(bounds: Bounds, edges: [Edge], spot: Spot) {
  require bounds.has_edges(edges), spot.divisor > 0
  require not (bounds.bottom * spot.divisor <= spot.y <= bounds.top * spot.divisor)
  claim not is_inside(spot, edges)
}

pub proof fn shape_is_within(bounds: Bounds, edges: [Edge], spot: Spot) {
  require bounds.has_edges(edges), is_closed(edges), spot.divisor > 0, not bounds.has_spot(spot)
  claim not is_on_outline(spot, edges), not is_inside(spot, edges)

  prove every edge in edges {
    every near: Spot {
      if is_on_edge(near, edge) { bounds.has_spot(near) }
    }
  }

  if not (bounds.left * spot.divisor <= spot.x <= bounds.right * spot.divisor) {
    // From beside the bounds, a path leads straight up to a spot that's above them.
    above = Spot { ..spot, y: (bounds.top + 1) * spot.divisor }
    ray_passes_by(bounds, edges, above)
    no_way_in(edges, spot, above)
  }
}

proof fn edge_is_near(bounds: Bounds, edge: Edge) {
  spec (from, to) = (edge.from, edge.to)
  claim every spot: Spot {
    if bounds.has_spot(spot) and is_on_edge(spot, edge) {
      bounds.left <= max(from.x, to.x)
        and min(from.x, to.x) <= bounds.right
        and bounds.bottom <= max(from.y, to.y)
        and min(from.y, to.y) <= bounds.top
    }
  } by {
    stays_within(min(from.x, to.x), max(from.x, to.x), from.x, to.x, spot.x, spot.divisor)
    stays_within(min(from.y, to.y), max(from.y, to.y), from.y, to.y, spot.y, spot.divisor)
  }
}

proof fn corners_are_astride(bounds: Bounds, edge: Edge, inner: Point, outer: Point) {
  spec (from, to) = (spot_at(edge.from), spot_at(edge.to))

  require (inner.x, outer.x)
    == if to.y < from.y { (bounds.right, bounds.left) } else { (bounds.left, bounds.right) }
  require (inner.y, outer.y)
    == if to.x > from.x { (bounds.top, bounds.bottom) } else { (bounds.bottom, bounds.top) }

  claim every spot: Spot {
    if bounds.has_spot(spot) and is_on_edge(spot, edge) {
      plane.side(from, to, spot_at(outer)) <= 0 <= plane.side(from, to, spot_at(inner))
    }
  } by {
    side_follows_steps(edge, spot, spot_at(inner))
    side_follows_steps(edge, spot, spot_at(outer))
  }
}

// Which side of an edge a corner is on follows from the steps to it from a spot on that edge.
proof fn side_follows_steps(edge: Edge, spot: Spot, corner: Spot) {
  require is_on_edge(spot, edge), corner.divisor == 1

  spec (a, b) = (spot_at(edge.from), spot_at(edge.to))
  claim paths.can_cancel(
    -plane.side(a, b, corner),
    paths.product_sign(plane.run(a, b), plane.rise(spot, corner)),
    paths.product_sign(-plane.rise(a, b), plane.run(spot, corner)),
  )

  paths.products_cancel(
    -plane.side(a, b, corner),
    spot.divisor,
    plane.run(a, b),
    plane.rise(spot, corner),
    -plane.rise(a, b),
    plane.run(spot, corner),
  )
}
