// Why a shape has no point outside the bounds of its corners.
part of bounds

proof fn stays_within(low: Int, high: Int, from: Int, to: Int, at: Int, divisor: Int) {
  require low <= from <= high, low <= to <= high, divisor > 0
  require plane.are_either_side_of_zero(at - from * divisor, at - to * divisor)
  claim low * divisor <= at <= high * divisor
}

pub proof fn edge_is_within(bounds: Bounds, edge: Edge) {
  require bounds.has(edge.from), bounds.has(edge.to)
  claim every spot: Spot {
    if is_on_edge(spot, edge) { bounds.has_spot(spot) }
  } by {
    stays_within(bounds.left, bounds.right, edge.from.x, edge.to.x, spot.x, spot.divisor)
    stays_within(bounds.bottom, bounds.top, edge.from.y, edge.to.y, spot.y, spot.divisor)
  }
}

// No edge crosses a ray that's above or below them all.
proof fn ray_passes_by(bounds: Bounds, edges: [Edge], spot: Spot) {
  require bounds.has_edges(edges), spot.divisor > 0
  require not (bounds.bottom * spot.divisor <= spot.y <= bounds.top * spot.divisor)
  claim not is_inside(spot, edges)

  prove every edge in edges { not crosses_ray(spot, spot_at(edge.from), spot_at(edge.to)) } by {
    if plane.are_either_side_of_zero(
      spot.y - edge.from.y * spot.divisor,
      spot.y - edge.to.y * spot.divisor,
    ) {
      stays_within(bounds.bottom, bounds.top, edge.from.y, edge.to.y, spot.y, spot.divisor)
    }
  }
}

pub proof fn shape_is_within(bounds: Bounds, edges: [Edge], spot: Spot) {
  require bounds.has_edges(edges), is_closed(edges), spot.divisor > 0, not bounds.has_spot(spot)
  claim not is_on_outline(spot, edges), not is_inside(spot, edges)

  prove every edge in edges {
    every near: Spot {
      if is_on_edge(near, edge) { bounds.has_spot(near) }
    }
  } by {
    edge_is_within(bounds, edge)
  }

  if bounds.left * spot.divisor <= spot.x <= bounds.right * spot.divisor {
    ray_passes_by(bounds, edges, spot)
  } else {
    // From beside the bounds, a path leads straight up to a spot that's above them.
    above = Spot { ..spot, y: (bounds.top + 1) * spot.divisor }
    ray_passes_by(bounds, edges, above)
    prove every near: Spot {
      if plane.is_between(near, spot, above) { not bounds.has_spot(near) }
    } by {
      paths.in_order(Spot { x: bounds.left, y: 0, divisor: 1 }, spot, near)
      paths.in_order(Spot { x: bounds.right, y: 0, divisor: 1 }, spot, near)
    }

    no_way_in(edges, spot, above)
  }
}
