// Upright rectangles around shapes, so that those that are far away can be passed over quickly.
import ./geometry { Coordinate, Edge, Point, bend }
import ./plane {
  Spot, crosses_ray, is_closed, is_inside, is_on_edge, is_on_outline, misses, spot_at,
}
import ./proofs/crossing { no_way_in }
import ./proofs/paths

part proofs/bounds

// It includes its border.
pub data Bounds { left: Coordinate, bottom: Coordinate, right: Coordinate, top: Coordinate }

pub fn Bounds.around(points: [Point]) -> Bounds {
  require points.size > 0
  claim every point in points { result.has(point) }

  Point { x, y } = points[0]
  var bounds = Bounds { left: x, bottom: y, right: x, top: y }
  for point in points {
    bounds = Bounds {
      left: min(bounds.left, point.x),
      bottom: min(bounds.bottom, point.y),
      right: max(bounds.right, point.x),
      top: max(bounds.top, point.y),
    }
  }

  bounds
}

pub fn Bounds.has(self, point: Point) -> Bool {
  @left <= point.x <= @right and @bottom <= point.y <= @top
}

// True if the edge has a point within the bounds.
pub fn Bounds.meets(self, edge: Edge) -> Bool {
  claim every spot: Spot {
    if @has_spot(spot) and is_on_edge(spot, edge) { result }
  }

  Edge { from, to } = edge
  proof edge_is_near(self, edge)
  if max(from.x, to.x) < @left or @right < min(from.x, to.x) { return false }
  if max(from.y, to.y) < @bottom or @top < min(from.y, to.y) { return false }

  // These corners are the furthest to the edge's left, and to its right.
  (inner_x, outer_x) = if to.y < from.y { (@right, @left) } else { (@left, @right) }
  (inner_y, outer_y) = if to.x > from.x { (@top, @bottom) } else { (@bottom, @top) }
  (inner, outer) = (Point { x: inner_x, y: inner_y }, Point { x: outer_x, y: outer_y })
  proof corners_are_astride(self, edge, inner, outer)
  bend(from, to, outer) <= 0 <= bend(from, to, inner)
}

pub fn Bounds.corners(self) -> [Point; 4] {
  [
    Point { x: @left, y: @bottom },
    Point { x: @right, y: @bottom },
    Point { x: @right, y: @top },
    Point { x: @left, y: @top },
  ]
}

pub spec fn Bounds.has_spot(self, spot: Spot) -> Bool {
  @left * spot.divisor <= spot.x <= @right * spot.divisor
    and @bottom * spot.divisor <= spot.y <= @top * spot.divisor
}

pub spec fn Bounds.has_edges(self, edges: [Edge]) -> Bool {
  every edge in edges { @has(edge.from) and @has(edge.to) }
}
