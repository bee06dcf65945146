// Upright rectangles around shapes, so that those that are far away can be passed over quickly.
import ./geometry { Coordinate, Edge, Point }
import ./plane {
  Spot, crosses_ray, is_closed, is_inside, is_on_edge, is_on_outline, misses, spot_at,
}
import ./proofs/crossing { no_way_in }
import ./proofs/paths

part proofs/bounds

// It includes its border.
pub data Bounds { left: Coordinate, bottom: Coordinate, right: Coordinate, top: Coordinate }

pub fn Bounds.around(points: [Point]) -> Bounds {
  require points.size > 0
  claim every point in points { result.has(point) }

  Point { x, y } = points[0]
  var bounds = Bounds { left: x, bottom: y, right: x, top: y }
  for point in points {
    bounds = Bounds {
      left: min(bounds.left, point.x),
      bottom: min(bounds.bottom, point.y),
      right: max(bounds.right, point.x),
      top: max(bounds.top, point.y),
    }
  }

  bounds
}

pub fn Bounds.has(self, point: Point) -> Bool {
  @left <= point.x <= @right and @bottom <= point.y <= @top
}

pub spec fn Bounds.has_spot(self, spot: Spot) -> Bool {
  @left * spot.divisor <= spot.x <= @right * spot.divisor
    and @bottom * spot.divisor <= spot.y <= @top * spot.divisor
}

pub spec fn Bounds.has_edges(self, edges: [Edge]) -> Bool {
  every edge in edges { @has(edge.from) and @has(edge.to) }
}
