// What it means for a point to be on an edge, or inside an outline. Only claims use these
// definitions, and they call none of the program's code.
import ./geometry { Edge, Point, Polygon }

// Any point at all with rational coordinates, (x / divisor, y / divisor).
pub spec data Spot { x: Int, y: Int, divisor: Int }

pub spec fn spot_at(point: Point) -> Spot { Spot { x: point.x, y: point.y, divisor: 1 } }

// Positive if b is to the right of a.
pub spec fn run(a: Spot, b: Spot) -> Int { b.x * a.divisor - a.x * b.divisor }

// Positive if b is above a.
pub spec fn rise(a: Spot, b: Spot) -> Int { b.y * a.divisor - a.y * b.divisor }

// Positive if c is on the left of the line from a to b, negative on its right, and 0 on it.
pub spec fn side(a: Spot, b: Spot, c: Spot) -> Int {
  (a.x * b.y - a.y * b.x) * c.divisor + run(a, b) * c.y - rise(a, b) * c.x
}

pub spec fn is_same(a: Spot, b: Spot) -> Bool { run(a, b) == 0 and rise(a, b) == 0 }

pub spec fn is_at(spot: Spot, point: Point) -> Bool { is_same(spot, spot_at(point)) }

pub spec fn are_either_side_of_zero(a: Int, b: Int) -> Bool { a <= 0 <= b or b <= 0 <= a }

// The spot is on the straight path from a to b, which includes its ends.
pub spec fn is_between(spot: Spot, a: Spot, b: Spot) -> Bool {
  spot.divisor > 0
    and side(a, b, spot) == 0
    and are_either_side_of_zero(run(a, spot), run(b, spot))
    and are_either_side_of_zero(rise(a, spot), rise(b, spot))
}

pub spec fn is_on_edge(spot: Spot, edge: Edge) -> Bool {
  is_between(spot, spot_at(edge.from), spot_at(edge.to))
}

// No point of the edge is on the straight path from a to b.
pub spec fn misses(a: Spot, b: Spot, edge: Edge) -> Bool {
  every spot: Spot { not (is_on_edge(spot, edge) and is_between(spot, a, b)) }
}

// The path from a to b crosses a ray that runs right from just above the spot.
pub spec fn crosses_ray(spot: Spot, a: Spot, b: Spot) -> Bool {
  (rise(spot, a) <= 0 < rise(spot, b) and side(a, b, spot) > 0)
    or (rise(spot, b) <= 0 < rise(spot, a) and side(a, b, spot) < 0)
}

// The even-odd rule. For a spot that's on the outline it may give either answer.
pub spec fn is_inside(spot: Spot, edges: [Edge]) -> Bool {
  edges.count(edge => crosses_ray(spot, spot_at(edge.from), spot_at(edge.to))) % 2 == 1
}

pub spec fn is_on_outline(spot: Spot, edges: [Edge]) -> Bool {
  any edge in edges { is_on_edge(spot, edge) }
}

pub spec fn is_covered(spot: Spot, shape: Polygon) -> Bool {
  is_on_outline(spot, shape.edges) or is_inside(spot, shape.edges)
}

// In a ring of `size` edges, the one at `next` comes straight after the one at `at`.
pub spec fn follows(at: Int, next: Int, size: Int) -> Bool {
  next == if at == size - 1 { 0 } else { at + 1 }
}

// Each edge starts where the one before it ends.
pub spec fn is_closed(edges: [Edge]) -> Bool {
  every at, edge in edges {
    every next, other in edges {
      if follows(at, next, edges.size) { edge.to == other.from }
    }
  }
}

// The outline is closed, bends at every corner, and has no two edges that touch unless they're
// neighbors.
pub spec fn is_simple(edges: [Edge]) -> Bool {
  edges.size >= 3 and is_closed(edges) and every at in 0..edges.size {
    every other in 0..edges.size { lie_properly(edges, at, other) }
  }
}

pub spec fn lie_properly(edges: [Edge], at: Int, other: Int) -> Bool {
  require 0 <= at < edges.size, 0 <= other < edges.size

  (from, to) = (spot_at(edges[at].from), spot_at(edges[at].to))
  if follows(at, other, edges.size) {
    side(from, to, spot_at(edges[other].to)) != 0
  } else {
    at == other or follows(other, at, edges.size) or are_apart(edges[at], edges[other])
  }
}

pub spec fn are_apart(a: Edge, b: Edge) -> Bool {
  every spot: Spot { not (is_on_edge(spot, a) and is_on_edge(spot, b)) }
}

pub spec fn are_parallel(a: Edge, b: Edge) -> Bool {
  (a.to.x - a.from.x) * (b.to.y - b.from.y) == (a.to.y - a.from.y) * (b.to.x - b.from.x)
}

// The spot is on the edge, but not at either end.
pub spec fn is_within(spot: Spot, edge: Edge) -> Bool {
  is_on_edge(spot, edge) and not is_at(spot, edge.from) and not is_at(spot, edge.to)
}

// A straight path from a spot within an edge to another that's off its line, meeting no other edge.
pub spec fn steps_off(edges: [Edge], edge: Edge, from: Spot, to: Spot) -> Bool {
  is_within(from, edge)
    and to.divisor > 0
    and side(spot_at(edge.from), spot_at(edge.to), to) != 0
    and every other in edges { other == edge or misses(from, to, other) }
}

// A step off any edge leads inside if it's to the left, and outside if it's to the right.
pub spec fn has_inside_on_left(edges: [Edge]) -> Bool {
  opaque
  every edge in edges {
    every from: Spot {
      every to: Spot {
        if steps_off(edges, edge, from, to) {
          is_inside(to, edges) == (side(spot_at(edge.from), spot_at(edge.to), to) > 0)
        }
      }
    }
  }
}

// The spot is on the path that joins the points in order, and then returns to the first.
pub spec fn is_on_loop(spot: Spot, points: [Point]) -> Bool {
  any at in 0..points.size { is_on_leg(spot, points, at) }
}

pub spec fn is_on_leg(spot: Spot, points: [Point], at: Int) -> Bool {
  0 <= at < points.size
    and is_between(
      spot,
      spot_at(points[at]),
      spot_at(points[if at == points.size - 1 { 0 } else { at + 1 }]),
    )
}
