// Why the even-odd rule gives the same answer all along a path that misses an outline.
//
// Take a path from p to q, and the rays that run right from its ends. Together they bound a strip.
// An outline enters that strip as often as it leaves, so if it never does so across the path, it
// crosses both rays an odd number of times or both an even number.
import ../geometry { Edge }
import ../plane { Spot, crosses_ray, is_closed, is_inside, misses, rise, side, spot_at }
import ./paths {
  can_cancel, in_order, product_sign, products_cancel, straddle, straddling_paths_meet,
}

// The edge from a to b enters or leaves the strip, other than across one of the rays.
pub spec fn crosses_path(p: Spot, q: Spot, a: Spot, b: Spot) -> Bool {
  (is_in_strip(a, p, q) != is_in_strip(b, p, q)) != (crosses_ray(p, a, b) != crosses_ray(q, a, b))
}

spec fn is_in_strip(spot: Spot, p: Spot, q: Spot) -> Bool {
  (rise(q, spot) <= 0 < rise(p, spot) and side(p, q, spot) < 0)
    or (rise(p, spot) <= 0 < rise(q, spot) and side(p, q, spot) > 0)
}

pub spec fn edge_crosses_path(edge: Edge, p: Spot, q: Spot) -> Bool {
  crosses_path(p, q, spot_at(edge.from), spot_at(edge.to))
}

// What's known of three spots from their heights, and from how they lie around a fourth.
pub proof fn lie_around(center: Spot, a: Spot, b: Spot, c: Spot) {
  claim can_cancel(
    product_sign(side(a, b, center), rise(center, c)),
    product_sign(side(b, c, center), rise(center, a)),
    product_sign(side(c, a, center), rise(center, b)),
  )

  products_cancel(
    side(a, b, center),
    rise(center, c),
    side(b, c, center),
    rise(center, a),
    side(c, a, center),
    rise(center, b),
  )
}

pub proof fn crossing_straddles(p: Spot, q: Spot, a: Spot, b: Spot) {
  require p.divisor > 0, q.divisor > 0, a.divisor > 0, b.divisor > 0
  claim if crosses_path(p, q, a, b) { straddle(p, q, a, b) }

  lie_around(p, a, b, q)
  lie_around(q, a, b, p)
  in_order(p, q, a)
  in_order(p, q, b)
}

proof fn strip_balances(edges: [Edge], p: Spot, q: Spot, count: Int) {
  require is_closed(edges), 1 <= count <= edges.size
  claim ((
    edges[..count].count(edge => crosses_ray(p, spot_at(edge.from), spot_at(edge.to)))
      + edges[..count].count(edge => crosses_ray(q, spot_at(edge.from), spot_at(edge.to)))
      + edges[..count].count(edge => edge_crosses_path(edge, p, q))
  ) % 2 == 0)
    == (is_in_strip(spot_at(edges[0].from), p, q)
      == is_in_strip(spot_at(edges[count - 1].to), p, q))

  if count > 1 { strip_balances(edges, p, q, count - 1) }
}

pub proof fn crossings_decide(edges: [Edge], p: Spot, q: Spot) {
  require is_closed(edges)
  claim (is_inside(p, edges) == is_inside(q, edges))
    == (edges.count(edge => edge_crosses_path(edge, p, q)) % 2 == 0)

  if edges.size > 0 { strip_balances(edges, p, q, edges.size) }
}

pub proof fn missed_isnt_crossed(edge: Edge, p: Spot, q: Spot) {
  require p.divisor > 0, q.divisor > 0, misses(p, q, edge)
  claim not edge_crosses_path(edge, p, q)

  (a, b) = (spot_at(edge.from), spot_at(edge.to))
  crossing_straddles(p, q, a, b)
  if straddle(p, q, a, b) { straddling_paths_meet(p, q, a, b) }
}

// There's no way into an outline, or out of it, but through one of its edges.
pub proof fn no_way_in(edges: [Edge], p: Spot, q: Spot) {
  require is_closed(edges), p.divisor > 0, q.divisor > 0
  require every edge in edges { misses(p, q, edge) }
  claim is_inside(p, edges) == is_inside(q, edges)

  prove every edge in edges { not edge_crosses_path(edge, p, q) } by {
    missed_isnt_crossed(edge, p, q)
  }

  crossings_decide(edges, p, q)
}

pub proof fn one_crossing_decides(edges: [Edge], at: Int, p: Spot, q: Spot) {
  require is_closed(edges), 0 <= at < edges.size
  require every other, edge in edges { other == at or not edge_crosses_path(edge, p, q) }
  claim (is_inside(p, edges) != is_inside(q, edges)) == edge_crosses_path(edges[at], p, q)

  crossings_decide(edges, p, q)
}
