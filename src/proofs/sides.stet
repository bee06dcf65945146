// Why an outline's inside is on the left of every edge.
//
// Nothing is above its highest corner, so if it bends left there, the inside is on the left there.
// And as the outline never touches itself, that stays so all the way around it.
import ../geometry { Edge }
import ../plane {
  Spot, crosses_ray, follows, has_inside_on_left, is_at, is_between, is_inside, is_on_edge, is_same,
  is_simple, is_within, lie_properly, rise, run, side, spot_at, steps_off,
}
import ./crossing { crosses_path, edge_crosses_path, missed_isnt_crossed, one_crossing_decides }
import ./paths {
  between_is_mix, in_order, mix_keeps_order, mix_keeps_side, product_sign, products_cancel,
  stays_between, weights_of,
}

// The even-odd rule gives a spot on an edge the answer for what's just right of it, or just above
// it if the edge is level. This says whether that's the edge's left side.
spec fn has_ray_on_left(a: Spot, b: Spot) -> Bool {
  rise(a, b) < 0 or (rise(a, b) == 0 and run(a, b) > 0)
}

// The same for a corner, whose left side is what's left of both edges, or of either if it bends
// right.
spec fn corner_has_ray_on_left(a: Spot, corner: Spot, b: Spot) -> Bool {
  if side(a, corner, b) > 0 {
    has_ray_on_left(a, corner) and has_ray_on_left(corner, b)
  } else {
    has_ray_on_left(a, corner) or has_ray_on_left(corner, b)
  }
}

spec fn is_strictly_between(spot: Spot, a: Spot, b: Spot) -> Bool {
  a.divisor > 0
    and b.divisor > 0
    and is_between(spot, a, b)
    and not is_same(spot, a)
    and not is_same(spot, b)
}

// How any other spot lies, seen from the middle of an edge, follows from how it lies to the edge.
proof fn seen_from_middle(spot: Spot, a: Spot, b: Spot, other: Spot) {
  require is_strictly_between(spot, a, b)
  claim side(a, spot, other).sign() == side(a, b, other).sign()
  claim side(spot, b, other).sign() == side(a, b, other).sign()
  claim rise(a, spot).sign() == rise(a, b).sign() and rise(spot, b).sign() == rise(a, b).sign()

  between_is_mix(spot, a, b)
  weights = weights_of(spot, a, b)
  mix_keeps_order(spot, a, b, weights, a)
  mix_keeps_order(spot, a, b, weights, b)
  mix_keeps_side(spot, a, b, weights, other, a)
  mix_keeps_side(spot, a, b, weights, b, other)
}

proof fn side_of_level_edge(a: Spot, b: Spot, other: Spot) {
  require a.divisor > 0
  claim if rise(a, b) == 0 {
    side(a, b, other).sign() == product_sign(run(a, b), rise(a, other))
  }

  products_cancel(
    -a.divisor,
    side(a, b, other),
    run(a, b),
    rise(a, other),
    -rise(a, b),
    run(a, other),
  )
}

proof fn step_off_edge(spot: Spot, a: Spot, b: Spot, other: Spot) {
  require is_strictly_between(spot, a, b), other.divisor > 0, side(a, b, other) != 0
  claim crosses_path(spot, other, a, b) == ((side(a, b, other) > 0) != has_ray_on_left(a, b))

  seen_from_middle(spot, a, b, other)
  side_of_level_edge(a, b, other)
  in_order(spot, other, a)
  in_order(spot, other, b)
}

proof fn step_to_start(spot: Spot, before: Spot, a: Spot, b: Spot) {
  require is_strictly_between(spot, a, b), before.divisor > 0, side(before, a, b) != 0
  claim not crosses_path(spot, a, a, b)
  claim crosses_path(spot, a, before, a)
    == (has_ray_on_left(a, b) != corner_has_ray_on_left(before, a, b))

  seen_from_middle(spot, a, b, before)
  side_of_level_edge(a, b, before)
  side_of_level_edge(a, before, b)
  in_order(spot, a, before)
}

proof fn step_to_end(spot: Spot, a: Spot, b: Spot, after: Spot) {
  require is_strictly_between(spot, a, b), after.divisor > 0, side(a, b, after) != 0
  claim not crosses_path(spot, b, a, b)
  claim crosses_path(spot, b, b, after)
    == (has_ray_on_left(a, b) != corner_has_ray_on_left(a, b, after))

  seen_from_middle(spot, a, b, after)
  side_of_level_edge(b, a, after)
  side_of_level_edge(b, after, a)
  in_order(spot, b, after)
}

// Two edges of an outline share nothing but the corner between them.
pub proof fn share_only_corners(edges: [Edge], at: Int, other: Int, spot: Spot) {
  require is_simple(edges), 0 <= at < edges.size, 0 <= other < edges.size, at != other
  require is_on_edge(spot, edges[at]), is_on_edge(spot, edges[other])
  claim (follows(at, other, edges.size) and is_at(spot, edges[at].to))
    or (follows(other, at, edges.size) and is_at(spot, edges[at].from))

  prove lie_properly(edges, at, other) and lie_properly(edges, other, at)

  (a, b) = (spot_at(edges[at].from), spot_at(edges[at].to))
  if follows(at, other, edges.size) { only_end_is_in_line(spot, a, b, spot_at(edges[other].to)) }
  if follows(other, at, edges.size) { only_end_is_in_line(spot, b, a, spot_at(edges[other].from)) }
}

proof fn only_end_is_in_line(spot: Spot, a: Spot, b: Spot, c: Spot) {
  require a.divisor > 0, b.divisor > 0, is_between(spot, a, b)
  require side(a, b, c) != 0, side(b, c, spot) == 0
  claim is_same(spot, b)

  between_is_mix(spot, a, b)
  mix_keeps_side(spot, a, b, weights_of(spot, a, b), b, c)
  mix_keeps_order(spot, a, b, weights_of(spot, a, b), b)
}

proof fn stays_off_far_end(near: Spot, spot: Spot, a: Spot, b: Spot) {
  require is_strictly_between(spot, a, b), is_between(near, spot, a)
  claim is_between(near, a, b), not is_same(near, b)

  stays_between(near, spot, a, b)
  between_is_mix(near, spot, a)
  mix_keeps_order(near, spot, a, weights_of(near, spot, a), b)
  in_order(a, spot, b)
}

// The even-odd rule's answer, for a spot within the edge, is right if the inside is on its left.
spec fn agrees(edges: [Edge], edge: Edge, spot: Spot) -> Bool {
  is_inside(spot, edges) == has_ray_on_left(spot_at(edge.from), spot_at(edge.to))
}

spec fn corner_agrees(edges: [Edge], first: Edge, second: Edge) -> Bool {
  corner = spot_at(first.to)
  is_inside(corner, edges)
    == corner_has_ray_on_left(spot_at(first.from), corner, spot_at(second.to))
}

proof fn agrees_with_start(edges: [Edge], before: Int, at: Int, spot: Spot) {
  require is_simple(edges), 0 <= before < edges.size, follows(before, at, edges.size)
  require is_within(spot, edges[at])
  claim agrees(edges, edges[at], spot) == corner_agrees(edges, edges[before], edges[at])

  (a, b) = (spot_at(edges[at].from), spot_at(edges[at].to))
  step_to_start(spot, spot_at(edges[before].from), a, b)
  prove every other, edge in edges {
    if other != before and other != at { not edge_crosses_path(edge, spot, a) }
  } by {
    prove every near: Spot {
      if is_between(near, spot, a) { not is_on_edge(near, edge) }
    } by {
      stays_off_far_end(near, spot, a, b)
      if is_on_edge(near, edge) { share_only_corners(edges, at, other, near) }
    }

    missed_isnt_crossed(edge, spot, a)
  }

  one_crossing_decides(edges, before, spot, a)
}

proof fn agrees_with_end(edges: [Edge], at: Int, after: Int, spot: Spot) {
  require is_simple(edges), 0 <= at < edges.size, follows(at, after, edges.size)
  require is_within(spot, edges[at])
  claim agrees(edges, edges[at], spot) == corner_agrees(edges, edges[at], edges[after])

  (a, b) = (spot_at(edges[at].from), spot_at(edges[at].to))
  step_to_end(spot, a, b, spot_at(edges[after].to))
  prove every other, edge in edges {
    if other != after and other != at { not edge_crosses_path(edge, spot, b) }
  } by {
    prove every near: Spot {
      if is_between(near, spot, b) { not is_on_edge(near, edge) }
    } by {
      stays_off_far_end(near, spot, b, a)
      if is_on_edge(near, edge) { share_only_corners(edges, at, other, near) }
    }

    missed_isnt_crossed(edge, spot, b)
  }

  one_crossing_decides(edges, after, spot, b)
}

spec fn middle(edge: Edge) -> Spot {
  claim is_within(result, edge)

  Spot { x: edge.from.x + edge.to.x, y: edge.from.y + edge.to.y, divisor: 2 }
}

proof fn agrees_with_first(edges: [Edge], at: Int) {
  require is_simple(edges), 0 <= at < edges.size
  claim agrees(edges, edges[at], middle(edges[at])) == agrees(edges, edges[0], middle(edges[0]))

  if at > 0 {
    agrees_with_first(edges, at - 1)
    agrees_with_end(edges, at - 1, at, middle(edges[at - 1]))
    agrees_with_start(edges, at - 1, at, middle(edges[at]))
  }
}

// No corner is higher than the one between these two edges, and the outline bends left there.
pub spec fn bends_left_at_top(edges: [Edge], top: Int, next: Int) -> Bool {
  0 <= top < edges.size
    and follows(top, next, edges.size)
    and (every edge in edges { max(edge.from.y, edge.to.y) <= edges[top].to.y })
    and side(spot_at(edges[top].from), spot_at(edges[top].to), spot_at(edges[next].to)) > 0
}

proof fn top_agrees(edges: [Edge], top: Int, next: Int) {
  require is_simple(edges), bends_left_at_top(edges, top, next)
  claim corner_agrees(edges, edges[top], edges[next])

  corner = spot_at(edges[top].to)
  prove every edge in edges {
    not crosses_ray(corner, spot_at(edge.from), spot_at(edge.to))
  }

  side_of_level_edge(spot_at(edges[top].from), corner, spot_at(edges[next].to))
}

proof fn step_decides(edges: [Edge], at: Int, from: Spot, to: Spot) {
  require is_simple(edges), 0 <= at < edges.size, steps_off(edges, edges[at], from, to)
  require agrees(edges, edges[at], from)
  claim is_inside(to, edges) == (side(spot_at(edges[at].from), spot_at(edges[at].to), to) > 0)

  prove every other, edge in edges {
    if other != at { not edge_crosses_path(edge, from, to) }
  } by {
    if edge == edges[at] { share_only_corners(edges, at, other, from) }
    missed_isnt_crossed(edge, from, to)
  }

  one_crossing_decides(edges, at, from, to)
  step_off_edge(from, spot_at(edges[at].from), spot_at(edges[at].to), to)
}

pub proof fn inside_is_on_left(edges: [Edge], top: Int, next: Int) {
  require is_simple(edges), bends_left_at_top(edges, top, next)
  claim has_inside_on_left(edges)

  top_agrees(edges, top, next)
  agrees_with_end(edges, top, next, middle(edges[top]))
  agrees_with_first(edges, top)  // The top edge agrees, so the first does, and so they all do.
  prove every at, edge in edges {
    every from: Spot {
      every to: Spot {
        if steps_off(edges, edge, from, to) {
          is_inside(to, edges) == (side(spot_at(edge.from), spot_at(edge.to), to) > 0)
        }
      }
    }
  } by {
    after = if at == edges.size - 1 { 0 } else { at + 1 }
    agrees_with_first(edges, at)
    agrees_with_end(edges, at, after, middle(edge))  // Its middle agrees with its end.
    agrees_with_end(edges, at, after, from)  // By way of its end, so does any spot within it.
    step_decides(edges, at, from, to)
  }
}
