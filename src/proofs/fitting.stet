// Lemmas for the proofs that pegs and clamps are properly placed.
import ../clamps { Clamp }
import ../geometry { Coordinate, Edge, Polygon }
import ../grid { Fraction, Line, Span }
import ../holding { Contact }
import ../placing { Setup }
import ../plane {
  Spot, are_parallel, is_between, is_covered, is_inside, is_on_edge, is_same, misses, rise, run,
  side, spot_at, steps_off,
}
import ../rules {
  avoids, clamp_fits, clears, is_mounted, is_on_clamp, presses_on, reaches, spot_of,
}
import ./crossing { no_way_in }
import ./paths {
  Weights, between_is_mix, is_mix, mix_is_between, mix_keeps_order, mix_keeps_side, products_cancel,
  stays_between, weights_of,
}

// A spot that's `done` of the way from an edge's start, with `left` to go, is on it.
pub proof fn part_way(spot: Spot, edge: Edge, done: Int, left: Int) {
  spec weights = if done + left > 0 {
    Weights { first: left, second: done, total: 1 }
  } else {
    Weights { first: -left, second: -done, total: 1 }
  }

  require is_mix(spot, spot_at(edge.from), spot_at(edge.to), weights)

  claim is_on_edge(spot, edge)

  mix_is_between(spot, spot_at(edge.from), spot_at(edge.to), weights)
}

proof fn scaling_keeps_sign(number: Int, scale: Int) {
  claim if scale > 0 {
    (number * scale < 0) == (number < 0) and (number * scale > 0) == (number > 0)
  }
}

// If a spot is in two stretches of a line, each starts before the other ends.
pub proof fn shared_spot_overlaps(span: Span, spot: Spot, low: Fraction, high: Fraction) {
  claim if spot.divisor > 0 and span.has(spot) and Span { line: span.line, low, high }.has(spot) {
    span.low.numerator * high.divisor <= high.numerator * span.low.divisor
      and low.numerator * span.high.divisor <= span.high.numerator * low.divisor
  }
}

// An edge that shares a spot with a line, and doesn't cross it, lies along it.
pub proof fn lies_along(line: Line, edge: Edge, spot: Spot) {
  require not line.is_crossed_by(edge)

  spec from = line.axis.along(edge.from)
  spec to = line.axis.along(edge.to)
  claim if is_on_edge(spot, edge) and line.has(spot) {
    line.axis.level(edge.from) == line.level
      and min(from, to) * spot.divisor <= line.along(spot) <= max(from, to) * spot.divisor
  }

  if spot.divisor > 0 {
    // Both ends are on the same side of the line, unless they're on it.
    scaling_keeps_sign(line.level - line.axis.level(edge.from), spot.divisor)
    scaling_keeps_sign(line.level - line.axis.level(edge.to), spot.divisor)
  }
}

// An edge that lies along a span's line, and overlaps it, has an end in it or else holds its start.
pub proof fn overlap_has_spot(span: Span, edge: Edge) {
  spec line = span.line
  spec (from, to) = (line.axis.along(edge.from), line.axis.along(edge.to))

  require line.axis.level(edge.from) == line.level, line.axis.level(edge.to) == line.level
  require span.is_in_order()
  require span.low.numerator <= max(from, to) * span.low.divisor
  require min(from, to) * span.high.divisor <= span.high.numerator

  claim not span.misses(edge)

  first = spot_at(if from < to { edge.from } else { edge.to })
  spot = if span.low.numerator <= min(from, to) * span.low.divisor {
    first
  } else {
    line.spot(span.low)
  }

  prove is_on_edge(spot, edge) and span.has(spot)
}

pub proof fn same_spot_in_lowest_terms(x: Int, y: Int, divisor: Int, edge: Edge) {
  require is_on_edge(Spot { x: x * divisor, y: y * divisor, divisor }, edge)
  claim is_on_edge(Spot { x, y, divisor: 1 }, edge)
}

// The span runs between the clamp's mount and its tip, lowest first.
pub spec fn is_body_of(body: Span, clamp: Clamp, mount: Coordinate, tip: Fraction) -> Bool {
  back = Fraction { numerator: mount }
  clamp.mount == body.line.point(mount)
    and spot_of(clamp.wrench.contact) == body.line.spot(tip)
    and (body.low, body.high)
      == if mount * tip.divisor < tip.numerator { (back, tip) } else { (tip, back) }
}

proof fn body_has_spot(body: Span, clamp: Clamp, mount: Coordinate, tip: Fraction, spot: Spot) {
  require is_body_of(body, clamp, mount, tip)
  claim if spot.divisor > 0 { is_on_clamp(spot, clamp) == body.has(spot) }

  level = if body.line.axis is :row { spot.y } else { spot.x }
  scaling_keeps_sign(level - body.line.level * spot.divisor, tip.divisor)
  scaling_keeps_sign(body.line.along(spot) - mount * spot.divisor, tip.divisor)
}

pub proof fn body_covers_clamp(body: Span, clamp: Clamp, mount: Coordinate, tip: Fraction) {
  require is_body_of(body, clamp, mount, tip)
  claim every edge: Edge { body.misses(edge) == clears(clamp, edge) }

  prove every spot: Spot {
    if spot.divisor > 0 { is_on_clamp(spot, clamp) == body.has(spot) }
  } by {
    body_has_spot(body, clamp, mount, tip, spot)
  }
}

// A clamp that's mounted outside an area, and misses its border, is outside it all along.
proof fn stays_out_of(clamp: Clamp, area: Polygon) {
  require not is_covered(spot_at(clamp.mount), area)
  require every border in area.edges { clears(clamp, border) }
  claim avoids(clamp, area)

  (mount, tip) = (spot_at(clamp.mount), spot_of(clamp.wrench.contact))
  prove every spot: Spot {
    if is_on_clamp(spot, clamp) { not is_covered(spot, area) }
  } by {
    prove every near: Spot {
      if is_between(near, mount, spot) { is_between(near, mount, tip) }
    } by {
      stays_between(near, spot, mount, tip)
    }

    no_way_in(area.edges, mount, spot)
  }
}

// Positive if the spot is ahead of the contact, in the direction of its push.
pub spec fn ahead(contact: Contact, spot: Spot) -> Int {
  run(spot_of(contact), spot) * contact.push_x + rise(spot_of(contact), spot) * contact.push_y
}

pub proof fn ahead_is_left(contact: Contact, edge: Edge, spot: Spot) {
  require presses_on(contact, edge)
  claim ahead(contact, spot).sign() == side(spot_at(edge.from), spot_at(edge.to), spot).sign()

  (a, b, tip) = (spot_at(edge.from), spot_at(edge.to), spot_of(contact))
  (x, y) = (contact.push_x, contact.push_y)
  left = run(a, b) * rise(tip, spot) - rise(a, b) * run(tip, spot)
  products_cancel(-1, left, side(a, b, spot), tip.divisor, -side(a, b, tip), spot.divisor)
  prove x * x + y * y > 0
  products_cancel(
    -left,
    x * x + y * y,
    ahead(contact, spot),
    run(a, b) * y - rise(a, b) * x,
    x * rise(tip, spot) - y * run(tip, spot),
    run(a, b) * x + rise(a, b) * y,
  )
}

// What's straight ahead of a contact is inside the part, and what's behind it isn't.
//
// Nothing calls this, but keep it. It proves README.md's promise that each peg and clamp pushes
// into the part.
pub proof fn pushes_inward(contact: Contact, edge: Edge, outline: Polygon, spot: Spot) {
  require outline.edges.has(edge), presses_on(contact, edge)
  require spot.divisor > 0, ahead(contact, spot) != 0
  require every other in outline.edges { other == edge or misses(spot_of(contact), spot, other) }
  claim is_inside(spot, outline.edges) == (ahead(contact, spot) > 0)

  ahead_is_left(contact, edge, spot)
  prove steps_off(outline.edges, edge, spot_of(contact), spot)
}

proof fn spot_is_outside(clamp: Clamp, edge: Edge, outline: Polygon, spot: Spot) {
  spec (mount, tip) = (spot_at(clamp.mount), spot_of(clamp.wrench.contact))

  require outline.edges.has(edge), reaches(clamp, edge)
  require every other in outline.edges { other == edge or clears(clamp, other) }
  require is_on_clamp(spot, clamp), not is_same(spot, tip)

  claim not is_covered(spot, outline)

  // The mount is on the edge's right, and so is all of the clamp but its tip.
  ahead_is_left(clamp.wrench.contact, edge, mount)
  between_is_mix(spot, mount, tip)
  mix_keeps_order(spot, mount, tip, weights_of(spot, mount, tip), tip)
  mix_keeps_side(
    spot,
    mount,
    tip,
    weights_of(spot, mount, tip),
    spot_at(edge.from),
    spot_at(edge.to),
  )
  prove side(spot_at(edge.from), spot_at(edge.to), spot) < 0
  prove every near: Spot {
    if is_between(near, tip, spot) { is_between(near, mount, tip) }
  } by {
    stays_between(near, spot, tip, mount)
  }

  prove steps_off(outline.edges, edge, tip, spot)
}

// A clamp that comes from an edge's outer side, and meets no other edge, is properly placed.
pub proof fn clear_clamp_fits(clamp: Clamp, edge: Edge, setup: Setup) {
  require setup.outline.edges.has(edge), is_mounted(clamp, setup), reaches(clamp, edge)
  require every other in setup.outline.edges { other == edge or clears(clamp, other) }
  require every area in setup.cutter_areas {
    not is_covered(spot_at(clamp.mount), area)
      and every border in area.edges { clears(clamp, border) }
  }

  claim clamp_fits(clamp, edge, setup)

  prove every area in setup.cutter_areas { avoids(clamp, area) } by { stays_out_of(clamp, area) }
  prove every spot: Spot {
    if is_on_clamp(spot, clamp) and not is_same(spot, spot_of(clamp.wrench.contact)) {
      not is_covered(spot, setup.outline)
    }
  } by {
    spot_is_outside(clamp, edge, setup.outline, spot)
  }
}

pub spec fn is_square_to(contact: Contact, edge: Edge) -> Bool {
  (edge.to.x - edge.from.x) * contact.push_x + (edge.to.y - edge.from.y) * contact.push_y == 0
}

pub proof fn parallel_edges_are_pushed_alike(a: Contact, b: Contact, first: Edge, second: Edge) {
  require is_square_to(a, first), is_square_to(b, second), are_parallel(first, second)
  claim a.push_x * b.push_y == a.push_y * b.push_x

  (x, y) = (first.to.x - first.from.x, first.to.y - first.from.y)
  (u, v) = (second.to.x - second.from.x, second.to.y - second.from.y)
  (along, across) = (x * b.push_x + y * b.push_y, x * v - y * u)

  // So b is square to the first edge too, as a is.
  products_cancel(along, u, -x, u * b.push_x + v * b.push_y, across, b.push_y)
  products_cancel(along, v, -y, u * b.push_x + v * b.push_y, -across, b.push_x)  // In case u is 0.
}
