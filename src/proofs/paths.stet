// Lemmas about straight paths. They all come from one fact: a spot is on a path just when it's a
// weighted average of the path's ends.
import ../plane { Spot, are_either_side_of_zero, is_between, is_same, rise, run, side }

pub spec fn product_sign(a: Int, b: Int) -> Int {
  if a == 0 or b == 0 { 0 } else if (a > 0) == (b > 0) { 1 } else { -1 }
}

// Three numbers with these signs could add up to 0.
pub spec fn can_cancel(a: Int, b: Int, c: Int) -> Bool {
  (a > 0 or b > 0 or c > 0) == (a < 0 or b < 0 or c < 0)
}

pub proof fn signs_multiply(a: Int, b: Int) {
  claim (a * b > 0) == (product_sign(a, b) > 0) and (a * b < 0) == (product_sign(a, b) < 0)
}

pub proof fn products_cancel(a: Int, b: Int, c: Int, d: Int, e: Int, f: Int) {
  require a * b + c * d + e * f == 0
  claim can_cancel(product_sign(a, b), product_sign(c, d), product_sign(e, f))
}

pub spec data Weights { first: Int, second: Int, total: Int }

pub spec fn is_mix(spot: Spot, a: Spot, b: Spot, weights: Weights) -> Bool {
  weights.first >= 0
    and weights.second >= 0
    and weights.total > 0
    and spot.divisor > 0
    and a.divisor > 0
    and b.divisor > 0
    and weights.total * spot.x == weights.first * a.x + weights.second * b.x
    and weights.total * spot.y == weights.first * a.y + weights.second * b.y
    and weights.total * spot.divisor == weights.first * a.divisor + weights.second * b.divisor
}

pub spec fn weights_of(spot: Spot, a: Spot, b: Spot) -> Weights {
  opaque
  if run(a, b) > 0 {
    return Weights { first: run(spot, b), second: run(a, spot), total: run(a, b) }
  }

  if run(a, b) < 0 {
    return Weights { first: run(b, spot), second: run(spot, a), total: run(b, a) }
  }

  if rise(a, b) > 0 {
    return Weights { first: rise(spot, b), second: rise(a, spot), total: rise(a, b) }
  }

  if rise(a, b) < 0 {
    return Weights { first: rise(b, spot), second: rise(spot, a), total: rise(b, a) }
  }

  Weights { first: spot.divisor, second: 0, total: a.divisor }
}

// If a is left of b and b is left of c, then a is left of c, and the same goes for heights.
pub proof fn in_order(a: Spot, b: Spot, c: Spot) {
  require a.divisor > 0, b.divisor > 0, c.divisor > 0
  claim can_cancel(run(a, b), run(b, c), run(c, a))
  claim can_cancel(rise(a, b), rise(b, c), rise(c, a))

  products_cancel(run(a, b), c.divisor, run(b, c), a.divisor, run(c, a), b.divisor)
  products_cancel(rise(a, b), c.divisor, rise(b, c), a.divisor, rise(c, a), b.divisor)
}

pub proof fn between_is_mix(spot: Spot, a: Spot, b: Spot) {
  require a.divisor > 0, b.divisor > 0, is_between(spot, a, b)
  claim is_mix(spot, a, b, weights_of(spot, a, b))

  in_order(a, spot, b)
  prove run(a, b) * spot.y == run(spot, b) * a.y + run(a, spot) * b.y + side(a, b, spot)
}

// A mix is on the same side of any line as its ends are.
pub proof fn mix_keeps_side(spot: Spot, a: Spot, b: Spot, weights: Weights, p: Spot, q: Spot) {
  require is_mix(spot, a, b, weights)
  claim can_cancel(
    -side(p, q, spot),
    product_sign(weights.first, side(p, q, a)),
    product_sign(weights.second, side(p, q, b)),
  )

  products_cancel(
    -weights.total,
    side(p, q, spot),
    weights.first,
    side(p, q, a),
    weights.second,
    side(p, q, b),
  )
}

pub proof fn mix_keeps_order(spot: Spot, a: Spot, b: Spot, weights: Weights, p: Spot) {
  require is_mix(spot, a, b, weights)
  claim can_cancel(
    -run(p, spot),
    product_sign(weights.first, run(p, a)),
    product_sign(weights.second, run(p, b)),
  )
  claim can_cancel(
    -rise(p, spot),
    product_sign(weights.first, rise(p, a)),
    product_sign(weights.second, rise(p, b)),
  )

  products_cancel(-weights.total, run(p, spot), weights.first, run(p, a), weights.second, run(p, b))
  products_cancel(
    -weights.total,
    rise(p, spot),
    weights.first,
    rise(p, a),
    weights.second,
    rise(p, b),
  )
}

pub proof fn mix_is_between(spot: Spot, a: Spot, b: Spot, weights: Weights) {
  require is_mix(spot, a, b, weights)
  claim is_between(spot, a, b)

  mix_keeps_side(spot, a, b, weights, a, b)
  mix_keeps_order(spot, a, b, weights, a)
  mix_keeps_order(spot, a, b, weights, b)
}

// What's on the first stretch of a path is on the path.
pub proof fn stays_between(near: Spot, far: Spot, a: Spot, b: Spot) {
  require a.divisor > 0, b.divisor > 0, is_between(far, a, b), is_between(near, a, far)
  claim is_between(near, a, b)

  between_is_mix(far, a, b)
  between_is_mix(near, a, far)
  outer = weights_of(far, a, b)
  inner = weights_of(near, a, far)
  mix_is_between(near, a, b, Weights {
    first: inner.first * outer.total + inner.second * outer.first,
    second: inner.second * outer.second,
    total: inner.total * outer.total,
  })
}

// Each path reaches the other's line, and they aren't in one line.
pub spec fn straddle(p: Spot, q: Spot, a: Spot, b: Spot) -> Bool {
  are_either_side_of_zero(side(a, b, p), side(a, b, q))
    and are_either_side_of_zero(side(p, q, a), side(p, q, b))
    and side(a, b, p) != side(a, b, q)
}

pub proof fn straddling_paths_meet(p: Spot, q: Spot, a: Spot, b: Spot) {
  require p.divisor > 0, q.divisor > 0, a.divisor > 0, b.divisor > 0, straddle(p, q, a, b)
  claim any spot: Spot { is_between(spot, a, b) and is_between(spot, p, q) }

  if side(a, b, q) > side(a, b, p) {
    meet_from_the_right(p, q, a, b)
  } else {
    meet_from_the_right(q, p, a, b)
  }
}

proof fn meet_from_the_right(p: Spot, q: Spot, a: Spot, b: Spot) {
  require p.divisor > 0, q.divisor > 0, a.divisor > 0, b.divisor > 0, straddle(p, q, a, b)
  require side(a, b, q) > side(a, b, p)
  claim any spot: Spot {
    is_between(spot, a, b) and is_between(spot, p, q) and is_between(spot, q, p)
  }

  (first, second) = (side(a, b, q), -side(a, b, p))
  spot = Spot {
    x: first * p.x + second * q.x,
    y: first * p.y + second * q.y,
    divisor: first * p.divisor + second * q.divisor,
  }

  mix_is_between(spot, p, q, Weights { first, second, total: 1 })
  mix_is_between(spot, a, b, Weights { first: -side(p, q, b), second: side(p, q, a), total: 1 })
}

// An end of one path is on the other, or else each has its ends on opposite sides of the other.
pub spec fn touch_or_cross(a: Spot, b: Spot, p: Spot, q: Spot) -> Bool {
  is_between(p, a, b)
    or is_between(q, a, b)
    or is_between(a, p, q)
    or is_between(b, p, q)
    or (product_sign(side(a, b, p), side(a, b, q)) < 0
      and product_sign(side(p, q, a), side(p, q, b)) < 0)
}

pub proof fn how_paths_meet(spot: Spot, a: Spot, b: Spot, p: Spot, q: Spot) {
  require a.divisor > 0, b.divisor > 0, p.divisor > 0, q.divisor > 0
  require is_between(spot, a, b), is_between(spot, p, q)
  claim touch_or_cross(a, b, p, q)

  if side(a, b, p) == 0 { end_in_line(spot, a, b, p, q) }
  if side(a, b, q) == 0 { end_in_line(spot, a, b, q, p) }
  if side(p, q, a) == 0 { end_in_line(spot, p, q, a, b) }
  if side(p, q, b) == 0 { end_in_line(spot, p, q, b, a) }
  between_is_mix(spot, a, b)
  mix_keeps_side(spot, a, b, weights_of(spot, a, b), p, q)
  mix_keeps_side(spot, p, q, weights_of(spot, p, q), a, b)
}

// If p is in line with a and b, but isn't between them, a path from p can only meet theirs by
// running along it.
proof fn end_in_line(spot: Spot, a: Spot, b: Spot, p: Spot, q: Spot) {
  require a.divisor > 0, b.divisor > 0, p.divisor > 0, q.divisor > 0
  require is_between(spot, a, b), is_between(spot, p, q), side(a, b, p) == 0
  claim is_between(p, a, b) or is_between(a, p, q) or is_between(b, p, q)

  if not is_between(p, a, b) {
    passes_an_end(spot, a, b, p)
    if is_between(a, p, spot) { stays_between(a, spot, p, q) } else { stays_between(b, spot, p, q) }
  }
}

proof fn passes_an_end(spot: Spot, a: Spot, b: Spot, p: Spot) {
  require a.divisor > 0, b.divisor > 0, p.divisor > 0
  require is_between(spot, a, b), side(a, b, p) == 0, not is_between(p, a, b)
  claim is_between(a, p, spot) or is_between(b, p, spot)

  between_is_mix(spot, a, b)
  weights = weights_of(spot, a, b)
  mix_keeps_side(spot, a, b, weights, a, p)
  mix_keeps_side(spot, a, b, weights, b, p)
  mix_keeps_order(spot, a, b, weights, a)
  products_cancel(-p.divisor, side(p, a, b), run(p, a), rise(p, b), -rise(p, a), run(p, b))
  products_cancel(-a.divisor, side(p, a, b), run(a, b), rise(a, p), -rise(a, b), run(a, p))
}

// A path is made up of the two stretches on either side of any spot on it.
pub proof fn splits_in_two(spot: Spot, a: Spot, middle: Spot, b: Spot) {
  require a.divisor > 0, b.divisor > 0, is_between(middle, a, b)
  claim is_between(spot, a, b) == (is_between(spot, a, middle) or is_between(spot, middle, b))

  // Both stretches are on the path.
  if is_between(spot, a, middle) { stays_between(spot, middle, a, b) }
  if is_between(spot, b, middle) { stays_between(spot, middle, b, a) }
  if is_between(spot, a, b) {
    between_is_mix(middle, a, b)
    weights = weights_of(middle, a, b)
    mix_keeps_side(middle, a, b, weights, spot, a)
    mix_keeps_side(middle, a, b, weights, spot, b)
    products_cancel(
      -spot.divisor,
      side(a, middle, spot),
      run(spot, a),
      rise(spot, middle),
      -rise(spot, a),
      run(spot, middle),
    )
  }
}

pub proof fn same_as_end(spot: Spot, a: Spot, b: Spot) {
  require spot.divisor > 0, a.divisor > 0, b.divisor > 0, is_same(spot, b)
  claim is_between(spot, a, b)
}
