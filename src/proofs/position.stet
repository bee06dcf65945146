// Why dividing by Euclid's common factor leaves the least divisor.
part of position

spec data Shares { first: Int, second: Int }

// The multiples of a and b that add up to their greatest common factor.
spec fn shares_of(a: Int, b: Int) -> Shares {
  decreases a

  if a <= 0 or b.floor_mod(a) == 0 { return Shares { first: 1, second: 0 } }
  inner = shares_of(b.floor_mod(a), a)
  Shares { first: inner.second - inner.first * b.floor_div(a), second: inner.first }
}

spec fn is_common_factor(factor: Int, a: Int, b: Int) -> Bool {
  factor > 0
    and a % factor == 0
    and b % factor == 0
    and factor == shares_of(a, b).first * a + shares_of(a, b).second * b
}

proof fn divides_sum(factor: Int, a: Int, times: Int, rest: Int) {
  require factor > 0, a % factor == 0, rest % factor == 0
  claim (a * times + rest) % factor == 0
}

proof fn euclid_steps_back(factor: Int, a: Int, b: Int) {
  require a > 0, b.floor_mod(a) != 0, is_common_factor(factor, b.floor_mod(a), a)
  claim is_common_factor(factor, a, b)
}

// If multiples of a spot's numbers add up to 1, any other divisor for it is a multiple of its own.
proof fn unit_sum_is_lowest(spot: Spot, shares: Spot) {
  require spot.divisor > 0
  require shares.x * spot.x + shares.y * spot.y + shares.divisor * spot.divisor == 1
  claim has_least_divisor(spot)

  prove every other: Spot {
    if other.divisor > 0 and is_same(spot, other) { spot.divisor <= other.divisor }
  } by {
    times = shares.x * other.x + shares.y * other.y + shares.divisor * other.divisor
    prove other.divisor == spot.divisor * times
  }
}

proof fn division_leaves_lowest(spot: Spot, shared: Int, factor: Int) {
  require spot.divisor > 0, is_common_factor(shared, spot.divisor, spot.x)
  require is_common_factor(factor, shared, spot.y)

  spec lowest = Spot { x: spot.x / factor, y: spot.y / factor, divisor: spot.divisor / factor }
  claim lowest.divisor > 0, is_same(lowest, spot), has_least_divisor(lowest)

  divides_sum(factor, shared, spot.x / shared, 0)  // The factor divides `shared`, so it divides x,
  divides_sum(factor, shared, spot.divisor / shared, 0)  // and the divisor too.
  prove spot.x == lowest.x * factor and spot.y == lowest.y * factor
  prove spot.divisor == lowest.divisor * factor
  (inner, outer) = (shares_of(spot.divisor, spot.x), shares_of(shared, spot.y))
  shares = Spot {
    x: outer.first * inner.second,
    y: outer.second,
    divisor: outer.first * inner.first,
  }

  unit_sum_is_lowest(lowest, shares)
}

// So a position is the same value whether it's found or typed, and however it's written.
pub proof fn has_one_form(a: Position, b: Position) {
  require is_same(a.spot(), b.spot())
  claim a == b
}
