// Where on the board the part's origin goes, which may be between whole numbers.
import ./plane { Spot, is_same }

part proofs/position

// The point (x / divisor, y / divisor), with the least divisor that will do.
pub type Position { pub readonly x: i128, pub readonly y: i128, pub readonly divisor: i128 }
  where divisor > 0
  claim has_least_divisor(@spot())

pub spec fn Position.spot(self) -> Spot { Spot { x: @x, y: @y, divisor: @divisor } }

pub spec fn has_least_divisor(spot: Spot) -> Bool {
  opaque
  every other: Spot {
    if other.divisor > 0 and is_same(spot, other) { spot.divisor <= other.divisor }
  }
}

pub fn Position.new(x: i128, y: i128, divisor: i128) -> Position {
  require divisor > 0
  claim is_same(result.spot(), Spot { x, y, divisor })

  shared = gcd(divisor, x)
  factor = gcd(shared, y)
  proof division_leaves_lowest(Spot { x, y, divisor }, shared, factor)
  Position { x: x / factor, y: y / factor, divisor: divisor / factor }
}

// By y, and then by x.
pub fn Position.comes_before(self, other: Position) -> Bool {
  (@y * other.divisor, @x * other.divisor) < (other.y * @divisor, other.x * @divisor)
}

// The prelude has one only for an Int.
fn gcd(a: i128, b: i128) -> i128 {
  require a > 0
  claim is_common_factor(result, a, b)

  rest = b.floor_mod(a)
  if rest == 0 { return a }
  factor = gcd(rest, a)
  proof euclid_steps_back(factor, a, b)
  factor
}
