// Where on the board the part's origin goes, which may be between whole numbers.
import ./plane { Spot }

// The point (x / divisor, y / divisor), with the least divisor that will do.
pub type Position { pub readonly x: i128, pub readonly y: i128, pub readonly divisor: i128 }
  where divisor > 0

pub spec fn Position.spot(self) -> Spot { Spot { x: @x, y: @y, divisor: @divisor } }

pub fn Position.new(x: i128, y: i128, divisor: i128) -> Position {
  require divisor > 0

  factor = gcd(gcd(divisor, x), y)
  Position { x: x / factor, y: y / factor, divisor: divisor / factor }
}

// By y, and then by x.
pub fn Position.comes_before(self, other: Position) -> Bool {
  (@y * other.divisor, @x * other.divisor) < (other.y * @divisor, other.x * @divisor)
}

// The prelude has one only for an Int.
fn gcd(a: i128, b: i128) -> i128 {
  require a > 0

  rest = b.floor_mod(a)
  if rest == 0 { a } else { gcd(rest, a) }
}
