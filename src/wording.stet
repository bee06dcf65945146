// Puts positions and motions into words, in the job's own units and with no rounding.
import big { Integer, Nat }
import decimal
import ./clamps { Clamp }
import ./geometry { Point }
import ./holding { Motion }
import ./job { decimal_places }
import ./placing { Distance, Placement }
import ./search { Arrangement }

pub fn placement(placed: Placement) -> Text {
  at = "at {point(placed.at, 1)}"
  turn = placed.turn
  if turn.run == turn.hypotenuse { at } else { "{at}, turned to [{turn.run}, {turn.rise}]" }
}

pub fn point(at: Point, scale: Distance) -> Text {
  position(Integer.from_int(at.x), Integer.from_int(at.y), Integer.from_int(scale))
}

pub fn pegs(arrangement: Arrangement, scale: Distance) -> Text {
  "pegs " + arrangement.holes().map(hole => point(hole, scale)).join(" ")
}

pub fn clamp(placed: Clamp, scale: Distance) -> Text {
  contact = placed.wrench.contact
  divisor = Integer.from_int(contact.divisor).mul_int(scale)
  tip = position(Integer.from_i128(contact.x), Integer.from_i128(contact.y), divisor)
  "clamp from {point(placed.mount, scale)} {placed.heading.name} to {tip}"
}

// A motion that isn't a slide is a turn about the one point that it leaves still.
pub fn motion(velocity: Motion, scale: Distance) -> Text {
  if velocity.z.is_zero() {
    (x, y) = lowest_terms(velocity.x, velocity.y)
    return "slide in direction ({x}, {y})"
  }

  sense = if velocity.z.negative { "clockwise" } else { "counterclockwise" }
  "turn {sense} about {position(velocity.y.neg(), velocity.x, velocity.z.mul_int(scale))}"
}

fn position(x: Integer, y: Integer, divisor: Integer) -> Text {
  "({length(x, divisor)}, {length(y, divisor)})"
}

// Writes count / divisor of the smallest units as a job would, or else as a fraction.
fn length(count: Integer, divisor: Integer) -> Text {
  if divisor.negative { return length(count.neg(), divisor.neg()) }
  division = count.div_rem_floor(divisor) else panic("a position's divisor is never 0")
  if division.remainder.is_zero() and division.quotient.to_i128() is some(units) {
    return decimal.text(units, decimal_places).without_trailing_zeros()
  }

  (numerator, denominator) = lowest_terms(count, divisor.mul_int(10.pow(decimal_places)))
  "{numerator}/{denominator}"
}

fn lowest_terms(a: Integer, b: Integer) -> (Integer, Integer) {
  factor = a.magnitude.gcd(b.magnitude)
  (divided(a, factor), divided(b, factor))
}

fn divided(number: Integer, factor: Nat) -> Integer {
  (number.div_rem_floor(factor.to_integer()) else panic("a ratio is never 0 to 0")).quotient
}
