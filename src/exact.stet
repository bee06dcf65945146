// Works out the numbers that the report prints for a length or a motion, with no rounding.
import big { Integer, Nat }
import ./holding { Motion }
import ./placing { Distance }
import ./units { units_per_whole }
import ./vectors { Triple }

// A decimal counts the smallest units, and a fraction is of the job's own unit.
pub type Length = decimal(i128) | fraction(Integer, Integer)

// The length is count / divisor of the smallest units.
pub spec fn Length.equals(self, count: Int, divisor: Int) -> Bool {
  divisor != 0 and match self {
    :decimal(units) => units * divisor == count
    :fraction(top, bottom) =>
      bottom.value() > 0 and top.value() * 10_000 * divisor == count * bottom.value()
  }
}

pub type Sense = clockwise | counterclockwise

// A slide has a direction, and a turn has a center.
pub type Movement = slide(Integer, Integer) | turn(Sense, Length, Length)

// A point (x, y) of the board moves by (motion.x - motion.z * y, motion.y + motion.z * x), so a
// turn's center is where both of those are 0.
pub spec fn Movement.describes(self, motion: Triple, scale: Int) -> Bool {
  match self {
    :slide(x, y) => motion.z == 0 and point_the_same_way(x.value(), y.value(), motion.x, motion.y)
    :turn(sense, x, y) => (sense is :counterclockwise) == (motion.z > 0)
      and x.equals(-motion.y, motion.z * scale)
      and y.equals(motion.x, motion.z * scale)
  }
}

pub spec fn point_the_same_way(a: Int, b: Int, x: Int, y: Int) -> Bool {
  a * y == b * x and a.sign() == x.sign() and b.sign() == y.sign()
}

// A motion that isn't a slide is a turn about the one point that it leaves still.
pub fn movement(motion: Motion, scale: Distance) -> Movement {
  claim result.describes(motion.value(), scale)

  if motion.z.is_zero() {
    (x, y) = lowest_terms(motion.x, motion.y)
    return :slide(x, y)
  }

  sense: Sense = if motion.z.negative { :clockwise } else { :counterclockwise }
  divisor = motion.z.mul_int(scale)
  :turn(sense, length(motion.y.neg(), divisor), length(motion.x, divisor))
}

// Gives count / divisor of the smallest units as a job would, or else as a fraction.
pub fn length(count: Integer, divisor: Integer) -> Length {
  claim result.equals(count.value(), divisor.value())

  if divisor.negative { return length(count.neg(), divisor.neg()) }
  division = count.div_rem_floor(divisor) else panic("a position's divisor is never 0")
  if division.remainder.is_zero() and division.quotient.to_i128() is some(units) {
    return :decimal(units)
  }

  (top, bottom) = lowest_terms(count, divisor.mul_int(units_per_whole))
  :fraction(top, bottom)
}

pub fn lowest_terms(a: Integer, b: Integer) -> (Integer, Integer) {
  claim point_the_same_way(result.0.value(), result.1.value(), a.value(), b.value())

  factor = a.magnitude.gcd(b.magnitude)
  (divided(a, factor), divided(b, factor))
}

// The library's gcd isn't proved, so this checks that it does divide the number.
fn divided(number: Integer, factor: Nat) -> Integer {
  claim result.value() * factor.value() == number.value(),
    result.value().sign() == number.value().sign()

  division = number.div_rem_floor(factor.to_integer()) else panic("a ratio is never 0 to 0")
  if not division.remainder.is_zero() { panic("a common factor leaves no remainder") }
  division.quotient
}
