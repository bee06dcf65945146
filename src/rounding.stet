// Rounds a length to four decimal places, for --decimals. Nothing that's judged is ever rounded.
import big { Integer }
import ./exact { Length }
import ./holding { Motion }
import ./placing { Distance }
import ./vectors { Triple }

// How to give a length that four decimal places can't give exactly.
pub type Notation = fractions | decimals

// `units` is no more than half of a smallest unit, which is 0.00005, from count / divisor of them.
// If it's that far, it's the one that's further from 0.
pub spec fn is_nearest(units: Int, count: Int, divisor: Int) -> Bool {
  gap = (units * divisor - count).abs()
  2 * gap < divisor.abs() or (2 * gap == divisor.abs() and (units * divisor).abs() > count.abs())
}

fn nearest(count: Integer, divisor: Integer) -> Integer {
  claim is_nearest(result.value(), count.value(), divisor.value())

  count.div_rounded(divisor, :half_up) else panic("a position's divisor is never 0")
}

// Gives count / divisor of the smallest units, for a point that's on the board.
pub fn length(count: Integer, divisor: Integer, notation: Notation) -> Length {
  claim match notation {
    :fractions => result.equals(count.value(), divisor.value())
    :decimals => result is :decimal(units) and is_nearest(units, count.value(), divisor.value())
  }

  if notation is :fractions { return exact.length(count, divisor) }
  :decimal(nearest(count, divisor).to_i128() else panic("a position is within the limits"))
}

// Nothing calls this, but keep it. It proves README.md's promise that rounding doesn't change a
// number that already fits four decimal places.
pub proof fn keeps_decimals(units: Int, count: Int, divisor: Int, rounded: Int) {
  require units * divisor == count, is_nearest(rounded, count, divisor)
  claim rounded == units
}

// `rounded` turns the same way as `turn`, about the nearest center that's made of decimals.
pub spec fn has_nearest_center(rounded: Triple, turn: Triple, scale: Int) -> Bool {
  (x, y) = (-rounded.y * rounded.z, rounded.x * rounded.z)
  scale > 0
    and rounded.z == turn.z.sign()
    and x % scale == 0
    and y % scale == 0
    and is_nearest(x / scale, -turn.y, turn.z * scale)
    and is_nearest(y / scale, turn.x, turn.z * scale)
}

pub fn about_nearest_center(turn: Motion, scale: Distance) -> Motion {
  proved require turn.value().z != 0
  claim has_nearest_center(result.value(), turn.value(), scale)

  (divisor, sense) = (turn.z.mul_int(scale), turn.z.sign())
  (x, y) = (nearest(turn.y.neg(), divisor), nearest(turn.x, divisor))
  Motion { x: y.mul_int(sense * scale), y: x.mul_int(-sense * scale), z: Integer.from_int(sense) }
}
