// Puts positions and motions into words, in the job's own units.
import big { Integer }
import decimal
import ./arrangements { Arrangement }
import ./clamps { Clamp }
import ./exact { Length }
import ./geometry { Point }
import ./holding { Motion }
import ./placing { Distance, Placement, Turn }
import ./rounding { Notation }
import ./units { decimal_places }
import ./way_out { WayOut }

pub fn placement(placed: Placement, notation: Notation) -> Text {
  (x, y) = (Integer.from_i128(placed.at.x), Integer.from_i128(placed.at.y))
  at = "at {position(x, y, Integer.from_i128(placed.at.divisor), notation)}"
  if placed.turn.run == placed.turn.hypotenuse { at } else { "{at}, turned to {turn(placed.turn)}" }
}

pub fn turn(made: Turn) -> Text { "[{made.run}, {made.rise}]" }

// A hole is a whole number of pitches from the origin, so it never needs rounding.
pub fn point(at: Point, scale: Distance) -> Text {
  position(Integer.from_int(at.x), Integer.from_int(at.y), Integer.from_int(scale), :fractions)
}

pub fn pegs(arrangement: Arrangement, scale: Distance) -> Text {
  "pegs " + arrangement.holes().map(hole => point(hole, scale)).join(" ")
}

pub fn clamp(placed: Clamp, scale: Distance, notation: Notation) -> Text {
  contact = placed.wrench.contact
  divisor = Integer.from_int(contact.divisor).mul_int(scale)
  tip = position(Integer.from_i128(contact.x), Integer.from_i128(contact.y), divisor, notation)
  "clamp from {point(placed.mount, scale)} {placed.heading.name} to {tip}"
}

pub fn escape(way: WayOut, scale: Distance) -> Text {
  words = motion(way.motion, scale)
  if way.jams { "can start to {words}, but then jams" } else { "can {words}" }
}

fn motion(velocity: Motion, scale: Distance) -> Text {
  match exact.movement(velocity, scale) {
    :slide(x, y) => "slide in direction ({x}, {y})"
    :turn(sense, x, y) => "turn {sense.name} about ({length(x)}, {length(y)})"
  }
}

fn position(x: Integer, y: Integer, divisor: Integer, notation: Notation) -> Text {
  (across, up) = (rounding.length(x, divisor, notation), rounding.length(y, divisor, notation))
  "({length(across)}, {length(up)})"
}

fn length(shown: Length) -> Text {
  match shown {
    :decimal(units) => decimal.text(units, decimal_places).without_trailing_zeros()
    :fraction(numerator, denominator) => "{numerator}/{denominator}"
  }
}
