// A fraction as it's typed in a job, such as "-151/11". It needn't be in its lowest terms.
import big { Integer, Nat }

pub data Quotient { top: Integer, bottom: Integer } where bottom.sign() > 0

pub Quotient is Shown, FromText {
  misfit = `must be a number, or a fraction such as "-151/11"`

  fn text(self) -> Text { "{@top}/{@bottom}" }

  fn read(text: Str) -> Quotient? {
    (above, below) = text.trim_prefix("-").cut('/')
    top = try Nat.parse_decimal(above, max_digits: text.size)
    bottom = try Nat.parse_decimal(try below, max_digits: text.size)
    if bottom.is_zero() { return none }
    Quotient {
      top: Integer.from_sign_and_magnitude(text.starts_with("-"), top),
      bottom: bottom.to_integer(),
    }
  }
}

// True if it's no further than this from 0.
pub fn Quotient.is_within(self, limit: Int) -> Bool {
  @top.abs().compare(@bottom.mul_int(limit)) <= 0
}
