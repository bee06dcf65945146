// A placement that's within the limits, with the part set up on the board as it says.
import big { Integer }
import ./placing { Placement, Setup }
import ./units { max_wholes }

// There's a place for each row or column that the outline crosses, and all of them are kept.
const max_pitches_around = 100_000

pub data Trial { placement: Placement, setup: Setup }

// How a placement is beyond the limits.
pub type Excess = too_large | too_many_holes

// Placements that are typed and those that are found both go through this.
pub fn Trial.new(drawn: Setup, placement: Placement) -> Trial {
  claim never panics

  setup = drawn.placed(placement) catch _ { fail Excess.too_large }
  if setup.outline.length_along_axes() > max_pitches_around * setup.pitch {
    fail Excess.too_many_holes
  }

  Trial { placement, setup }
}

pub fn Excess.explain(self, placement: Placement) -> Text {
  match self {
    :too_large => {
      cause = if placement.at.divisor == 1 { "its turn" } else { "its turn and its fractions" }
      scale = Integer.from_i128(placement.at.divisor).mul_int(placement.turn.hypotenuse)
      "is too large: with {cause}, nothing may exceed {max_wholes} / {scale}"
    }
    :too_many_holes =>
      "has too many holes to try: the outline may be at most {max_pitches_around} pitches long"
  }
}
