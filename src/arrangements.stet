// Three pegs and a clamp, and the verdict on whether they hold the part.
import ./clamps { Clamp }
import ./geometry { Point }
import ./holding { Motion, Nest }
import ./pegs { Peg }
import ./placing { Distance }
import ./rounding { Notation }
import ./rules { Choice }
import ./way_out { WayOut, can_go_on }

pub data Arrangement { a: Frozen<Peg>, b: Frozen<Peg>, c: Frozen<Peg>, clamp: Frozen<Clamp> }

pub spec fn Arrangement.choice(self) -> Choice {
  Choice { a: @a.value, b: @b.value, c: @c.value, clamp: @clamp.value }
}

pub fn Arrangement.holes(self) -> [Point; 3] { [@a.hole, @b.hole, @c.hole] }

// Twice the area of the pegs' triangle.
pub fn Arrangement.spread(self) -> i128 {
  claim result == @choice().spread()

  geometry.bend(@a.hole, @b.hole, @c.hole).abs()
}

// An arrangement that holds the part.
pub type Fixture { pub readonly arrangement: Arrangement }
  claim @arrangement.choice().holds(), @arrangement.choice().has_four_points()

pub type Rejection { pub readonly arrangement: Arrangement, pub readonly motion: read Motion }
  claim @arrangement.choice().allows(@motion), @arrangement.choice().has_four_points()

// The motion to show for a rejection, and whether it jams once it has started.
pub fn Rejection.way_out(self, scale: Distance, notation: Notation) -> WayOut {
  spec choice = @arrangement.choice()
  claim choice.allows(result.motion)
  claim result.jams == not can_go_on(result.motion.value(), [
    choice.a.wrench,
    choice.b.wrench,
    choice.c.wrench,
    choice.clamp.wrench,
  ])

  Arrangement { a, b, c, clamp } = @arrangement
  wrenches = [a.wrench, b.wrench, c.wrench, clamp.wrench]
  way = way_out.find(wrenches, @motion)
  if notation is :decimals { way.rounded(wrenches, scale) } else { way }
}

pub type Verdict = accepted(Fixture) | rejected(Rejection)

pub spec fn Verdict.choice(self) -> Choice {
  match self {
    :accepted(fixture) => fixture.arrangement.choice()
    :rejected(rejection) => rejection.arrangement.choice()
  }
}

// Returns none if the clamp's tip is on one of the pegs. As a call, it would slow a survey by 6%.
pub inline fn judge(take arrangement: Arrangement, nest: Nest) -> Verdict? {
  from nest
  spec choice = (old arrangement).choice()
  proved require nest.a == choice.a.wrench.contact,
    nest.b == choice.b.wrench.contact,
    nest.c == choice.c.wrench.contact
  proved require choice.a.hole != choice.b.hole,
    choice.a.hole != choice.c.hole,
    choice.b.hole != choice.c.hole
  claim if result is some(verdict) { verdict.choice() == choice }
  claim (result is none) == not choice.has_four_points()

  if arrangement.clamp.has_tip_on(arrangement.holes()) { return none }
  match nest.escape(arrangement.clamp.wrench) {
    some(motion) => :rejected(Rejection { arrangement, motion })
    none => :accepted(Fixture { arrangement })
  }
}
