// Finds the largest pegs' triangle that holds the part, which is what ranks a placement.
import ./banks
import ./clamps { Clamp }
import ./geometry
import ./holding { Contact }
import ./pegs { Peg }
import ./placing { Setup }
import ./proofs/choices { choices, choices_before, trio_is_complete, with_pair, with_peg }
import ./proofs/stand_ins { has_stand_in }
import ./rules { Choice, are_in_different_holes, holds_in, is_held }

// Some arrangement that holds has a spread of this many of the grid's squares, and none has more.
pub spec fn is_widest(squares: Int, setup: Setup) -> Bool {
  opaque
  square = setup.pitch * setup.pitch
  (any choice: Choice {
    holds_in(choice, setup) and choice.spread() / square == squares
  })
    and every choice: Choice {
      if holds_in(choice, setup) { choice.spread() / square <= squares }
    }
}

// A spread is in its setup's own scale. Counted in squares of the grid, it's a *grid spread*, which
// can be compared with another placement's. Returns none if nothing holds the part.
pub fn grid_spread(setup: Setup) -> i128? {
  claim (result is not none) == is_held(setup)
  claim if result is some(squares) { is_widest(squares, setup) }

  (all_pegs, all_clamps) = (pegs.find(setup).usable, clamps.find(setup).usable)
  widest = spread_among(all_pegs, all_clamps)
  prove every wanted: Choice {
    if holds_in(wanted, setup) { widest is some(spread) and wanted.spread() <= spread }
  } by {
    has_stand_in(all_pegs, all_clamps, wanted, setup)
  }

  (try widest) / (i128(setup.pitch) * setup.pitch)
}

// If there's a spread, some arrangement that holds has it.
spec fn is_reached(widest: i128?, pegs: [Peg], clamps: [Clamp]) -> Bool {
  spread = widest else return true
  any choice: Choice {
    choice.is_made_of(pegs, clamps)
      and choice.has_four_points()
      and choice.holds()
      and choice.spread() == spread
  }
}

spec fn is_unbeaten(widest: i128?, judged: [Choice]) -> Bool {
  every choice in judged {
    if choice.holds() { widest is some(spread) and choice.spread() <= spread }
  }
}

// The spread of the best fixture that a survey would find, or none if nothing holds. This counts
// nothing, so it can pass over most sets of pegs.
fn spread_among(pegs: [Peg], clamps: [Clamp]) -> i128? {
  proved require are_in_different_holes(pegs)
  claim is_reached(result, pegs, clamps), is_unbeaten(result, choices(pegs, clamps))

  all_banks = banks.split(clamps)
  var widest: i128? = none
  for first, a in pegs {
    invariant is_reached(widest, pegs, clamps)
    invariant is_unbeaten(widest, choices_before(pegs, clamps, first))

    for second in first + 1..pegs.size {
      invariant is_reached(widest, pegs, clamps)
      invariant is_unbeaten(
        widest,
        choices_before(pegs, clamps, first) + with_peg(a, pegs, clamps, first + 1, second),
      )

      // If a third peg lets the part slide past any clamp, so do the others on its edge.
      var useless: Contact? = none
      for third in second + 1..pegs.size {
        invariant if useless is some(known) {
          banks.lets_slide(all_banks, a.wrench.contact, pegs[second].wrench.contact, known)
        }

        invariant is_reached(widest, pegs, clamps)
        invariant is_unbeaten(
          widest,
          choices_before(pegs, clamps, first)
            + with_peg(a, pegs, clamps, first + 1, second)
            + with_pair(a, pegs[second], pegs, clamps, second + 1, third),
        )

        (b, c) = (pegs[second], pegs[third])
        proof trio_is_complete(a, b, c, clamps)
        spread = geometry.bend(a.hole, b.hole, c.hole).abs()
        if widest is some(known) and known >= spread { continue }
        if useless is some(known) and known.pushes_like(c.wrench.contact) { continue }
        if not banks.stop_slides(all_banks, a.wrench.contact, b.wrench.contact, c.wrench.contact) {
          useless = c.wrench.contact
        } else if banks.have_holding_clamp(all_banks, a, b, c) {
          widest = spread
        }
      }
    }
  }

  widest
}
