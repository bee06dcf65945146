// Why a clamp that blocks a nest's few exits blocks every motion that its pegs allow.
part of holding

spec fn has_force(row: Triple) -> Bool { row.x != 0 or row.y != 0 }

spec fn gets_past(motion: Triple, a: Triple, b: Triple, c: Triple) -> Bool {
  is_nonzero(motion)
    and dot_product(a, motion) >= 0
    and dot_product(b, motion) >= 0
    and dot_product(c, motion) >= 0
}

spec fn grazes(motion: Triple, a: Triple, b: Triple, c: Triple) -> Bool {
  is_nonzero(motion)
    and dot_product(a, motion) == 0
    and dot_product(b, motion) == 0
    and dot_product(c, motion) == 0
}

spec fn blocks_each(clamp: Triple, exits: [Motion]) -> Bool {
  every exit in exits { dot_product(clamp, exit.value()) < 0 }
}

// The pegs allow each exit, and whatever blocks them all blocks anything else that the pegs allow.
spec fn are_exits(exits: [Motion], a: Triple, b: Triple, c: Triple) -> Bool {
  (every exit in exits { gets_past(exit.value(), a, b, c) }) and every clamp: Triple {
    every motion: Triple {
      if blocks_each(clamp, exits) and gets_past(motion, a, b, c) { dot_product(clamp, motion) < 0 }
    }
  }
}

proof fn cramers_rule(a: Triple, b: Triple, c: Triple, clamp: Triple, motion: Triple) {
  claim determinant(a, b, c) * dot_product(clamp, motion)
    == dot_product(a, motion) * dot_product(clamp, cross_product(b, c))
      + dot_product(b, motion) * dot_product(clamp, cross_product(c, a))
      + dot_product(c, motion) * dot_product(clamp, cross_product(a, b))
}

proof fn nothing_grazes(a: Triple, b: Triple, c: Triple, motion: Triple) {
  require determinant(a, b, c) > 0
  claim not grazes(motion, a, b, c)

  cramers_rule(a, b, c, Triple { x: 1, y: 0, z: 0 }, motion)
  cramers_rule(a, b, c, Triple { x: 0, y: 1, z: 0 }, motion)
  cramers_rule(a, b, c, Triple { x: 0, y: 0, z: 1 }, motion)
}

proof fn mix_is_negative(scale: Int, mix: Int, shares: Triple, parts: Triple) {
  require scale > 0, scale * mix == dot_product(shares, parts)
  require shares.x >= 0, shares.y >= 0, shares.z >= 0, is_nonzero(shares)
  require parts.x < 0, parts.y < 0, parts.z < 0
  claim mix < 0
}

proof fn cross_products_are_exits(exits: [Motion], a: Triple, b: Triple, c: Triple) {
  require determinant(a, b, c) > 0, exits.size == 3
  require exits[0].value() == cross_product(b, c)
  require exits[1].value() == cross_product(c, a)
  require exits[2].value() == cross_product(a, b)
  claim are_exits(exits, a, b, c)

  prove gets_past(cross_product(b, c), a, b, c)
  prove gets_past(cross_product(c, a), a, b, c)
  prove gets_past(cross_product(a, b), a, b, c)
  prove every clamp: Triple {
    every motion: Triple {
      if blocks_each(clamp, exits) and gets_past(motion, a, b, c) { dot_product(clamp, motion) < 0 }
    }
  } by {
    // The motion is a mix of the exits, weighted by how fast it leaves each peg.
    cramers_rule(a, b, c, clamp, motion)
    nothing_grazes(a, b, c, motion)
    mix_is_negative(
      determinant(a, b, c),
      dot_product(clamp, motion),
      Triple { x: dot_product(a, motion), y: dot_product(b, motion), z: dot_product(c, motion) },
      Triple {
        x: dot_product(clamp, exits[0].value()),
        y: dot_product(clamp, exits[1].value()),
        z: dot_product(clamp, exits[2].value()),
      },
    )
  }
}

pub proof fn rows_decide() {
  claim every contact: Contact {
    every motion: Triple {
      blocks(contact, motion) == (dot_product(row_of(contact), motion) < 0)
    }
  }
}

proof fn exits_decide(exits: [Motion], a: Contact, b: Contact, c: Contact, clamp: Contact) {
  require are_exits(exits, row_of(a), row_of(b), row_of(c))
  claim if blocks_each(row_of(clamp), exits) { hold_still(a, b, c, clamp) }
  claim every exit in exits {
    if dot_product(row_of(clamp), exit.value()) >= 0 { escapes(exit.value(), a, b, c, clamp) }
  }

  rows_decide()  // This turns what's known of the rows into facts about the contacts.
}

pub proof fn parallel_pegs_dont_hold(a: Contact, b: Contact, c: Contact) {
  require push_in_parallel(a, b, c)
  claim every clamp: Contact { not hold_still(a, b, c, clamp) }

  prove every clamp: Contact { not hold_still(a, b, c, clamp) } by {
    slide = Triple { x: -a.push_y, y: a.push_x, z: 0 }
    prove escapes(slide, a, b, c, clamp) or escapes(vectors.opposite(slide), a, b, c, clamp)
  }
}
