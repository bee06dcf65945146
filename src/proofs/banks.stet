// Why no clamp that's passed over could hold the part.
part of banks

// They have the same push, and the second twists the part at least as far counterclockwise.
spec fn are_in_order(a: Contact, b: Contact) -> Bool {
  opaque
  a.push_x == b.push_x
    and a.push_y == b.push_y
    and row_of(a).z * b.divisor <= row_of(b).z * a.divisor
}

spec fn is_in_order(clamps: [Clamp]) -> Bool {
  every at, clamp in clamps {
    every earlier in 0..at {
      are_in_order(clamps[earlier].wrench.contact, clamp.wrench.contact)
    }
  }
}

proof fn order_carries_on() {
  claim every a: Contact {
    every b: Contact {
      every c: Contact {
        if are_in_order(a, b) and are_in_order(b, c) { are_in_order(a, c) }
      }
    }
  }
}

pub spec fn are_among(clamp: Clamp, banks: [Bank]) -> Bool {
  any bank in banks { bank.clamps.has(clamp) }
}

pub spec fn can_complete(clamps: [Clamp], a: Peg, b: Peg, c: Peg) -> Bool {
  any clamp in clamps {
    Choice { a, b, c, clamp }.holds() and Choice { a, b, c, clamp }.has_four_points()
  }
}

// No clamp holds the part with a, b and any third peg that pushes as c does.
pub spec fn lets_slide(banks: [Bank], a: Contact, b: Contact, c: Contact) -> Bool {
  every bank in banks { bank.lets_slide(a, b, c) }
}

spec fn Bank.lets_slide(self, a: Contact, b: Contact, c: Contact) -> Bool {
  every third: Contact {
    every clamp in @clamps {
      if c.pushes_like(third) { not hold_still(a, b, third, clamp.wrench.contact) }
    }
  }
}

proof fn slides_square_to(first: Contact, a: Contact, b: Contact, c: Contact, d: Contact) {
  spec slide = Triple { x: -first.push_y, y: first.push_x, z: 0 }

  claim if every one in [a, b, c, d] { leftward(one, first) >= 0 } { escapes(slide, a, b, c, d) }
  claim if every one in [a, b, c, d] { leftward(one, first) <= 0 } {
    escapes(vectors.opposite(slide), a, b, c, d)
  }
}

proof fn sliding_isnt_holding(banks: [Bank], a: Contact, b: Contact, c: Contact) {
  claim every bank in banks {
    if holding.push_in_parallel(a, b, c) or not bank.stops_slides(a, b, c) {
      bank.lets_slide(a, b, c)
    }
  }

  prove every bank in banks {
    every third: Contact {
      every clamp in bank.clamps {
        if c.pushes_like(third)
            and (holding.push_in_parallel(a, b, c) or not bank.stops_slides(a, b, c)) {
          not hold_still(a, b, third, clamp.wrench.contact)
        }
      }
    }
  } by {
    d = clamp.wrench.contact
    prove d.pushes_like(bank.clamps[0].wrench.contact)
    slides_square_to(a, a, b, third, d)
    slides_square_to(b, a, b, third, d)
    slides_square_to(third, a, b, third, d)
    slides_square_to(d, a, b, third, d)
  }
}

proof fn twisting_decides(a: Contact, b: Contact, motion: Triple) {
  require are_in_order(a, b)
  claim if motion.z >= 0 and blocks(b, motion) { blocks(a, motion) }
  claim if motion.z <= 0 and blocks(a, motion) { blocks(b, motion) }

  holding.rows_decide()
  paths.products_cancel(
    vectors.dot_product(row_of(a), motion),
    b.divisor,
    -vectors.dot_product(row_of(b), motion),
    a.divisor,
    motion.z,
    row_of(b).z * a.divisor - row_of(a).z * b.divisor,
  )
}

// A motion that gets past one clamp also gets past all those on one side of it.
proof fn escapes_half(clamps: [Clamp], middle: Int, motion: Triple, a: Peg, b: Peg, c: Peg) {
  require is_in_order(clamps), 0 <= middle < clamps.size

  spec (p, q, r) = (a.wrench.contact, b.wrench.contact, c.wrench.contact)
  spec passed = clamps[middle].wrench.contact

  require escapes(motion, p, q, r, passed)

  claim can_complete(clamps, a, b, c)
    == can_complete(if motion.z < 0 { clamps[middle + 1..] } else { clamps[..middle] }, a, b, c)

  prove every at, clamp in clamps {
    if at == middle or (motion.z < 0) == (at < middle) {
      escapes(motion, p, q, r, clamp.wrench.contact)
    }
  } by {
    if at < middle { twisting_decides(clamp.wrench.contact, passed, motion) }
    if at > middle { twisting_decides(passed, clamp.wrench.contact, motion) }
  }
}
