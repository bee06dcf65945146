// What it means for a peg or a clamp to be properly placed, and for an arrangement to be allowed,
// to hold the part and to rank above another. Only claims use these definitions.
import ./clamps { Clamp }
import ./geometry { Edge, Point, Polygon }
import ./holding { Contact, Motion, escapes, hold_still }
import ./pegs { Peg }
import ./placing { Setup }
import ./plane {
  Spot, is_at, is_between, is_covered, is_same, is_within, misses, rise, run, side, spot_at,
}

pub spec fn spot_of(contact: Contact) -> Spot {
  Spot { x: contact.x, y: contact.y, divisor: contact.divisor }
}

// The contact is on the edge but not at either end, and pushes square to it, toward its left.
pub spec fn presses_on(contact: Contact, edge: Edge) -> Bool {
  (x, y) = (edge.to.x - edge.from.x, edge.to.y - edge.from.y)
  is_within(spot_of(contact), edge)
    and x * contact.push_x + y * contact.push_y == 0
    and x * contact.push_y - y * contact.push_x > 0
}

pub spec fn is_hole(point: Point, setup: Setup) -> Bool {
  point.x % setup.pitch == 0 and point.y % setup.pitch == 0
}

pub spec fn takes_peg(hole: Point, edge: Edge, setup: Setup) -> Bool {
  is_hole(hole, setup)
    and is_within(spot_at(hole), edge)
    and every area in setup.cutter_areas { not is_covered(spot_at(hole), area) }
}

pub spec fn peg_fits(peg: Peg, edge: Edge, setup: Setup) -> Bool {
  takes_peg(peg.hole, edge, setup)
    and is_at(spot_of(peg.wrench.contact), peg.hole)
    and presses_on(peg.wrench.contact, edge)
}

// The clamp runs along a grid line, and comes at the edge from outside.
pub spec fn reaches(clamp: Clamp, edge: Edge) -> Bool {
  tip = clamp.wrench.contact
  (x, y) = (tip.x - clamp.mount.x * tip.divisor, tip.y - clamp.mount.y * tip.divisor)
  presses_on(tip, edge) and (x == 0 or y == 0) and x * tip.push_x + y * tip.push_y > 0
}

// The clamp is mounted in the nearest hole that's at least its length behind its tip.
pub spec fn is_mounted(clamp: Clamp, setup: Setup) -> Bool {
  (mount, tip) = (spot_at(clamp.mount), spot_of(clamp.wrench.contact))
  length = match clamp.heading {
    :right => run(mount, tip)
    :left => run(tip, mount)
    :up => rise(mount, tip)
    :down => rise(tip, mount)
  }

  is_hole(clamp.mount, setup)
    and setup.clamp_length * tip.divisor
      <= length
      < (setup.clamp_length + setup.pitch) * tip.divisor
}

// The square of the cosine of the angle between a clamp and its push, as a fraction. The push is
// square to the edge, so this is 1 if the clamp is too, and near 0 if it lies almost along the
// edge.
pub spec fn squareness(clamp: Clamp) -> (Int, Int) {
  (x, y) = (clamp.wrench.contact.push_x, clamp.wrench.contact.push_y)
  (if clamp.heading is :left | :right { x * x } else { y * y }, x * x + y * y)
}

pub spec fn is_squarer(a: Clamp, b: Clamp) -> Bool {
  opaque
  squareness(a).0 * squareness(b).1 > squareness(b).0 * squareness(a).1
}

pub spec fn is_on_clamp(spot: Spot, clamp: Clamp) -> Bool {
  is_between(spot, spot_at(clamp.mount), spot_of(clamp.wrench.contact))
}

pub spec fn clears(clamp: Clamp, edge: Edge) -> Bool {
  misses(spot_at(clamp.mount), spot_of(clamp.wrench.contact), edge)
}

// No point of the clamp is inside the area or on its border.
pub spec fn avoids(clamp: Clamp, area: Polygon) -> Bool {
  every spot: Spot {
    if is_on_clamp(spot, clamp) { not is_covered(spot, area) }
  }
}

// Apart from its tip, no point of the clamp is inside the part or on its outline.
pub spec fn stays_outside(clamp: Clamp, outline: Polygon) -> Bool {
  every spot: Spot {
    if is_on_clamp(spot, clamp) and not is_same(spot, spot_of(clamp.wrench.contact)) {
      not is_covered(spot, outline)
    }
  }
}

pub spec fn clamp_fits(clamp: Clamp, edge: Edge, setup: Setup) -> Bool {
  is_mounted(clamp, setup)
    and reaches(clamp, edge)
    and (every other in setup.outline.edges { other == edge or clears(clamp, other) })
    and stays_outside(clamp, setup.outline)
    and every area in setup.cutter_areas { avoids(clamp, area) }
}

// Every hole that could take a peg has one.
pub spec fn has_every_peg(pegs: [Peg], setup: Setup) -> Bool {
  every edge in setup.outline.edges {
    every hole: Point {
      if takes_peg(hole, edge, setup) {
        any peg in pegs { peg.hole == hole and peg_fits(peg, edge, setup) }
      }
    }
  }
}

pub spec fn are_in_different_holes(pegs: [Peg]) -> Bool {
  every at, peg in pegs {
    every earlier in 0..at { pegs[earlier].hole != peg.hole }
  }
}

pub spec fn are_same_clamp(a: Clamp, b: Clamp) -> Bool {
  a.mount == b.mount and is_same(spot_of(a.wrench.contact), spot_of(b.wrench.contact))
}

pub spec fn has_clamp(clamps: [Clamp], wanted: Clamp, edge: Edge, setup: Setup) -> Bool {
  any clamp in clamps {
    are_same_clamp(clamp, wanted) and clamp_fits(clamp, edge, setup)
  }
}

// Every clamp that would fit is there.
pub spec fn has_every_clamp(clamps: [Clamp], setup: Setup) -> Bool {
  every edge in setup.outline.edges {
    every wanted: Clamp {
      if clamp_fits(wanted, edge, setup) { has_clamp(clamps, wanted, edge, setup) }
    }
  }
}

// An Arrangement's value, for claims.
pub spec data Choice { a: Peg, b: Peg, c: Peg, clamp: Clamp }

pub spec fn Choice.holds(self) -> Bool {
  hold_still(@a.wrench.contact, @b.wrench.contact, @c.wrench.contact, @clamp.wrench.contact)
}

pub spec fn Choice.allows(self, motion: Motion) -> Bool {
  escapes(
    motion.value(),
    @a.wrench.contact,
    @b.wrench.contact,
    @c.wrench.contact,
    @clamp.wrench.contact,
  )
}

pub spec fn Choice.has_four_points(self) -> Bool {
  tip = spot_of(@clamp.wrench.contact)
  @a.hole != @b.hole
    and @a.hole != @c.hole
    and @b.hole != @c.hole
    and not (is_at(tip, @a.hole) or is_at(tip, @b.hole) or is_at(tip, @c.hole))
}

pub spec fn Choice.is_made_of(self, pegs: [Peg], clamps: [Clamp]) -> Bool {
  pegs.has(@a) and pegs.has(@b) and pegs.has(@c) and clamps.has(@clamp)
}

// Twice the area of the pegs' triangle.
pub spec fn Choice.spread(self) -> Int {
  side(spot_at(@a.hole), spot_at(@b.hole), spot_at(@c.hole)).abs()
}

// It has the larger triangle, or else one that's as large, and the squarer clamp.
pub spec fn Choice.beats(self, other: Choice) -> Bool {
  opaque
  @spread() > other.spread() or (@spread() == other.spread() and is_squarer(@clamp, other.clamp))
}

// Each peg and the clamp is properly placed, and no two of them touch the part at the same point.
pub spec fn is_allowed(choice: Choice, setup: Setup) -> Bool {
  edges = setup.outline.edges
  choice.has_four_points()
    and (any edge in edges { peg_fits(choice.a, edge, setup) })
    and (any edge in edges { peg_fits(choice.b, edge, setup) })
    and (any edge in edges { peg_fits(choice.c, edge, setup) })
    and any edge in edges { clamp_fits(choice.clamp, edge, setup) }
}

// Nothing calls this, but keep it. It proves README.md's promise that the clamp passes over none of
// the three pegs.
pub proof fn clamp_misses_pegs(choice: Choice, setup: Setup) {
  require is_allowed(choice, setup)
  claim not is_on_clamp(spot_at(choice.a.hole), choice.clamp)
  claim not is_on_clamp(spot_at(choice.b.hole), choice.clamp)
  claim not is_on_clamp(spot_at(choice.c.hole), choice.clamp)
}

pub spec fn holds_in(choice: Choice, setup: Setup) -> Bool {
  is_allowed(choice, setup) and choice.holds()
}

pub spec fn is_held(setup: Setup) -> Bool {
  opaque
  any choice: Choice { holds_in(choice, setup) }
}

// The same clamp, and the same holes in any order.
pub spec fn are_alike(a: Choice, b: Choice) -> Bool {
  are_same_clamp(a.clamp, b.clamp) and has_peg(a, b.a) and has_peg(a, b.b) and has_peg(a, b.c)
}

pub spec fn has_peg(choice: Choice, peg: Peg) -> Bool {
  peg.hole == choice.a.hole or peg.hole == choice.b.hole or peg.hole == choice.c.hole
}
