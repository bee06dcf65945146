// Why any arrangement that the rules allow, and that holds the part, has a stand-in among those
// that are made of the pegs and clamps that were found.
import ../clamps { Clamp }
import ../geometry { Edge }
import ../holding { Contact, blocks }
import ../pegs { Peg }
import ../placing { Setup }
import ../plane { is_same, rise, run, spot_at }
import ../rules {
  Choice, are_alike, are_same_clamp, clamp_fits, has_every_clamp, has_every_peg, is_allowed,
  peg_fits, presses_on, spot_of,
}
import ../vectors { Triple }
import ./choices { choices, choices_are_complete }
import ./fitting { parallel_edges_are_pushed_alike }
import ./paths { products_cancel }

spec fn act_alike(a: Contact, b: Contact) -> Bool {
  every motion: Triple { blocks(a, motion) == blocks(b, motion) }
}

// How fast a contact's point moves toward its edge's left, times its divisor.
spec fn speed_inward(contact: Contact, edge: Edge, motion: Triple) -> Int {
  (edge.to.x - edge.from.x) * (motion.y * contact.divisor + motion.z * contact.x)
    - (edge.to.y - edge.from.y) * (motion.x * contact.divisor - motion.z * contact.y)
}

proof fn edge_decides(contact: Contact, edge: Edge, motion: Triple) {
  require presses_on(contact, edge)
  claim blocks(contact, motion) == (speed_inward(contact, edge, motion) < 0)
}

// How a contact's point and push are scaled makes no difference.
proof fn same_place_acts_alike(a: Contact, b: Contact, edge: Edge) {
  require presses_on(a, edge), presses_on(b, edge), is_same(spot_of(a), spot_of(b))
  claim act_alike(a, b)

  prove every motion: Triple { blocks(a, motion) == blocks(b, motion) } by {
    // Each blocks a motion just if its point moves outward, and they're at the same point.
    edge_decides(a, edge, motion)
    edge_decides(b, edge, motion)
    (p, q) = (spot_of(a), spot_of(b))
    slip = (edge.to.x - edge.from.x) * run(p, q) + (edge.to.y - edge.from.y) * rise(p, q)
    products_cancel(
      speed_inward(a, edge, motion),
      b.divisor,
      -speed_inward(b, edge, motion),
      a.divisor,
      motion.z,
      slip,
    )
  }
}

spec fn stands_in(peg: Peg, wanted: Peg) -> Bool {
  peg.hole == wanted.hole and act_alike(peg.wrench.contact, wanted.wrench.contact)
}

proof fn peg_was_found(pegs: [Peg], wanted: Peg, setup: Setup) {
  require has_every_peg(pegs, setup),
    any edge in setup.outline.edges { peg_fits(wanted, edge, setup) }
  claim any peg in pegs { stands_in(peg, wanted) }

  edge = setup.outline.edges.first_where(edge => peg_fits(wanted, edge, setup)) else return
  peg = pegs.first_where(peg => peg.hole == wanted.hole and peg_fits(peg, edge, setup)) else return
  paths.in_order(spot_of(peg.wrench.contact), spot_at(peg.hole), spot_of(wanted.wrench.contact))
  same_place_acts_alike(peg.wrench.contact, wanted.wrench.contact, edge)
}

spec fn clamp_stands_in(clamp: Clamp, wanted: Clamp) -> Bool {
  are_same_clamp(clamp, wanted)
    and act_alike(clamp.wrench.contact, wanted.wrench.contact)
    and not rules.is_squarer(wanted, clamp)
}

proof fn same_clamp_is_as_square(a: Clamp, b: Clamp, edge: Edge, setup: Setup) {
  require are_same_clamp(a, b), rules.is_mounted(a, setup), rules.is_mounted(b, setup)
  require rules.reaches(a, edge), rules.reaches(b, edge)
  claim not rules.is_squarer(b, a)

  (p, q) = (a.wrench.contact, b.wrench.contact)
  paths.in_order(spot_at(a.mount), spot_of(p), spot_of(q))
  prove a.heading == b.heading
  parallel_edges_are_pushed_alike(p, q, edge, edge)
}

proof fn clamp_was_found(clamps: [Clamp], wanted: Clamp, setup: Setup) {
  require has_every_clamp(clamps, setup),
    any edge in setup.outline.edges { clamp_fits(wanted, edge, setup) }
  claim any clamp in clamps { clamp_stands_in(clamp, wanted) }

  edge = setup.outline.edges.first_where(edge => clamp_fits(wanted, edge, setup)) else return
  clamp = clamps.first_where(
    clamp => are_same_clamp(clamp, wanted) and clamp_fits(clamp, edge, setup)
  ) else return
  same_place_acts_alike(clamp.wrench.contact, wanted.wrench.contact, edge)
  same_clamp_is_as_square(clamp, wanted, edge, setup)
}

pub spec fn does_the_same(choice: Choice, wanted: Choice) -> Bool {
  are_alike(choice, wanted)
    and choice.holds()
    and choice.has_four_points()
    and choice.spread() == wanted.spread()
    and not wanted.beats(choice)
}

proof fn stand_ins_do_the_same(choice: Choice, wanted: Choice) {
  require stands_in(choice.a, wanted.a),
    stands_in(choice.b, wanted.b),
    stands_in(choice.c, wanted.c)
  require clamp_stands_in(choice.clamp, wanted.clamp), wanted.holds(), wanted.has_four_points()
  claim does_the_same(choice, wanted)

  (tip, wanted_tip) = (spot_of(choice.clamp.wrench.contact), spot_of(wanted.clamp.wrench.contact))
  paths.in_order(tip, wanted_tip, spot_at(wanted.a.hole))
  paths.in_order(tip, wanted_tip, spot_at(wanted.b.hole))
  paths.in_order(tip, wanted_tip, spot_at(wanted.c.hole))
}

// `choices` takes three pegs in the order of their list.
proof fn is_listed_in_some_order(
  pegs: [Peg],
  clamps: [Clamp],
  a: Int,
  b: Int,
  c: Int,
  clamp: Clamp,
  wanted: Choice,
) {
  require 0 <= a < pegs.size, 0 <= b < pegs.size, 0 <= c < pegs.size, clamps.has(clamp)
  require does_the_same(Choice { a: pegs[a], b: pegs[b], c: pegs[c], clamp }, wanted)
  claim any choice in choices(pegs, clamps) { does_the_same(choice, wanted) }
  decreases (a, b)

  if b < a {
    is_listed_in_some_order(pegs, clamps, b, a, c, clamp, wanted)
  } else if c < b {
    is_listed_in_some_order(pegs, clamps, a, c, b, clamp, wanted)
  } else {
    choices_are_complete(pegs, clamps)
    prove choices(pegs, clamps).has(Choice { a: pegs[a], b: pegs[b], c: pegs[c], clamp })
  }
}

pub proof fn has_stand_in(pegs: [Peg], clamps: [Clamp], wanted: Choice, setup: Setup) {
  require has_every_peg(pegs, setup), has_every_clamp(clamps, setup)
  require is_allowed(wanted, setup), wanted.holds()
  claim any choice in choices(pegs, clamps) { does_the_same(choice, wanted) }

  peg_was_found(pegs, wanted.a, setup)
  peg_was_found(pegs, wanted.b, setup)
  peg_was_found(pegs, wanted.c, setup)
  clamp_was_found(clamps, wanted.clamp, setup)
  a = pegs.find_where(peg => stands_in(peg, wanted.a)) else return
  b = pegs.find_where(peg => stands_in(peg, wanted.b)) else return
  c = pegs.find_where(peg => stands_in(peg, wanted.c)) else return
  clamp = clamps.first_where(clamp => clamp_stands_in(clamp, wanted.clamp)) else return
  stand_ins_do_the_same(Choice { a: pegs[a], b: pegs[b], c: pegs[c], clamp }, wanted)
  is_listed_in_some_order(pegs, clamps, a, b, c, clamp, wanted)
}
