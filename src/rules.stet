// What it means for a peg or a clamp to be properly placed. Only claims use these definitions.
import ./clamps { Clamp }
import ./geometry { Edge, Point }
import ./holding { Contact }
import ./pegs { Peg }
import ./placing { Setup }

// Any point at all with rational coordinates, (x / divisor, y / divisor).
pub spec data Spot { x: Int, y: Int, divisor: Int }

pub spec fn spot_of(contact: Contact) -> Spot {
  Spot { x: contact.x, y: contact.y, divisor: contact.divisor }
}

pub spec fn is_at(spot: Spot, point: Point) -> Bool {
  spot.x == point.x * spot.divisor and spot.y == point.y * spot.divisor
}

pub spec fn are_either_side_of_zero(a: Int, b: Int) -> Bool { a <= 0 <= b or b <= 0 <= a }

pub spec fn is_on_edge(spot: Spot, edge: Edge) -> Bool {
  (x, y) = (spot.x - edge.from.x * spot.divisor, spot.y - edge.from.y * spot.divisor)
  spot.divisor > 0
    and x * (edge.to.y - edge.from.y) == y * (edge.to.x - edge.from.x)
    and are_either_side_of_zero(x, spot.x - edge.to.x * spot.divisor)
    and are_either_side_of_zero(y, spot.y - edge.to.y * spot.divisor)
}

// The contact is on the edge but not at either end, and pushes square to it, toward its left.
pub spec fn presses_on(contact: Contact, edge: Edge) -> Bool {
  spot = spot_of(contact)
  (run, rise) = (edge.to.x - edge.from.x, edge.to.y - edge.from.y)
  is_on_edge(spot, edge)
    and not (is_at(spot, edge.from) or is_at(spot, edge.to))
    and run * contact.push_x + rise * contact.push_y == 0
    and run * contact.push_y - rise * contact.push_x > 0
}

pub spec fn is_hole(point: Point, setup: Setup) -> Bool {
  point.x % setup.pitch == 0 and point.y % setup.pitch == 0
}

pub spec fn peg_fits(peg: Peg, edge: Edge, setup: Setup) -> Bool {
  is_hole(peg.hole, setup)
    and is_at(spot_of(peg.wrench.contact), peg.hole)
    and presses_on(peg.wrench.contact, edge)
    and every area in setup.cutter_areas { not area.covers(peg.hole) }
}

// The clamp runs along a grid line, and comes at the edge from outside.
pub spec fn reaches(clamp: Clamp, edge: Edge) -> Bool {
  tip = clamp.wrench.contact
  (x, y) = (tip.x - clamp.mount.x * tip.divisor, tip.y - clamp.mount.y * tip.divisor)
  presses_on(tip, edge) and (x == 0 or y == 0) and x * tip.push_x + y * tip.push_y > 0
}

pub spec fn is_on_clamp(spot: Spot, clamp: Clamp) -> Bool {
  tip = clamp.wrench.contact
  are_either_side_of_zero(
    spot.x - clamp.mount.x * spot.divisor,
    spot.x * tip.divisor - tip.x * spot.divisor,
  )
    and are_either_side_of_zero(
      spot.y - clamp.mount.y * spot.divisor,
      spot.y * tip.divisor - tip.y * spot.divisor,
    )
}

pub spec fn clears(clamp: Clamp, edge: Edge) -> Bool {
  every spot: Spot { not (is_on_edge(spot, edge) and is_on_clamp(spot, clamp)) }
}

pub spec fn clamp_fits(clamp: Clamp, edge: Edge, setup: Setup) -> Bool {
  is_hole(clamp.mount, setup)
    and reaches(clamp, edge)
    and (every other in setup.outline.edges { other == edge or clears(clamp, other) })
    and every area in setup.cutter_areas {
      not area.covers(clamp.mount) and every border in area.edges { clears(clamp, border) }
    }
}
