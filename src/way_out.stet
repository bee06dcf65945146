// Chooses the motion to show for four contacts that don't hold a part. Determinants only judge a
// motion's first instant, and a turn that starts by grazing a contact often swings into it.
import big { Integer }
import ./holding { Contact, Motion, Wrench, blocks, row_of }
import ./placing { Distance }
import ./rounding { has_nearest_center }
import ./vectors { Triple, dot_product, is_nonzero }

part proofs/way_out

// An angle of 2 * atan(1 / fineness), whose sine and cosine are fractions.
spec data Angle { fineness: Int }

// Positive if the contact is past its edge, and so in the part, once the part has turned by the
// angle. As the part sees it, the contact has turned the other way.
spec fn depth_after_turn(contact: Contact, motion: Triple, angle: Angle) -> Int {
  (sense, fineness) = (motion.z.sign(), angle.fineness)
  (cos, sin, whole) = (fineness * fineness - 1, -2 * fineness * sense, fineness * fineness + 1)

  // This runs from the turn's center to the contact, and only its direction matters.
  x = sense * (contact.x * motion.z + motion.y * contact.divisor)
  y = sense * (contact.y * motion.z - motion.x * contact.divisor)
  (x * cos - y * sin - x * whole) * contact.push_x
    + (x * sin + y * cos - y * whole) * contact.push_y
}

spec fn clears_up_to(contact: Contact, motion: Triple, widest: Angle) -> Bool {
  every angle: Angle {
    if angle.fineness >= widest.fineness { depth_after_turn(contact, motion, angle) <= 0 }
  }
}

// The part can go some way, and not just start, before the contact is past its edge.
pub spec fn stays_clear(contact: Contact, motion: Triple) -> Bool {
  if motion.z == 0 {
    not blocks(contact, motion)
  } else {
    any widest: Angle { clears_up_to(contact, motion, widest) }
  }
}

pub spec fn can_start(motion: Triple, wrenches: [Wrench]) -> Bool {
  is_nonzero(motion) and every wrench in wrenches { not blocks(wrench.contact, motion) }
}

pub spec fn can_go_on(motion: Triple, wrenches: [Wrench]) -> Bool {
  every wrench in wrenches { stays_clear(wrench.contact, motion) }
}

pub type WayOut { pub readonly motion: Motion, pub readonly jams: Bool }

// Returns `start` if the part can make that motion, or else another slide or turn that it can make.
// If there's none, it returns `start` and says that it jams.
pub fn find(wrenches: [Wrench], start: Motion) -> WayOut {
  proved require can_start(start.value(), wrenches)
  claim can_start(result.motion.value(), wrenches)
  claim result.jams == not can_go_on(result.motion.value(), wrenches)

  if is_free(start, wrenches) { return WayOut { motion: start, jams: false } }

  // If the part can slide at all, it can slide along the edge that one of the contacts is on.
  for wrench in wrenches {
    if either_way(slide_past(wrench), wrenches) is some(motion) {
      return WayOut { motion, jams: false }
    }
  }

  for wrench in wrenches {
    if either_way(turn_about(wrench.contact), wrenches) is some(motion) {
      return WayOut { motion, jams: false }
    }
  }

  middle = middle_turn(start, wrenches)
  if is_free(middle, wrenches) { return WayOut { motion: middle, jams: false } }
  WayOut { motion: start, jams: true }
}

// Rounds a turn's center, if the part can do just the same about the new one. A center is often
// right on a contact's line of push, and then the least step to one side has the turn blocked.
pub fn WayOut.rounded(self, wrenches: [Wrench], scale: Distance) -> WayOut {
  proved require can_start(@motion.value(), wrenches)
  proved require @jams == not can_go_on(@motion.value(), wrenches)
  claim can_start(result.motion.value(), wrenches)
  claim result.jams == @jams, result.jams == not can_go_on(result.motion.value(), wrenches)
  claim result.motion == @motion
    or has_nearest_center(result.motion.value(), @motion.value(), scale)

  if @motion.z.is_zero() { return self }
  motion = rounding.about_nearest_center(@motion, scale)
  is_as_true = is_unblocked(motion, wrenches) and is_free(motion, wrenches) != @jams
  if is_as_true { WayOut { motion, jams: @jams } } else { self }
}

fn is_free(motion: Motion, wrenches: [Wrench]) -> Bool {
  claim result == (can_start(motion.value(), wrenches) and can_go_on(motion.value(), wrenches))

  is_unblocked(motion, wrenches) and wrenches.all(wrench => clears(wrench, motion))
}

fn is_unblocked(motion: Motion, wrenches: [Wrench]) -> Bool {
  claim result == can_start(motion.value(), wrenches)

  proof holding.rows_decide()
  not motion.is_zero() and wrenches.all(wrench => wrench.row.dot_sign(motion) >= 0)
}

// A turn that grazes a contact swings into it if its center is on the part's side of the edge.
fn clears(wrench: Wrench, motion: Motion) -> Bool {
  claim result == stays_clear(wrench.contact, motion.value())

  contact = wrench.contact
  proof when_turns_clear(contact, motion.value())
  leaving = wrench.row.dot_sign(motion)
  if leaving != 0 or motion.z.is_zero() { return leaving >= 0 }
  along_edge = Wrench(Contact { ..contact, push_x: contact.push_y, push_y: -contact.push_x })
  sweep = along_edge.row.dot_sign(motion)
  if motion.z.negative { sweep >= 0 } else { sweep <= 0 }
}

fn either_way(motion: Motion, wrenches: [Wrench]) -> Motion? {
  [motion, motion.negated()].first_where(way => is_free(way, wrenches))
}

fn slide_past(wrench: Wrench) -> Motion {
  Motion { x: wrench.row.y, y: wrench.row.x.neg(), z: Integer.from_int(0) }
}

fn turn_about(contact: Contact) -> Motion {
  Motion {
    x: Integer.from_i128(contact.y),
    y: Integer.from_i128(contact.x).neg(),
    z: Integer.from_int(contact.divisor),
  }
}

// If the part can't slide, the centers that it can start to turn about make a convex region, with
// corners where two lines of push cross. A center in its middle grazes only the contacts that all
// of them do. If that jams, only a center between two contacts in a slot could do better, and then
// so does one of those contacts.
fn middle_turn(start: Motion, wrenches: [Wrench]) -> Motion {
  var middle = start
  for at, wrench in wrenches {
    for other in wrenches[..at] {
      crossing = wrench.row.cross(other.row)
      corner = if crossing.z.negative == start.z.negative { crossing } else { crossing.negated() }
      if is_unblocked(corner, wrenches) { middle = halfway(middle, corner) }
    }
  }

  middle
}

// Of two turns in the same sense, the turn about the point that's halfway between their centers.
fn halfway(a: Motion, b: Motion) -> Motion {
  (weight_a, weight_b) = (b.z.abs(), a.z.abs())
  Motion {
    x: a.x.mul(weight_a).add(b.x.mul(weight_b)),
    y: a.y.mul(weight_a).add(b.y.mul(weight_b)),
    z: a.z.mul(weight_a).add(b.z.mul(weight_b)),
  }
}
