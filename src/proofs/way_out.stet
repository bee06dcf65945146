// Why two signs say whether a turn drives a contact into the part.
part of way_out

// How fast the part leaves the contact.
spec fn leaving_speed(contact: Contact, motion: Triple) -> Int {
  dot_product(row_of(contact), motion)
}

// Positive if the turn's center is on the part's side of the contact's edge.
spec fn center_depth(contact: Contact, motion: Triple) -> Int {
  along_edge = Triple {
    x: contact.push_y * contact.divisor,
    y: -contact.push_x * contact.divisor,
    z: -contact.x * contact.push_x - contact.y * contact.push_y,
  }

  if motion.z < 0 { -dot_product(along_edge, motion) } else { dot_product(along_edge, motion) }
}

proof fn depth_is_linear(contact: Contact, motion: Triple, angle: Angle) {
  require motion.z != 0
  claim depth_after_turn(contact, motion, angle)
    == 2 * (center_depth(contact, motion) - angle.fineness * leaving_speed(contact, motion))
}

proof fn when_turns_clear(contact: Contact, motion: Triple) {
  spec (speed, depth) = (leaving_speed(contact, motion), center_depth(contact, motion))
  claim stays_clear(contact, motion)
    == (speed > 0 or (speed == 0 and (motion.z == 0 or depth <= 0)))

  if motion.z == 0 { return }
  if speed > 0 or (speed == 0 and depth <= 0) {
    // Any turn that's this fine, or finer, leaves the contact outside the part.
    prove every angle: Angle {
      if angle.fineness >= depth.abs() { depth_after_turn(contact, motion, angle) <= 0 }
    } by {
      depth_is_linear(contact, motion, angle)
    }

    prove clears_up_to(contact, motion, Angle { fineness: depth.abs() })
  } else {
    prove every widest: Angle { not clears_up_to(contact, motion, widest) } by {
      angle = Angle { fineness: max(widest.fineness, depth.abs() + 1) }
      depth_is_linear(contact, motion, angle)
    }
  }
}
