// Decides whether three pegs and a clamp hold a part, with no friction.
import big { Integer }
import ./vectors { Triple, Vector, cross_product, determinant, dot_product, is_nonzero }

part proofs/holding

// The part's velocity as it starts to move: the point at the origin moves by (x, y), while the part
// turns counterclockwise by z. Only the proportions matter.
pub type Motion = Vector

// A point of the part's outline, (x / divisor, y / divisor), and the direction in which something
// that touches it there pushes. A clamp can touch a slanted edge between whole numbers.
pub data Contact { x: i128, y: i128, divisor: Int = 1, push_x: Int, push_y: Int }
  where divisor > 0 and (push_x != 0 or push_y != 0)

pub fn Contact.pushes_like(self, other: Contact) -> Bool {
  @push_x == other.push_x and @push_y == other.push_y
}

// A contact blocks a motion if the point that it touches would move against its push.
pub spec fn blocks(contact: Contact, motion: Triple) -> Bool {
  velocity_x = motion.x * contact.divisor - motion.z * contact.y
  velocity_y = motion.y * contact.divisor + motion.z * contact.x
  velocity_x * contact.push_x + velocity_y * contact.push_y < 0
}

// The motion moves the part, and none of the four contacts blocks it.
pub spec fn escapes(motion: Triple, a: Contact, b: Contact, c: Contact, d: Contact) -> Bool {
  is_nonzero(motion)
    and not (blocks(a, motion) or blocks(b, motion) or blocks(c, motion) or blocks(d, motion))
}

pub spec fn hold_still(a: Contact, b: Contact, c: Contact, d: Contact) -> Bool {
  every motion: Triple { not escapes(motion, a, b, c, d) }
}

pub spec fn push_in_parallel(a: Contact, b: Contact, c: Contact) -> Bool {
  a.push_x * b.push_y == a.push_y * b.push_x and a.push_x * c.push_y == a.push_y * c.push_x
}

// A part can slide either way past three such pegs, and no clamp blocks both.
pub fn have_parallel_pushes(a: Contact, b: Contact, c: Contact) -> Bool {
  claim result == push_in_parallel(a, b, c)

  i128(a.push_x) * b.push_y == i128(a.push_y) * b.push_x
    and i128(a.push_x) * c.push_y == i128(a.push_y) * c.push_x
}

// A contact's force and its moment about the origin, which make one row of a determinant.
pub type Wrench { pub readonly contact: Contact, pub readonly row: Vector }
  claim @row.value() == row_of(@contact)

pub spec fn row_of(contact: Contact) -> Triple {
  Triple {
    x: contact.push_x * contact.divisor,
    y: contact.push_y * contact.divisor,
    z: contact.x * contact.push_y - contact.y * contact.push_x,
  }
}

pub fn Wrench.new(contact: Contact) -> Wrench {
  claim result.contact == contact

  force_x = Integer.from_int(contact.push_x).mul_int(contact.divisor)
  force_y = Integer.from_int(contact.push_y).mul_int(contact.divisor)
  moment = Integer.from_i128(contact.x)
    .mul_int(contact.push_y)
    .sub(Integer.from_i128(contact.y).mul_int(contact.push_x))
  Wrench { contact, row: Vector { x: force_x, y: force_y, z: moment } }
}

// Three pegs, and the few ways out of them that a clamp has to block. These are worked out once,
// and then tried against many clamps.
pub type Nest {
  pub readonly a: Contact,
  pub readonly b: Contact,
  pub readonly c: Contact,
  exits: List<Motion>,
}
  claim are_exits(@exits, row_of(@a), row_of(@b), row_of(@c))

pub fn Nest.new(a: Wrench, b: Wrench, c: Wrench) -> Nest {
  claim result.a == a.contact and result.b == b.contact and result.c == c.contact

  Nest { a: a.contact, b: b.contact, c: c.contact, exits: find_exits(a.row, b.row, c.row) }
}

// Returns a motion that neither the pegs nor the clamp block, or none if they hold the part.
pub fn Nest.escape(self, clamp: Wrench) -> read Motion? {
  from self
  claim if result is some(motion) { escapes(motion.value(), @a, @b, @c, clamp.contact) }
  claim if result is none { hold_still(@a, @b, @c, clamp.contact) }

  proof exits_decide(@exits, @a, @b, @c, clamp.contact)

  // An exit is the cross product of two pegs' rows, so this is their determinant with the clamp's.
  @exits.first_where(exit => clamp.row.dot_sign(exit) >= 0)
}

// If the pegs' determinant isn't 0, each exit leaves one peg and grazes the other two, and every
// motion that the pegs allow is a mix of those three. If it's 0, some motion grazes all three pegs,
// and no clamp can block both that and its reverse.
fn find_exits(a: Vector, b: Vector, c: Vector) -> List<Motion> {
  proved require has_force(a.value())
  claim are_exits(result, a.value(), b.value(), c.value())

  sign = a.dot_sign(b.cross(c))
  if sign == 0 {
    motion = grazing_motion(a, b, c)
    return [motion, motion.negated()]
  }

  if sign < 0 { exits_in_order(a, c, b) } else { exits_in_order(a, b, c) }
}

fn exits_in_order(a: Vector, b: Vector, c: Vector) -> List<Motion> {
  proved require determinant(a.value(), b.value(), c.value()) > 0
  claim are_exits(result, a.value(), b.value(), c.value()) by {
    cross_products_are_exits(result, a.value(), b.value(), c.value())
  }

  [b.cross(c), c.cross(a), a.cross(b)]
}

// Returns a motion that neither presses on nor leaves any of three pegs whose determinant is 0.
fn grazing_motion(a: Vector, b: Vector, c: Vector) -> Motion {
  proved require has_force(a.value()), determinant(a.value(), b.value(), c.value()) == 0
  claim grazes(result.value(), a.value(), b.value(), c.value())

  past_b = a.cross(b)
  if not past_b.is_zero() { return past_b }
  past_c = a.cross(c)
  if not past_c.is_zero() { return past_c }

  // All three push along one line, so the part slides across it.
  Vector { x: a.y.neg(), y: a.x, z: Integer.from_int(0) }
}
