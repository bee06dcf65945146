fn contact(x: Int, y: Int, push_x: Int, push_y: Int) -> Contact { Contact { x, y, push_x, push_y } }

fn small(number: Integer) -> Int { number.to_int() else panic("these tests use small numbers") }

fn find_escape(a: Contact, b: Contact, c: Contact, clamp: Contact) -> (Int, Int, Int)? {
  nest = Nest(Wrench(a), Wrench(b), Wrench(c))
  wrench = Wrench(clamp)
  motion = try nest.escape(wrench)
  (small(motion.x), small(motion.y), small(motion.z))
}

// A 6 by 4 block, with two pegs below it and one on its left.
fn block_escape(clamp: Contact) -> (Int, Int, Int)? {
  find_escape(contact(1, 0, 0, 1), contact(5, 0, 0, 1), contact(0, 2, 1, 0), clamp)
}

test "a clamp on a chamfer pushes a block onto all three pegs" {
  expect block_escape(contact(5, 4, -1, -1)) is none
  expect block_escape(Contact { x: 16, y: 11, divisor: 3, push_x: -1, push_y: -1 }) is none
}

test "a block slides out from under a clamp on its top" {
  expect block_escape(contact(3, 4, 0, -1)) == (4, 0, 0)
}

test "a clamp that leaves one peg with no load doesn't hold" {
  expect block_escape(contact(6, 3, -1, -1)) == (-2, 5, -1)
}

test "a part turns about the point that all of its contacts push toward" {
  expect find_escape(
    contact(-1, 0, 1, 0),
    contact(0, -1, 0, 1),
    contact(1, 1, -1, -1),
    contact(2, 0, -1, 0),
  ) == (0, 0, 1)
}

test "a part slides across the line that all of its pegs push along" {
  expect find_escape(
    contact(0, 0, 1, 0),
    contact(2, 0, -1, 0),
    contact(4, 0, 1, 0),
    contact(1, 1, 0, -1),
  ) == (0, -1, 0)
}

// Few values, so that pushes are often parallel or meet in a point.
type Small = Int where -2 <= it <= 2

data SmallContact { x: Small, y: Small, push_x: Small, push_y: Small }
  where push_x != 0 or push_y != 0

fn is_free(contacts: [Contact], x: Int, y: Int, turn: Int) -> Bool {
  (x, y, turn) != (0, 0, 0)
    and contacts.all(at => (x - turn * at.y) * at.push_x + (y + turn * at.x) * at.push_y >= 0)
}

test "the verdict agrees with trying motions one by one" (drawn: [SmallContact; 4]) {
  contacts = drawn.map(at => contact(at.x, at.y, at.push_x, at.push_y))
  if find_escape(contacts[0], contacts[1], contacts[2], contacts[3]) is some((x, y, turn)) {
    expect is_free(contacts, x, y, turn)
    return
  }

  for x in -8..=8 {
    for y in -8..=8 {
      for turn in -4..=4 { expect not is_free(contacts, x, y, turn) }
    }
  }
}
