// Looks for a clamp that completes three pegs, without trying each one.
//
// Clamps that push the same way differ only in how they twist the part. If the part can turn past
// one of them, it can turn past all that twist it further that way, so a binary search will do.
import ./clamps { Clamp }
import ./holding { Contact, Nest, Wrench, blocks, escapes, hold_still, row_of }
import ./pegs { Peg }
import ./proofs/paths
import ./rules { Choice }
import ./vectors { Triple }

part proofs/banks

// Clamps with one push, in the order of how far they twist the part counterclockwise.
pub type Bank { clamps: [Clamp] } where clamps.size > 0
  claim is_in_order(@clamps)

// The clamps on an edge's rows are already in that order, and so are those on its columns.
pub fn split(clamps: [Clamp]) -> List<Bank> {
  claim every clamp: Clamp { clamps.has(clamp) == are_among(clamp, result) }

  proof order_carries_on()
  var banks = List<Bank>(), start = 0
  for end in 1..clamps.size + 1 {
    invariant 0 <= start < end, is_in_order(clamps[start..min(end, clamps.size)])
    invariant every clamp: Clamp { clamps[..start].has(clamp) == are_among(clamp, banks) }

    if end < clamps.size and leads_to(clamps[end - 1].wrench, clamps[end].wrench) { continue }
    banks.push(Bank { clamps: clamps[start..end] })
    start = end
  }

  banks
}

fn leads_to(a: Wrench, b: Wrench) -> Bool {
  claim result == are_in_order(a.contact, b.contact)

  a.contact.pushes_like(b.contact)
    and a.row.z.mul_int(b.contact.divisor).compare(b.row.z.mul_int(a.contact.divisor)) <= 0
}

// False if the part can slide past these pegs and any one clamp. That depends only on their pushes.
pub fn stop_slides(banks: [Bank], a: Contact, b: Contact, c: Contact) -> Bool {
  claim result or lets_slide(banks, a, b, c)

  proof sliding_isnt_holding(banks, a, b, c)
  not holding.have_parallel_pushes(a, b, c) and banks.any(bank => bank.stops_slides(a, b, c))
}

pub fn have_holding_clamp(banks: [Bank], a: Peg, b: Peg, c: Peg) -> Bool {
  proved require a.hole != b.hole, a.hole != c.hole, b.hole != c.hole
  claim result == any bank in banks { can_complete(bank.clamps, a, b, c) }

  nest = Nest(a.wrench, b.wrench, c.wrench)
  proof sliding_isnt_holding(banks, nest.a, nest.b, nest.c)
  banks.any(
    bank => bank.stops_slides(nest.a, nest.b, nest.c) and bisect(bank.clamps, nest, a, b, c)
  )
}

fn Bank.stops_slides(self, a: Contact, b: Contact, c: Contact) -> Bool {
  d = @clamps[0].wrench.contact
  are_astride(a, b, c, d)
    and are_astride(b, a, c, d)
    and are_astride(c, a, b, d)
    and are_astride(d, a, b, c)
}

// Some of the others push to the left of the first, and some to its right. If not, the part can
// slide square to it.
fn are_astride(first: Contact, a: Contact, b: Contact, c: Contact) -> Bool {
  (p, q, r) = (leftward(a, first), leftward(b, first), leftward(c, first))
  min(p, min(q, r)) < 0 < max(p, max(q, r))
}

fn leftward(contact: Contact, first: Contact) -> i128 {
  i128(first.push_x) * contact.push_y - i128(first.push_y) * contact.push_x
}

fn bisect(clamps: [Clamp], nest: Nest, a: Peg, b: Peg, c: Peg) -> Bool {
  proved require is_in_order(clamps)
  proved require nest.a == a.wrench.contact, nest.b == b.wrench.contact, nest.c == c.wrench.contact
  proved require a.hole != b.hole, a.hole != c.hole, b.hole != c.hole
  claim result == can_complete(clamps, a, b, c)

  if clamps.is_empty() { return false }
  middle = clamps.size / 2
  (before, clamp, after) = (clamps[..middle], clamps[middle], clamps[middle + 1..])
  match nest.escape(clamp.wrench) {
    some(motion) => {
      proof escapes_half(clamps, middle, motion.value(), a, b, c)
      bisect(if motion.z.sign() < 0 { after } else { before }, nest, a, b, c)
    }
    none => not clamp.has_tip_on([a.hole, b.hole, c.hole])
      or bisect(before, nest, a, b, c)
      or bisect(after, nest, a, b, c)
  }
}
