// The list of every arrangement, in the order that loops over the pegs and clamps reach them.
import ../clamps { Clamp }
import ../pegs { Peg }
import ../rules { Choice }

// Each three pegs with each clamp whose tip isn't on one of them.
pub spec fn choices(pegs: [Peg], clamps: [Clamp]) -> [Choice] {
  choices_before(pegs, clamps, pegs.size)
}

// Those whose first peg comes before `end`.
pub spec fn choices_before(pegs: [Peg], clamps: [Clamp], end: Int) -> [Choice] {
  if not (0 < end <= pegs.size) { return [] }
  choices_before(pegs, clamps, end - 1) + with_peg(pegs[end - 1], pegs, clamps, end, pegs.size)
}

// Those with the peg a, and a second from `start` up to `end`.
pub spec fn with_peg(a: Peg, pegs: [Peg], clamps: [Clamp], start: Int, end: Int) -> [Choice] {
  if not (0 <= start < end <= pegs.size) { return [] }
  with_peg(a, pegs, clamps, start, end - 1)
    + with_pair(a, pegs[end - 1], pegs, clamps, end, pegs.size)
}

// Those with the pegs a and b, and a third from `start` up to `end`.
pub spec fn with_pair(
  a: Peg,
  b: Peg,
  pegs: [Peg],
  clamps: [Clamp],
  start: Int,
  end: Int,
) -> [Choice] {
  if not (0 <= start < end <= pegs.size) { return [] }
  with_pair(a, b, pegs, clamps, start, end - 1) + with_trio(a, b, pegs[end - 1], clamps)
}

pub spec fn with_trio(a: Peg, b: Peg, c: Peg, clamps: [Clamp]) -> [Choice] {
  clamp = clamps.last() else return []
  choice = Choice { a, b, c, clamp }
  with_trio(a, b, c, clamps[..clamps.size - 1])
    + if choice.has_four_points() { [choice] } else { [] }
}

pub proof fn trio_is_complete(a: Peg, b: Peg, c: Peg, clamps: [Clamp]) {
  claim every choice: Choice {
    with_trio(a, b, c, clamps).has(choice)
      == (choice.a == a
        and choice.b == b
        and choice.c == c
        and clamps.has(choice.clamp)
        and choice.has_four_points())
  }

  if clamps.size > 0 { trio_is_complete(a, b, c, clamps[..clamps.size - 1]) }
}

proof fn pair_is_complete(a: Peg, b: Peg, pegs: [Peg], clamps: [Clamp], start: Int, end: Int) {
  require 0 <= start <= end <= pegs.size
  claim every choice: Choice {
    with_pair(a, b, pegs, clamps, start, end).has(choice)
      == (choice.a == a
        and choice.b == b
        and clamps.has(choice.clamp)
        and choice.has_four_points()
        and any third in start..end { choice.c == pegs[third] })
  }

  if start < end {
    pair_is_complete(a, b, pegs, clamps, start, end - 1)
    trio_is_complete(a, b, pegs[end - 1], clamps)
  }
}

proof fn peg_is_complete(a: Peg, pegs: [Peg], clamps: [Clamp], start: Int, end: Int) {
  require 0 <= start <= end <= pegs.size
  claim every choice: Choice {
    with_peg(a, pegs, clamps, start, end).has(choice)
      == (choice.a == a
        and clamps.has(choice.clamp)
        and choice.has_four_points()
        and any second in start..end {
          choice.b == pegs[second]
            and any third in second + 1..pegs.size { choice.c == pegs[third] }
        })
  }

  if start < end {
    peg_is_complete(a, pegs, clamps, start, end - 1)
    pair_is_complete(a, pegs[end - 1], pegs, clamps, end, pegs.size)
  }
}

// Its pegs are in the list, in the list's order, and the first comes before `end`.
pub spec fn has_pegs_from(choice: Choice, pegs: [Peg], end: Int) -> Bool {
  any first in 0..min(end, pegs.size) {
    choice.a == pegs[first] and any second in first + 1..pegs.size {
      choice.b == pegs[second] and any third in second + 1..pegs.size { choice.c == pegs[third] }
    }
  }
}

proof fn start_is_complete(pegs: [Peg], clamps: [Clamp], end: Int) {
  require 0 <= end <= pegs.size
  claim every choice: Choice {
    choices_before(pegs, clamps, end).has(choice)
      == (has_pegs_from(choice, pegs, end)
        and clamps.has(choice.clamp)
        and choice.has_four_points())
  }

  if end > 0 {
    start_is_complete(pegs, clamps, end - 1)
    peg_is_complete(pegs[end - 1], pegs, clamps, end, pegs.size)
  }
}

pub proof fn choices_are_complete(pegs: [Peg], clamps: [Clamp]) {
  claim every choice: Choice {
    choices(pegs, clamps).has(choice)
      == (has_pegs_from(choice, pegs, pegs.size)
        and clamps.has(choice.clamp)
        and choice.has_four_points())
  }

  start_is_complete(pegs, clamps, pegs.size)
}
