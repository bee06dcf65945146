// The order in which the arrangements that hold a part are listed.
import ./arrangements { Fixture }
import ./clamps { Clamp }
import ./rules { Choice, is_squarer }

part proofs/ranking

// Pegs that are far apart locate a part more accurately, and a square clamp isn't pushed sideways.
pub fn ranks_above(a: Fixture, b: Fixture) -> Bool {
  claim result == a.arrangement.choice().beats(b.arrangement.choice())

  (spread, other_spread) = (a.arrangement.spread(), b.arrangement.spread())
  if spread != other_spread { return spread > other_spread }
  a.arrangement.clamp.is_squarer_than(b.arrangement.clamp.value)
}

pub spec fn is_best_first(fixtures: [Fixture]) -> Bool {
  every at, fixture in fixtures {
    every earlier in 0..at {
      not fixture.arrangement.choice().beats(fixtures[earlier].arrangement.choice())
    }
  }
}

pub spec fn count_as_good(fixtures: [Fixture], choice: Choice) -> Int {
  fixtures.count(fixture => not choice.beats(fixture.arrangement.choice()))
}

// The choice is among the fixtures, or else `limit` of them are at least as good.
pub spec fn is_kept_or_beaten(choice: Choice, fixtures: [Fixture], limit: Int) -> Bool {
  (any fixture in fixtures { fixture.arrangement.choice() == choice })
    or count_as_good(fixtures, choice) >= limit
}
