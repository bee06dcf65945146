// Tries every three pegs with every clamp.
import ./clamps { Clamp }
import ./geometry
import ./holding { Motion, Nest }
import ./pegs { Peg }
import ./placing { Distance }
import ./proofs/choices {
  choices, choices_are_complete, choices_before, with_pair, with_peg, with_trio,
}
import ./rounding { Notation }
import ./rules { Choice, are_in_different_holes, is_squarer }
import ./way_out { WayOut, can_go_on }

part proofs/search

pub data Arrangement { a: Frozen<Peg>, b: Frozen<Peg>, c: Frozen<Peg>, clamp: Frozen<Clamp> }

pub spec fn Arrangement.choice(self) -> Choice {
  Choice { a: @a.value, b: @b.value, c: @c.value, clamp: @clamp.value }
}

pub spec fn is_best_first(fixtures: [Fixture]) -> Bool {
  every at, fixture in fixtures {
    every earlier in 0..at {
      not fixture.arrangement.choice().beats(fixtures[earlier].arrangement.choice())
    }
  }
}

pub spec fn count_as_good(fixtures: [Fixture], choice: Choice) -> Int {
  fixtures.count(fixture => not choice.beats(fixture.arrangement.choice()))
}

// The choice is among the fixtures, or else `limit` of them are at least as good.
pub spec fn is_kept_or_beaten(choice: Choice, fixtures: [Fixture], limit: Int) -> Bool {
  (any fixture in fixtures { fixture.arrangement.choice() == choice })
    or count_as_good(fixtures, choice) >= limit
}

// An arrangement that holds the part.
pub type Fixture { pub readonly arrangement: Arrangement }
  claim @arrangement.choice().holds(), @arrangement.choice().has_four_points()

pub type Rejection { pub readonly arrangement: Arrangement, pub readonly motion: read Motion }
  claim @arrangement.choice().allows(@motion), @arrangement.choice().has_four_points()

// The motion to show for a rejection, and whether it jams once it has started.
pub fn Rejection.way_out(self, scale: Distance, notation: Notation) -> WayOut {
  spec choice = @arrangement.choice()
  claim choice.allows(result.motion)
  claim result.jams == not can_go_on(result.motion.value(), [
    choice.a.wrench,
    choice.b.wrench,
    choice.c.wrench,
    choice.clamp.wrench,
  ])

  Arrangement { a, b, c, clamp } = @arrangement
  wrenches = [a.wrench, b.wrench, c.wrench, clamp.wrench]
  way = way_out.find(wrenches, @motion)
  if notation is :decimals { way.rounded(wrenches, scale) } else { way }
}

type Verdict = accepted(Fixture) | rejected(Rejection)

// Returns none if the clamp's tip is on one of the pegs. As a call, it would slow a search by 6%.
inline fn judge(take arrangement: Arrangement, nest: Nest) -> Verdict? {
  from nest
  spec choice = (old arrangement).choice()
  proved require nest.a == choice.a.wrench.contact,
    nest.b == choice.b.wrench.contact,
    nest.c == choice.c.wrench.contact
  proved require choice.a.hole != choice.b.hole,
    choice.a.hole != choice.c.hole,
    choice.b.hole != choice.c.hole
  claim if result is some(verdict) { verdict.choice() == choice }
  claim (result is none) == not choice.has_four_points()

  if arrangement.has_clamp_on_peg() { return none }
  match nest.escape(arrangement.clamp.wrench) {
    some(motion) => :rejected(Rejection { arrangement, motion })
    none => :accepted(Fixture { arrangement })
  }
}

pub fn Arrangement.holes(self) -> [geometry.Point; 3] { [@a.hole, @b.hole, @c.hole] }

fn Arrangement.has_clamp_on_peg(self) -> Bool { @holes().any(hole => @clamp.has_tip_at(hole)) }

// Passes on each rejection in turn, for as long as `visit` returns true.
pub fn each_rejection(pegs: [Peg], clamps: [Clamp], visit: fn(Rejection) -> Bool) {
  proved require are_in_different_holes(pegs)

  shared_pegs = pegs.map(peg => Frozen.of(peg))
  shared_clamps = clamps.map(clamp => Frozen.of(clamp))
  for first, a in shared_pegs {
    for second in first + 1..shared_pegs.size {
      for third in second + 1..shared_pegs.size {
        (b, c) = (shared_pegs[second], shared_pegs[third])
        nest = Nest(a.wrench, b.wrench, c.wrench)
        for clamp in shared_clamps {
          some(:rejected(rejection)) = judge(Arrangement { a, b, c, clamp }, nest) else continue
          if not visit(rejection) { return }
        }
      }
    }
  }
}

// The verdicts so far. `best` keeps the fixtures that rank first.
pub type Survey {
  pub readonly limit: Limit,
  pub readonly best: List<Fixture> = [],
  pub readonly accepted: Int = 0,
  pub readonly rejected: Int = 0,
  judged: ProofOnly<List<Choice>> = proof_only([]),
}
  claim @accepted == @judged.count(choice => choice.holds())
  claim @accepted + @rejected == @judged.size
  claim min(@accepted, @limit) <= @best.size <= @accepted
  claim every fixture in @best { @judged.has(fixture.arrangement.choice()) }
  claim every choice in @judged {
    if choice.holds() { is_kept_or_beaten(choice, @best, @limit) }
  }

pub type Limit = Int where it >= 0

// Judges every arrangement, and keeps up to `limit` fixtures, the best first.
pub fn survey(pegs: [Peg], clamps: [Clamp], limit: Limit) -> Survey {
  proved require are_in_different_holes(pegs)
  claim result.accepted == choices(pegs, clamps).count(choice => choice.holds())
  claim result.accepted + result.rejected == choices(pegs, clamps).size
  claim result.best.size == min(result.accepted, limit), is_best_first(result.best)
  claim every fixture in result.best { fixture.arrangement.choice().is_made_of(pegs, clamps) }
  claim every choice in choices(pegs, clamps) {
    if choice.holds() { is_kept_or_beaten(choice, result.best, limit) }
  }

  shared_pegs = pegs.map(peg => Frozen.of(peg))
  shared_clamps = clamps.map(clamp => Frozen.of(clamp))
  var found = Survey { limit }
  for first, a in shared_pegs {
    invariant found.judged == choices_before(pegs, clamps, first)

    spec before_first = found.judged
    for second in first + 1..pegs.size {
      invariant found.judged
        == before_first + with_peg(pegs[first], pegs, clamps, first + 1, second)

      spec before_second = found.judged
      for third in second + 1..pegs.size {
        invariant found.judged
          == before_second + with_pair(pegs[first], pegs[second], pegs, clamps, second + 1, third)

        found.try_clamps(a, shared_pegs[second], shared_pegs[third], shared_clamps)
      }
    }
  }

  found.keep_best()
  proof choices_are_complete(pegs, clamps)
  found
}

fn Survey.try_clamps(
  edit self,
  a: Frozen<Peg>,
  b: Frozen<Peg>,
  c: Frozen<Peg>,
  clamps: [Frozen<Clamp>],
) {
  proved require a.hole != b.hole, a.hole != c.hole, b.hole != c.hole

  spec plain = clamps.map(clamp => clamp.value)
  claim @judged == old @judged + with_trio(a.value, b.value, c.value, plain), @limit == old @limit

  nest = Nest(a.wrench, b.wrench, c.wrench)
  for at, clamp in clamps {
    invariant @judged == old @judged + with_trio(a.value, b.value, c.value, plain[..at]),
      @limit == old @limit

    if judge(Arrangement { a, b, c, clamp }, nest) is some(verdict) { @add(verdict) }
  }
}

spec fn Verdict.choice(self) -> Choice {
  match self {
    :accepted(fixture) => fixture.arrangement.choice()
    :rejected(rejection) => rejection.arrangement.choice()
  }
}

fn Survey.add(edit self, verdict: Verdict) {
  claim @judged == old @judged + [verdict.choice()], @limit == old @limit

  @judged = proof_only(@judged + [verdict.choice()])
  match verdict {
    :accepted(fixture) => {
      @accepted += 1
      @best.push(fixture)
      if @best.size / 2 > @limit { @keep_best() }
    }
    :rejected(_) => @rejected += 1
  }
}

// Fixtures that tie stay in the order in which they were judged.
fn Survey.keep_best(edit self) {
  claim @judged == old @judged,
    @limit == old @limit,
    @accepted == old @accepted,
    @rejected == old @rejected
  claim @best.size == min(@accepted, @limit), is_best_first(@best)

  proof ranking_is_consistent()
  @best.sort_with(ranks_above)
  proof cutting_keeps_best(@best, @limit)
  @best.truncate(@limit)
}

// Pegs that are far apart locate a part more accurately, and a square clamp isn't pushed sideways.
fn ranks_above(a: Fixture, b: Fixture) -> Bool {
  claim result == a.arrangement.choice().beats(b.arrangement.choice())

  (spread, other_spread) = (a.arrangement.spread(), b.arrangement.spread())
  if spread != other_spread { return spread > other_spread }
  a.arrangement.clamp.is_squarer_than(b.arrangement.clamp.value)
}

pub fn Arrangement.spread(self) -> i128 {
  claim result == @choice().spread()

  geometry.bend(@a.hole, @b.hole, @c.hole).abs()
}
