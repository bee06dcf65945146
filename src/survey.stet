// Surveys one placement, by trying every three pegs with every clamp.
import ./arrangements { Arrangement, Fixture, Rejection, Verdict, judge }
import ./clamps { Clamp }
import ./holding { Nest }
import ./pegs { Peg }
import ./proofs/choices {
  choices, choices_are_complete, choices_before, with_pair, with_peg, with_trio,
}
import ./ranking {
  cutting_keeps_best, is_best_first, is_kept_or_beaten, ranking_is_consistent, ranks_above,
}
import ./rules { Choice, are_in_different_holes }

// Passes on each rejection in turn, for as long as `visit` returns true.
pub fn each_rejection(pegs: [Peg], clamps: [Clamp], visit: fn(Rejection) -> Bool) {
  proved require are_in_different_holes(pegs)

  shared_pegs = pegs.map(peg => Frozen.of(peg))
  shared_clamps = clamps.map(clamp => Frozen.of(clamp))
  for first, a in shared_pegs {
    for second in first + 1..shared_pegs.size {
      for third in second + 1..shared_pegs.size {
        (b, c) = (shared_pegs[second], shared_pegs[third])
        nest = Nest(a.wrench, b.wrench, c.wrench)
        for clamp in shared_clamps {
          some(:rejected(rejection)) = judge(Arrangement { a, b, c, clamp }, nest) else continue
          if not visit(rejection) { return }
        }
      }
    }
  }
}

// The verdicts so far. `best` keeps the fixtures that rank first.
pub type Survey {
  pub readonly limit: Limit,
  pub readonly best: List<Fixture> = [],
  pub readonly accepted: Int = 0,
  pub readonly rejected: Int = 0,
  judged: ProofOnly<List<Choice>> = proof_only([]),
}
  claim @accepted == @judged.count(choice => choice.holds())
  claim @accepted + @rejected == @judged.size
  claim min(@accepted, @limit) <= @best.size <= @accepted
  claim every fixture in @best { @judged.has(fixture.arrangement.choice()) }
  claim every choice in @judged {
    if choice.holds() { is_kept_or_beaten(choice, @best, @limit) }
  }

pub type Limit = Int where it >= 0

// Judges every arrangement, and keeps up to `limit` fixtures, the best first.
pub fn Survey.new(pegs: [Peg], clamps: [Clamp], limit: Limit) -> Survey {
  proved require are_in_different_holes(pegs)
  claim result.accepted == choices(pegs, clamps).count(choice => choice.holds())
  claim result.accepted + result.rejected == choices(pegs, clamps).size
  claim result.best.size == min(result.accepted, limit), is_best_first(result.best)
  claim every fixture in result.best { fixture.arrangement.choice().is_made_of(pegs, clamps) }
  claim every choice in choices(pegs, clamps) {
    if choice.holds() { is_kept_or_beaten(choice, result.best, limit) }
  }

  shared_pegs = pegs.map(peg => Frozen.of(peg))
  shared_clamps = clamps.map(clamp => Frozen.of(clamp))
  var found = Survey { limit }
  for first, a in shared_pegs {
    invariant found.judged == choices_before(pegs, clamps, first)

    spec before_first = found.judged
    for second in first + 1..pegs.size {
      invariant found.judged
        == before_first + with_peg(pegs[first], pegs, clamps, first + 1, second)

      spec before_second = found.judged
      for third in second + 1..pegs.size {
        invariant found.judged
          == before_second + with_pair(pegs[first], pegs[second], pegs, clamps, second + 1, third)

        found.try_clamps(a, shared_pegs[second], shared_pegs[third], shared_clamps)
      }
    }
  }

  found.keep_best()
  proof choices_are_complete(pegs, clamps)
  found
}

fn Survey.try_clamps(
  edit self,
  a: Frozen<Peg>,
  b: Frozen<Peg>,
  c: Frozen<Peg>,
  clamps: [Frozen<Clamp>],
) {
  proved require a.hole != b.hole, a.hole != c.hole, b.hole != c.hole

  spec plain = clamps.map(clamp => clamp.value)
  claim @judged == old @judged + with_trio(a.value, b.value, c.value, plain), @limit == old @limit

  nest = Nest(a.wrench, b.wrench, c.wrench)
  for at, clamp in clamps {
    invariant @judged == old @judged + with_trio(a.value, b.value, c.value, plain[..at]),
      @limit == old @limit

    if judge(Arrangement { a, b, c, clamp }, nest) is some(verdict) { @add(verdict) }
  }
}

fn Survey.add(edit self, verdict: Verdict) {
  claim @judged == old @judged + [verdict.choice()], @limit == old @limit

  @judged = proof_only(@judged + [verdict.choice()])
  match verdict {
    :accepted(fixture) => {
      @accepted += 1
      @best.push(fixture)
      if @best.size / 2 > @limit { @keep_best() }
    }
    :rejected(_) => @rejected += 1
  }
}

// Fixtures that tie stay in the order in which they were judged.
fn Survey.keep_best(edit self) {
  claim @judged == old @judged,
    @limit == old @limit,
    @accepted == old @accepted,
    @rejected == old @rejected
  claim @best.size == min(@accepted, @limit), is_best_first(@best)

  proof ranking_is_consistent()
  @best.sort_with(ranks_above)
  proof cutting_keeps_best(@best, @limit)
  @best.truncate(@limit)
}
