// Why sorting fixtures and cutting them down keeps the best.
part of ranking

// No two choices beat each other, and if one beats another, a third can't tie with both.
pub proof fn ranking_is_consistent() {
  claim every a: Choice {
    every b: Choice { not (a.beats(b) and b.beats(a)) }
  }

  claim every a: Choice {
    every b: Choice {
      every c: Choice { not a.beats(c) or a.beats(b) or b.beats(c) }
    }
  } by {
    angles_are_ordered(a.clamp, b.clamp, c.clamp)
  }
}

proof fn angles_are_ordered(a: Clamp, b: Clamp, c: Clamp) {
  claim not is_squarer(a, c) or is_squarer(a, b) or is_squarer(b, c)
}

// Once fixtures are in order, cutting them down to the limit loses none that isn't beaten.
pub proof fn cutting_keeps_best(fixtures: [Fixture], limit: Int) {
  require is_best_first(fixtures), limit >= 0

  spec kept = fixtures[..min(limit, fixtures.size)]
  claim every choice: Choice {
    if is_kept_or_beaten(choice, fixtures, limit) { is_kept_or_beaten(choice, kept, limit) }
  }
}
