// Tries every three pegs with every clamp.
import ./clamps { Clamp }
import ./geometry
import ./holding { Motion, Nest, escapes, hold_still }
import ./pegs { Peg }

pub data Arrangement { a: Frozen<Peg>, b: Frozen<Peg>, c: Frozen<Peg>, clamp: Frozen<Clamp> }

// An arrangement that holds the part.
pub type Fixture { pub readonly arrangement: Arrangement }
  claim @arrangement.holds()

pub type Rejection { pub readonly arrangement: Arrangement, pub readonly motion: read Motion }
  claim @arrangement.allows(@motion)

spec fn Arrangement.holds(self) -> Bool {
  hold_still(@a.wrench.contact, @b.wrench.contact, @c.wrench.contact, @clamp.wrench.contact)
}

spec fn Arrangement.allows(self, motion: Motion) -> Bool {
  escapes(
    motion.value(),
    @a.wrench.contact,
    @b.wrench.contact,
    @c.wrench.contact,
    @clamp.wrench.contact,
  )
}

pub type Verdict = accepted(Fixture) | rejected(Rejection)

// Judges each arrangement in turn, for as long as `visit` returns true.
pub fn each_verdict(pegs: [Peg], clamps: [Clamp], visit: fn(Verdict) -> Bool) {
  shared_pegs = pegs.map(peg => Frozen.of(peg))
  shared_clamps = clamps.map(clamp => Frozen.of(clamp))
  for first, a in shared_pegs {
    for second in first + 1..shared_pegs.size {
      b = shared_pegs[second]
      for c in shared_pegs[second + 1..] {
        nest = Nest(a.wrench, b.wrench, c.wrench)
        for clamp in shared_clamps {
          arrangement = Arrangement { a, b, c, clamp }
          if arrangement.has_clamp_on_peg() { continue }
          verdict: Verdict = match nest.escape(clamp.wrench) {
            some(motion) => :rejected(Rejection { arrangement, motion })
            none => :accepted(Fixture { arrangement })
          }

          if not visit(verdict) { return }
        }
      }
    }
  }
}

pub fn Arrangement.holes(self) -> [geometry.Point; 3] { [@a.hole, @b.hole, @c.hole] }

fn Arrangement.has_clamp_on_peg(self) -> Bool { @holes().any(hole => @clamp.has_tip_at(hole)) }

pub data Survey { best: List<Fixture> = [], accepted: Int = 0, rejected: Int = 0 }

// Counts the verdicts, and keeps up to `limit` fixtures, those with the widest spread of pegs
// first.
pub fn survey(pegs: [Peg], clamps: [Clamp], limit: Int) -> Survey {
  var found = Survey {}
  each_verdict(pegs, clamps, verdict => {
    match verdict {
      :accepted(fixture) => {
        found.accepted += 1
        found.best.push(fixture)
        if found.best.size / 2 > limit { keep_widest(edit found.best, limit) }
      }
      :rejected(_) => found.rejected += 1
    }

    true
  })

  keep_widest(edit found.best, limit)
  found
}

// Pegs that are far apart locate a part more accurately.
fn keep_widest(edit fixtures: List<Fixture>, limit: Int) {
  fixtures.sort_by(fixture => -fixture.arrangement.spread())
  fixtures.truncate(limit)
}

// Twice the area of the pegs' triangle.
fn Arrangement.spread(self) -> i128 { geometry.bend(@a.hole, @b.hole, @c.hole).abs() }
