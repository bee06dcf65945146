// Finds every placement in which some arrangement holds the part, at each of the turns given.
import ./clamps
import ./job { Trial }
import ./pegs
import ./placing { Placement, Setup, Turn }
import ./position { Position }
import ./report { is_allowed }
import ./search { Choice }
import ./tracks
import ./turns { Turns }

// `spread` is twice the area of its widest pegs' triangle, in squares of the grid.
pub data Find { placement: Placement, spread: i128 }

pub data Findings {
  turns: List<Turn> = [],  // Just those that were tried.
  finds: List<Find> = [],
  skips_some: Bool,
}

pub spec fn holds_in(choice: Choice, setup: Setup) -> Bool {
  is_allowed(choice, setup) and choice.holds()
}

pub spec fn is_held(setup: Setup) -> Bool {
  opaque
  any choice: Choice { holds_in(choice, setup) }
}

// Some arrangement that holds has this spread, in squares of the grid, and none has a wider one.
pub spec fn is_widest(spread: Int, setup: Setup) -> Bool {
  opaque
  square = setup.pitch * setup.pitch
  (any choice: Choice {
    holds_in(choice, setup) and choice.spread() / square == spread
  })
    and every choice: Choice {
      if holds_in(choice, setup) { choice.spread() / square <= spread }
    }
}

// If it's typed, the placement is within the limits and holds the part.
pub spec fn Find.is_right(self, drawn: Setup) -> Bool {
  Trial(drawn, @placement) returns trial
    and is_held(trial.setup)
    and is_widest(@spread, trial.setup)
}

// The widest come first. Ties go to the earlier turn, then the smaller y, then the smaller x.
pub fn find(drawn: Setup, turns: Turns) -> Findings {
  claim every found in result.finds { found.is_right(drawn) }
  claim every at in 1..result.finds.size { result.finds[at - 1].spread >= result.finds[at].spread }

  var findings = Findings { skips_some: turns.skips_some }
  for turn in turns.list {
    start = Trial(drawn, turn.at_origin()) catch _ {
      findings.skips_some = true
      continue
    }

    findings.turns.push(turn)
    findings.finds.append(find_at_turn(drawn, start, edit findings.skips_some))
  }

  findings.finds.sort_by(found => -found.spread)
  findings
}

// `start` has the part turned, and at (0, 0).
fn find_at_turn(drawn: Setup, start: Trial, edit skips_some: Bool) -> List<Find> {
  claim every found in result { found.is_right(drawn) }

  all_tracks = tracks.find(start.setup)
  var tried = Set<Position>(), finds = List<Find>()

  // There can be billions of junctions, so those that are skipped are never kept.
  for track in all_tracks {
    for at in tracks.junctions_on(track, all_tracks, start.setup) {
      if tried.has(at) { continue }
      placement = Placement { turn: start.placement.turn, at }
      trial = Trial(drawn, placement) catch _ {
        skips_some = true
        continue
      }

      tried.add(at)
      if widest_spread(trial.setup) is some(spread) { finds.push(Find { placement, spread }) }
    }
  }

  finds.sort_with((a, b) => a.placement.at.comes_before(b.placement.at))
  finds
}

// Returns none if nothing holds the part.
fn widest_spread(setup: Setup) -> i128? {
  claim (result is not none) == is_held(setup)
  claim if result is some(spread) { is_widest(spread, setup) }

  (all_pegs, all_clamps) = (pegs.find(setup).usable, clamps.find(setup).usable)
  widest = search.widest_spread(all_pegs, all_clamps)
  prove every wanted: Choice {
    if holds_in(wanted, setup) { widest is some(spread) and wanted.spread() <= spread }
  } by {
    report.is_searched(all_pegs, all_clamps, wanted, setup)
  }

  (try widest) / (i128(setup.pitch) * setup.pitch)
}
