// Finds every placement in which some arrangement holds the part, at each of the turns given.
import ./clamps
import ./job { Trial }
import ./pegs
import ./placing { Placement, Setup, Turn }
import ./position { Position }
import ./search
import ./tracks
import ./turns { Turns }

// `spread` is twice the area of its widest pegs' triangle, in squares of the grid.
pub data Find { placement: Placement, spread: i128 }

pub data Findings {
  turns: List<Turn> = [],  // Just those that were tried.
  finds: List<Find> = [],
  skips_some: Bool,
}

// The widest come first. Ties go to the earlier turn, then the smaller y, then the smaller x.
pub fn find(drawn: Setup, turns: Turns) -> Findings {
  var findings = Findings { skips_some: turns.skips_some }
  for turn in turns.list {
    start = Trial(drawn, turn.at_origin()) catch _ {
      findings.skips_some = true
      continue
    }

    findings.turns.push(turn)
    findings.finds.append(find_at_turn(drawn, start, edit findings.skips_some))
  }

  findings.finds.sort_by(found => -found.spread)
  findings
}

// `start` has the part turned, and at (0, 0).
fn find_at_turn(drawn: Setup, start: Trial, edit skips_some: Bool) -> List<Find> {
  all_tracks = tracks.find(start.setup)
  var tried = Set<Position>(), finds = List<Find>()

  // There can be billions of junctions, so those that are skipped are never kept.
  for track in all_tracks {
    for at in tracks.junctions_on(track, all_tracks, start.setup) {
      if tried.has(at) { continue }
      placement = Placement { turn: start.placement.turn, at }
      trial = Trial(drawn, placement) catch _ {
        skips_some = true
        continue
      }

      tried.add(at)
      if widest_spread(trial.setup) is some(spread) { finds.push(Find { placement, spread }) }
    }
  }

  finds.sort_with((a, b) => a.placement.at.comes_before(b.placement.at))
  finds
}

// Returns none if nothing holds the part.
fn widest_spread(setup: Setup) -> i128? {
  spread = try search.widest_spread(pegs.find(setup).usable, clamps.find(setup).usable)
  spread / (i128(setup.pitch) * setup.pitch)
}
