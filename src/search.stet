// Searches for every placement in which some arrangement holds the part, at each turn given.
import ./coverage { Coverage }
import ./geometry { Edge, Point }
import ./holding { Contact }
import ./pegs { Peg }
import ./placing { Placement, Setup, Turn }
import ./plane { Spot, are_parallel, is_within, side, spot_at }
import ./position { Position }
import ./proofs/fitting { is_square_to, parallel_edges_are_pushed_alike }
import ./reach
import ./rules { Choice, holds_in, is_held, peg_fits }
import ./tracks { Track, is_in_cell, is_junction, shift_to }
import ./trials { Trial }
import ./turns { Turns }
import ./widest { is_widest }

part proofs/search

// `grid_spread` is twice the area of its widest pegs' triangle, in squares of the grid.
pub data Find { placement: Placement, grid_spread: i128 }

pub data Findings {
  turns: List<Turn> = [],  // Just those that were tried.
  finds: List<Find> = [],
  coverage: Coverage,
}

// If it's typed, the placement is within the limits and holds the part.
pub spec fn Find.is_right(self, drawn: Setup) -> Bool {
  Trial(drawn, @placement) returns trial
    and is_held(trial.setup)
    and is_widest(@grid_spread, trial.setup)
}

// If the placement would hold the part when it's typed, it's among the finds.
pub spec fn is_found_if_held(placement: Placement, finds: [Find], drawn: Setup) -> Bool {
  if Trial(drawn, placement) returns trial and is_held(trial.setup) {
    return any found in finds { found.placement == placement }
  }

  true
}

pub spec fn misses_nothing_at(turn: Turn, finds: [Find], drawn: Setup) -> Bool {
  every at: Position {
    if is_in_cell(at.spot(), drawn.pitch) { is_found_if_held(Placement { turn, at }, finds, drawn) }
  }
}

// Each position at which three holes touch the turned part is within the limits.
pub spec fn can_try_junctions(start: Trial, drawn: Setup) -> Bool {
  every at: Position {
    if is_junction(at, start.setup) {
      Trial(drawn, Placement { turn: start.placement.turn, at }) succeeds
    }
  }
}

// The widest come first. Ties go to the earlier turn, then the smaller y, then the smaller x.
pub fn find(drawn: Setup, turns: Turns) -> Findings {
  require drawn.scale == 1
  claim every turn in result.turns { misses_nothing_at(turn, result.finds, drawn) }
  claim result.coverage is :partial or (result.turns == turns.list and turns.coverage is :complete)
  claim result.coverage is :partial or every turn in result.turns {
    Trial(drawn, turn.at_origin()) returns start and can_try_junctions(start, drawn)
  }

  claim every found in result.finds { found.is_right(drawn) }
  claim every at in 1..result.finds.size {
    result.finds[at - 1].grid_spread >= result.finds[at].grid_spread
  }

  var findings = Findings { coverage: turns.coverage }
  for turn in turns.list {
    invariant every done in findings.turns { misses_nothing_at(done, findings.finds, drawn) }

    start = Trial(drawn, turn.at_origin()) catch _ {
      findings.coverage = :partial
      continue
    }

    sweep = sweep_turn(drawn, start)
    findings.turns.push(turn)
    findings.finds.append(sweep.finds)
    if sweep.coverage is :partial { findings.coverage = :partial }
  }

  findings.finds.sort_by(found => -found.grid_spread)
  findings
}

// The search at one turn. There can be billions of junctions, so those that are skipped aren't
// kept.
data Sweep {
  turn: Turn,
  tried: Set<Position> = Set(),
  finds: List<Find> = [],
  coverage: Coverage = :complete,
}

// `start` has the part turned, and at (0, 0).
fn sweep_turn(drawn: Setup, start: Trial) -> Sweep {
  proved require drawn.scale == 1,
    start.placement.is_at_origin(),
    is_set_up(start.setup, drawn, start.placement)
  claim misses_nothing_at(start.placement.turn, result.finds, drawn)
  claim result.coverage is :partial or can_try_junctions(start, drawn)
  claim every found in result.finds { found.is_right(drawn) }

  all_tracks = tracks.find(start.setup)
  var sweep = Sweep { turn: start.placement.turn }
  for index, track in all_tracks {
    invariant every at: Position {
      every done in all_tracks[..index] {
        if done.is_crossed_twice(at, all_tracks, start.setup) { sweep.has_settled(at, drawn) }
      }
    }

    sweep.try_positions(tracks.junctions_on(track, all_tracks, start.setup), drawn)
  }

  proof junctions_are_enough(drawn, start, sweep)
  sweep.finds.sort_with((a, b) => a.placement.at.comes_before(b.placement.at))
  sweep
}

fn Sweep.try_positions(edit self, positions: [Position], drawn: Setup) {
  proved require @is_sound(drawn)
  claim @builds_on(old self, drawn), every at in positions { @has_settled(at, drawn) }

  for index, at in positions {
    invariant @builds_on(old self, drawn),
      every done in positions[..index] { @has_settled(done, drawn) }

    if @tried.has(at) { continue }
    placement = Placement { turn: @turn, at }
    setup = reach.place(drawn, placement) catch _ {
      @coverage = :partial
      continue
    }

    @tried.add(at)
    proof if Trial(drawn, placement) returns trial { are_held_alike(setup, trial.setup) }
    if widest.grid_spread(setup) is some(grid_spread) {
      found = Find { placement, grid_spread }
      prove found.is_right(drawn)
      @finds.push(found)
    }
  }
}
