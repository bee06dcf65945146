// Why crossing each two tracks finds every position at which three holes touch the part.
part of tracks

spec fn enters_cell(track: Track, pitch: Int) -> Bool {
  opaque
  any shift: Spot { is_in_cell(shift, pitch) and track.has(shift) }
}

spec fn is_needed(track: Track, edge: Edge, pitch: Distance) -> Bool {
  track.edge == edge
    and track.hole.x % pitch == 0
    and track.hole.y % pitch == 0
    and enters_cell(track, pitch)
}

spec fn has_tracks_of(tracks: [Track], edge: Edge, pitch: Distance) -> Bool {
  every track: Track {
    if is_needed(track, edge, pitch) { tracks.has(track) }
  }
}

// The same, for the holes in earlier columns, and those in this column's earlier rows.
spec fn has_tracks_before(
  tracks: [Track],
  edge: Edge,
  pitch: Distance,
  column: Int,
  row: Int,
) -> Bool {
  every track: Track {
    (x, y) = (track.hole.x / pitch, track.hole.y / pitch)
    if is_needed(track, edge, pitch) and (x < column or (x == column and y < row)) {
      tracks.has(track)
    }
  }
}

proof fn stays_near(hole: Int, from: Int, to: Int, shift: Int, divisor: Int, pitch: Int) {
  spec seen = hole * divisor - shift

  require divisor > 0, 0 <= shift < pitch * divisor
  require plane.are_either_side_of_zero(seen - from * divisor, seen - to * divisor)

  claim min(from, to) <= hole < max(from, to) + pitch
}

// A hole that touches an edge is no more than a pitch past it, each way.
proof fn needed_holes_are_near(edge: Edge, pitch: Distance) {
  spec (from, to) = (edge.from, edge.to)
  claim every track: Track {
    if is_needed(track, edge, pitch) {
      min(from.x, to.x).ceil_div(pitch) <= track.hole.x / pitch <= max(from.x, to.x).ceil_div(pitch)
        and min(from.y, to.y).ceil_div(pitch)
          <= track.hole.y / pitch
          <= max(from.y, to.y).ceil_div(pitch)
    }
  }

  prove every track: Track {
    every shift: Spot {
      if track.edge == edge and is_in_cell(shift, pitch) and track.has(shift) {
        min(from.x, to.x) <= track.hole.x < max(from.x, to.x) + pitch
          and min(from.y, to.y) <= track.hole.y < max(from.y, to.y) + pitch
      }
    }
  } by {
    stays_near(track.hole.x, from.x, to.x, shift.x, shift.divisor, pitch)
    stays_near(track.hole.y, from.y, to.y, shift.y, shift.divisor, pitch)
  }
}

proof fn share_is_bounded(length: Int, share: Int, whole: Int) {
  require 0 <= share < whole
  claim (2 * length * share - length * whole).abs() <= length.abs() * whole
}

proof fn cell_is_in_line(track: Track, pitch: Distance) {
  spec (x, y) = (track.edge.from.y - track.edge.to.y, track.edge.to.x - track.edge.from.x)
  spec middle = 2 * side(spot_at(track.edge.from), spot_at(track.edge.to), spot_at(track.hole))
    - (x + y) * pitch
  claim if enters_cell(track, pitch) { middle.abs() <= (x.abs() + y.abs()) * pitch }

  prove every shift: Spot {
    if is_in_cell(shift, pitch) and track.has(shift) { middle.abs() <= (x.abs() + y.abs()) * pitch }
  } by {
    whole = pitch * shift.divisor
    share_is_bounded(x, shift.x, whole)
    share_is_bounded(y, shift.y, whole)
    prove (middle * shift.divisor).abs() <= (x.abs() + y.abs()) * pitch * shift.divisor
  }
}

spec fn is_path_of(path: Edge, track: Track) -> Bool {
  path.from.x == track.hole.x - track.edge.from.x
    and path.from.y == track.hole.y - track.edge.from.y
    and path.to.x == track.hole.x - track.edge.to.x
    and path.to.y == track.hole.y - track.edge.to.y
}

proof fn shift_is_on_path(track: Track, path: Edge, shift: Spot) {
  require is_path_of(path, track), track.has(shift)
  claim is_within(shift, path)
}

spec fn separates(across: Edge, path: Edge) -> Bool {
  opaque
  (from, to) = (spot_at(across.from), spot_at(across.to))
  product_sign(side(from, to, spot_at(path.from)), side(from, to, spot_at(path.to))) < 0
}

spec fn crossing_of(path: Edge, across: Edge) -> Spot {
  opaque
  done = side(spot_at(across.from), spot_at(across.to), spot_at(path.from)).abs()
  left = side(spot_at(across.from), spot_at(across.to), spot_at(path.to)).abs()
  Spot {
    x: left * path.from.x + done * path.to.x,
    y: left * path.from.y + done * path.to.y,
    divisor: done + left,
  }
}

proof fn paths_cross(path: Edge, across: Edge, shift: Spot) {
  require is_within(shift, path), is_within(shift, across), not are_parallel(path, across)
  claim separates(across, path), is_same(shift, crossing_of(path, across))

  (a, b) = (spot_at(path.from), spot_at(path.to))
  (p, q) = (spot_at(across.from), spot_at(across.to))
  between_is_mix(shift, a, b)
  weights = weights_of(shift, a, b)
  mix_keeps_order(shift, a, b, weights, a)
  mix_keeps_order(shift, a, b, weights, b)
  mix_keeps_side(shift, a, b, weights, p, q)
  prove weights.first > 0 and weights.second > 0
  prove side(p, q, a) != side(p, q, b)
  prove weights.first * side(p, q, a) + weights.second * side(p, q, b)
    == weights.total * side(p, q, shift)
  same_proportions(shift, a, b, weights, side(p, q, b).abs(), side(p, q, a).abs())
}

proof fn same_proportions(spot: Spot, a: Spot, b: Spot, weights: Weights, first: Int, second: Int) {
  require is_mix(spot, a, b, weights), a.divisor == 1, b.divisor == 1
  require weights.first * second == weights.second * first

  spec mix = Spot {
    x: first * a.x + second * b.x,
    y: first * a.y + second * b.y,
    divisor: first + second,
  }

  claim is_same(spot, mix)
}

proof fn same_spot_is_in_cell(a: Spot, b: Spot, pitch: Int) {
  require a.divisor > 0, b.divisor > 0, is_same(a, b), is_in_cell(a, pitch)
  claim is_in_cell(b, pitch)
}

spec fn is_crossing(path: Edge, across: Edge, at: Position, setup: Setup) -> Bool {
  separates(path, across)
    and separates(across, path)
    and is_in_cell(crossing_of(path, across), setup.pitch)
    and is_same(shift_to(at, setup), crossing_of(path, across))
}

proof fn tracks_cross_once(track: Track, other: Track, path: Edge, across: Edge, setup: Setup) {
  require is_path_of(path, track), is_path_of(across, other)
  claim every at: Position {
    if cross_at(track, other, at, setup) { is_crossing(path, across, at, setup) }
  }

  prove every at: Position {
    if cross_at(track, other, at, setup) { is_crossing(path, across, at, setup) }
  } by {
    shift = shift_to(at, setup)
    shift_is_on_path(track, path, shift)
    shift_is_on_path(other, across, shift)
    paths_cross(path, across, shift)
    paths_cross(across, path, shift)  // Each path has its ends on opposite sides of the other.
    same_spot_is_in_cell(shift, crossing_of(path, across), setup.pitch)
  }
}

proof fn shift_has_one_position(found: Position, shift: Spot, setup: Setup) {
  spec unscaled = Spot { ..shift, divisor: shift.divisor * setup.scale }

  require shift.divisor > 0, is_same(found.spot(), unscaled)

  claim every at: Position {
    if is_same(shift_to(at, setup), shift) { at == found }
  }

  prove every at: Position {
    if is_same(shift_to(at, setup), shift) { at == found }
  } by {
    in_order(at.spot(), unscaled, found.spot())
    position.has_one_form(at, found)
  }
}

proof fn one_crosses_both(
  a: Track,
  b: Track,
  c: Track,
  at: Position,
  tracks: [Track],
  setup: Setup,
) {
  require every edge in setup.outline.edges { has_tracks_of(tracks, edge, setup.pitch) }
  require is_in_cell(shift_to(at, setup), setup.pitch), meet_at(a, b, c, shift_to(at, setup), setup)
  claim any track in tracks { track.is_crossed_twice(at, tracks, setup) }

  prove enters_cell(a, setup.pitch) and enters_cell(b, setup.pitch) and enters_cell(c, setup.pitch)
  prove tracks.has(a) and tracks.has(b) and tracks.has(c)

  if are_parallel(a.edge, b.edge) {
    prove cross_at(c, a, at, setup) and cross_at(c, b, at, setup)
  } else if are_parallel(a.edge, c.edge) {
    prove cross_at(b, a, at, setup) and cross_at(b, c, at, setup)
  } else {
    prove cross_at(a, b, at, setup) and cross_at(a, c, at, setup)
  }
}

proof fn junctions_are_crossed_twice(tracks: [Track], setup: Setup) {
  require every edge in setup.outline.edges { has_tracks_of(tracks, edge, setup.pitch) }
  claim every at: Position {
    if is_junction(at, setup) {
      any track in tracks { track.is_crossed_twice(at, tracks, setup) }
    }
  }

  prove every at: Position {
    every a: Track {
      every b: Track {
        every c: Track {
          if is_in_cell(shift_to(at, setup), setup.pitch)
              and meet_at(a, b, c, shift_to(at, setup), setup) {
            any track in tracks { track.is_crossed_twice(at, tracks, setup) }
          }
        }
      }
    }
  } by {
    one_crosses_both(a, b, c, at, tracks, setup)
  }
}
