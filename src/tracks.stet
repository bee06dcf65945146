// Finds the positions at which three holes touch a part that's been turned, but not yet shifted.
//
// The shifts that put one edge on one hole make a straight *track*. The board repeats, so only the
// *cell* of shifts from 0 up to the pitch, each way, matters. Three holes touch the part wherever
// three tracks meet.
import ./geometry { Edge, Point, bend }
import ./placing { Distance, Setup }
import ./plane { Spot, are_parallel, is_same, is_within, side, spot_at }
import ./position { Position }
import ./proofs/paths {
  Weights, between_is_mix, in_order, is_mix, mix_keeps_order, mix_keeps_side, product_sign,
  weights_of,
}
import ./rules { is_hole }

part proofs/tracks

pub data Track { hole: Point, edge: Edge }

// Once the part has been shifted, the hole is on the edge, between its corners.
pub spec fn Track.has(self, shift: Spot) -> Bool { is_within(seen_from_part(@hole, shift), @edge) }

pub spec fn seen_from_part(hole: Point, shift: Spot) -> Spot {
  Spot {
    x: hole.x * shift.divisor - shift.x,
    y: hole.y * shift.divisor - shift.y,
    divisor: shift.divisor,
  }
}

// A shift is scaled as the setup is, but a position isn't.
pub spec fn shift_to(at: Position, setup: Setup) -> Spot {
  Spot { x: at.x * setup.scale, y: at.y * setup.scale, divisor: at.divisor }
}

pub spec fn is_in_cell(spot: Spot, pitch: Int) -> Bool {
  0 <= spot.x < pitch * spot.divisor and 0 <= spot.y < pitch * spot.divisor
}

// The track is that of one of the board's holes and one of the part's edges, and it has the shift.
pub spec fn Track.touches(self, shift: Spot, setup: Setup) -> Bool {
  is_hole(@hole, setup) and setup.outline.edges.has(@edge) and @has(shift)
}

// Three different holes touch the part between its corners, on edges that aren't all parallel.
pub spec fn meet_at(a: Track, b: Track, c: Track, shift: Spot, setup: Setup) -> Bool {
  a.touches(shift, setup)
    and b.touches(shift, setup)
    and c.touches(shift, setup)
    and a.hole != b.hole
    and a.hole != c.hole
    and b.hole != c.hole
    and not (are_parallel(a.edge, b.edge) and are_parallel(a.edge, c.edge))
}

pub spec fn is_junction(at: Position, setup: Setup) -> Bool {
  opaque
  shift = shift_to(at, setup)
  is_in_cell(shift, setup.pitch) and any a: Track {
    any b: Track {
      any c: Track { meet_at(a, b, c, shift, setup) }
    }
  }
}

// The position is in the cell, and two different tracks in the list cross this one there.
pub spec fn Track.is_crossed_twice(self, at: Position, tracks: [Track], setup: Setup) -> Bool {
  any one in tracks {
    any other in tracks {
      one != other and cross_at(self, one, at, setup) and cross_at(self, other, at, setup)
    }
  }
}

pub spec fn cross_at(a: Track, b: Track, at: Position, setup: Setup) -> Bool {
  opaque
  shift = shift_to(at, setup)
  is_in_cell(shift, setup.pitch)
    and a.has(shift)
    and b.has(shift)
    and not are_parallel(a.edge, b.edge)
}

// Every track that passes through the cell, and a few that only come near it.
pub fn find(setup: Setup) -> List<Track> {
  claim every at: Position {
    if is_junction(at, setup) {
      any track in result { track.is_crossed_twice(at, result, setup) }
    }
  }

  var tracks = List<Track>()
  for edge in setup.outline.edges { tracks.append(tracks_of(edge, setup.pitch)) }

  proof junctions_are_crossed_twice(tracks, setup)
  tracks
}

fn tracks_of(edge: Edge, pitch: Distance) -> List<Track> {
  claim has_tracks_of(result, edge, pitch)

  Edge { from, to } = edge
  proof needed_holes_are_near(edge, pitch)
  var tracks = List<Track>()
  for column in min(from.x, to.x).ceil_div(pitch)..max(from.x, to.x).ceil_div(pitch) + 1 {
    invariant has_tracks_before(tracks, edge, pitch, column, min(from.y, to.y).ceil_div(pitch))

    for row in min(from.y, to.y).ceil_div(pitch)..max(from.y, to.y).ceil_div(pitch) + 1 {
      invariant has_tracks_before(tracks, edge, pitch, column, row)

      track = Track { hole: Point { x: column * pitch, y: row * pitch }, edge }
      if track.is_in_line_with_cell(pitch) { tracks.push(track) }
    }
  }

  tracks
}

// The track's line is no further from the cell's middle than a corner of the cell is.
fn Track.is_in_line_with_cell(self, pitch: Distance) -> Bool {
  claim if enters_cell(self, pitch) { result }

  (x, y) = @edge.inward()
  middle = 2 * bend(@edge.from, @edge.to, @hole) - i128(x + y) * pitch
  proof cell_is_in_line(self, pitch)
  middle.abs() <= i128(x.abs() + y.abs()) * pitch
}

// The shifts, from the one that puts the edge's start on the hole to the one that puts its end
// there.
fn Track.path(self) -> Edge {
  claim is_path_of(result, self)

  Edge {
    from: Point { x: @hole.x - @edge.from.x, y: @hole.y - @edge.from.y },
    to: Point { x: @hole.x - @edge.to.x, y: @hole.y - @edge.to.y },
  }
}

// The positions in the cell at which two or more others cross this track. Of three tracks that meet
// and aren't all parallel, one crosses both of the others. A position may be listed more than once.
pub fn junctions_on(track: Track, tracks: [Track], setup: Setup) -> List<Position> {
  claim every at: Position {
    if track.is_crossed_twice(at, tracks, setup) { result.has(at) }
  }

  var crossed = Set<Position>(), junctions = List<Position>()
  for index, other in tracks {
    invariant every at: Position {
      every done in tracks[..index] {
        if cross_at(track, done, at, setup) { crossed.has(at) }
      }
    }

    if crossing(track, other, setup) is some(at) and not crossed.add(at) { junctions.push(at) }
  }

  junctions
}

// Where two tracks cross, if that's in the cell. Their ends put a hole on a corner, and don't
// count.
fn crossing(track: Track, other: Track, setup: Setup) -> Position? {
  claim every at: Position {
    if cross_at(track, other, at, setup) { result == at }
  }

  (path, across) = (track.path(), other.path())
  proof tracks_cross_once(track, other, path, across, setup)
  (x, y, divisor) = try where_paths_cross(path, across)
  if not (0 <= x < divisor * setup.pitch and 0 <= y < divisor * setup.pitch) { return none }
  found = Position(x, y, divisor * setup.scale)
  proof shift_has_one_position(found, Spot { x, y, divisor }, setup)
  found
}

// Returns x, y and their divisor.
fn where_paths_cross(path: Edge, across: Edge) -> (i128, i128, i128)? {
  claim (result is not none) == (separates(path, across) and separates(across, path))
  claim if result is some((x, y, divisor)) { Spot { x, y, divisor } == crossing_of(path, across) }

  if not (path.separates_ends_of(across) and across.separates_ends_of(path)) { return none }
  done = bend(across.from, across.to, path.from).abs()
  left = bend(across.from, across.to, path.to).abs()
  (left * path.from.x + done * path.to.x, left * path.from.y + done * path.to.y, done + left)
}
