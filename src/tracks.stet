// Finds the positions at which three holes touch a part that's been turned, but not yet shifted.
//
// The shifts that put one edge on one hole make a straight *track*. The board repeats, so only the
// *cell* of shifts from 0 up to the pitch, each way, matters. Three holes touch the part wherever
// three tracks meet.
import ./geometry { Edge, Point, bend }
import ./placing { Distance, Setup }
import ./position { Position }

// Every track that passes through the cell, and a few that only come near it.
pub fn find(setup: Setup) -> List<Edge> {
  setup.outline.edges.flat_map(edge => tracks_of(edge, setup.pitch))
}

fn tracks_of(edge: Edge, pitch: Distance) -> List<Edge> {
  Edge { from, to } = edge
  var tracks = List<Edge>()
  for column in min(from.x, to.x).ceil_div(pitch)..max(from.x, to.x).ceil_div(pitch) + 1 {
    for row in min(from.y, to.y).ceil_div(pitch)..max(from.y, to.y).ceil_div(pitch) + 1 {
      track = track_of(edge, Point { x: column * pitch, y: row * pitch })
      if is_in_line_with_cell(track, pitch) { tracks.push(track) }
    }
  }

  tracks
}

fn track_of(edge: Edge, hole: Point) -> Edge {
  Edge {
    from: Point { x: hole.x - edge.from.x, y: hole.y - edge.from.y },
    to: Point { x: hole.x - edge.to.x, y: hole.y - edge.to.y },
  }
}

// The track's line is no further from the cell's middle than a corner of the cell is.
fn is_in_line_with_cell(track: Edge, pitch: Distance) -> Bool {
  (x, y) = track.inward()
  middle = 2 * bend(track.from, track.to, Point { x: 0, y: 0 }) + i128(x + y) * pitch
  middle.abs() <= i128(x.abs() + y.abs()) * pitch
}

// The positions in the cell at which two or more others cross this track. Of three tracks that meet
// and aren't all parallel, one crosses both of the others. A position may be listed more than once.
pub fn junctions_on(track: Edge, tracks: [Edge], setup: Setup) -> List<Position> {
  var crossed = Set<Position>(), junctions = List<Position>()
  for other in tracks {
    if crossing(track, other, setup) is some(at) and not crossed.add(at) { junctions.push(at) }
  }

  junctions
}

// Where two tracks cross, if that's in the cell. A track's ends put a hole on a corner, and don't
// count. Tracks are scaled as the setup is, but a position isn't.
fn crossing(track: Edge, other: Edge, setup: Setup) -> Position? {
  if not (track.separates_ends_of(other) and other.separates_ends_of(track)) { return none }
  done = bend(other.from, other.to, track.from).abs()
  left = bend(other.from, other.to, track.to).abs()
  (x, y) = (left * track.from.x + done * track.to.x, left * track.from.y + done * track.to.y)
  pitch = (done + left) * setup.pitch
  if 0 <= x < pitch and 0 <= y < pitch { Position(x, y, (done + left) * setup.scale) } else { none }
}
