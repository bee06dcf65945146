// Exact plane geometry on whole numbers. x runs to the right, and y runs up.
import ./bounds { Bounds }
import ./plane {
  Spot, are_apart, crosses_ray, follows, has_inside_on_left, is_between, is_closed, is_covered,
  is_on_edge, is_on_leg, is_on_loop, is_on_outline, is_simple, lie_properly, spot_at,
}
import ./proofs/paths { how_paths_meet, splits_in_two, touch_or_cross }
import ./proofs/sides { inside_is_on_left }

part proofs/geometry

// A product of three differences of these fits in an i128.
const max_coordinate = 1_000_000_000_000

pub type Coordinate = Int where -max_coordinate <= it <= max_coordinate
pub data Point { x: Coordinate, y: Coordinate }
pub data Edge { from: Point, to: Point } where from != to

// Positive if the path from a through b to c bends left, negative if right, and 0 if it's in a
// line.
pub fn bend(a: Point, b: Point, c: Point) -> i128 {
  i128(b.x - a.x) * (c.y - a.y) - i128(b.y - a.y) * (c.x - a.x)
}

// The direction that's square to the edge and on its left, which is into a polygon.
pub fn Edge.inward(self) -> (Int, Int) { (@from.y - @to.y, @to.x - @from.x) }

// An edge includes its ends.
pub fn Edge.has(self, point: Point) -> Bool {
  claim result == is_on_edge(spot_at(point), self)

  min(@from.x, @to.x) <= point.x <= max(@from.x, @to.x)
    and min(@from.y, @to.y) <= point.y <= max(@from.y, @to.y)
    and bend(@from, @to, point) == 0
}

pub fn Edge.separates_ends_of(self, other: Edge) -> Bool {
  bend(@from, @to, other.from).sign() * bend(@from, @to, other.to).sign() < 0
}

// True if the two edges have any point in common.
pub fn Edge.meets(self, other: Edge) -> Bool {
  claim result == not are_apart(self, other)

  proof how_edges_meet(self, other)
  @has(other.from)
    or @has(other.to)
    or other.has(@from)
    or other.has(@to)
    or (@separates_ends_of(other) and other.separates_ends_of(self))
}

// An outline that doesn't touch itself, and that bends at every corner. Its edges run
// counterclockwise, so the inside is on their left.
pub type Polygon { pub readonly edges: List<Edge>, pub readonly bounds: Bounds }
  where edges.size >= 3
  claim is_simple(@edges), has_inside_on_left(@edges), @bounds.has_edges(@edges)

pub table BadOutline | message: Str {
  too_few_corners    | "needs at least three corners that aren't in a line"
  touches_itself     | "crosses or touches itself"
}

// The points may run either way around. Repeats, and points in the middle of an edge, are dropped.
pub fn Polygon.new(points: [Point]) -> Polygon {
  claim if succeeds {
    every spot: Spot {
      is_on_outline(spot, result.edges) == is_on_loop(spot, points)
    }
  }

  corners = true_corners(points)
  if corners.size < 3 { fail BadOutline.too_few_corners }
  edges = edges_around(corners)
  if touches_itself(edges) { fail BadOutline.touches_itself }
  Polygon.of_edges(edges)
}

fn true_corners(points: [Point]) -> List<Point> {
  claim trace_same_loop(result, points)

  var corners = copy points
  for at in reverse 0..points.size {
    invariant at <= corners.size and trace_same_loop(corners, points)

    from = corners[if at == 0 { corners.size - 1 } else { at - 1 }]
    to = corners[if at == corners.size - 1 { 0 } else { at + 1 }]
    is_on_the_way = if from == to {
      corners[at] == from
    } else {
      Edge { from, to }.has(corners[at])
    }

    if is_on_the_way and corners.size >= 3 {
      proof shortcut_keeps_loop(corners, at)
      _ = corners.remove(at)
    }
  }

  corners
}

fn edges_around(corners: [Point]) -> List<Edge> {
  claim is_closed(result), joins(result, corners)

  List.filled_by(corners.size, at => Edge {
    from: corners[at],
    to: corners[(at + 1) % corners.size],
  })
}

fn touches_itself(edges: [Edge]) -> Bool {
  proved require edges.size >= 3, is_closed(edges)
  claim result == not is_simple(edges)

  for at, edge in edges {
    invariant is_checked(edges, at)

    // Neighbors always share a corner, and share more only if one doubles back along the other.
    if bend(edge.from, edge.to, edges[(at + 1) % edges.size].to) == 0 { return true }
    end = if at == 0 { edges.size - 1 } else { edges.size }
    for later in at + 2..end {
      invariant every other in at + 2..later { are_apart(edge, edges[other]) }

      if edge.meets(edges[later]) { return true }
    }
  }

  false
}

pub fn Polygon.corners(self) -> List<Point> { @edges.map(edge => edge.from) }

// How far it is around the outline, if each edge is followed across and then up or down.
pub fn Polygon.length_along_axes(self) -> i128 {
  @edges.sum(edge => i128((edge.to.x - edge.from.x).abs() + (edge.to.y - edge.from.y).abs()))
}

// Each of the other's edges is among these, one way around or the other.
pub spec fn has_edges_of(edges: [Edge], other: [Edge]) -> Bool {
  every wanted in other {
    any edge in edges {
      edge == wanted or (edge.from == wanted.to and edge.to == wanted.from)
    }
  }
}

// For edges that are already known to make an outline, such as another polygon's once it's moved.
pub fn Polygon.of_edges(take edges: List<Edge>) -> Polygon {
  proved require is_simple(edges)
  claim every spot: Spot {
    is_on_outline(spot, result.edges) == is_on_outline(spot, edges)
  }

  claim has_edges_of(result.edges, old edges), has_edges_of(old edges, result.edges)

  around = bounds_of(edges)

  // At its highest corner, an outline bends the way that it runs.
  top = edges.find_max_by(edge => edge.to.y) else panic("an outline has edges")
  next = (top + 1) % edges.size
  proof no_start_is_higher(edges, top)
  if bend(edges[top].from, edges[top].to, edges[next].to) > 0 {
    proof inside_is_on_left(edges, top, next)
    return Polygon { edges, bounds: around }
  }

  backward = reversed(edges)
  proof reversal_keeps_outline(edges, backward)
  proof reversal_keeps_edges(edges, backward)
  proof reversal_bends_left(edges, backward, top, next)
  Polygon { edges: backward, bounds: around }
}

fn bounds_of(edges: [Edge]) -> Bounds {
  proved require edges.size > 0, is_closed(edges)
  claim result.has_edges(edges)

  corners = edges.map(edge => edge.from)
  prove every at, edge in edges {
    edge.to == corners[if at == edges.size - 1 { 0 } else { at + 1 }]
  }

  Bounds.around(corners)
}

// The same corners in the opposite order.
fn reversed(edges: [Edge]) -> List<Edge> {
  claim is_reversal(edges, result)

  last = edges.size - 1
  List.filled_by(edges.size, at => {
    edge = edges[if at == last { last } else { last - 1 - at }]
    Edge { from: edge.to, to: edge.from }
  })
}

// True if the point is inside the polygon or on its outline.
pub fn Polygon.covers(self, point: Point) -> Bool {
  claim result == is_covered(spot_at(point), self)

  if not @bounds.has(point) {
    proof bounds.shape_is_within(@bounds, @edges, spot_at(point))
    return false
  }

  @edges.any(edge => edge.has(point)) or @edges.count(edge => edge.passes_right_of(point)) % 2 == 1
}

// An edge's upper end is left out, so that a corner that's level with the point isn't counted
// twice.
fn Edge.passes_right_of(self, point: Point) -> Bool {
  claim result == crosses_ray(spot_at(point), spot_at(@from), spot_at(@to))

  (low, high) = if @from.y < @to.y { (@from, @to) } else { (@to, @from) }
  low.y <= point.y < high.y and bend(low, high, point) > 0
}
