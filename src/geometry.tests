import ./shapes { Sketch, point, polygon, rectangle }

test "an outline runs counterclockwise, whichever way it was given" {
  expect polygon([(0, 3), (4, 0), (0, 0)]).corners() == [point(0, 0), point(4, 0), point(0, 3)]
}

test "repeated points, and points in the middle of an edge, aren't corners" {
  expect polygon([(0, 1), (0, 0), (1, 0), (2, 0), (4, 0), (4, 0), (4, 3), (0, 3), (0, 1)])
    == rectangle(0, 0, 4, 3)
}

// How often a corner is repeated, and how often the middle of the edge after it is given.
type Repeats = Int where 0 <= it <= 2

test "extra points and a different start change no outline" (
  sketch: Sketch,
  repeats: [Repeats; 14],
  start: u8,
) {
  corners = sketch.setup().outline.corners().map(corner => point(2 * corner.x, 2 * corner.y))
  var points = List<Point>()
  for at, edge in Polygon(corners).edges {
    points.grow_by(1 + repeats[2 * at], edge.from)
    points.grow_by(
      repeats[2 * at + 1],
      point((edge.from.x + edge.to.x) / 2, (edge.from.y + edge.to.y) / 2),
    )
  }

  split = Int(start) % points.size
  points = points[split..] + points[..split]
  edges = Polygon(each(points, points.reversed())).edges
  expect edges.size == corners.size and edges.all(edge => Polygon(corners).edges.has(edge))
}

test "an outline with no area is refused" {
  expect polygon([]) fails :too_few_corners
  expect polygon([(1, 1), (1, 1), (1, 1)]) fails :too_few_corners
  expect polygon([(0, 0), (1, 1), (2, 2)]) fails :too_few_corners
}

test "a bow tie, a spike and a pinch are refused" {
  expect polygon([(0, 0), (4, 4), (4, 0), (0, 4)]) fails :touches_itself
  expect polygon([(0, 0), (6, 0), (4, 0), (4, 4)]) fails :touches_itself
  expect polygon([(0, 0), (4, 0), (4, 4), (2, 0), (0, 4)]) fails :touches_itself
}

test "a U covers its walls and its outline, but not its gap" {
  shape = polygon([(0, 0), (6, 0), (6, 5), (4, 5), (4, 2), (2, 2), (2, 5), (0, 5)])
  x = each(-1..=7)
  y = each(-1..=6)
  expect shape.covers(point(x, y)) == (0 <= x <= 6 and 0 <= y <= 5 and not (x == 3 and y > 2))
}

test "a diamond covers the right points, even level with its corners" {
  x = each(-4..=4)
  y = each(-4..=4)
  expect polygon([(3, 0), (0, 3), (-3, 0), (0, -3)]).covers(point(x, y)) == (x.abs() + y.abs() <= 3)
}

test "the smallest miss is seen at the largest size" {
  far = max_coordinate
  triangle = polygon([(-far, -far), (far, -far), (far, far - 1)])
  expect not triangle.covers(point(1 - far, 1 - far))
  expect triangle.covers(point(far - 1, far - 2))
}
