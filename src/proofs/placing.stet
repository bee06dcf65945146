// Why moving a polygon's corners moves its whole outline, and doesn't distort it.
part of placing

spec fn carries_edges(placement: Placement, drawn: [Edge], placed: [Edge]) -> Bool {
  drawn.size == placed.size and every at, edge in drawn {
    placement.carries(edge.from, placed[at].from) and placement.carries(edge.to, placed[at].to)
  }
}

spec fn squared_length(x: Int, y: Int) -> Int { x * x + y * y }

// The part's origin goes to `at`, and a step along its x axis becomes a step along the turn.
//
// Nothing calls this, but keep it. It proves README.md's promise that the part is turned and
// shifted as the placement says.
pub proof fn axis_is_placed(placement: Placement, steps: Int) {
  spec turn = placement.turn
  spec x = placement.at.x * turn.hypotenuse + steps * turn.run * placement.at.divisor
  spec y = placement.at.y * turn.hypotenuse + steps * turn.rise * placement.at.divisor
  claim is_same(placement.source(Spot { x, y, divisor: 1 }), Spot { x: steps, y: 0, divisor: 1 })
}

// A length on the part, times the scale, is the length on the scaled board, and a triangle keeps
// its area and its direction in the same way.
//
// Nothing calls this, but keep it. It proves README.md's promise that the part is neither stretched
// nor mirrored.
pub proof fn part_is_rigid(placement: Placement, a: Point, b: Point, c: Point) {
  spec square = placement.turn.hypotenuse * placement.turn.hypotenuse
  spec from = placement.source(spot_at(a))
  spec to_b = placement.source(spot_at(b))
  spec to_c = placement.source(spot_at(c))
  claim from.divisor == square * placement.at.divisor
  claim to_b.divisor == from.divisor and to_c.divisor == from.divisor
  claim squared_length(to_b.x - from.x, to_b.y - from.y)
    == squared_length(b.x - a.x, b.y - a.y) * square
  claim (to_b.x - from.x) * (to_c.y - from.y) - (to_b.y - from.y) * (to_c.x - from.x)
    == side(spot_at(a), spot_at(b), spot_at(c)) * square
}

spec fn Placement.image(self, spot: Spot) -> Spot {
  (x, y) = (spot.x * @at.divisor, spot.y * @at.divisor)
  Spot {
    x: x * @turn.run - y * @turn.rise + @at.x * @turn.hypotenuse * spot.divisor,
    y: x * @turn.rise + y * @turn.run + @at.y * @turn.hypotenuse * spot.divisor,
    divisor: spot.divisor,
  }
}

spec fn scaled(spot: Spot, scale: Int) -> Spot {
  Spot { x: spot.x * scale, y: spot.y * scale, divisor: spot.divisor * scale }
}

// Turning the source forward again gives the spot.
proof fn source_comes_back(placement: Placement, spot: Spot) {
  spec (turn, at) = (placement.turn, placement.at)
  spec square = turn.hypotenuse * turn.hypotenuse
  claim placement.image(placement.source(spot)) == scaled(spot, square * at.divisor)
}

proof fn mix_is_carried(placement: Placement, spot: Spot, a: Spot, b: Spot, weights: Weights) {
  require is_mix(spot, a, b, weights)
  claim is_mix(placement.image(spot), placement.image(a), placement.image(b), weights)
}

proof fn mix_is_scaled(spot: Spot, scale: Int, a: Spot, b: Spot, weights: Weights) {
  require scale > 0, is_mix(scaled(spot, scale), a, b, weights)
  claim is_mix(spot, a, b, Weights { ..weights, total: weights.total * scale })
}

proof fn path_is_carried(placement: Placement, drawn: Edge, placed: Edge, spot: Spot) {
  require placement.carries(drawn.from, placed.from), placement.carries(drawn.to, placed.to)
  claim is_on_edge(spot, placed) == is_on_edge(placement.source(spot), drawn)

  (a, b, source) = (spot_at(drawn.from), spot_at(drawn.to), placement.source(spot))
  (placed_a, placed_b) = (spot_at(placed.from), spot_at(placed.to))
  square = placement.turn.hypotenuse * placement.turn.hypotenuse
  if is_between(spot, placed_a, placed_b) {
    between_is_mix(spot, placed_a, placed_b)
    Weights { first, second, total } = weights_of(spot, placed_a, placed_b)
    scale = square * placement.at.divisor
    mix_is_between(source, a, b, Weights { first: first * scale, second: second * scale, total })
  }

  if is_between(source, a, b) {
    between_is_mix(source, a, b)
    Weights { first, second, total } = weights_of(source, a, b)

    weights = Weights { first, second, total }
    mix_is_carried(placement, source, a, b, weights)
    source_comes_back(placement, spot)
    mix_is_scaled(spot, square * placement.at.divisor, placed_a, placed_b, weights)
  }
}

proof fn outline_is_carried(placement: Placement, drawn: [Edge], placed: [Edge]) {
  require carries_edges(placement, drawn, placed)
  claim every spot: Spot {
    is_on_outline(spot, placed) == is_on_outline(placement.source(spot), drawn)
  }

  prove every spot: Spot {
    is_on_outline(spot, placed) == is_on_outline(placement.source(spot), drawn)
  } by {
    prove every at, edge in drawn {
      is_on_edge(spot, placed[at]) == is_on_edge(placement.source(spot), edge)
    } by {
      path_is_carried(placement, edge, placed[at], spot)
    }
  }
}

proof fn bend_is_carried(
  placement: Placement,
  drawn: Edge,
  placed: Edge,
  point: Point,
  moved: Point,
) {
  require placement.carries(drawn.from, placed.from), placement.carries(drawn.to, placed.to)
  require placement.carries(point, moved)

  spec before = side(spot_at(drawn.from), spot_at(drawn.to), spot_at(point))
  spec after = side(spot_at(placed.from), spot_at(placed.to), spot_at(moved))
  claim (after == 0) == (before == 0)

  unit = squared_length(placement.turn.run, placement.turn.rise) * placement.at.divisor
    * placement.at.divisor
  prove after == before * unit
  paths.signs_multiply(before, unit)
}

proof fn stays_simple(placement: Placement, drawn: [Edge], placed: [Edge]) {
  require carries_edges(placement, drawn, placed), is_simple(drawn)
  claim is_simple(placed)

  prove every at in 0..placed.size {
    every other in 0..placed.size { lie_properly(placed, at, other) }
  } by {
    bend_is_carried(placement, drawn[at], placed[at], drawn[other].to, placed[other].to)
    prove every spot: Spot {
      if is_on_edge(spot, placed[at]) and is_on_edge(spot, placed[other]) {
        not are_apart(drawn[at], drawn[other])
      }
    } by {
      // A spot on both placed edges would have come from both drawn ones.
      path_is_carried(placement, drawn[at], placed[at], spot)
      path_is_carried(placement, drawn[other], placed[other], spot)
    }
  }
}

proof fn ends_are_furthest(low: Int, high: Int, at: Int, factor: Int) {
  require low <= at <= high
  claim min(low * factor, high * factor) <= at * factor <= max(low * factor, high * factor)
}

// No point within some bounds is moved further, in any of the four directions, than a corner is.
proof fn corners_are_furthest(placement: Placement, around: Bounds) {
  spec (xs, ys) = (
    around.corners().map(corner => placement.image(spot_at(corner)).x),
    around.corners().map(corner => placement.image(spot_at(corner)).y),
  )

  claim every point: Point {
    placed = placement.image(spot_at(point))
    if around.has(point) {
      min(min(xs[0], xs[1]), min(xs[2], xs[3]))
          <= placed.x
          <= max(max(xs[0], xs[1]), max(xs[2], xs[3]))
        and min(min(ys[0], ys[1]), min(ys[2], ys[3]))
          <= placed.y
          <= max(max(ys[0], ys[1]), max(ys[2], ys[3]))
    }
  } by {
    if around.has(point) {
      (run, rise) =
        (placement.at.divisor * placement.turn.run, placement.at.divisor * placement.turn.rise)
      ends_are_furthest(around.left, around.right, point.x, run)
      ends_are_furthest(around.left, around.right, point.x, rise)
      ends_are_furthest(around.bottom, around.top, point.y, run)
      ends_are_furthest(around.bottom, around.top, point.y, rise)
    }
  }
}

proof fn ends_stay_apart(placement: Placement, edge: Edge, from: Point, to: Point) {
  require placement.carries(edge.from, from), placement.carries(edge.to, to)
  claim from != to

  (x, y) = (edge.to.x - edge.from.x, edge.to.y - edge.from.y)
  unit = squared_length(placement.turn.run, placement.turn.rise) * placement.at.divisor
    * placement.at.divisor

  // Moving an edge only multiplies its length.
  prove squared_length(to.x - from.x, to.y - from.y) == squared_length(x, y) * unit
  prove squared_length(x, y) > 0 and unit > 0  // So that stays above 0.
}
