// Puts the part on the board. A turn divides by a hypotenuse, and a position by its divisor, so to
// stay in whole numbers, everything else is multiplied by both.
import ./bounds { Bounds }
import ./geometry { Edge, Point, Polygon }
import ./plane {
  Spot, are_apart, is_between, is_on_edge, is_on_outline, is_same, is_simple, lie_properly, side,
  spot_at,
}
import ./position { Position }
import ./proofs/paths { Weights, between_is_mix, is_mix, mix_is_between, weights_of }
import ./units { max_extent }

part proofs/placing

pub type Distance = Int where 1 <= it <= max_extent

// The board, with the part on it. There's a hole wherever x and y are both multiples of the pitch.
pub data Setup {
  pitch: Distance,
  clamp_length: Distance,
  outline: Polygon,
  cutter_areas: List<Polygon> = [],
  scale: Distance = 1,  // All the lengths above have been multiplied by this.
}

// A turn whose cosine is run / hypotenuse, and whose sine is rise / hypotenuse.
pub data Turn { run: i32, rise: i32, hypotenuse: Distance }
  where i128(run) * run + i128(rise) * rise == i128(hypotenuse) * hypotenuse

pub const unturned = Turn { run: 1, rise: 0, hypotenuse: 1 }

pub spec fn Turn.points_along(self, run: Int, rise: Int) -> Bool {
  @run * rise == @rise * run and @run * run + @rise * rise > 0
}

// The turn that points the part's x axis along (run, rise), or none if it can't be made exactly.
pub fn Turn.toward(run: i32, rise: i32) -> Turn? {
  claim if result is some(turn) { turn.points_along(run, rise) }

  if run == 0 and rise == 0 { return none }
  factor = Int(run).gcd(rise)
  (x, y) = (Int(run) / factor, Int(rise) / factor)
  hypotenuse = (x * x + y * y).isqrt()
  if hypotenuse * hypotenuse != x * x + y * y { return none }
  Turn { run: i32(x), rise: i32(y), hypotenuse }
}

// The part is turned about its own origin, and that's then put `at` a point of the board.
pub data Placement { turn: Turn, at: Position }

pub spec fn Placement.is_at_origin(self) -> Bool { @at.x == 0 and @at.y == 0 and @at.divisor == 1 }

pub fn Turn.at_origin(self) -> Placement {
  claim result.turn == self, result.is_at_origin()

  Placement { turn: self, at: Position(0, 0, 1) }
}

// The point of the part that comes to rest on a spot of the board, once that's been scaled up.
pub spec fn Placement.source(self, spot: Spot) -> Spot {
  scale = @turn.hypotenuse * spot.divisor
  (x, y) = (spot.x - @at.x * scale, spot.y - @at.y * scale)
  Spot {
    x: x * @turn.run + y * @turn.rise,
    y: y * @turn.run - x * @turn.rise,
    divisor: @turn.hypotenuse * @at.divisor * scale,
  }
}

// The outline has just the points that it should. This is what job.stet promises the user, since a
// job's list of points may have repeats and needn't be its polygon's corners.
pub spec fn Placement.puts_points(self, drawn: Polygon, placed: Polygon) -> Bool {
  every spot: Spot {
    is_on_outline(spot, placed.edges) == is_on_outline(@source(spot), drawn.edges)
  }
}

pub spec fn Placement.carries(self, point: Point, placed: Point) -> Bool {
  (x, y) = (point.x * @at.divisor, point.y * @at.divisor)
  placed.x == x * @turn.run - y * @turn.rise + @at.x * @turn.hypotenuse
    and placed.y == x * @turn.rise + y * @turn.run + @at.y * @turn.hypotenuse
}

pub spec fn Placement.puts_edge(self, drawn: Edge, placed: Edge) -> Bool {
  (@carries(drawn.from, placed.from) and @carries(drawn.to, placed.to))
    or (@carries(drawn.from, placed.to) and @carries(drawn.to, placed.from))
}

// Each edge comes from one that was drawn, and none is lost. The search's proofs follow one edge at
// a time, and puts_points doesn't say where the edges are.
pub spec fn Placement.puts_edges(self, drawn: Polygon, placed: Polygon) -> Bool {
  opaque
  (every edge in drawn.edges {
    any moved in placed.edges { @puts_edge(edge, moved) }
  })
    and every moved in placed.edges {
      any edge in drawn.edges { @puts_edge(edge, moved) }
    }
}

// The shape is moved in both of those senses, and is the very polygon that move_shape gives.
// reach.stet relies on that, since it moves some of the cutter's areas by itself.
pub spec fn Placement.moves(self, drawn: Polygon, placed: Polygon) -> Bool {
  @puts_points(drawn, placed)
    and @puts_edges(drawn, placed)
    and @is_in_range()
    and @move_shape(drawn) returns moved
    and moved == placed
}

pub spec fn Placement.fits_point(self, point: Point) -> Bool {
  placed = @image(spot_at(point))
  placed.x.abs() <= max_extent and placed.y.abs() <= max_extent
}

// Each of the shape's corners is within the limits once it's been moved.
pub spec fn Placement.fits(self, shape: Polygon) -> Bool {
  every edge in shape.edges { @fits_point(edge.from) and @fits_point(edge.to) }
}

pub data TooLarge {}

// True of any placement that's within a job's limits. Moving a point by one can't overflow.
pub fn Placement.is_in_range(self) -> Bool {
  limit = i128(max_extent) * max_extent
  @at.divisor <= max_extent and -limit <= @at.x <= limit and -limit <= @at.y <= limit
}

fn in_range(length: i128) -> Int {
  if not (-max_extent <= length <= max_extent) { fail TooLarge {} }
  Int(length)
}

fn Placement.move(self, point: Point) -> Point {
  proved require @is_in_range()
  claim never panics
  claim succeeds == @fits_point(point)
  claim if succeeds { @carries(point, result) }

  Turn { run, rise, hypotenuse } = @turn
  (x, y) = (point.x * @at.divisor, point.y * @at.divisor)

  // A coordinate and a divisor are each at most 10^12, which fits in 40 bits.
  prove -(1 << 80) <= x <= 1 << 80 and -(1 << 80) <= y <= 1 << 80

  // A turn's run or rise adds 32 bits. Each sum below has three such terms, so it fits in an i128.
  prove -(1 << 112) <= x * run <= 1 << 112 and -(1 << 112) <= x * rise <= 1 << 112
  Point {
    x: in_range(x * run - y * rise + @at.x * hypotenuse),
    y: in_range(x * rise + y * run + @at.y * hypotenuse),
  }
}

pub fn Placement.move_shape(self, shape: Polygon) -> Polygon {
  proved require @is_in_range()
  claim never panics
  claim succeeds == @fits(shape)
  claim if succeeds { @puts_points(shape, result) and @puts_edges(shape, result) }

  var edges = List<Edge>()
  for edge in shape.edges {
    (from, to) = (@move(edge.from), @move(edge.to))
    proof ends_stay_apart(self, edge, from, to)
    edges.push(Edge { from, to })
  }

  proof outline_is_carried(self, shape.edges, edges)
  proof stays_simple(self, shape.edges, edges)
  Polygon.of_edges(edges)
}

// Bounds for the shape once it's moved, or none if it might then be too large.
pub fn Placement.move_bounds(self, shape: Polygon) -> Bounds? {
  proved require @is_in_range()
  claim if result is some(around) {
    @fits(shape) and every placed: Polygon {
      if @puts_edges(shape, placed) { around.has_edges(placed.edges) }
    }
  }

  [a, b, c, d] = shape.bounds.corners()
  around = Bounds.around([@move(a), @move(b), @move(c), @move(d)]) catch _ { return none }
  proof corners_are_furthest(self, shape.bounds)
  prove every point: Point {
    every placed: Point {
      if shape.bounds.has(point) and @carries(point, placed) { around.has(placed) }
    }
  }

  around
}

// The cutter's areas belong to the part, so they move with it.
pub fn Setup.placed(self, placement: Placement) -> Setup {
  spec factor = placement.at.divisor * placement.turn.hypotenuse
  claim never panics
  claim succeeds
    == (placement.is_in_range()
      and factor * max(@scale, max(@pitch, @clamp_length)) <= max_extent
      and placement.fits(@outline)
      and every area in @cutter_areas { placement.fits(area) })
  claim if succeeds {
    result.scale == factor * @scale
      and result.pitch == factor * @pitch
      and result.clamp_length == factor * @clamp_length
      and placement.moves(@outline, result.outline)
      and result.cutter_areas.size == @cutter_areas.size
      and every at, area in @cutter_areas { placement.moves(area, result.cutter_areas[at]) }
  }

  if not placement.is_in_range() { fail TooLarge {} }
  scale = placement.at.divisor * placement.turn.hypotenuse
  var cutter_areas = List<Polygon>()
  for area in @cutter_areas { cutter_areas.push(placement.move_shape(area)) }

  Setup {
    pitch: in_range(scale * @pitch),
    clamp_length: in_range(scale * @clamp_length),
    outline: placement.move_shape(@outline),
    cutter_areas,
    scale: in_range(scale * @scale),
  }
}
