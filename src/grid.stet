// The board's rows and columns of holes, and where edges cross them.
import ./bounds
import ./geometry { Coordinate, Edge, Point, Polygon }
import ./placing { Distance }
import ./plane { Spot, is_on_edge }
import ./proofs/fitting { lies_along, overlap_has_spot, part_way, shared_spot_overlaps }

pub type Axis = row | column

// How far a point is along a row or a column.
pub fn Axis.along(self, point: Point) -> Coordinate {
  if self is :row { point.x } else { point.y }
}

// Which row or column a point is level with.
pub fn Axis.level(self, point: Point) -> Coordinate {
  if self is :row { point.y } else { point.x }
}

pub data Line { axis: Axis, level: Coordinate }

pub fn Line.point(self, along: Coordinate) -> Point {
  if @axis is :row { Point { x: along, y: @level } } else { Point { x: @level, y: along } }
}

// A position along a line, which may fall between whole numbers.
pub data Fraction { numerator: i128, divisor: Int = 1 } where divisor > 0

pub fn Fraction.whole(self) -> Int? {
  claim if result is some(number) { number * @divisor == @numerator }
  claim every number: Int {
    if number * @divisor == @numerator { result == number }
  }

  if @numerator % @divisor == 0 { Int(@numerator / @divisor) } else { none }
}

fn Fraction.is_at_most(self, other: Fraction) -> Bool {
  @numerator * other.divisor <= other.numerator * @divisor
}

pub spec fn Line.spot(self, along: Fraction) -> Spot {
  level = @level * along.divisor
  (x, y) = if @axis is :row { (along.numerator, level) } else { (level, along.numerator) }
  Spot { x, y, divisor: along.divisor }
}

pub spec fn Line.has(self, spot: Spot) -> Bool {
  @level * spot.divisor == if @axis is :row { spot.y } else { spot.x }
}

pub spec fn Line.along(self, spot: Spot) -> Int {
  if @axis is :row { spot.x } else { spot.y }
}

// True if the edge has just one point on the line, which may be one of its ends.
pub fn Line.is_crossed_by(self, edge: Edge) -> Bool {
  (from, to) = (@axis.level(edge.from), @axis.level(edge.to))
  from != to and min(from, to) <= @level <= max(from, to)
}

// How far along the line the edge crosses it.
pub fn Line.crossing(self, edge: Edge) -> Fraction {
  require @is_crossed_by(edge)
  claim is_on_edge(@spot(result), edge)
  claim every spot: Spot {
    if @has(spot) and is_on_edge(spot, edge) {
      @along(spot) * result.divisor == result.numerator * spot.divisor
    }
  }

  start = @axis.along(edge.from)
  run = @axis.along(edge.to) - start
  rise = @axis.level(edge.to) - @axis.level(edge.from)
  numerator = i128(start) * rise + i128(@level - @axis.level(edge.from)) * run
  found = if rise > 0 {
    Fraction { numerator, divisor: rise }
  } else {
    Fraction { numerator: -numerator, divisor: -rise }
  }

  proof part_way(@spot(found), edge, @level - @axis.level(edge.from), @axis.level(edge.to) - @level)
  found
}

// The rows or the columns that an edge crosses, from its start to its end.
pub fn lines_crossed(edge: Edge, axis: Axis, pitch: Distance) -> List<Line> {
  claim every line in result {
    line.axis == axis and line.is_crossed_by(edge) and line.level % pitch == 0
  }

  claim every line: Line {
    if line.axis == axis and line.is_crossed_by(edge) and line.level % pitch == 0 {
      result.has(line)
    }
  }

  claim every at, line in result {
    every earlier in 0..at { result[earlier].level != line.level }
  }

  (from, to) = (axis.level(edge.from), axis.level(edge.to))
  var lines = List<Line>()
  if from == to { return lines }
  first = min(from, to).ceil_div(pitch)
  for index in first..max(from, to).floor_div(pitch) + 1 {
    invariant lines.size == index - first

    lines.push(Line { axis, level: index * pitch })
  }

  prove every line: Line {
    if line.axis == axis and line.is_crossed_by(edge) and line.level % pitch == 0 {
      0 <= line.level / pitch - first < lines.size and lines[line.level / pitch - first] == line
    }
  }

  if from > to { lines.reverse() }
  lines
}

// A stretch of a line, including both of its ends.
pub data Span { line: Line, low: Fraction, high: Fraction }

pub spec fn Span.is_in_order(self) -> Bool {
  @low.numerator * @high.divisor <= @high.numerator * @low.divisor
}

pub spec fn Span.has(self, spot: Spot) -> Bool {
  @line.has(spot)
    and @low.numerator * spot.divisor <= @line.along(spot) * @low.divisor
    and @line.along(spot) * @high.divisor <= @high.numerator * spot.divisor
}

pub spec fn Span.misses(self, edge: Edge) -> Bool {
  every spot: Spot { not (is_on_edge(spot, edge) and @has(spot)) }
}

pub fn Span.meets(self, edge: Edge) -> Bool {
  proved require @is_in_order()
  claim result == not @misses(edge)

  if @line.is_crossed_by(edge) {
    crossing = @line.crossing(edge)
    return @overlaps(crossing, crossing)
  }

  // Otherwise the edge either misses the line or lies along it.
  (from, to) = (@line.axis.along(edge.from), @line.axis.along(edge.to))
  (low, high) = (Fraction { numerator: min(from, to) }, Fraction { numerator: max(from, to) })
  is_met = @line.axis.level(edge.from) == @line.level and @overlaps(low, high)
  prove every spot: Spot {
    if is_on_edge(spot, edge) and @has(spot) { is_met }
  } by {
    lies_along(@line, edge, spot)  // So the spot is between low and high.
    shared_spot_overlaps(self, spot, low, high)
  }

  proof if is_met { overlap_has_spot(self, edge) }
  is_met
}

pub fn Span.meets_border(self, shape: Polygon) -> Bool {
  proved require @is_in_order()
  claim result == not every edge in shape.edges { @misses(edge) }

  around = shape.bounds
  (low, high) =
    (Point { x: around.left, y: around.bottom }, Point { x: around.right, y: around.top })
  axis = @line.axis
  (from, to) = (Fraction { numerator: axis.along(low) }, Fraction { numerator: axis.along(high) })
  is_near = axis.level(low) <= @line.level <= axis.level(high) and @overlaps(from, to)
  prove every edge in shape.edges {
    every spot: Spot {
      if is_on_edge(spot, edge) and @has(spot) { is_near }
    }
  } by {
    bounds.edge_is_within(around, edge)
    prove around.has_spot(spot)
    shared_spot_overlaps(self, spot, from, to)
  }

  is_near and shape.edges.any(edge => @meets(edge))
}

fn Span.overlaps(self, low: Fraction, high: Fraction) -> Bool {
  @low.is_at_most(high) and low.is_at_most(@high)
}
