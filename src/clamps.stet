// Finds where a clamp can reach the part along a row or a column of holes.
import ./geometry { Coordinate, Edge, Point }
import ./grid { Axis, Fraction, Line, Span }
import ./holding { Contact, Wrench }
import ./placing { Setup }
import ./plane { Spot, is_covered, is_on_edge, is_same, rise, run, side, spot_at }
import ./proofs/fitting { body_covers_clamp, clear_clamp_fits, is_body_of }
import ./proofs/paths { in_order, products_cancel, stays_between }
import ./rules {
  are_same_clamp, clamp_fits, clears, has_clamp, has_every_clamp, is_mounted, is_on_clamp,
  is_squarer, presses_on, reaches, spot_of,
}

part proofs/clamps

// The way that a clamp moves as it's tightened.
pub table Heading | is_forward: Bool {
  right           | true
  left            | false
  up              | true
  down            | false
}

// A clamp lies along a grid line, from the hole that it's mounted in to its tip on the outline.
// With no friction it pushes square to the outline, whatever its heading.
pub data Clamp { mount: Point, heading: Heading, wrench: Wrench }

pub table Obstacle | message: Str {
  corner           | "on a corner"
  part             | "through the part"
  cutter           | "in the cutter's area"
}

pub data Clamps { usable: List<Clamp> = [], ruled_out: List<(Clamp, Obstacle)> = [] }

pub fn find(setup: Setup) -> Clamps {
  claim every clamp in result.usable {
    any edge in setup.outline.edges { clamp_fits(clamp, edge, setup) }
  }

  claim has_every_clamp(result.usable, setup)

  var clamps = Clamps {}
  for at, edge in setup.outline.edges {
    invariant every done in setup.outline.edges[..at] { has_clamps_on(clamps.usable, done, setup) }

    on_edge = find_on(edge, setup)
    clamps.usable.append(on_edge.usable)
    clamps.ruled_out.append(on_edge.ruled_out)
  }

  clamps
}

fn find_on(edge: Edge, setup: Setup) -> Clamps {
  proved require setup.outline.edges.has(edge)
  claim every clamp in result.usable { clamp_fits(clamp, edge, setup) }
  claim has_clamps_on(result.usable, edge, setup)

  lines =
    grid.lines_crossed(edge, :row, setup.pitch) + grid.lines_crossed(edge, :column, setup.pitch)
  var clamps = Clamps {}
  for at, line in lines {
    invariant has_clamps_along(clamps.usable, lines[..at], edge, setup)

    (clamp, obstacle) = try_clamp(setup, edge, line)
    match obstacle {
      some(reason) => clamps.ruled_out.push((clamp, reason))
      none => clamps.usable.push(clamp)
    }
  }

  proof lines_have_every_clamp(lines, edge, setup)
  clamps
}

// Returns the clamp that comes along a line to an edge, and whatever is in its way.
fn try_clamp(setup: Setup, edge: Edge, line: Line) -> (Clamp, Obstacle?) {
  proved require line.is_crossed_by(edge), line.level % setup.pitch == 0
  proved require setup.outline.edges.has(edge)
  claim if result.1 is none { clamp_fits(result.0, edge, setup) }
  claim every wanted: Clamp {
    if clamp_fits(wanted, edge, setup) and line_of(wanted) == line {
      result.1 is none and are_same_clamp(result.0, wanted)
    }
  }

  heading = heading_into(edge, line.axis)
  tip = line.crossing(edge)
  mount = mount_behind(tip, heading, setup)
  back = Fraction { numerator: mount }
  (low, high) = if heading.is_forward { (back, tip) } else { (tip, back) }
  clamp = Clamp { mount: line.point(mount), heading, wrench: Wrench(contact_at(edge, line, tip)) }
  body = Span { line, low, high }
  proof obstacles_decide(clamp, body, mount, tip, edge, setup)
  (clamp, obstacle_to(body, clamp.mount, edge, setup))
}

fn heading_into(edge: Edge, axis: Axis) -> Heading {
  (inward_x, inward_y) = edge.inward()
  match axis {
    :row => if inward_x > 0 { :right } else { :left }
    :column => if inward_y > 0 { :up } else { :down }
  }
}

// The nearest hole that leaves room for the clamp's length.
fn mount_behind(tip: Fraction, heading: Heading, setup: Setup) -> Coordinate {
  claim result % setup.pitch == 0
  spec length = (tip.numerator - result * tip.divisor) * if heading.is_forward { 1 } else { -1 }
  claim setup.clamp_length * tip.divisor
    <= length
    < (setup.clamp_length + setup.pitch) * tip.divisor

  sign = if heading.is_forward { 1 } else { -1 }
  limit = tip.numerator * sign - i128(setup.clamp_length) * tip.divisor
  Int(limit.floor_div(i128(setup.pitch) * tip.divisor)) * sign * setup.pitch
}

fn contact_at(edge: Edge, line: Line, tip: Fraction) -> Contact {
  (push_x, push_y) = edge.inward()
  level = i128(line.level) * tip.divisor
  (x, y) = if line.axis is :row { (tip.numerator, level) } else { (level, tip.numerator) }
  Contact { x, y, divisor: tip.divisor, push_x, push_y }
}

fn obstacle_to(body: Span, mount: Point, edge: Edge, setup: Setup) -> Obstacle? {
  proved require body.is_in_order()
  claim (result is none) == is_unobstructed(body, mount, edge, setup)

  Line { axis, level } = body.line
  if level == axis.level(edge.from) or level == axis.level(edge.to) { return :corner }

  // The body reaches its edge from outside, so it could only get inside by meeting another.
  if setup.outline.edges.any(other => other != edge and body.meets(other)) { return :part }
  for area in setup.cutter_areas {
    if area.covers(mount) or body.meets_border(area) { return :cutter }
  }

  none
}

// Pegs stand on the outline, so the tip is the only part of a usable clamp that could meet one.
pub fn Clamp.has_tip_on(self, pegs: [Point; 3]) -> Bool {
  tip = @wrench.contact
  pegs.any(hole => tip.x == i128(hole.x) * tip.divisor and tip.y == i128(hole.y) * tip.divisor)
}

// True if it's nearer than the other to square with the edge that it touches.
pub fn Clamp.is_squarer_than(self, other: Clamp) -> Bool {
  claim result == is_squarer(self, other)

  ((along, across), (other_along, other_across)) = (@push_parts(), other.push_parts())
  proof tangents_decide(along, across, other_along, other_across)
  (i128(along) * other_across).abs() > (i128(other_along) * across).abs()
}

// How much of its push is along its own length, and how much is across it.
fn Clamp.push_parts(self) -> (Int, Int) {
  Contact { push_x, push_y, .. } = @wrench.contact
  if @heading is :left | :right { (push_x, push_y) } else { (push_y, push_x) }
}
