// Finds where a clamp can reach the part along a row or a column of holes.
import ./geometry { Coordinate, Edge, Point }
import ./grid { Axis, Fraction, Line, Span }
import ./holding { Contact, Wrench }
import ./placing { Setup }

// The way that a clamp moves as it's tightened.
pub table Heading | is_forward: Bool {
  right           | true
  left            | false
  up              | true
  down            | false
}

// A clamp lies along a grid line, from the hole that it's mounted in to its tip on the outline.
// With no friction it pushes square to the outline, whatever its heading.
pub data Clamp { mount: Point, heading: Heading, wrench: Wrench }

pub table Obstacle | message: Str {
  corner           | "on a corner"
  part             | "through the part"
  cutter           | "in the cutter's area"
}

pub data Clamps { usable: List<Clamp> = [], ruled_out: List<(Clamp, Obstacle)> = [] }

pub fn find(setup: Setup) -> Clamps {
  var clamps = Clamps {}
  for edge in setup.outline.edges {
    for line in Axis.all.flat_map(axis => grid.lines_crossed(edge, axis, setup.pitch)) {
      (clamp, obstacle) = try_clamp(setup, edge, line)
      match obstacle {
        some(reason) => clamps.ruled_out.push((clamp, reason))
        none => clamps.usable.push(clamp)
      }
    }
  }

  clamps
}

// Returns the clamp that comes along a line to an edge, and whatever is in its way.
fn try_clamp(setup: Setup, edge: Edge, line: Line) -> (Clamp, Obstacle?) {
  heading = heading_into(edge, line.axis)
  tip = line.crossing(edge)
  mount = mount_behind(tip, heading, setup)
  back = Fraction { numerator: mount }
  (low, high) = if heading.is_forward { (back, tip) } else { (tip, back) }
  clamp = Clamp { mount: line.point(mount), heading, wrench: Wrench(contact_at(edge, line, tip)) }
  (clamp, obstacle_to(Span { line, low, high }, clamp.mount, edge, setup))
}

fn heading_into(edge: Edge, axis: Axis) -> Heading {
  (inward_x, inward_y) = edge.inward()
  match axis {
    :row => if inward_x > 0 { :right } else { :left }
    :column => if inward_y > 0 { :up } else { :down }
  }
}

// The nearest hole that leaves room for the clamp's length.
fn mount_behind(tip: Fraction, heading: Heading, setup: Setup) -> Coordinate {
  sign = if heading.is_forward { 1 } else { -1 }
  limit = tip.numerator * sign - i128(setup.clamp_length) * tip.divisor
  Int(limit.floor_div(i128(setup.pitch) * tip.divisor)) * sign * setup.pitch
}

fn contact_at(edge: Edge, line: Line, tip: Fraction) -> Contact {
  (push_x, push_y) = edge.inward()
  level = i128(line.level) * tip.divisor
  (x, y) = if line.axis is :row { (tip.numerator, level) } else { (level, tip.numerator) }
  Contact { x, y, divisor: tip.divisor, push_x, push_y }
}

fn obstacle_to(body: Span, mount: Point, edge: Edge, setup: Setup) -> Obstacle? {
  Line { axis, level } = body.line
  if level == axis.level(edge.from) or level == axis.level(edge.to) { return :corner }

  // The body reaches its edge from outside, so it could only get inside by meeting another.
  if setup.outline.edges.any(other => other != edge and body.meets(other)) { return :part }
  for area in setup.cutter_areas {
    if area.covers(mount) or area.edges.any(border => body.meets(border)) { return :cutter }
  }

  none
}

// Pegs stand on the outline, so the tip is the only part of a usable clamp that could meet one.
pub fn Clamp.has_tip_at(self, hole: Point) -> Bool {
  tip = @wrench.contact
  tip.x == i128(hole.x) * tip.divisor and tip.y == i128(hole.y) * tip.divisor
}
