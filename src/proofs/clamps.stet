// Why trying one clamp on each line that crosses an edge finds every clamp that fits.
part of clamps

spec fn line_of(clamp: Clamp) -> Line {
  if clamp.heading is :left | :right {
    Line { axis: :row, level: clamp.mount.y }
  } else {
    Line { axis: :column, level: clamp.mount.x }
  }
}

spec fn has_clamps_on(clamps: [Clamp], edge: Edge, setup: Setup) -> Bool {
  every wanted: Clamp {
    if clamp_fits(wanted, edge, setup) { has_clamp(clamps, wanted, edge, setup) }
  }
}

spec fn has_clamps_along(clamps: [Clamp], lines: [Line], edge: Edge, setup: Setup) -> Bool {
  every wanted: Clamp {
    if clamp_fits(wanted, edge, setup) and lines.has(line_of(wanted)) {
      has_clamp(clamps, wanted, edge, setup)
    }
  }
}

// The clamp is where one on this line has to be to reach the edge, though it may be obstructed.
spec fn comes_along(clamp: Clamp, line: Line, edge: Edge, setup: Setup) -> Bool {
  tip = spot_of(clamp.wrench.contact)
  line_of(clamp) == line
    and line.is_crossed_by(edge)
    and line.has(tip)
    and is_on_edge(tip, edge)
    and is_mounted(clamp, setup)
    and match clamp.heading {
      :right => edge.to.y < edge.from.y
      :left => edge.to.y > edge.from.y
      :up => edge.to.x > edge.from.x
      :down => edge.to.x < edge.from.x
    }
}

pub proof fn line_is_crossed(clamp: Clamp, edge: Edge, setup: Setup) {
  require is_mounted(clamp, setup), reaches(clamp, edge)
  claim comes_along(clamp, line_of(clamp), edge, setup), line_of(clamp).level % setup.pitch == 0

  (mount, tip) = (spot_at(clamp.mount), spot_of(clamp.wrench.contact))
  fitting.ahead_is_left(clamp.wrench.contact, edge, mount)
  (a, b) = (spot_at(edge.from), spot_at(edge.to))
  prove side(a, b, mount) < 0
  products_cancel(
    -side(a, b, mount),
    tip.divisor,
    run(a, b),
    rise(tip, mount),
    -rise(a, b),
    run(tip, mount),
  )
  in_order(a, tip, mount)
  in_order(b, tip, mount)
}

proof fn lines_have_every_clamp(lines: [Line], edge: Edge, setup: Setup) {
  require every line: Line {
    if line.is_crossed_by(edge) and line.level % setup.pitch == 0 { lines.has(line) }
  }

  claim every wanted: Clamp {
    if clamp_fits(wanted, edge, setup) { lines.has(line_of(wanted)) }
  }

  prove every wanted: Clamp {
    if clamp_fits(wanted, edge, setup) { lines.has(line_of(wanted)) }
  } by {
    line_is_crossed(wanted, edge, setup)
  }
}

proof fn one_clamp_per_line(found: Clamp, wanted: Clamp, edge: Edge, setup: Setup) {
  require is_mounted(wanted, setup),
    reaches(wanted, edge),
    comes_along(found, line_of(wanted), edge, setup)
  claim are_same_clamp(found, wanted)

  line_is_crossed(wanted, edge, setup)
  line = line_of(wanted)
  (tip, other) = (spot_of(found.wrench.contact), spot_of(wanted.wrench.contact))
  one_crossing(line, edge, tip, other)
  (found_at, wanted_at) = (line.axis.along(found.mount), line.axis.along(wanted.mount))
  sign = if found.heading.is_forward { 1 } else { -1 }
  prove setup.clamp_length * tip.divisor > 0
  prove (sign * found_at) % setup.pitch == 0 and (sign * wanted_at) % setup.pitch == 0
  one_hole_per_pitch(
    sign * found_at,
    sign * wanted_at,
    Spot { x: sign * line.along(tip), y: 0, divisor: tip.divisor },
    Spot { x: sign * line.along(other), y: 0, divisor: other.divisor },
    setup,
  )
}

proof fn one_crossing(line: Line, edge: Edge, p: Spot, q: Spot) {
  require line.is_crossed_by(edge),
    line.has(p),
    line.has(q),
    is_on_edge(p, edge),
    is_on_edge(q, edge)
  claim is_same(p, q)

  (a, b) = (spot_at(edge.from), spot_at(edge.to))
  prove run(a, b) * rise(p, q) - rise(a, b) * run(p, q)
    == side(a, b, q) * p.divisor - side(a, b, p) * q.divisor
  products_cancel(run(a, b), rise(p, q), -rise(a, b), run(p, q), 0, 0)
}

spec fn is_hole_behind(hole: Int, tip: Spot, setup: Setup) -> Bool {
  tip.divisor > 0
    and hole % setup.pitch == 0
    and (hole + setup.clamp_length) * tip.divisor
      <= tip.x
      < (hole + setup.clamp_length + setup.pitch) * tip.divisor
}

proof fn one_hole_per_pitch(first: Int, second: Int, p: Spot, q: Spot, setup: Setup) {
  require is_hole_behind(first, p, setup), is_hole_behind(second, q, setup), run(p, q) == 0
  claim first == second

  in_order(Spot { x: first + setup.clamp_length, y: 0, divisor: 1 }, p, q)
  in_order(Spot { x: second + setup.clamp_length, y: 0, divisor: 1 }, p, q)
}

// If a clamp fits, nothing is in the way of one that's in the same place.
proof fn nothing_obstructs(found: Clamp, wanted: Clamp, edge: Edge, setup: Setup) {
  require clamp_fits(wanted, edge, setup), are_same_clamp(found, wanted)

  spec line = line_of(wanted)
  claim line.level != line.axis.level(edge.from) and line.level != line.axis.level(edge.to)
  claim every other in setup.outline.edges { other == edge or clears(found, other) }
  claim every area in setup.cutter_areas {
    not is_covered(spot_at(found.mount), area)
      and every border in area.edges { clears(found, border) }
  }

  line_is_crossed(wanted, edge, setup)
  (mount, tip) = (spot_at(wanted.mount), spot_of(wanted.wrench.contact))
  if line.has(spot_at(edge.from)) { one_crossing(line, edge, tip, spot_at(edge.from)) }
  if line.has(spot_at(edge.to)) { one_crossing(line, edge, tip, spot_at(edge.to)) }
  prove is_on_clamp(mount, wanted)
  prove every spot: Spot {
    if is_on_clamp(spot, found) { is_on_clamp(spot, wanted) }
  } by {
    paths.same_as_end(spot_of(found.wrench.contact), mount, tip)
    stays_between(spot, spot_of(found.wrench.contact), mount, tip)
  }
}

spec fn is_unobstructed(body: Span, mount: Point, edge: Edge, setup: Setup) -> Bool {
  body.line.level != body.line.axis.level(edge.from)
    and body.line.level != body.line.axis.level(edge.to)
    and (every other in setup.outline.edges { other == edge or body.misses(other) })
    and every area in setup.cutter_areas {
      not is_covered(spot_at(mount), area) and every border in area.edges { body.misses(border) }
    }
}

proof fn reaches_unless_on_corner(clamp: Clamp, line: Line, edge: Edge, setup: Setup) {
  require comes_along(clamp, line, edge, setup)
  require (clamp.wrench.contact.push_x, clamp.wrench.contact.push_y) == edge.inward()
  require line.level != line.axis.level(edge.from), line.level != line.axis.level(edge.to)
  claim reaches(clamp, edge)

  (mount, tip) = (spot_at(clamp.mount), spot_of(clamp.wrench.contact))
  in_order(spot_at(edge.from), tip, mount)
  in_order(spot_at(edge.to), tip, mount)
  prove presses_on(clamp.wrench.contact, edge)
  prove setup.clamp_length * tip.divisor > 0
  paths.signs_multiply(rise(mount, tip), clamp.wrench.contact.push_y)
}

// The clamp that's tried on a line fits if it's unobstructed, and no other clamp on that line does.
proof fn obstacles_decide(
  clamp: Clamp,
  body: Span,
  mount: Coordinate,
  tip: Fraction,
  edge: Edge,
  setup: Setup,
) {
  require setup.outline.edges.has(edge), is_body_of(body, clamp, mount, tip)
  require comes_along(clamp, body.line, edge, setup)
  require (clamp.wrench.contact.push_x, clamp.wrench.contact.push_y) == edge.inward()

  spec is_clear = is_unobstructed(body, clamp.mount, edge, setup)
  claim if is_clear { clamp_fits(clamp, edge, setup) }
  claim every wanted: Clamp {
    if clamp_fits(wanted, edge, setup) and line_of(wanted) == body.line {
      is_clear and are_same_clamp(clamp, wanted)
    }
  }

  body_covers_clamp(body, clamp, mount, tip)
  if is_clear {
    reaches_unless_on_corner(clamp, body.line, edge, setup)
    clear_clamp_fits(clamp, edge, setup)
  }

  prove every wanted: Clamp {
    if clamp_fits(wanted, edge, setup) and line_of(wanted) == body.line {
      is_clear and are_same_clamp(clamp, wanted)
    }
  } by {
    one_clamp_per_line(clamp, wanted, edge, setup)
    nothing_obstructs(clamp, wanted, edge, setup)
  }
}

// The angle with the smaller tangent has the larger cosine.
proof fn tangents_decide(along: Int, across: Int, other_along: Int, other_across: Int) {
  claim ((along * other_across).abs() > (other_along * across).abs())
    == (along * along * (other_along * other_along + other_across * other_across)
      > other_along * other_along * (along * along + across * across))

  (a, b) = (along * other_across, other_along * across)
  paths.signs_multiply(a - b, a + b)
}
