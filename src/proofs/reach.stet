// Why an area that's out of reach makes no difference to any arrangement.
part of reach

// No peg or clamp that touches the outline could be in the area.
spec fn is_out_of_reach(area: Polygon, setup: Setup) -> Bool {
  opaque
  every edge in setup.outline.edges {
    (every hole: Point {
      if is_on_edge(spot_at(hole), edge) { not is_covered(spot_at(hole), area) }
    })
      and every clamp: Clamp {
        if is_mounted(clamp, setup) and reaches(clamp, edge) { avoids(clamp, area) }
      }
  }
}

// The stretched bounds, which may be too large for a Bounds.
spec fn is_stretched_over(around: Bounds, edge: Edge, length: Int, spot: Spot) -> Bool {
  (x, y) = (edge.from.y - edge.to.y, edge.to.x - edge.from.x)
  is_near(around.left, around.right, x, length, spot.x, spot.divisor)
    and is_near(around.bottom, around.top, y, length, spot.y, spot.divisor)
}

spec fn is_near(low: Int, high: Int, toward: Int, length: Int, at: Int, divisor: Int) -> Bool {
  (if toward < 0 { low - length } else { low }) * divisor
    <= at
    <= (if toward > 0 { high + length } else { high }) * divisor
}

spec fn is_far(around: Bounds, setup: Setup) -> Bool {
  every edge in setup.outline.edges {
    every spot: Spot {
      if is_on_edge(spot, edge) {
        not is_stretched_over(around, edge, setup.clamp_length + setup.pitch, spot)
      }
    }
  }
}

// Along one axis, a spot on a clamp is between its mount and its tip, and so isn't far from the
// tip.
proof fn tip_is_near(
  low: Int,
  high: Int,
  toward: Int,
  length: Int,
  mount: Int,
  spot: Spot,
  tip: Spot,
) {
  spec span = tip.x - mount * tip.divisor

  require spot.divisor > 0, tip.divisor > 0, length > 0
  require low * spot.divisor <= spot.x <= high * spot.divisor
  require plane.are_either_side_of_zero(spot.x - mount * spot.divisor, plane.run(tip, spot))
  require span.abs() <= length * tip.divisor, span == 0 or span.sign() == toward.sign()

  claim is_near(low, high, toward, length, tip.x, tip.divisor)

  (from, to) = (Spot { x: low, y: 0, divisor: 1 }, Spot { x: high, y: 0, divisor: 1 })
  in_order(from, spot, tip)
  in_order(to, spot, tip)
}

proof fn clamp_is_near(around: Bounds, clamp: Clamp, edge: Edge, setup: Setup, spot: Spot) {
  require is_mounted(clamp, setup), reaches(clamp, edge), is_on_clamp(spot, clamp)
  require around.has_spot(spot)

  spec (tip, length) = (spot_of(clamp.wrench.contact), setup.clamp_length + setup.pitch)
  claim is_stretched_over(around, edge, length, tip)

  clamps.line_is_crossed(clamp, edge, setup)
  prove setup.clamp_length * tip.divisor > 0
  tip_is_near(around.left, around.right, edge.from.y - edge.to.y, length, clamp.mount.x, spot, tip)
  tip_is_near(
    around.bottom,
    around.top,
    edge.to.x - edge.from.x,
    length,
    clamp.mount.y,
    Spot { ..spot, x: spot.y },
    Spot { ..tip, x: tip.y },
  )
}

proof fn far_is_out_of_reach(around: Bounds, area: Polygon, setup: Setup) {
  require around.has_edges(area.edges), is_far(around, setup)
  claim is_out_of_reach(area, setup)

  prove every spot: Spot {
    if spot.divisor > 0 and not around.has_spot(spot) { not is_covered(spot, area) }
  } by {
    bounds.shape_is_within(around, area.edges, spot)
  }

  prove every edge in setup.outline.edges {
    every clamp: Clamp {
      every spot: Spot {
        if is_mounted(clamp, setup) and reaches(clamp, edge) and is_on_clamp(spot, clamp) {
          not around.has_spot(spot)
        }
      }
    }
  } by {
    if around.has_spot(spot) { clamp_is_near(around, clamp, edge, setup, spot) }
  }
}

// `kept` has some of the areas, and the rest are out of reach.
spec fn keeps_enough(kept: [Polygon], areas: [Polygon], bare: Setup) -> Bool {
  (every area in kept { areas.has(area) })
    and every area in areas { kept.has(area) or is_out_of_reach(area, bare) }
}

proof fn kept_areas_decide(near: Setup, whole: Setup, bare: Setup) {
  require keeps_enough(near.cutter_areas, whole.cutter_areas, bare)
  require every setup in [near, whole] {
    setup.pitch == bare.pitch
      and setup.clamp_length == bare.clamp_length
      and setup.outline == bare.outline
  }

  claim allow_the_same(near, whole)

  prove every edge in bare.outline.edges {
    every peg: Peg { peg_fits(peg, edge, near) == peg_fits(peg, edge, whole) }
  }

  prove every edge in bare.outline.edges {
    every clamp: Clamp {
      clamp_fits(clamp, edge, near) == clamp_fits(clamp, edge, whole)
    }
  }
}
