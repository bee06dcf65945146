// Places the part for a search, without the cutter's areas that no peg or clamp could reach. A
// drilled plate has hundreds of those, and moving them all would be most of the search's work.
import ./bounds { Bounds }
import ./clamps { Clamp }
import ./geometry { Edge, Point, Polygon }
import ./pegs { Peg }
import ./placing { Placement, Setup }
import ./plane { Spot, is_covered, is_on_edge, spot_at }
import ./proofs/paths { in_order }
import ./rules {
  Choice, avoids, clamp_fits, is_allowed, is_mounted, is_on_clamp, peg_fits, reaches, spot_of,
}
import ./trials { Excess, Trial }

part proofs/reach

pub spec fn allow_the_same(a: Setup, b: Setup) -> Bool {
  opaque
  a.pitch == b.pitch and every choice: Choice { is_allowed(choice, a) == is_allowed(choice, b) }
}

// An area that's left out still counts toward the limits, as it would if the placement were typed.
pub fn place(drawn: Setup, placement: Placement) -> Setup {
  claim if succeeds {
    Trial(drawn, placement) returns trial and allow_the_same(result, trial.setup)
  } else {
    not (Trial(drawn, placement) succeeds)
  }

  Setup { pitch, clamp_length, outline, scale, .. } = drawn
  bare = Trial(Setup { pitch, clamp_length, outline, scale }, placement).setup
  var cutter_areas = List<Polygon>()
  for at, area in drawn.cutter_areas {
    invariant every done in drawn.cutter_areas[..at] { placement.fits(done) }
    invariant if Trial(drawn, placement) returns trial {
      keeps_enough(cutter_areas, trial.setup.cutter_areas[..at], bare)
    }

    if placement.move_bounds(area) is some(around) and not is_in_reach(around, bare) {
      proof if Trial(drawn, placement) returns trial {
        far_is_out_of_reach(around, trial.setup.cutter_areas[at], bare)
      }

      continue
    }

    cutter_areas.push(placement.move_shape(area) catch _ { fail Excess.too_large })
  }

  near = Setup { ..bare, cutter_areas }
  proof if Trial(drawn, placement) returns trial { kept_areas_decide(near, trial.setup, bare) }
  near
}

// A peg is on an edge, and a clamp runs back from one for less than its length and a pitch. So
// either can be within the bounds only if they meet that edge once they're stretched inward.
fn is_in_reach(around: Bounds, setup: Setup) -> Bool {
  claim result or is_far(around, setup)

  setup.outline.edges.any(edge => {
    stretched(around, edge, setup.clamp_length + setup.pitch).meets(edge)
  })
}

fn stretched(around: Bounds, edge: Edge, length: Int) -> Bounds {
  claim every spot: Spot {
    result.has_spot(spot) == is_stretched_over(around, edge, length, spot)
  }

  (x, y) = edge.inward()
  Bounds {
    left: if x < 0 { around.left - length } else { around.left },
    bottom: if y < 0 { around.bottom - length } else { around.bottom },
    right: if x > 0 { around.right + length } else { around.right },
    top: if y > 0 { around.top + length } else { around.top },
  }
}
