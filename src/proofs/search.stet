// Why the part can only be held at a junction.
part of search

// The setup has the part's edges where the placement puts them, on a board that's scaled to suit.
spec fn is_set_up(setup: Setup, drawn: Setup, placement: Placement) -> Bool {
  setup.scale == placement.turn.hypotenuse * placement.at.divisor
    and setup.pitch == drawn.pitch * setup.scale
    and placement.puts_edges(drawn.outline, setup.outline)
}

spec fn is_shifted(point: Point, placed: Point, shift: Spot) -> Bool {
  placed.x == point.x * shift.divisor + shift.x and placed.y == point.y * shift.divisor + shift.y
}

spec fn is_shifted_edge(edge: Edge, placed: Edge, shift: Spot) -> Bool {
  (is_shifted(edge.from, placed.from, shift) and is_shifted(edge.to, placed.to, shift))
    or (is_shifted(edge.from, placed.to, shift) and is_shifted(edge.to, placed.from, shift))
}

// `placed` is `start` once it's been shifted, and scaled up by the shift's divisor.
spec fn is_shifted_setup(start: Setup, placed: Setup, shift: Spot) -> Bool {
  shift.divisor > 0
    and placed.pitch == start.pitch * shift.divisor
    and every moved in placed.outline.edges {
      any edge in start.outline.edges { is_shifted_edge(edge, moved, shift) }
    }
}

proof fn edge_is_shifted(
  drawn: Edge,
  turned: Edge,
  moved: Edge,
  placement: Placement,
  origin: Placement,
  shift: Spot,
) {
  spec (at, hypotenuse) = (placement.at, placement.turn.hypotenuse)

  require origin.turn == placement.turn, origin.is_at_origin()
  require shift == Spot { x: at.x * hypotenuse, y: at.y * hypotenuse, divisor: at.divisor }
  require origin.puts_edge(drawn, turned), placement.puts_edge(drawn, moved)

  claim is_shifted_edge(turned, moved, shift)
}

proof fn placing_is_shifting(
  drawn: Setup,
  start: Setup,
  placed: Setup,
  placement: Placement,
  origin: Placement,
) {
  require origin.turn == placement.turn, origin.is_at_origin()
  require is_set_up(start, drawn, origin), is_set_up(placed, drawn, placement)

  spec shift = shift_to(placement.at, start)
  claim is_shifted_setup(start, placed, shift)

  prove every moved in placed.outline.edges {
    any edge in start.outline.edges { is_shifted_edge(edge, moved, shift) }
  } by {
    if drawn.outline.edges.first_where(edge => placement.puts_edge(edge, moved)) is some(original)
        and start.outline.edges.first_where(edge => origin.puts_edge(original, edge))
          is some(turned) {
      edge_is_shifted(original, turned, moved, placement, origin, shift)
    }
  }
}

proof fn shifting_keeps_touch(track: Track, moved: Edge, hole: Point, shift: Spot) {
  require shift.divisor > 0,
    is_shifted_edge(track.edge, moved, shift),
    is_within(spot_at(hole), moved)
  require hole.x == track.hole.x * shift.divisor, hole.y == track.hole.y * shift.divisor
  claim track.has(shift)

  seen = tracks.seen_from_part(track.hole, shift)
  inner = side(spot_at(track.edge.from), spot_at(track.edge.to), seen) * shift.divisor
  outer = side(spot_at(moved.from), spot_at(moved.to), spot_at(hole))
  prove inner == outer or inner == -outer
}

proof fn shifting_keeps_square(contact: Contact, edge: Edge, moved: Edge, shift: Spot) {
  require shift.divisor > 0, is_shifted_edge(edge, moved, shift), is_square_to(contact, moved)
  claim is_square_to(contact, edge)
}

spec fn is_track_of(track: Track, peg: Peg, shift: Spot, start: Setup) -> Bool {
  track.touches(shift, start)
    and peg.hole.x == track.hole.x * shift.divisor
    and peg.hole.y == track.hole.y * shift.divisor
    and is_square_to(peg.wrench.contact, track.edge)
}

proof fn scales_down(along: Int, pitch: Int, divisor: Int) {
  require pitch > 0, divisor > 0, along % (pitch * divisor) == 0
  claim along == along / divisor * divisor,
    along / divisor % pitch == 0,
    (along / divisor).abs() <= along.abs()
}

proof fn peg_has_track(peg: Peg, start: Setup, placed: Setup, shift: Spot) {
  require is_shifted_setup(start, placed, shift)
  require any moved in placed.outline.edges { peg_fits(peg, moved, placed) }
  claim any track: Track { is_track_of(track, peg, shift, start) }

  moved = placed.outline.edges.first_where(moved => peg_fits(peg, moved, placed)) else return
  edge = start.outline.edges.first_where(edge => is_shifted_edge(edge, moved, shift)) else return
  scales_down(peg.hole.x, start.pitch, shift.divisor)
  scales_down(peg.hole.y, start.pitch, shift.divisor)
  track = Track {
    hole: Point { x: peg.hole.x / shift.divisor, y: peg.hole.y / shift.divisor },
    edge,
  }

  shifting_keeps_touch(track, moved, peg.hole, shift)
  shifting_keeps_square(peg.wrench.contact, edge, moved, shift)
}

proof fn held_tracks_meet(choice: Choice, a: Track, b: Track, c: Track, shift: Spot, start: Setup) {
  require choice.holds(), choice.has_four_points()
  require is_track_of(a, choice.a, shift, start),
    is_track_of(b, choice.b, shift, start),
    is_track_of(c, choice.c, shift, start)
  claim tracks.meet_at(a, b, c, shift, start)

  if are_parallel(a.edge, b.edge) and are_parallel(a.edge, c.edge) {
    (first, second, third) =
      (choice.a.wrench.contact, choice.b.wrench.contact, choice.c.wrench.contact)
    parallel_edges_are_pushed_alike(first, second, a.edge, b.edge)
    parallel_edges_are_pushed_alike(first, third, a.edge, c.edge)
    holding.parallel_pegs_dont_hold(first, second, third)
  }
}

proof fn hold_is_at_junction(choice: Choice, start: Setup, placed: Setup, at: Position) {
  spec shift = shift_to(at, start)

  require is_shifted_setup(start, placed, shift),
    is_in_cell(shift, start.pitch),
    holds_in(choice, placed)

  claim is_junction(at, start)

  peg_has_track(choice.a, start, placed, shift)
  peg_has_track(choice.b, start, placed, shift)
  peg_has_track(choice.c, start, placed, shift)
  prove every a: Track {
    every b: Track {
      every c: Track {
        if is_track_of(a, choice.a, shift, start)
            and is_track_of(b, choice.b, shift, start)
            and is_track_of(c, choice.c, shift, start) {
          is_junction(at, start)
        }
      }
    }
  } by {
    held_tracks_meet(choice, a, b, c, shift, start)
  }
}

proof fn cell_is_scaled(at: Position, pitch: Int, start: Setup) {
  require start.pitch == pitch * start.scale, is_in_cell(at.spot(), pitch)
  claim is_in_cell(shift_to(at, start), start.pitch)
}

proof fn only_junctions_hold(drawn: Setup, start: Trial, placement: Placement, placed: Setup) {
  require start.placement.is_at_origin(), placement.turn == start.placement.turn
  require is_set_up(start.setup, drawn, start.placement), is_set_up(placed, drawn, placement)
  require is_in_cell(placement.at.spot(), drawn.pitch), is_held(placed)
  claim is_junction(placement.at, start.setup)

  placing_is_shifting(drawn, start.setup, placed, placement, start.placement)
  cell_is_scaled(placement.at, drawn.pitch, start.setup)
  prove every choice: Choice {
    if holds_in(choice, placed) { is_junction(placement.at, start.setup) }
  } by {
    hold_is_at_junction(choice, start.setup, placed, placement.at)
  }
}

proof fn are_held_alike(a: Setup, b: Setup) {
  require reach.allow_the_same(a, b)
  claim is_held(a) == is_held(b)
  claim every squares: Int { is_widest(squares, a) == is_widest(squares, b) }
}

// The position has been tried, or else it's beyond the limits and the user will be told.
spec fn Sweep.has_settled(self, at: Position, drawn: Setup) -> Bool {
  placement = Placement { turn: @turn, at }
  is_found_if_held(placement, @finds, drawn)
    and (@coverage is :partial or Trial(drawn, placement) succeeds)
}

spec fn Sweep.is_sound(self, drawn: Setup) -> Bool {
  (every found in @finds { found.is_right(drawn) })
    and every at in @tried { @has_settled(at, drawn) }
}

spec fn Sweep.builds_on(self, earlier: Sweep, drawn: Setup) -> Bool {
  @turn == earlier.turn and @is_sound(drawn) and every at: Position {
    if earlier.has_settled(at, drawn) { @has_settled(at, drawn) }
  }
}

proof fn junctions_are_enough(drawn: Setup, start: Trial, sweep: Sweep) {
  spec (turn, finds) = (sweep.turn, sweep.finds)

  require drawn.scale == 1, turn == start.placement.turn, start.placement.is_at_origin()
  require is_set_up(start.setup, drawn, start.placement)
  require every at: Position {
    if is_junction(at, start.setup) { sweep.has_settled(at, drawn) }
  }

  claim misses_nothing_at(turn, finds, drawn)

  prove every at: Position {
    if is_in_cell(at.spot(), drawn.pitch) { is_found_if_held(Placement { turn, at }, finds, drawn) }
  } by {
    if Trial(drawn, Placement { turn, at }) returns trial and is_held(trial.setup) {
      only_junctions_hold(drawn, start, Placement { turn, at }, trial.setup)
    }
  }
}
