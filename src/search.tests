import ./geometry { Polygon }
import ./shapes { polygon, rectangle }

fn findings_for(outline: Polygon, pitch: Int) -> Findings {
  find(Setup { pitch, clamp_length: pitch, outline }, turns.along_edges(outline))
}

// Each placement's turn and position.
fn places(findings: Findings) -> List<((Int, Int), Position)> {
  findings.finds.map(
    Find { placement, .. } => ((Int(placement.turn.run), Int(placement.turn.rise)), placement.at)
  )
}

test "a part may be held only at a fraction, by pegs on three slanted edges" {
  findings = findings_for(polygon([(12, 24), (15, 1), (27, 19), (21, 21)]), 10)
  expect places(findings) == [((1, 0), Position(73, 71, 11))]
  expect findings.coverage == :complete
}

test "three holes aren't enough if no clamp completes them" {
  expect findings_for(rectangle(0, 0, 35, 25), 10).finds.is_empty()
}

test "ties go to the earlier turn, then the smaller y, then the smaller x" {
  outline = polygon([(7, 0), (29, 0), (36, 7), (36, 29), (29, 36), (7, 36), (0, 29), (0, 7)])
  list = [Turn { run: 0, rise: 1, hypotenuse: 1 }, Turn { run: 1, rise: 0, hypotenuse: 1 }]
  finds = find(Setup { pitch: 10, clamp_length: 10, outline }, Turns { list }).finds
  keys = finds.map(found => {
    at = found.placement.at
    (
      -found.grid_spread,
      found.placement.turn.run,
      F64(at.y) / F64(at.divisor),
      F64(at.x) / F64(at.divisor),
    )
  })

  expect keys.is_sorted() and keys.count(key => key.0 == keys[0].0) >= 8
}

test "a turn that's beyond the limits is skipped, and the rest are tried" {
  findings =
    findings_for(polygon([(0, 0), (40_000_000_000, 0), (0, 30_000_000_000)]), 40_000_000_000)
  expect (findings.turns.size, findings.coverage) == (1, :partial)
}
