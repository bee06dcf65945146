import server/scenarios { CommandResult, run_command }
import ./commands { expect_nothing_holds, expect_report, saved_drawing, with_tool }
import ./geometry { Polygon }
import ./samples { bracket, plate, with_field }
import ./shapes { polygon, rectangle }

fn findings_for(outline: Polygon, pitch: Int) -> Findings {
  find(Setup { pitch, clamp_length: pitch, outline }, turns.along_edges(outline))
}

// Each placement's turn and position.
fn places(findings: Findings) -> List<((Int, Int), Position)> {
  findings.finds.map(
    Find { placement, .. } => ((Int(placement.turn.run), Int(placement.turn.rise)), placement.at)
  )
}

test "a part may be held only at a fraction, by pegs on three slanted edges" {
  findings = findings_for(polygon([(12, 24), (15, 1), (27, 19), (21, 21)]), 10)
  expect places(findings) == [((1, 0), Position(73, 71, 11))]
  expect findings.coverage == :complete
}

test "three holes aren't enough if no clamp completes them" {
  expect findings_for(rectangle(0, 0, 35, 25), 10).finds.is_empty()
}

test "ties go to the earlier turn, then the smaller y, then the smaller x" {
  outline = polygon([(7, 0), (29, 0), (36, 7), (36, 29), (29, 36), (7, 36), (0, 29), (0, 7)])
  list = [Turn { run: 0, rise: 1, hypotenuse: 1 }, Turn { run: 1, rise: 0, hypotenuse: 1 }]
  finds = find(Setup { pitch: 10, clamp_length: 10, outline }, Turns { list }).finds
  keys = finds.map(found => {
    at = found.placement.at
    (
      -found.grid_spread,
      found.placement.turn.run,
      F64(at.y) / F64(at.divisor),
      F64(at.x) / F64(at.divisor),
    )
  })

  expect keys.is_sorted() and keys.count(key => key.0 == keys[0].0) >= 8
}

test "a turn that's beyond the limits is skipped, and the rest are tried" {
  findings =
    findings_for(polygon([(0, 0), (40_000_000_000, 0), (0, 30_000_000_000)]), 40_000_000_000)
  expect (findings.turns.size, findings.coverage) == (1, :partial)
}

test "a job with no placements is searched" with scenarios {
  input = plate
  expected = """
    Turns: [1, 0]
    Found: 8 (1 shown)

    Placement 1: at (124/11, 0)
      Places: 7 for a peg, 24 for a clamp
      Ruled out: 2 (1 shown)
        clamp from (200, 0) left to (1664/11, 0): on a corner
      Holding: 74 (1 shown)
        1.1  pegs (25, 0) (150, 0) (125, 100), clamp from (-50, 75) right to (-3733/913, 75)
      Rejected: 646 (1 shown)
        pegs (25, 0) (50, 0) (75, 0), clamp from (100, -25) up to (100, 0)
          can slide in direction (1, 0)

    """
  expect_report("- -n 1", input, expected)
}

test "a search turns an edge to lie along the grid" with scenarios {
  input = `{"pitch": 20, "part": [[0, 0], [64, 48], [31, 77], [-13, 42]]}`
  expected = """
    Turns: [1, 0] [3, 4]
    Found: 4 (2 shown)

    Placement 1: at (0, 1180/207), turned to [3, 4]
      Places: 5 for a peg, 12 for a clamp
      Ruled out: 2
        clamp from (0, 120) down to (0, 17740/207): on a corner
        clamp from (0, -20) up to (0, 1180/207): on a corner
      Holding: 10 (2 shown)
        1.1  pegs (0, 20) (0, 80) (-40, 20), clamp from (-20, 120) down to (-20, 725560/8901)
        1.2  pegs (0, 20) (0, 80) (-40, 20), clamp from (-40, 100) down to (-40, 688300/8901)
      Rejected: 74 (2 shown)
        pegs (0, 20) (0, 40) (0, 60), clamp from (20, 80) left to (0, 80)
          can slide in direction (0, 1)
        pegs (0, 20) (0, 40) (0, 60), clamp from (-60, 80) right to (-50740/1863, 80)
          can slide in direction (0, -1)

    Placement 2: at (0, 360/43), turned to [3, 4]
      Places: 5 for a peg, 12 for a clamp
      Ruled out: 2
        clamp from (0, 120) down to (0, 3800/43): on a corner
        clamp from (0, -20) up to (0, 360/43): on a corner
      Holding: 14 (2 shown)
        2.1  pegs (0, 20) (0, 80) (-40, 80), clamp from (-80, 60) right to (-512905/12083, 60)
        2.2  pegs (0, 20) (0, 80) (-40, 80), clamp from (-80, 40) right to (-506025/12083, 40)
      Rejected: 70 (2 shown)
        pegs (0, 20) (0, 40) (0, 60), clamp from (20, 80) left to (0, 80)
          can slide in direction (0, 1)
        pegs (0, 20) (0, 40) (0, 60), clamp from (-60, 80) right to (-40, 80)
          can slide in direction (0, -1)

    """
  expect_report("- -n 2", input, expected)
}

test "a search tries the turns that are listed" with scenarios {
  input = with_field(bracket, `"turns": [[8, 6], [0, 1], [4, 3], [1, 0]]`)
  expected = """
    Turns: [4, 3] [0, 1] [1, 0]
    Found: 25 (4 shown)

    Placement 1: at (7.2, 0.4), turned to [4, 3]
      Places: 4 for a peg, 23 for a clamp
      Ruled out: 9 (4 shown)
        clamp from (50, 20) left to (100/3, 20): in the cutter's area
        clamp from (40, 10) up to (40, 25): in the cutter's area
        clamp from (0, 40) right to (55/3, 40): through the part
        clamp from (30, 40) left to (95/7, 40): through the part
      Holding: 6 (4 shown)
        1.1  pegs (60, 40) (-10, 50) (0, 10), clamp from (70, 50) left to (57.5, 50)
        1.2  pegs (60, 40) (-10, 50) (0, 10), clamp from (60, 60) down to (60, 140/3)
        1.3  pegs (20, 10) (60, 40) (0, 10), clamp from (50, 70) down to (50, 1385/26)
        1.4  pegs (20, 10) (60, 40) (0, 10), clamp from (40, 70) down to (40, 1315/26)
      Rejected: 65 (4 shown)
        pegs (20, 10) (60, 40) (-10, 50), clamp from (60, 30) left to (140/3, 30)
          can slide in direction (4, 3)
        pegs (20, 10) (60, 40) (-10, 50), clamp from (10, -10) up to (10, 2.5)
          can slide in direction (4, 3)
        pegs (20, 10) (60, 40) (-10, 50), clamp from (30, 0) up to (30, 17.5)
          can slide in direction (4, 3)
        pegs (20, 10) (60, 40) (-10, 50), clamp from (50, 20) up to (50, 32.5)
          can slide in direction (4, 3)

    Placement 2: at (5.6, 9.2), turned to [4, 3]
      Places: 5 for a peg, 25 for a clamp
      Ruled out: 9 (4 shown)
        clamp from (50, 30) left to (100/3, 30): in the cutter's area
        clamp from (40, 20) up to (40, 35): in the cutter's area
        clamp from (0, 50) right to (55/3, 50): through the part
        clamp from (20, 50) left to (10, 50): through the part
      Holding: 11 (4 shown)
        2.1  pegs (60, 50) (-10, 60) (-10, 30), clamp from (50, 80) down to (50, 62.5)
        2.2  pegs (60, 50) (-10, 60) (-10, 30), clamp from (70, 60) left to (55, 60)
        2.3  pegs (60, 50) (-10, 60) (-10, 30), clamp from (60, 70) down to (60, 160/3)
        2.4  pegs (20, 20) (60, 50) (-10, 30), clamp from (40, 70) down to (40, 1555/26)
      Rejected: 191 (4 shown)
        pegs (20, 20) (60, 50) (10, 50), clamp from (20, 10) left to (20/3, 10)
          can slide in direction (-4, -3)
        pegs (20, 20) (60, 50) (10, 50), clamp from (60, 40) left to (140/3, 40)
          can slide in direction (-4, -3)
        pegs (20, 20) (60, 50) (10, 50), clamp from (10, 0) up to (10, 12.5)
          can slide in direction (-4, -3)
        pegs (20, 20) (60, 50) (10, 50), clamp from (30, 10) up to (30, 27.5)
          can slide in direction (-4, -3)

    Placement 3: at (0, 0), turned to [0, 1]
      Places: 9 for a peg, 15 for a clamp
      Ruled out: 20 (4 shown)
        peg (0, 0): on a corner
        peg (0, 40): in the cutter's area
        peg (0, 70): on a corner
        peg (-50, 20): on a corner
      Holding: 70 (4 shown)
        3.1  pegs (0, 10) (-10, 70) (-30, 0), clamp from (-40, 40) down to (-40, 24)
        3.2  pegs (0, 20) (-10, 70) (-30, 0), clamp from (-40, 40) down to (-40, 24)
        3.3  pegs (0, 10) (0, 60) (-30, 0), clamp from (-40, 50) right to (-23, 50)
        3.4  pegs (0, 10) (0, 60) (-30, 0), clamp from (-30, 40) down to (-30, 28)
      Rejected: 938 (4 shown)
        pegs (0, 10) (0, 20) (0, 30), clamp from (10, 50) left to (0, 50)
          can slide in direction (0, 1)
        pegs (0, 10) (0, 20) (0, 30), clamp from (10, 60) left to (0, 60)
          can slide in direction (0, 1)
        pegs (0, 10) (0, 20) (0, 30), clamp from (-10, 80) down to (-10, 70)
          can slide in direction (0, -1)
        pegs (0, 10) (0, 20) (0, 30), clamp from (-30, 60) right to (-19, 60)
          can slide in direction (0, -1)

    Placement 4: at (0, 0)
      Places: 9 for a peg, 15 for a clamp
      Ruled out: 20 (4 shown)
        peg (0, 0): on a corner
        peg (40, 0): in the cutter's area
        peg (70, 0): on a corner
        peg (20, 50): on a corner
      Holding: 70 (4 shown)
        4.1  pegs (10, 0) (70, 10) (0, 30), clamp from (40, 40) left to (24, 40)
        4.2  pegs (20, 0) (70, 10) (0, 30), clamp from (40, 40) left to (24, 40)
        4.3  pegs (10, 0) (60, 0) (0, 30), clamp from (50, 40) down to (50, 23)
        4.4  pegs (10, 0) (60, 0) (0, 30), clamp from (40, 30) left to (28, 30)
      Rejected: 938 (4 shown)
        pegs (10, 0) (20, 0) (30, 0), clamp from (50, -10) up to (50, 0)
          can slide in direction (1, 0)
        pegs (10, 0) (20, 0) (30, 0), clamp from (60, -10) up to (60, 0)
          can slide in direction (1, 0)
        pegs (10, 0) (20, 0) (30, 0), clamp from (80, 10) left to (70, 10)
          can slide in direction (-1, 0)
        pegs (10, 0) (20, 0) (30, 0), clamp from (70, 20) left to (57.5, 20)
          can slide in direction (-1, 0)

    """
  expect_report("-", input, expected)
}

test "a search finds pegs on three slanted edges" with scenarios {
  input = `{"pitch": 10, "part": [[12, 24], [15, 1], [27, 19], [21, 21]]}`
  expected = """
    Turns: [1, 0]
    Found: 1

    Placement 1: at (73/11, 71/11)
      Places: 3 for a peg, 10 for a clamp
      Ruled out: 0
      Holding: 2 (1 shown)
        1.1  pegs (20, 20) (30, 20) (20, 30), clamp from (0, 30) right to (430/23, 30)
      Rejected: 2 (1 shown)
        pegs (20, 20) (30, 20) (20, 30), clamp from (10, 10) right to (490/23, 10)
          can turn counterclockwise about (20, 20)

    """
  expect_report("- -n 1", input, expected)
}

test "a search heeds the cutter's areas that are in the way, among others that aren't"
    with scenarios {
  areas = `"cutter_areas": [[[35, 40], [40, 35], [45, 40], [40, 45]], [[65, 40], [70, 35], `
    + `[75, 40], [70, 45]], [[95, 40], [100, 35], [105, 40], [100, 45]], [[9, 2], [14, -3], `
    + `[19, 2], [14, 7]], [[-34, 75], [-30, 71], [-26, 75], [-30, 79]]]`
  input = with_field(plate, areas)
  expected = """
    Turns: [1, 0]
    Found: 8 (1 shown)

    Placement 1: at (89/30, 0)
      Places: 6 for a peg, 21 for a clamp
      Ruled out: 3 (1 shown)
        clamp from (175, 0) left to (4289/30, 0): on a corner
      Holding: 46 (1 shown)
        1.1  pegs (25, 0) (125, 0) (50, 100), clamp from (200, 25) left to (68003/435, 25)
      Rejected: 304 (1 shown)
        pegs (25, 0) (50, 0) (75, 0), clamp from (100, -25) up to (100, 0)
          can slide in direction (1, 0)

    """
  expect_report("- -n 1", input, expected)
}

test "a search that finds nothing exits with 1" with scenarios {
  input = `{"pitch": 10, "part": [[0, 0], [35, 0], [35, 25], [0, 25]]}`
  expect_nothing_holds("-", input, "Turns: [1, 0]\nFound: 0\n")
}

test "a search says if it skipped a position" with scenarios {
  input = `{"pitch": 25, "part": [[0, 0], [140, 0], [171, 58], [96, 113], [-17.0003, 83.1237]]}`
  expected = """
    Turns: [1, 0]
    Found: 4 (1 shown)
    Some placements were beyond the limits, and weren't tried

    Placement 1: at (124/11, 0)
      Places: 7 for a peg, 24 for a clamp
      Ruled out: 2 (1 shown)
        clamp from (200, 0) left to (1664/11, 0): on a corner
      Holding: 74 (1 shown)
        1.1  pegs (25, 0) (150, 0) (125, 100), clamp from (-50, 75) right to (-1126639/277079, 75)
      Rejected: 646 (1 shown)
        pegs (25, 0) (50, 0) (75, 0), clamp from (100, -25) up to (100, 0)
          can slide in direction (1, 0)

    """
  expect_report("- -n 1", input, expected)
}

test "a search of a huge part lists what's within the limits" with scenarios {
  input = `{"pitch": 1000000, "part": [[0, 0], [4000000, 0], [0, 3000000]]}`
  expected = """
    Turns: [1, 0]
    Found: 2 (1 shown)
    Some placements were beyond the limits, and weren't tried

    Placement 1: at (0, 0)
      Places: 5 for a peg, 10 for a clamp
      Ruled out: 11 (1 shown)
        peg (0, 0): on a corner
      Holding: 11 (1 shown)
        1.1  pegs (1000000, 0) (3000000, 0) (0, 2000000), clamp from (2000000, 3000000) down to (2000000, 1500000)
      Rejected: 59 (1 shown)
        pegs (1000000, 0) (2000000, 0) (3000000, 0), clamp from (4000000, 1000000) left to (8000000/3, 1000000)
          can slide in direction (-1, 0)

    """
  expect_report("- -n 1", input, expected)
}

// Eight positions hold this plate, and all of them are beyond the limits.
test "a search that skipped placements doesn't say that nothing holds" with scenarios {
  input = `{"pitch": 25, "part": [[0, 0], [134.3165, 0], [160.6066, 55.2986], `
    + `[96.9619, 103.4703], [-31.4937, 85.9804]]}`
  with_tool(() => {
    expect run_command("- -o out.svg", input: input) == CommandResult {
      exit_code: 1,
      stdout: "Turns: [1, 0]\nFound: 0\nSome placements were beyond the limits, and weren't tried\n",
      stderr: "pegs: nothing was found, but some placements weren't tried\n",
    }

    expect saved_drawing().contains(">Nothing was found, but some placements weren't tried.<")
    expect not saved_drawing().contains("holds")
  })
}
