import server/scenarios { CommandResult, run_command }
import ./commands { expect_nothing_holds, expect_report, saved_drawing, with_tool }
import ./samples { bracket, pentagon, plate, with_field }

test "--decimals rounds a clamp's tip" with scenarios {
  expected = """
    Placement 1: at (0, 0)
      Places: 10 for a peg, 25 for a clamp
      Ruled out: 7 (2 shown)
        peg (0, 0): on a corner
        peg (70, 0): on a corner
      Holding: 148 (2 shown)
        1.1  pegs (10, 0) (60, 0) (0, 40), clamp from (60, 60) down to (60, 45.2381)
        1.2  pegs (10, 0) (60, 0) (0, 40), clamp from (50, 70) down to (50, 51.4286)
      Rejected: 2492 (2 shown)
        pegs (10, 0) (20, 0) (30, 0), clamp from (40, -10) up to (40, 0)
          can slide in direction (1, 0)
        pegs (10, 0) (20, 0) (30, 0), clamp from (50, -10) up to (50, 0)
          can slide in direction (1, 0)

    """
  expect_report("- -n 2 --decimals", pentagon, expected)
}

test "without --decimals, a clamp's tip is exact" with scenarios {
  expected = """
    Placement 1: at (0, 0)
      Places: 10 for a peg, 25 for a clamp
      Ruled out: 7 (2 shown)
        peg (0, 0): on a corner
        peg (70, 0): on a corner
      Holding: 148 (2 shown)
        1.1  pegs (10, 0) (60, 0) (0, 40), clamp from (60, 60) down to (60, 950/21)
        1.2  pegs (10, 0) (60, 0) (0, 40), clamp from (50, 70) down to (50, 360/7)
      Rejected: 2492 (2 shown)
        pegs (10, 0) (20, 0) (30, 0), clamp from (40, -10) up to (40, 0)
          can slide in direction (1, 0)
        pegs (10, 0) (20, 0) (30, 0), clamp from (50, -10) up to (50, 0)
          can slide in direction (1, 0)

    """
  expect_report("- -n 2", pentagon, expected)
}

test "--decimals rounds clamps that are ruled out or rejected, and leaves turns alone"
    with scenarios {
  input = with_field(bracket, `"turns": [[4, 3]]`)
  expected = """
    Turns: [4, 3]
    Found: 11 (1 shown)

    Placement 1: at (7.2, 0.4), turned to [4, 3]
      Places: 4 for a peg, 23 for a clamp
      Ruled out: 9 (1 shown)
        clamp from (50, 20) left to (33.3333, 20): in the cutter's area
      Holding: 6 (1 shown)
        1.1  pegs (60, 40) (-10, 50) (0, 10), clamp from (70, 50) left to (57.5, 50)
      Rejected: 65 (1 shown)
        pegs (20, 10) (60, 40) (-10, 50), clamp from (60, 30) left to (46.6667, 30)
          can slide in direction (4, 3)

    """
  expect_report("- --decimals -n 1", input, expected)
}

test "--decimals works with a search" with scenarios {
  input = `{"pitch": 110, "part": [[132, 264], [165, 11], [297, 209], [231, 231]]}`
  expected = """
    Turns: [1, 0]
    Found: 1

    Placement 1: at (73, 71)
      Places: 3 for a peg, 10 for a clamp
      Ruled out: 0
      Holding: 2 (1 shown)
        1.1  pegs (220, 220) (330, 220) (220, 330), clamp from (0, 330) right to (205.6522, 330)
      Rejected: 2 (1 shown)
        pegs (220, 220) (330, 220) (220, 330), clamp from (110, 110) right to (234.3478, 110)
          can turn counterclockwise about (220, 220)

    """
  expect_report("- --decimals -n 1", input, expected)
}

test "--decimals rounds negative positions" with scenarios {
  input = `{"pitch": 25.4, "part": [[0, 0], [130, 0], [0, 97]], `
    + `"cutter_areas": [[[40, 40], [90, 40], [90, 70], [40, 70]]], `
    + `"placements": [{"at": [-127, -101.6]}]}`
  expected = """
    Placement 1: at (-127, -101.6)
      Places: 8 for a peg, 13 for a clamp
      Ruled out: 8 (2 shown)
        peg (-127, -101.6): on a corner
        clamp from (-127, -127) up to (-127, -101.6): on a corner
      Holding: 30 (2 shown)
        1.1  pegs (-101.6, -101.6) (0, -101.6) (-127, -25.4), clamp from (-50.8, -25.4) left to (-99.1237, -25.4)
        1.2  pegs (0, -101.6) (-127, -25.4) (-127, -76.2), clamp from (-25.4, -50.8) down to (-25.4, -80.4092)
      Rejected: 530 (2 shown)
        pegs (-101.6, -101.6) (-76.2, -101.6) (-50.8, -101.6), clamp from (-25.4, -127) up to (-25.4, -101.6)
          can slide in direction (1, 0)
        pegs (-101.6, -101.6) (-76.2, -101.6) (-50.8, -101.6), clamp from (0, -127) up to (0, -101.6)
          can slide in direction (1, 0)

    """
  expect_report("- --decimals -n 2", input, expected)
}

test "--decimals rounds a half away from zero" with scenarios {
  input = `{"pitch": 10, "part": [[-0.0001, 5], [5, 10], [0, 15]], `
    + `"cutter_areas": [[[-20, -20], [20, -20], [20, 20], [-20, 20]]], `
    + `"placements": [{"at": [0, 0]}, {"at": [3, 0]}, {"at": [-3, 0]}]}`
  expected = """
    Placement 1: at (0, 0)
      Places: 0 for a peg, 0 for a clamp
      Ruled out: 4
        clamp from (20, 10) left to (5, 10): on a corner
        clamp from (0, -10) up to (0, 5.0001): in the cutter's area
        clamp from (0, 30) down to (0, 15): on a corner
        clamp from (-20, 10) right to (-0.0001, 10): in the cutter's area
      Holding: 0
      Rejected: 0

    Placement 2: at (3, 0)
      Places: 0 for a peg, 0 for a clamp
      Ruled out: 2
        clamp from (20, 10) left to (8, 10): on a corner
        clamp from (-10, 10) right to (3, 10): in the cutter's area
      Holding: 0
      Rejected: 0

    Placement 3: at (-3, 0)
      Places: 0 for a peg, 0 for a clamp
      Ruled out: 4
        clamp from (20, 10) left to (2, 10): on a corner
        clamp from (0, -10) up to (0, 8): in the cutter's area
        clamp from (0, 30) down to (0, 12): in the cutter's area
        clamp from (-20, 10) right to (-3.0001, 10): in the cutter's area
      Holding: 0
      Rejected: 0

    """
  expect_nothing_holds("- --decimals --all", input, expected)
}

test "--decimals gives zero no minus sign" with scenarios {
  input = `{"pitch": 10, "part": [[-0.0001, 2], [5, 9], [0, 14]], `
    + `"cutter_areas": [[[-20, -20], [20, -20], [20, 20], [-20, 20]]], `
    + `"placements": [{"at": [0, 0]}, {"at": [2.5, 0]}]}`
  expected = """
    Placement 1: at (0, 0)
      Places: 0 for a peg, 0 for a clamp
      Ruled out: 4
        clamp from (0, -10) up to (0, 2.0001): in the cutter's area
        clamp from (20, 10) left to (4, 10): in the cutter's area
        clamp from (0, 30) down to (0, 14): on a corner
        clamp from (-20, 10) right to (0, 10): in the cutter's area
      Holding: 0
      Rejected: 0

    Placement 2: at (2.5, 0)
      Places: 0 for a peg, 0 for a clamp
      Ruled out: 2
        clamp from (20, 10) left to (6.5, 10): in the cutter's area
        clamp from (-10, 10) right to (2.5, 10): in the cutter's area
      Holding: 0
      Rejected: 0

    """
  expect_nothing_holds("- --decimals --all", input, expected)
}

// The row y = 0 crosses three teeth. The last two begin at x = 5.00001 and x = 5.0000363….
test "two clamps that read alike are both listed and counted" with scenarios {
  input = `{"pitch": 10, "placements": [{"at": [0, 0]}], `
    + `"part": [[4, -9], [6, -9], [5.0002, 9], [5, -2], [5.0001, 9], [5, -1], [4.5, 9]]}`
  expected = """
    Placement 1: at (0, 0)
      Places: 0 for a peg, 2 for a clamp
      Ruled out: 4
        clamp from (-10, 0) right to (5, 0): through the part
        clamp from (20, 0) left to (5, 0): through the part
        clamp from (-10, 0) right to (5, 0): through the part
        clamp from (20, 0) left to (4.95, 0): through the part
      Holding: 0
      Rejected: 0

    """
  expect_nothing_holds("- --all --decimals", input, expected)
}

test "--decimals rounds a position that's typed, and judges the exact one" with scenarios {
  input =
    with_field(plate, `"placements": [{"at": ["124/11", 0]}, {"at": ["-1/20000", "-1/30000"]}]`)
  with_tool(() => {
    output = run_command("- -n 1 --decimals -o out.svg", input: input).stdout
    expect output.starts_with("Placement 1: at (11.2727, 0)\n")
    expect output.contains("Holding: 74 ")
    expect output.contains("Placement 2: at (-0.0001, 0)\n")
    expect saved_drawing().contains(">1.1: at (11.2727, 0)<")
  })
}

test "--decimals leaves a position that's found exact, so it can be typed back" with scenarios {
  expected = """
    Turns: [1, 0]
    Found: 8 (1 shown)

    Placement 1: at (124/11, 0)
      Places: 7 for a peg, 24 for a clamp
      Ruled out: 2 (1 shown)
        clamp from (200, 0) left to (151.2727, 0): on a corner
      Holding: 74 (1 shown)
        1.1  pegs (25, 0) (150, 0) (125, 100), clamp from (-50, 75) right to (-4.0887, 75)
      Rejected: 646 (1 shown)
        pegs (25, 0) (50, 0) (75, 0), clamp from (100, -25) up to (100, 0)
          can slide in direction (1, 0)

    """
  with_tool(() => {
    expect run_command("- -n 1 --decimals -o out.svg", input: plate)
      == CommandResult { stdout: expected }
    expect saved_drawing().contains(">1.1: at (124/11, 0)<")

    rounded = with_field(plate, `"placements": [{"at": [11.2727, 0]}]`)
    expect run_command("-", input: rounded).stdout.contains("Holding: 0\n")
  })
}

test "--decimals rounds a turn's center, unless the part can't turn about the new one"
    with scenarios {
  input = with_field(plate, `"placements": [{"at": ["124/11", 0]}]`)
  with_tool(() => {
    output = run_command("- --all --decimals", input: input).stdout
    expect output.contains(
      "down to (75, 104.432)\n      can turn clockwise about (82.077, 59.622)\n"
    )
    expect output.contains(
      "down to (100, 111.0692)\n      can turn clockwise about (100, 138059/1243)\n"
    )
  })
}

test "--decimals rounds some centers and not others, in one search" with scenarios {
  input = `{"pitch": 10, "part": [[27, 29], [30, 1], [9, 17]]}`
  expected = """
    Turns: [1, 0]
    Found: 1

    Placement 1: at (7/3, 65/9)
      Places: 3 for a peg, 10 for a clamp
      Ruled out: 0
      Holding: 1
        1.1  pegs (30, 10) (30, 30) (20, 30), clamp from (50, 10) left to (32.1429, 10)
      Rejected: 3
        pegs (30, 10) (30, 30) (20, 30), clamp from (0, 20) right to (16.875, 20)
          can turn counterclockwise about (22.2164, 28.0165)
        pegs (30, 10) (30, 30) (20, 30), clamp from (20, 0) up to (20, 17.619)
          can turn counterclockwise about (24.7134, 26.4319)
        pegs (30, 10) (30, 30) (20, 30), clamp from (50, 20) left to (31.0714, 20)
          can turn counterclockwise about (435/14, 20)

    """
  expect_report("- --all --decimals", input, expected)
}
