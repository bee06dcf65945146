// These tests run the real main on a simulated machine.
import server/scenarios { CommandResult, run_command, write_file }
import ./commands { expect_nothing_holds, expect_refusal, expect_report, saved_drawing, with_tool }
import ./samples { bracket, pentagon, plate, square, square_of, with_field }

// The rejected arrangement pinches the square between a peg and the clamp. Any turn would wedge it
// between them, so it's said to slide.
test "the report covers each placement" with scenarios {
  expected = """
    Placement 1: at (0, 0)
      Places: 7 for a peg, 7 for a clamp
      Ruled out: 14 (1 shown)
        peg (0, 0): on a corner
      Holding: 4 (1 shown)
        1.1  pegs (20, 0) (30, 10) (10, 30), clamp from (-10, 20) right to (0, 20)
      Rejected: 136 (1 shown)
        pegs (20, 0) (30, 10) (30, 20), clamp from (20, 40) down to (20, 30)
          can slide in direction (-1, 0)

    Placement 2: at (1, 1)
      Places: 0 for a peg, 11 for a clamp
      Ruled out: 1
        clamp from (10, -10) up to (10, 1): in the cutter's area
      Holding: 0
      Rejected: 0

    """
  with_tool(() => {
    expect run_command("square.json -n 1") == CommandResult { stdout: expected }
    expect run_command("- --show 1", input: square) == CommandResult { stdout: expected }
  })
}

test "--all gives a motion for every rejection" with scenarios {
  with_tool(() => {
    output = run_command("square.json --all").stdout
    expect output.count("      can ") == 136
    expect not output.contains("shown")
  })
}

test "a part that can't be held exits with 1" with scenarios {
  expected = """
    Placement 1: at (0, 0)
      Places: 3 for a peg, 3 for a clamp
      Ruled out: 14 (4 shown)
        peg (0, 0): on a corner
        peg (10, 0): in the cutter's area
        peg (20, 0): on a corner
        peg (20, 20): on a corner
      Holding: 0
      Rejected: 0

    Placement 2: at (1, 1)
      Places: 0 for a peg, 7 for a clamp
      Ruled out: 1
        clamp from (10, -10) up to (10, 1): in the cutter's area
      Holding: 0
      Rejected: 0

    """
  expect_nothing_holds("-", square.replace("30", "20"), expected)
}

test "a bad job or option exits with 2" with scenarios {
  with_tool(() => {
    expect run_command("x")
      == CommandResult { exit_code: 2, stderr: "pegs: \"x\": no such file or folder\n" }
    expect run_command("-", input: square.replace("[30, 30]", "[-9, 9]"))
      == CommandResult { exit_code: 2, stderr: "pegs: the part crosses or touches itself\n" }
    expect run_command("square.json -n 0").exit_code == 2
    expect run_command("square.json -n 1 --all").exit_code == 2
  })
}

test "a placement may be typed as a fraction" with scenarios {
  input = with_field(plate, `"placements": [{"at": ["2550/166", 0]}, {"at": ["-151/11", "0/3"]}]`)
  expected = """
    Placement 1: at (1275/83, 0)
      Places: 7 for a peg, 24 for a clamp
      Ruled out: 2 (1 shown)
        clamp from (200, 0) left to (12895/83, 0): on a corner
      Holding: 13 (1 shown)
        1.1  pegs (25, 0) (150, 0) (0, 75), clamp from (125, 150) down to (125, 128233/1245)
      Rejected: 707 (1 shown)
        pegs (25, 0) (50, 0) (75, 0), clamp from (100, -25) up to (100, 0)
          can slide in direction (1, 0)

    Placement 2: at (-151/11, 0)
      Places: 7 for a peg, 24 for a clamp
      Ruled out: 2 (1 shown)
        clamp from (175, 0) left to (1389/11, 0): on a corner
      Holding: 74 (1 shown)
        2.1  pegs (0, 0) (125, 0) (100, 100), clamp from (-75, 75) right to (-26558/913, 75)
      Rejected: 646 (1 shown)
        pegs (0, 0) (25, 0) (50, 0), clamp from (75, -25) up to (75, 0)
          can slide in direction (1, 0)

    """
  expect_report("- -n 1", input, expected)
}

test "turns can't come with placements" with scenarios {
  input = with_field(plate, `"turns": [[1, 0]], "placements": [{"at": [0, 0]}]`)
  expect_refusal(input, "choose either placements or turns")
}

test "--decimals rounds a clamp's tip" with scenarios {
  expected = """
    Placement 1: at (0, 0)
      Places: 10 for a peg, 25 for a clamp
      Ruled out: 7 (2 shown)
        peg (0, 0): on a corner
        peg (70, 0): on a corner
      Holding: 148 (2 shown)
        1.1  pegs (10, 0) (60, 0) (0, 40), clamp from (60, 60) down to (60, 45.2381)
        1.2  pegs (10, 0) (60, 0) (0, 40), clamp from (50, 70) down to (50, 51.4286)
      Rejected: 2492 (2 shown)
        pegs (10, 0) (20, 0) (30, 0), clamp from (40, -10) up to (40, 0)
          can slide in direction (1, 0)
        pegs (10, 0) (20, 0) (30, 0), clamp from (50, -10) up to (50, 0)
          can slide in direction (1, 0)

    """
  expect_report("- -n 2 --decimals", pentagon, expected)
}

test "without --decimals, a clamp's tip is exact" with scenarios {
  expected = """
    Placement 1: at (0, 0)
      Places: 10 for a peg, 25 for a clamp
      Ruled out: 7 (2 shown)
        peg (0, 0): on a corner
        peg (70, 0): on a corner
      Holding: 148 (2 shown)
        1.1  pegs (10, 0) (60, 0) (0, 40), clamp from (60, 60) down to (60, 950/21)
        1.2  pegs (10, 0) (60, 0) (0, 40), clamp from (50, 70) down to (50, 360/7)
      Rejected: 2492 (2 shown)
        pegs (10, 0) (20, 0) (30, 0), clamp from (40, -10) up to (40, 0)
          can slide in direction (1, 0)
        pegs (10, 0) (20, 0) (30, 0), clamp from (50, -10) up to (50, 0)
          can slide in direction (1, 0)

    """
  expect_report("- -n 2", pentagon, expected)
}

test "--decimals rounds clamps that are ruled out or rejected, and leaves turns alone"
    with scenarios {
  input = with_field(bracket, `"turns": [[4, 3]]`)
  expected = """
    Turns: [4, 3]
    Found: 11 (1 shown)

    Placement 1: at (7.2, 0.4), turned to [4, 3]
      Places: 4 for a peg, 23 for a clamp
      Ruled out: 9 (1 shown)
        clamp from (50, 20) left to (33.3333, 20): in the cutter's area
      Holding: 6 (1 shown)
        1.1  pegs (60, 40) (-10, 50) (0, 10), clamp from (70, 50) left to (57.5, 50)
      Rejected: 65 (1 shown)
        pegs (20, 10) (60, 40) (-10, 50), clamp from (60, 30) left to (46.6667, 30)
          can slide in direction (4, 3)

    """
  expect_report("- --decimals -n 1", input, expected)
}

test "--decimals works with a search" with scenarios {
  input = `{"pitch": 110, "part": [[132, 264], [165, 11], [297, 209], [231, 231]]}`
  expected = """
    Turns: [1, 0]
    Found: 1

    Placement 1: at (73, 71)
      Places: 3 for a peg, 10 for a clamp
      Ruled out: 0
      Holding: 2 (1 shown)
        1.1  pegs (220, 220) (330, 220) (220, 330), clamp from (0, 330) right to (205.6522, 330)
      Rejected: 2 (1 shown)
        pegs (220, 220) (330, 220) (220, 330), clamp from (110, 110) right to (234.3478, 110)
          can turn counterclockwise about (220, 220)

    """
  expect_report("- --decimals -n 1", input, expected)
}

test "--decimals rounds negative positions" with scenarios {
  input = `{"pitch": 25.4, "part": [[0, 0], [130, 0], [0, 97]], `
    + `"cutter_areas": [[[40, 40], [90, 40], [90, 70], [40, 70]]], `
    + `"placements": [{"at": [-127, -101.6]}]}`
  expected = """
    Placement 1: at (-127, -101.6)
      Places: 8 for a peg, 13 for a clamp
      Ruled out: 8 (2 shown)
        peg (-127, -101.6): on a corner
        clamp from (-127, -127) up to (-127, -101.6): on a corner
      Holding: 30 (2 shown)
        1.1  pegs (-101.6, -101.6) (0, -101.6) (-127, -25.4), clamp from (-50.8, -25.4) left to (-99.1237, -25.4)
        1.2  pegs (0, -101.6) (-127, -25.4) (-127, -76.2), clamp from (-25.4, -50.8) down to (-25.4, -80.4092)
      Rejected: 530 (2 shown)
        pegs (-101.6, -101.6) (-76.2, -101.6) (-50.8, -101.6), clamp from (-25.4, -127) up to (-25.4, -101.6)
          can slide in direction (1, 0)
        pegs (-101.6, -101.6) (-76.2, -101.6) (-50.8, -101.6), clamp from (0, -127) up to (0, -101.6)
          can slide in direction (1, 0)

    """
  expect_report("- --decimals -n 2", input, expected)
}

test "--decimals rounds a half away from zero" with scenarios {
  input = `{"pitch": 10, "part": [[-0.0001, 5], [5, 10], [0, 15]], `
    + `"cutter_areas": [[[-20, -20], [20, -20], [20, 20], [-20, 20]]], `
    + `"placements": [{"at": [0, 0]}, {"at": [3, 0]}, {"at": [-3, 0]}]}`
  expected = """
    Placement 1: at (0, 0)
      Places: 0 for a peg, 0 for a clamp
      Ruled out: 4
        clamp from (20, 10) left to (5, 10): on a corner
        clamp from (0, -10) up to (0, 5.0001): in the cutter's area
        clamp from (0, 30) down to (0, 15): on a corner
        clamp from (-20, 10) right to (-0.0001, 10): in the cutter's area
      Holding: 0
      Rejected: 0

    Placement 2: at (3, 0)
      Places: 0 for a peg, 0 for a clamp
      Ruled out: 2
        clamp from (20, 10) left to (8, 10): on a corner
        clamp from (-10, 10) right to (3, 10): in the cutter's area
      Holding: 0
      Rejected: 0

    Placement 3: at (-3, 0)
      Places: 0 for a peg, 0 for a clamp
      Ruled out: 4
        clamp from (20, 10) left to (2, 10): on a corner
        clamp from (0, -10) up to (0, 8): in the cutter's area
        clamp from (0, 30) down to (0, 12): in the cutter's area
        clamp from (-20, 10) right to (-3.0001, 10): in the cutter's area
      Holding: 0
      Rejected: 0

    """
  expect_nothing_holds("- --decimals --all", input, expected)
}

test "--decimals gives zero no minus sign" with scenarios {
  input = `{"pitch": 10, "part": [[-0.0001, 2], [5, 9], [0, 14]], `
    + `"cutter_areas": [[[-20, -20], [20, -20], [20, 20], [-20, 20]]], `
    + `"placements": [{"at": [0, 0]}, {"at": [2.5, 0]}]}`
  expected = """
    Placement 1: at (0, 0)
      Places: 0 for a peg, 0 for a clamp
      Ruled out: 4
        clamp from (0, -10) up to (0, 2.0001): in the cutter's area
        clamp from (20, 10) left to (4, 10): in the cutter's area
        clamp from (0, 30) down to (0, 14): on a corner
        clamp from (-20, 10) right to (0, 10): in the cutter's area
      Holding: 0
      Rejected: 0

    Placement 2: at (2.5, 0)
      Places: 0 for a peg, 0 for a clamp
      Ruled out: 2
        clamp from (20, 10) left to (6.5, 10): in the cutter's area
        clamp from (-10, 10) right to (2.5, 10): in the cutter's area
      Holding: 0
      Rejected: 0

    """
  expect_nothing_holds("- --decimals --all", input, expected)
}

// The row y = 0 crosses three teeth. The last two begin at x = 5.00001 and x = 5.0000363….
test "two clamps that read alike are both listed and counted" with scenarios {
  input = `{"pitch": 10, "placements": [{"at": [0, 0]}], `
    + `"part": [[4, -9], [6, -9], [5.0002, 9], [5, -2], [5.0001, 9], [5, -1], [4.5, 9]]}`
  expected = """
    Placement 1: at (0, 0)
      Places: 0 for a peg, 2 for a clamp
      Ruled out: 4
        clamp from (-10, 0) right to (5, 0): through the part
        clamp from (20, 0) left to (5, 0): through the part
        clamp from (-10, 0) right to (5, 0): through the part
        clamp from (20, 0) left to (4.95, 0): through the part
      Holding: 0
      Rejected: 0

    """
  expect_nothing_holds("- --all --decimals", input, expected)
}

test "--decimals rounds a position that's typed, and judges the exact one" with scenarios {
  input =
    with_field(plate, `"placements": [{"at": ["124/11", 0]}, {"at": ["-1/20000", "-1/30000"]}]`)
  with_tool(() => {
    output = run_command("- -n 1 --decimals -o out.svg", input: input).stdout
    expect output.starts_with("Placement 1: at (11.2727, 0)\n")
    expect output.contains("Holding: 74 ")
    expect output.contains("Placement 2: at (-0.0001, 0)\n")
    expect saved_drawing().contains(">1.1: at (11.2727, 0)<")
  })
}

test "--decimals leaves a position that's found exact, so it can be typed back" with scenarios {
  expected = """
    Turns: [1, 0]
    Found: 8 (1 shown)

    Placement 1: at (124/11, 0)
      Places: 7 for a peg, 24 for a clamp
      Ruled out: 2 (1 shown)
        clamp from (200, 0) left to (151.2727, 0): on a corner
      Holding: 74 (1 shown)
        1.1  pegs (25, 0) (150, 0) (125, 100), clamp from (-50, 75) right to (-4.0887, 75)
      Rejected: 646 (1 shown)
        pegs (25, 0) (50, 0) (75, 0), clamp from (100, -25) up to (100, 0)
          can slide in direction (1, 0)

    """
  with_tool(() => {
    expect run_command("- -n 1 --decimals -o out.svg", input: plate)
      == CommandResult { stdout: expected }
    expect saved_drawing().contains(">1.1: at (124/11, 0)<")

    rounded = with_field(plate, `"placements": [{"at": [11.2727, 0]}]`)
    expect run_command("-", input: rounded).stdout.contains("Holding: 0\n")
  })
}

test "--decimals rounds a turn's center, unless the part can't turn about the new one"
    with scenarios {
  input = with_field(plate, `"placements": [{"at": ["124/11", 0]}]`)
  with_tool(() => {
    output = run_command("- --all --decimals", input: input).stdout
    expect output.contains(
      "down to (75, 104.432)\n      can turn clockwise about (82.077, 59.622)\n"
    )
    expect output.contains(
      "down to (100, 111.0692)\n      can turn clockwise about (100, 138059/1243)\n"
    )
  })
}

test "--decimals is in the help, and takes no value" with scenarios {
  with_tool(() => {
    expect run_command("--help").stdout.contains("--decimals")
    expect run_command("square.json --decimals=4").exit_code == 2
  })
}

// This is README.md's example.
test "placements may be turned or shifted, and needn't all hold" with scenarios {
  placements = `"placements": [{"at": [0, 0]}, {"at": [2, 4], "turn": [4, 3]}, {"at": [5, 0]}]`
  expected = """
    Placement 1: at (0, 0)
      Places: 9 for a peg, 15 for a clamp
      Ruled out: 20 (1 shown)
        peg (0, 0): on a corner
      Holding: 70 (1 shown)
        1.1  pegs (10, 0) (70, 10) (0, 30), clamp from (40, 40) left to (24, 40)
      Rejected: 938 (1 shown)
        pegs (10, 0) (20, 0) (30, 0), clamp from (50, -10) up to (50, 0)
          can slide in direction (1, 0)

    Placement 2: at (2, 4), turned to [4, 3]
      Places: 3 for a peg, 19 for a clamp
      Ruled out: 10 (1 shown)
        peg (-20, 50): in the cutter's area
      Holding: 2 (1 shown)
        2.1  pegs (10, 10) (50, 40) (-10, 20), clamp from (30, 70) down to (30, 1375/26)
      Rejected: 11 (1 shown)
        pegs (10, 10) (50, 40) (-10, 20), clamp from (20, 0) up to (20, 17.5)
          can slide in direction (4, 3)

    Placement 3: at (5, 0)
      Places: 6 for a peg, 17 for a clamp
      Ruled out: 12 (1 shown)
        peg (40, 0): in the cutter's area
      Holding: 0
      Rejected: 280 (1 shown)
        pegs (10, 0) (20, 0) (30, 0), clamp from (60, -10) up to (60, 0)
          can slide in direction (1, 0)

    """
  with_tool(() => {
    write_file("bracket.json", with_field(bracket, placements))
    expect run_command("bracket.json --show 1") == CommandResult { stdout: expected }
  })
}

test "a part that can only start to turn is said to jam" with scenarios {
  input = square_of(20)
  expected = """
    Placement 1: at (0, 0)
      Places: 4 for a peg, 4 for a clamp
      Ruled out: 12 (4 shown)
        peg (0, 0): on a corner
        peg (20, 0): on a corner
        peg (20, 20): on a corner
        peg (0, 20): on a corner
      Holding: 0
      Rejected: 4
        pegs (10, 0) (20, 10) (10, 20), clamp from (-10, 10) right to (0, 10)
          can start to turn counterclockwise about (10, 10), but then jams
        pegs (10, 0) (20, 10) (0, 10), clamp from (10, 30) down to (10, 20)
          can start to turn counterclockwise about (10, 10), but then jams
        pegs (10, 0) (10, 20) (0, 10), clamp from (30, 10) left to (20, 10)
          can start to turn clockwise about (10, 10), but then jams
        pegs (20, 10) (10, 20) (0, 10), clamp from (10, -10) up to (10, 0)
          can start to turn counterclockwise about (10, 10), but then jams

    """
  expect_nothing_holds("-", input, expected)
}

test "--decimals rounds some centers and not others, in one search" with scenarios {
  input = `{"pitch": 10, "part": [[27, 29], [30, 1], [9, 17]]}`
  expected = """
    Turns: [1, 0]
    Found: 1

    Placement 1: at (7/3, 65/9)
      Places: 3 for a peg, 10 for a clamp
      Ruled out: 0
      Holding: 1
        1.1  pegs (30, 10) (30, 30) (20, 30), clamp from (50, 10) left to (32.1429, 10)
      Rejected: 3
        pegs (30, 10) (30, 30) (20, 30), clamp from (0, 20) right to (16.875, 20)
          can turn counterclockwise about (22.2164, 28.0165)
        pegs (30, 10) (30, 30) (20, 30), clamp from (20, 0) up to (20, 17.619)
          can turn counterclockwise about (24.7134, 26.4319)
        pegs (30, 10) (30, 30) (20, 30), clamp from (50, 20) left to (31.0714, 20)
          can turn counterclockwise about (435/14, 20)

    """
  expect_report("- --all --decimals", input, expected)
}

test "a position's fraction can make a part too large" with scenarios {
  input =
    `{"pitch": 25, "part": [[0, 0], [1000000, 0], [0, 50]], "placements": [{"at": ["1/11", 0]}]}`
  expect_refusal(
    input,
    "placement 1 is too large: with its turn and its fractions, nothing may exceed 10000000 / 11",
  )
}

test "an outline that crosses itself isn't searched" with scenarios {
  input = `{"pitch": 10, "part": [[0, 0], [30, 30], [30, 0], [0, 30]]}`
  expect_refusal(input, "the part crosses or touches itself")
}
