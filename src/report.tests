import server/scenarios { CommandResult, run_command, write_file }
import ./commands { expect_nothing_holds, expect_report, with_tool }
import ./samples { bracket, plate, square, square_of, with_field }

// The rejected arrangement pinches the square between a peg and the clamp. Any turn would wedge it
// between them, so it's said to slide.
test "the report covers each placement" with scenarios {
  expected = """
    Placement 1: at (0, 0)
      Places: 7 for a peg, 7 for a clamp
      Ruled out: 14 (1 shown)
        peg (0, 0): on a corner
      Holding: 4 (1 shown)
        1.1  pegs (20, 0) (30, 10) (10, 30), clamp from (-10, 20) right to (0, 20)
      Rejected: 136 (1 shown)
        pegs (20, 0) (30, 10) (30, 20), clamp from (20, 40) down to (20, 30)
          can slide in direction (-1, 0)

    Placement 2: at (1, 1)
      Places: 0 for a peg, 11 for a clamp
      Ruled out: 1
        clamp from (10, -10) up to (10, 1): in the cutter's area
      Holding: 0
      Rejected: 0

    """
  with_tool(() => {
    expect run_command("square.json -n 1") == CommandResult { stdout: expected }
    expect run_command("- --show 1", input: square) == CommandResult { stdout: expected }
  })
}

// This is README.md's example.
test "placements may be turned or shifted, and needn't all hold" with scenarios {
  placements = `"placements": [{"at": [0, 0]}, {"at": [2, 4], "turn": [4, 3]}, {"at": [5, 0]}]`
  expected = """
    Placement 1: at (0, 0)
      Places: 9 for a peg, 15 for a clamp
      Ruled out: 20 (1 shown)
        peg (0, 0): on a corner
      Holding: 70 (1 shown)
        1.1  pegs (10, 0) (70, 10) (0, 30), clamp from (40, 40) left to (24, 40)
      Rejected: 938 (1 shown)
        pegs (10, 0) (20, 0) (30, 0), clamp from (50, -10) up to (50, 0)
          can slide in direction (1, 0)

    Placement 2: at (2, 4), turned to [4, 3]
      Places: 3 for a peg, 19 for a clamp
      Ruled out: 10 (1 shown)
        peg (-20, 50): in the cutter's area
      Holding: 2 (1 shown)
        2.1  pegs (10, 10) (50, 40) (-10, 20), clamp from (30, 70) down to (30, 1375/26)
      Rejected: 11 (1 shown)
        pegs (10, 10) (50, 40) (-10, 20), clamp from (20, 0) up to (20, 17.5)
          can slide in direction (4, 3)

    Placement 3: at (5, 0)
      Places: 6 for a peg, 17 for a clamp
      Ruled out: 12 (1 shown)
        peg (40, 0): in the cutter's area
      Holding: 0
      Rejected: 280 (1 shown)
        pegs (10, 0) (20, 0) (30, 0), clamp from (60, -10) up to (60, 0)
          can slide in direction (1, 0)

    """
  with_tool(() => {
    write_file("bracket.json", with_field(bracket, placements))
    expect run_command("bracket.json --show 1") == CommandResult { stdout: expected }
  })
}

test "a placement may be typed as a fraction" with scenarios {
  input = with_field(plate, `"placements": [{"at": ["2550/166", 0]}, {"at": ["-151/11", "0/3"]}]`)
  expected = """
    Placement 1: at (1275/83, 0)
      Places: 7 for a peg, 24 for a clamp
      Ruled out: 2 (1 shown)
        clamp from (200, 0) left to (12895/83, 0): on a corner
      Holding: 13 (1 shown)
        1.1  pegs (25, 0) (150, 0) (0, 75), clamp from (125, 150) down to (125, 128233/1245)
      Rejected: 707 (1 shown)
        pegs (25, 0) (50, 0) (75, 0), clamp from (100, -25) up to (100, 0)
          can slide in direction (1, 0)

    Placement 2: at (-151/11, 0)
      Places: 7 for a peg, 24 for a clamp
      Ruled out: 2 (1 shown)
        clamp from (175, 0) left to (1389/11, 0): on a corner
      Holding: 74 (1 shown)
        2.1  pegs (0, 0) (125, 0) (100, 100), clamp from (-75, 75) right to (-26558/913, 75)
      Rejected: 646 (1 shown)
        pegs (0, 0) (25, 0) (50, 0), clamp from (75, -25) up to (75, 0)
          can slide in direction (1, 0)

    """
  expect_report("- -n 1", input, expected)
}

test "--all gives a motion for every rejection" with scenarios {
  with_tool(() => {
    output = run_command("square.json --all").stdout
    expect output.count("      can ") == 136
    expect not output.contains("shown")
  })
}

test "a part that can only start to turn is said to jam" with scenarios {
  input = square_of(20)
  expected = """
    Placement 1: at (0, 0)
      Places: 4 for a peg, 4 for a clamp
      Ruled out: 12 (4 shown)
        peg (0, 0): on a corner
        peg (20, 0): on a corner
        peg (20, 20): on a corner
        peg (0, 20): on a corner
      Holding: 0
      Rejected: 4
        pegs (10, 0) (20, 10) (10, 20), clamp from (-10, 10) right to (0, 10)
          can start to turn counterclockwise about (10, 10), but then jams
        pegs (10, 0) (20, 10) (0, 10), clamp from (10, 30) down to (10, 20)
          can start to turn counterclockwise about (10, 10), but then jams
        pegs (10, 0) (10, 20) (0, 10), clamp from (30, 10) left to (20, 10)
          can start to turn clockwise about (10, 10), but then jams
        pegs (20, 10) (10, 20) (0, 10), clamp from (10, -10) up to (10, 0)
          can start to turn counterclockwise about (10, 10), but then jams

    """
  expect_nothing_holds("-", input, expected)
}
