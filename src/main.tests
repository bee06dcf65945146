// The options and the exit codes. The tests of each other subject are beside its module.
import server/scenarios { CommandResult, run_command }
import ./commands { expect_nothing_holds, expect_refusal, with_tool }
import ./samples { plate, square, with_field }

test "a part that can't be held exits with 1" with scenarios {
  expected = """
    Placement 1: at (0, 0)
      Places: 3 for a peg, 3 for a clamp
      Ruled out: 14 (4 shown)
        peg (0, 0): on a corner
        peg (10, 0): in the cutter's area
        peg (20, 0): on a corner
        peg (20, 20): on a corner
      Holding: 0
      Rejected: 0

    Placement 2: at (1, 1)
      Places: 0 for a peg, 7 for a clamp
      Ruled out: 1
        clamp from (10, -10) up to (10, 1): in the cutter's area
      Holding: 0
      Rejected: 0

    """
  expect_nothing_holds("-", square.replace("30", "20"), expected)
}

test "a bad job or option exits with 2" with scenarios {
  with_tool(() => {
    expect run_command("x")
      == CommandResult { exit_code: 2, stderr: "pegs: \"x\": no such file or folder\n" }
    expect run_command("-", input: square.replace("[30, 30]", "[-9, 9]"))
      == CommandResult { exit_code: 2, stderr: "pegs: the part crosses or touches itself\n" }
    expect run_command("square.json -n 0").exit_code == 2
    expect run_command("square.json -n 1 --all").exit_code == 2
  })
}

test "turns can't come with placements" with scenarios {
  input = with_field(plate, `"turns": [[1, 0]], "placements": [{"at": [0, 0]}]`)
  expect_refusal(input, "choose either placements or turns")
}

test "--decimals is in the help, and takes no value" with scenarios {
  with_tool(() => {
    expect run_command("--help").stdout.contains("--decimals")
    expect run_command("square.json --decimals=4").exit_code == 2
  })
}

test "a position's fraction can make a part too large" with scenarios {
  input =
    `{"pitch": 25, "part": [[0, 0], [1000000, 0], [0, 50]], "placements": [{"at": ["1/11", 0]}]}`
  expect_refusal(
    input,
    "placement 1 is too large: with its turn and its fractions, nothing may exceed 10000000 / 11",
  )
}

test "an outline that crosses itself isn't searched" with scenarios {
  input = `{"pitch": 10, "part": [[0, 0], [30, 30], [30, 0], [0, 30]]}`
  expect_refusal(input, "the part crosses or touches itself")
}
