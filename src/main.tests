// These tests run the real main on a simulated machine.
import server/scenarios { CommandResult, run_command }

const square = `{"pitch": 10, "part": [[0, 0], [30, 0], [30, 30], [0, 30]], `
  + `"cutter_areas": [[[5, -5], [15, -5], [10, 5]]], "placements": [{"at": [0, 0]}, {"at": [1, 1]}]}`

fn with_tool(scene: fn()) {
  scenarios.run(main, autostart: false, files: [("square.json", square)], scene)
}

test "the report covers each placement" with scenarios {
  expected = """
    Placement 1: at (0, 0)
      Places: 7 for a peg, 7 for a clamp
      Ruled out: 14 (1 shown)
        peg (0, 0): on a corner
      Holding: 4 (1 shown)
        1.1  pegs (20, 0) (30, 10) (10, 30), clamp from (-10, 20) right to (0, 20)
      Rejected: 136 (1 shown)
        pegs (20, 0) (30, 10) (30, 20), clamp from (20, 40) down to (20, 30)
          can turn clockwise about (20, 20)

    Placement 2: at (1, 1)
      Places: 0 for a peg, 11 for a clamp
      Ruled out: 1
        clamp from (10, -10) up to (10, 1): in the cutter's area
      Holding: 0
      Rejected: 0

    """
  with_tool(() => {
    expect run_command("square.json -n 1") == CommandResult { stdout: expected }
    expect run_command("- --show 1", input: square) == CommandResult { stdout: expected }
  })
}

test "--all gives a motion for every rejection" with scenarios {
  with_tool(() => {
    output = run_command("square.json --all").stdout
    expect output.count("      can ") == 136
    expect not output.contains("shown")
  })
}

test "a part that can't be held exits with 1" with scenarios {
  with_tool(() => {
    result = run_command("-", input: square.replace("30", "20"))
    expect (result.exit_code, result.stderr) == (1, "pegs: no arrangement holds the part\n")
  })
}

test "a bad job or option exits with 2" with scenarios {
  with_tool(() => {
    expect run_command("x")
      == CommandResult { exit_code: 2, stderr: "pegs: \"x\": no such file or folder\n" }
    expect run_command("-", input: square.replace("[30, 30]", "[-9, 9]"))
      == CommandResult { exit_code: 2, stderr: "pegs: the part crosses or touches itself\n" }
    expect run_command("square.json -n 0").exit_code == 2
    expect run_command("square.json -n 1 --all").exit_code == 2
  })
}
