// These tests run the real main on a simulated machine.
import server/scenarios { CommandResult, read_file, run_command }

const square = `{"pitch": 10, "part": [[0, 0], [30, 0], [30, 30], [0, 30]], `
  + `"cutter_areas": [[[5, -5], [15, -5], [10, 5]]], "placements": [{"at": [0, 0]}, {"at": [1, 1]}]}`

fn with_tool(scene: fn()) {
  scenarios.run(main, autostart: false, files: [("square.json", square)], scene)
}

test "the report covers each placement" with scenarios {
  expected = """
    Placement 1: at (0, 0)
      Places: 7 for a peg, 7 for a clamp
      Ruled out: 14 (1 shown)
        peg (0, 0): on a corner
      Holding: 4 (1 shown)
        1.1  pegs (20, 0) (30, 10) (10, 30), clamp from (-10, 20) right to (0, 20)
      Rejected: 136 (1 shown)
        pegs (20, 0) (30, 10) (30, 20), clamp from (20, 40) down to (20, 30)
          can slide in direction (-1, 0)

    Placement 2: at (1, 1)
      Places: 0 for a peg, 11 for a clamp
      Ruled out: 1
        clamp from (10, -10) up to (10, 1): in the cutter's area
      Holding: 0
      Rejected: 0

    """
  with_tool(() => {
    expect run_command("square.json -n 1") == CommandResult { stdout: expected }
    expect run_command("- --show 1", input: square) == CommandResult { stdout: expected }
  })
}

test "--all gives a motion for every rejection" with scenarios {
  with_tool(() => {
    output = run_command("square.json --all").stdout
    expect output.count("      can ") == 136
    expect not output.contains("shown")
  })
}

// A peg and the clamp face each other across the square, so any turn would wedge it between them.
test "a part that's pinched is said to slide, and not to turn" with scenarios {
  with_tool(() => {
    expect run_command("square.json").stdout.contains(
      "pegs (20, 0) (30, 10) (30, 20), clamp from (20, 40) down to (20, 30)\n"
        + "      can slide in direction (-1, 0)\n"
    )
  })
}

test "a part that can't be held exits with 1" with scenarios {
  with_tool(() => {
    result = run_command("-", input: square.replace("30", "20"))
    expect (result.exit_code, result.stderr) == (1, "pegs: no arrangement holds the part\n")
  })
}

test "a bad job or option exits with 2" with scenarios {
  with_tool(() => {
    expect run_command("x")
      == CommandResult { exit_code: 2, stderr: "pegs: \"x\": no such file or folder\n" }
    expect run_command("-", input: square.replace("[30, 30]", "[-9, 9]"))
      == CommandResult { exit_code: 2, stderr: "pegs: the part crosses or touches itself\n" }
    expect run_command("square.json -n 0").exit_code == 2
    expect run_command("square.json -n 1 --all").exit_code == 2
  })
}

fn saved_drawing() -> Text { read_file("out.svg") else panic("nothing was drawn") }

test "the drawing has a panel for each listed fixture" with scenarios {
  with_tool(() => {
    expect run_command("square.json --svg out.svg -n 3").exit_code == 0
    expect saved_drawing().count(">pegs ") == 3

    // The view runs from x = -15 to 35, and from y = 40 down to -10, at 7.2 pixels to a unit.
    expect run_command("square.json -o out.svg -n 1").exit_code == 0
    picture = saved_drawing()
    expect picture.contains(">pegs (20, 0) (30, 10) (10, 30)<")
    expect picture.contains("translate(252.0,288.0) rotate(-90.0)")
    expect picture.contains("M36.0,144.0L108.0,144.0")
  })
}

test "an old drawing doesn't outlive a job that can't be held" with scenarios {
  with_tool(() => {
    expect run_command("square.json -o out.svg").exit_code == 0
    expect run_command("- -o out.svg", input: square.replace("30", "20")).exit_code == 1
    expect saved_drawing().contains("No arrangement holds the part.")
  })
}

test "a drawing that can't be saved, or would replace the job, is an error" with scenarios {
  with_tool(() => {
    expect run_command("square.json -o missing/out.svg").exit_code == 3
    expect run_command("square.json -o ./square.json")
      == CommandResult { exit_code: 2, stderr: "pegs: the drawing would overwrite the job\n" }
    expect read_file("square.json") == square
  })
}

const plate = `{"pitch": 25, "part": [[0, 0], [140, 0], [171, 58], [96, 113], [-17, 83]]}`

fn with_field(source: Str, field: Str) -> Text { source.trim_suffix(`}`) + ", " + field + `}` }

test "a placement may be typed as a fraction" with scenarios {
  input = with_field(plate, `"placements": [{"at": ["2550/166", 0]}, {"at": ["-151/11", "0/3"]}]`)
  expected = """
    Placement 1: at (1275/83, 0)
      Places: 7 for a peg, 24 for a clamp
      Ruled out: 2 (1 shown)
        clamp from (200, 0) left to (12895/83, 0): on a corner
      Holding: 13 (1 shown)
        1.1  pegs (25, 0) (150, 0) (0, 75), clamp from (175, 100) left to (117858/913, 100)
      Rejected: 707 (1 shown)
        pegs (25, 0) (50, 0) (75, 0), clamp from (100, -25) up to (100, 0)
          can slide in direction (1, 0)

    Placement 2: at (-151/11, 0)
      Places: 7 for a peg, 24 for a clamp
      Ruled out: 2 (1 shown)
        clamp from (175, 0) left to (1389/11, 0): on a corner
      Holding: 74 (1 shown)
        2.1  pegs (0, 0) (125, 0) (100, 100), clamp from (0, 100) right to (10991/330, 100)
      Rejected: 646 (1 shown)
        pegs (0, 0) (25, 0) (50, 0), clamp from (75, -25) up to (75, 0)
          can slide in direction (1, 0)

    """
  with_tool(() => {
    expect run_command("- -n 1", input: input) == CommandResult { stdout: expected }
  })
}
