import server/scenarios { CommandResult, read_file, run_command, write_file }
import ./commands { saved_drawing, with_tool }
import ./samples { pentagon, plate, square, square_of, with_field }

const digits = ascii_set("0123456789")

// The number that comes after each `label` in the drawing.
fn drawn_numbers(label: Str) -> List<Int> {
  saved_drawing().split_text(label).list()[1..].map(rest => {
    rest[..rest.skip(0, digits)].to_int() else panic("a number follows its label")
  })
}

test "the drawing has a panel for each listed fixture" with scenarios {
  with_tool(() => {
    expect run_command("square.json --svg out.svg -n 3").exit_code == 0
    expect saved_drawing().count(">pegs ") == 3

    // The view runs from x = -15 to 35, and from y = 40 down to -10, at 7.2 pixels to a unit.
    expect run_command("square.json -o out.svg -n 1").exit_code == 0
    picture = saved_drawing()
    expect picture.contains(">pegs (20, 0) (30, 10) (10, 30)<")
    expect picture.contains("translate(252.0,288.0) rotate(-90.0)")
    expect picture.contains("M36.0,144.0L108.0,144.0")
  })
}

test "a search draws the arrangements that it lists" with scenarios {
  with_tool(() => {
    expect run_command("- -n 2 -o out.svg", input: plate).exit_code == 0
    expect saved_drawing().count(">pegs ") == 4
    expect saved_drawing().contains(">1.2: at (124/11, 0)<")
  })
}

test "the drawing's words are rounded as the report's are" with scenarios {
  with_tool(() => {
    expect run_command("- -n 1 -o out.svg", input: pentagon).exit_code == 0
    exact_picture = saved_drawing()
    expect exact_picture.contains(">clamp from (60, 60) down to (60, 950/21)<")
    expect run_command("- -n 1 -o out.svg --decimals", input: pentagon).exit_code == 0
    expect saved_drawing() == exact_picture.replace("950/21", "45.2381")
  })
}

// In DejaVu Sans, the clamp's caption is 425 pixels long, and the turned title is 533.
test "the drawing has room for long numbers" with scenarios {
  input = `{"pitch": 25.4, "part": [[0, 0], [146.059, 0], [149.401, 40.636], `
    + `[100.352, 130.111], [-18.293, 104.68]]}`
  expected = """
    Turns: [1, 0]
    Found: 10 (1 shown)

    Placement 1: at (133614161/8477000, 0)
      Places: 7 for a peg, 24 for a clamp
      Ruled out: 2 (1 shown)
        clamp from (203.2, 0) left to (171469538/1059625, 0): on a corner
      Holding: 56 (1 shown)
        1.1  pegs (25.4, 0) (152.4, 0) (101.6, 127), clamp from (203.2, 25.4) left to (3528892160809/21529460750, 25.4)
      Rejected: 664 (1 shown)
        pegs (25.4, 0) (50.8, 0) (76.2, 0), clamp from (101.6, -25.4) up to (101.6, 0)
          can slide in direction (1, 0)

    """
  with_tool(() => {
    expect run_command("- -n 1 -o out.svg", input: input) == CommandResult { stdout: expected }
    expect saved_drawing().contains(" left to (3528892160809/21529460750, 25.4)<")
    expect drawn_numbers("viewBox='0 0 ")[0] >= 20 + 425

    expect run_command("- -n 2 -o out.svg", input: input).exit_code == 0
    lefts = drawn_numbers("<g transform='translate(")
    expect lefts[1] - lefts[0] > 425

    turned = with_field(input, `"turns": [[4, 3]]`)
    expect run_command("- -n 1 -o out.svg --decimals", input: turned).exit_code == 0
    expect saved_drawing()
      .contains(">1.1: at (42818177/3271250, 211544281/13085000), turned to [4, 3]<")
    expect drawn_numbers("viewBox='0 0 ")[0] >= 20 + 533
  })
}

test "an old drawing doesn't outlive a job that can't be held" with scenarios {
  with_tool(() => {
    expect run_command("square.json -o out.svg").exit_code == 0
    expect run_command("- -o out.svg", input: square.replace("30", "20")).exit_code == 1
    expect saved_drawing().contains("No arrangement holds the part.")
  })
}

test "the report is whole even if the drawing can't be saved" with scenarios {
  expected = """
    Placement 1: at (0, 0)
      Places: 8 for a peg, 8 for a clamp
      Ruled out: 12 (1 shown)
        peg (0, 0): on a corner
      Holding: 8 (1 shown)
        1.1  pegs (10, 0) (30, 20) (20, 30), clamp from (-10, 10) right to (0, 10)
      Rejected: 272 (1 shown)
        pegs (10, 0) (20, 0) (30, 10), clamp from (40, 20) left to (30, 20)
          can slide in direction (-1, 0)

    """
  with_tool(() => {
    result = run_command("- -n 1 --svg missing/a.svg", input: square_of(30))
    expect (result.exit_code, result.stdout) == (3, expected)
    expect result.stderr.contains("missing")
  })
}

test "a job that would be drawn over is refused, and left as it was" with scenarios {
  with_tool(() => {
    write_file("job.json", square_of(30))
    expect run_command("job.json -o ./job.json")
      == CommandResult { exit_code: 2, stderr: "pegs: the drawing would overwrite the job\n" }
    expect read_file("job.json") == square_of(30)
  })
}
