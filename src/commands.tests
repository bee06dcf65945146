// Helpers for the tests that run the real main, on a simulated machine.
import server/scenarios { CommandResult, read_file, run_command }
import ./main
import ./samples { square }

pub fn with_tool(scene: fn()) {
  scenarios.run(main.main, autostart: false, files: [("square.json", square)], scene)
}

pub fn expect_report(command: Str, input: Str, expected: Str) {
  with_tool(() => {
    expect run_command(command, input: input) == CommandResult { stdout: expected }
  })
}

pub fn expect_nothing_holds(command: Str, input: Str, stdout: Str) {
  stderr = "pegs: no arrangement holds the part\n"
  with_tool(() => {
    expect run_command(command, input: input) == CommandResult { exit_code: 1, stdout, stderr }
  })
}

pub fn expect_refusal(input: Str, message: Str) {
  stderr = "pegs: {message}\n"
  with_tool(() => {
    expect run_command("-", input: input) == CommandResult { exit_code: 2, stderr }
  })
}

pub fn saved_drawing() -> Text { read_file("out.svg") else panic("nothing was drawn") }
