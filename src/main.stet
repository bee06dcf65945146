// pegs JOB [-n COUNT | --all]
import cli
import io
import system
import ./job
import ./report

const default_count = 4

type Count = Int where it >= 1

// Finds ways to hold a flat part on a pegboard with three pegs and one clamp.
// A job is JSON, as in:
//   {"pitch": 10, "part": [[0, 0], [60, 0], [0, 60]],
//    "cutter_areas": [[[5, -5], [15, -5], [10, 10]]],
//    "placements": [{"at": [0, 0]}, {"at": [0, 0], "turn": [4, 3]}]}
data Options {
  job: cli.FileOrDash,  // the job's file, or - for standard input
  show: Count?,         // list N entries under each heading, in place of 4
  all: Bool,            // list every arrangement
} where not (all and show is not none), "choose either --show or --all"

Options is cli.Cli { job as "JOB", show as "-n --show" }

// Returns true if any arrangement holds the part.
fn run(options: Options) -> Bool {
  trials = job.parse(io.reader_or_stdin(options.job.path()).read_all())
  limit = if options.all { Int.max_value() } else { options.show else default_count }
  var is_held = false
  for index, trial in trials {
    if index > 0 { Console.print("") }
    fixtures = report.try_placement(index + 1, trial, limit, line => Console.print(line))
    if not fixtures.is_empty() { is_held = true }
  }

  is_held
}

fn main() -> u8 {
  options = cli.read<Options>("pegs") catch e { return cli.report(e) }
  is_held = run(options) catch e {
    return match e {
      job.Invalid(invalid) => io.report(2, "pegs: {system.unquoted_line(invalid.message)}")
      io.Error(error) => io.report(2, "pegs: {error}")
    }
  }

  if is_held { 0 } else { io.report(1, "pegs: no arrangement holds the part") }
}
