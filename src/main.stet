// pegs JOB [-o FILE.svg] [-n N | --all] [--decimals]
import cli
import io
import system
import ./coverage { Coverage }
import ./drawing { Panel }
import ./job { Job }
import ./placing { Setup }
import ./report
import ./rounding { Notation }
import ./search
import ./trials { Trial }
import ./turns { Turns }
import ./wording

const default_count = 4

type Count = Int where it >= 1

// Finds ways to hold a flat part on a pegboard with three pegs and one clamp.
// A job is JSON, as in:
//   {"pitch": 10, "part": [[0, 0], [60, 0], [0, 60]],
//    "cutter_areas": [[[5, -5], [15, -5], [10, 10]]],
//    "placements": [{"at": [0, 0]}, {"at": [0, 0], "turn": [4, 3]}]}
// Leave out "placements" to have them found for you.
data Options {
  job: cli.FileOrDash,  // the job's file, or - for standard input
  svg: cli.File?,       // draw the listed arrangements that hold, in this file
  show: Count?,         // list N entries under each heading, in place of 4
  all: Bool,            // list every placement found, and every arrangement
  decimals: Bool,       // round to four decimal places, except where only a fraction is right
} where not (all and show is not none), "choose either --show or --all"

Options is cli.Cli { job as "JOB", svg as "-o --svg", show as "-n --show" }

data Failure { exit_code: u8, message: Text }

fn read_job(options: Options) -> Job {
  if options.job.path() is some(path) {
    if io.stat(path) is some(input) { protect_from_drawing(input, options) }
    return job.parse(io.reader(path).read_all())
  }

  // Standard input is a file too, if it was redirected from one.
  file = io.open_stdin() else return job.parse(io.read_stdin())
  protect_from_drawing(file.stat(), options)
  job.parse(file.read_all())
}

fn protect_from_drawing(input: io.Stat, options: Options) {
  if options.svg is some(file)
      and io.stat(file.path()) is some(output)
      and output.is_same_file(input) {
    fail job.Invalid { message: "the drawing would overwrite the job" }
  }
}

// The placements to report on, whether they were typed or found.
data Listing { trials: List<Trial>, title_notation: Notation, coverage: Coverage }

// Searches, and says what was found.
fn list_finds(drawn: Setup, turns: Turns, limit: Int) -> Listing {
  findings = search.find(drawn, turns)
  report.summarize(findings, limit, line => Console.print(line))
  trials = findings.finds.first_items(limit).map(found => {
    Trial(drawn, found.placement) catch _ { panic("a placement that's found is within the limits") }
  })

  // A position that's found may be typed back, and once it was rounded it would miss its pegs.
  Listing { trials, title_notation: :fractions, coverage: findings.coverage }
}

fn run(options: Options) {
  asked = read_job(options) catch e {
    message: Text = match e {
      job.Invalid(invalid) => invalid.message
      io.Error(error) => "{error}"
    }

    fail Failure { exit_code: 2, message }
  }

  limit = if options.all { Int.max_value() } else { options.show else default_count }
  notation: Notation = if options.decimals { :decimals } else { :fractions }
  Listing { trials, title_notation, coverage } = match take asked {
    :typed(typed) => Listing { trials: typed, title_notation: notation, coverage: :complete }
    :search(drawn, turns) => list_finds(drawn, turns, limit)
  }

  var panels = List<Panel>()
  for index, trial in trials {
    if index > 0 { Console.print("") }
    title = wording.placement(trial.placement, title_notation)
    fixtures =
      report.try_placement(index + 1, title, trial, limit, notation, line => Console.print(line))
    for rank, fixture in fixtures {
      panels.push(Panel { label: report.label(index + 1, rank), title_notation, trial, fixture })
    }
  }

  // An empty sheet is saved too, so that an earlier job's drawing isn't taken for this one's.
  if options.svg is some(file) {
    io.save(file.path(), drawing.sheet(panels, notation, coverage)) catch e {
      fail Failure { exit_code: 3, message: "{e}" }
    }
  }

  if panels.is_empty() {
    fail Failure { exit_code: 1, message: coverage.empty_message() }
  }
}

fn main() -> u8 {
  options = cli.read<Options>("pegs") catch e { return cli.report(e) }
  run(options) catch e {
    return io.report(e.exit_code, "pegs: {system.unquoted_line(e.message)}")
  }

  0
}
