// The command that drives the library in marathon/.

import cli
import io
import marathon
import system
import marathon/race { Race, Reading, Runner }
import marathon/standard { Standard }
import ./input
import ./report

// Decides which marathon finishes are valid, and prints each runner's result as CSV.
data Options {
  race: cli.File,       // JSON: the course, waves, outage notes and criteria
  runners: cli.File,    // CSV: bib, wave, division
  readings: cli.File,   // CSV: bib, mat, time
  standard: cli.File?,  // JSON: the qualifying time for each division
  rulings: cli.File?,   // CSV: bib, ruling, subject, time, note
  explain: Text?,       // print just this runner's splits and evidence
  official: Bool,       // give times in whole seconds, as they're published
}

Options is cli.Cli {
  race as "RACE",
  runners as "RUNNERS",
  readings as "READINGS",
  standard as "--standard FILE",
  rulings as "--rulings FILE",
  explain as "--explain BIB"
}

data NoSuchRunner { bib: Text }

fn run(options: Options) -> Text {
  race = input.json_file<Race>(options.race)
  standard = options.standard.map(file => input.json_file<Standard>(file))

  // Divisions matter only to a standard.
  runners =
    input.csv_file<Runner>(options.runners, if standard is none { ["division"] } else { [] })
  readings = input.csv_file<Reading>(options.readings)
  rulings = options.rulings.map(file => input.rulings_file(file)) else []

  validated = marathon.validate(race, runners, readings, standard, rulings)
  for bib in validated.unknown_bibs {
    Log.line("marathon: bib {bib} was read, but isn't among the runners")
  }

  for warning in report.warnings(race, validated.outcomes) {
    Log.line("marathon: {system.unquoted_line(warning)}")
  }

  wanted =
    options.explain else return report.results_csv(race, validated.outcomes, options.official)
  outcome = validated.outcomes.first_where(each => each.runner.bib == wanted)
    else fail NoSuchRunner { bib: wanted }
  report.explanation(race, readings, outcome, options.official)
}

fn report_error(exit_code: u8, message: Str) -> u8 {
  io.report(exit_code, "marathon: {system.unquoted_line(message)}")
}

fn main() -> u8 {
  options = cli.read<Options>("marathon", reject_repeats: true) catch e { return cli.report(e) }
  output = run(options) catch e {
    return match e {
      input.Unreadable(file) => report_error(2, file.message)
      marathon.InputError(problem) => report_error(2, "{problem}")
      NoSuchRunner(wanted) => report_error(2, "no runner has bib {wanted.bib}")
    }
  }

  io.with_stdout(add => add(output)) catch e {
    return report_error(3, "the output is incomplete: {e}")
  }

  0
}
