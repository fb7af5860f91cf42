// shocktube [--profile] [SETUP]
//
// Reads a setup, runs it and prints the report. Only this module uses ports.
import cli
import io
import system
import ./experiment
import ./report
import ./setup
import ./stops

// Steps gas along a shock tube with several finite-volume methods, and compares them with the exact
// solution.
data Options {
  file: cli.File?,  // the setup file, or standard input if there's none
  profile: Bool,    // also print every cell, at the last reported time
}

Options is cli.Cli { file as "SETUP" }

const stopped: u8 = 1
const bad_input: u8 = 2
const lost_output: u8 = 3

fn complain(exit_code: u8, message: Str) -> u8 {
  io.report(exit_code, "shocktube: {system.unquoted_line(message)}")
}

fn main() -> u8 {
  options = cli.read<Options>("shocktube") catch e { return cli.report(e) }
  input = io.reader_or_stdin(options.file?.path()).read_all() catch e {
    return complain(bad_input, "{e}")
  }

  text = input.utf8() else return complain(bad_input, "the setup isn't UTF-8 text")
  tube = setup.parse(text) catch mistake { return complain(bad_input, mistake.describe()) }
  results = experiment.conduct(tube) catch e {
    return complain(bad_input, "the waves at {e.origin} don't fit in 64-bit numbers")
  }

  io.with_stdout(add => add(report.render(results, options.profile))) catch e {
    return complain(lost_output, "the report is incomplete: {e}")
  }

  if stops.describe(results) is some(stop) { return complain(stopped, stop) }
  0
}
