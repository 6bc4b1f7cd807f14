// readout --min-gain POINTS [--confidence PERCENT] [FILE]
//
// Reads an experiment's counts from a CSV file or standard input, and prints its readout.
import cli
import io
import system
import ./input
import ./readout { Confidence, Criteria, Points, Readout }
import ./report

// Reads out a split test. FILE is CSV with the columns variant, visitors, purchases and split.
data Options {
  file: cli.FileOrDash?,
  min_gain: Points,  // the smallest gain worth having, in percentage points: 0.5 is 3% to 3.5%
  confidence: Confidence = 95.0,  // how sure all the intervals are together
}

Options is cli.Cli {
  file as "FILE", min_gain as "--min-gain POINTS", confidence as "--confidence PERCENT"
}

table Exit     | code: u8 {
  done         | 0
  split_failed | 1
  bad_input    | 2
  output_lost  | 3
}

fn read_text(file: cli.FileOrDash?) -> Text {
  bytes = io.reader_or_stdin(file?.path()).read_all() catch e {
    fail input.Invalid { message: "{e}" }
  }

  bytes.utf8() else fail input.Invalid { message: "the input isn't UTF-8 text" }
}

fn stop(exit: Exit, message: Str) -> u8 {
  io.report(exit.code, "readout: {system.unquoted_line(message)}")
}

fn main() -> u8 {
  options = cli.read<Options>("readout") catch e { return cli.report(e) }
  experiment = input.parse(read_text(options.file)) catch e { return stop(:bad_input, e.message) }
  criteria = Criteria { min_gain: options.min_gain, confidence: options.confidence }
  results = Readout.new(experiment, criteria)
  io.write_stdout(report.render(results)) catch e {
    return stop(:output_lost, "the output is incomplete: {e}")
  }

  if results.split.has_passed() { Exit.done.code } else { Exit.split_failed.code }
}
