// readout --min-gain POINTS [--confidence PERCENT] [--control NAME] [FILE]
//
// Reads an experiment's counts from a CSV file or standard input, and prints its readout.
import cli
import io
import system
import ./input
import ./readout { Confidence, Criteria, Points, Readout }
import ./report
import ./split { has_failed }

// Reads out a split test. FILE is CSV with the columns variant, visitors, purchases and split.
data Options {
  file: cli.FileOrDash?,
  min_gain: Points,  // the smallest gain worth having, in percentage points: 0.5 is 3% to 3.5%
  confidence: Confidence = 95.0,  // how sure all the intervals are together
  control: Text?,  // the variant to compare with, in place of the one named control or the first
}

Options is cli.Cli {
  file as "FILE",
  min_gain as "--min-gain POINTS",
  confidence as "--confidence PERCENT",
  control as "--control NAME"
}

table Exit     | code: u8 {
  done         | 0
  split_failed | 1
  bad_input    | 2
  output_lost  | 3
}

fn read_text(file: cli.FileOrDash?) -> Text {
  bytes = io.reader_or_stdin(file?.path()).read_all() catch e {
    fail input.Invalid { message: "{e}" }
  }

  bytes.utf8() else fail input.Invalid { message: "the input isn't UTF-8 text" }
}

fn stop(exit: Exit, message: Str) -> u8 {
  io.report(exit.code, "readout: {system.unquoted_line(message)}")
}

fn main() -> u8 {
  // **What's printed is the report on this input, by the options given,** and it's printed once.
  claim before Readout.new(experiment, criteria) {
    (last cli.read<Options> returned options
        and criteria.min_gain == options.min_gain
        and criteria.confidence == options.confidence)
      and (last input.parse returned parsed and parsed == experiment)
  }

  claim before input.parse(text, control) {
    (last read_text returned read and read == text)
      and (last cli.read<Options> returned options and options.control == control)
  }

  claim before read_text(file) {
    last cli.read<Options> returned options and identical(options.file, file)
  }

  claim before io.write_stdout(output) {
    last Readout.new returned results and output == report.render(results).bytes
  }

  claim io.write_stdout.calls.size <= 1
  claim never uses Stdout except [io.write_stdout, cli.read, cli.report]

  // **It only exits with 0 once it has printed a readout whose split passed.**
  claim if result == 0 {
    cli.read failed _
      or (io.write_stdout returned _
        and last Readout.new returned results
        and not has_failed(results.split))
  }

  options = cli.read<Options>("readout") catch e { return cli.report(e) }
  experiment = input.parse(read_text(options.file), options.control) catch e {
    return stop(:bad_input, e.message)
  }

  criteria = Criteria { min_gain: options.min_gain, confidence: options.confidence }
  results = Readout.new(experiment, criteria)
  io.write_stdout(report.render(results)) catch e {
    return stop(:output_lost, "the output is incomplete: {e}")
  }

  if results.split.has_passed() { Exit.done.code } else { Exit.split_failed.code }
}
