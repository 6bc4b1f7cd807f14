// readout [FILE]
//
// Reads an experiment's counts from a CSV file or standard input, and prints its readout.
import cli
import io
import system
import ./input
import ./report
import ./split

// Reads out a split test. FILE is CSV with the columns variant, visitors, purchases and split.
data Options { file: cli.FileOrDash? }

Options is cli.Cli { file as "FILE" }

table Exit     | code: u8 {
  done         | 0
  split_failed | 1
  bad_input    | 2
  output_lost  | 3
}

fn read_text(file: cli.FileOrDash?) -> Text {
  bytes = io.reader_or_stdin(file?.path()).read_all() catch e {
    fail input.Invalid { message: "{e}" }
  }

  bytes.utf8() else fail input.Invalid { message: "the input isn't UTF-8 text" }
}

fn stop(exit: Exit, message: Str) -> u8 {
  io.report(exit.code, "readout: {system.unquoted_line(message)}")
}

fn main() -> u8 {
  options = cli.read<Options>("readout") catch e { return cli.report(e) }
  experiment = input.parse(read_text(options.file)) catch e { return stop(:bad_input, e.message) }
  check = split.check(experiment)
  io.write_stdout(report.render(experiment, check)) catch e {
    return stop(:output_lost, "the output is incomplete: {e}")
  }

  if check.has_passed() { Exit.done.code } else { Exit.split_failed.code }
}
