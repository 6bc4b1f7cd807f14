// readout --min-gain POINTS [--confidence PERCENT] [--control NAME] [--looks N [--first]] [FILE]
//
// Reads an experiment's counts from a CSV file or standard input, and prints its readout.
import cli
import io
import system
import ./history { History }
import ./input
import ./input/sheet { Invalid }
import ./look { Looks }
import ./readout { Confidence, Criteria, Points, Readout, is_failed_split }
import ./report

// Reads out a split test. FILE is CSV with the columns variant, visitors, purchases and split.
data Options {
  file: cli.FileOrDash?,
  min_gain: Points,  // the smallest gain worth having, in percentage points: 0.5 is 3% to 3.5%
  confidence: Confidence = 95.0,  // how sure all the intervals are together
  control: Text?,  // the variant to compare with, in place of the one named control or the first
  looks: Looks?,  // how many dates are planned, for a FILE of daily counts with a date column
  first: Bool,  // with --looks, also say when each variant was first called better or worse
} where not first or looks is not none, "--first needs --looks"

Options is cli.Cli {
  file as "FILE",
  min_gain as "--min-gain POINTS",
  confidence as "--confidence PERCENT",
  control as "--control NAME",
  looks as "--looks N"
}

table Exit     | code: u8 {
  done         | 0
  split_failed | 1
  bad_input    | 2
  output_lost  | 3
}

fn read_text(file: cli.FileOrDash?) -> Text {
  bytes = io.reader_or_stdin(file?.path()).read_all() catch e { fail Invalid { message: "{e}" } }

  bytes.utf8() else fail Invalid { message: "the input isn't UTF-8 text" }
}

data Outcome { report: Text, has_split_passed: Bool }

fn read_out(text: Str, options: Options) -> Outcome {
  // **It's the report on this text, by these options,** and it says whether that split passed.
  spec asked = Criteria { min_gain: options.min_gain, confidence: options.confidence }
  claim if succeeds and options.looks is none {
    last input.parse(text, options.control) returned experiment
      and last Readout.new returned results
      and results.experiment == experiment
      and results.criteria == asked
      and results.look is none
      and result.report == report.render(results)
      and result.has_split_passed == not is_failed_split(results.split, results.look)
  }

  claim if succeeds and options.looks is some(planned) {
    last input.parse_daily(text, planned, options.control) returned days
      and last History.new returned history
      and history.days == days
      and history.planned == planned
      and (every results in history.looks { results.criteria == asked })
      and (if options.first {
        result.report == report.render_with_first_verdicts(history)
      } else {
        result.report == report.render_history(history)
      })
      and history.looks.last() is some(latest)
      and result.has_split_passed == not is_failed_split(latest.split, latest.look)
  }

  criteria = Criteria { min_gain: options.min_gain, confidence: options.confidence }
  if options.looks is some(planned) {
    history = History.new(input.parse_daily(text, planned, options.control), planned, criteria)
    return Outcome {
      report: if options.first {
        report.render_with_first_verdicts(history)
      } else {
        report.render_history(history)
      },
      has_split_passed: history.latest().has_split_passed(),
    }
  }

  results = Readout.new(input.parse(text, options.control), criteria)
  Outcome { report: report.render(results), has_split_passed: results.has_split_passed() }
}

fn stop(exit: Exit, message: Str) -> u8 {
  io.report(exit.code, "readout: {system.unquoted_line(message)}")
}

fn main() -> u8 {
  // **What's printed is the report on this input, by the options given,** and it's printed once.
  claim before read_out(text, given) {
    (last read_text returned read and read == text)
      and (last cli.read<Options> returned options and identical(options, given))
  }

  claim before read_text(file) {
    last cli.read<Options> returned options and identical(options.file, file)
  }

  claim before io.write_stdout(output) {
    last read_out returned outcome and output == outcome.report.bytes
  }

  claim io.write_stdout.calls.size <= 1
  claim never uses Stdout except [io.write_stdout, cli.read, cli.report]

  // **It only exits with 0 once it has printed a readout whose split passed.**
  claim if result == 0 {
    cli.read failed _
      or (io.write_stdout returned _
        and last read_out returned outcome
        and outcome.has_split_passed)
  }

  options = cli.read<Options>("readout") catch e { return cli.report(e) }
  outcome = read_out(read_text(options.file), options) catch e {
    return stop(:bad_input, e.message)
  }

  io.write_stdout(outcome.report) catch e {
    return stop(:output_lost, "the output is incomplete: {e}")
  }

  if outcome.has_split_passed { Exit.done.code } else { Exit.split_failed.code }
}
