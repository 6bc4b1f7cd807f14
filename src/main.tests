// These tests run the real main on a simulated machine. Each feature has its own file of them in
// command/, and this one has what they share, with the options and the exit codes.
import server/scenarios { CommandResult, run_command, start_command, write_file }

with scenarios

pub const header = "variant,visitors,purchases,split\n"
const checkout = "{header}control,20000,600,50\none-page,10050,420,25\nbig-button,9950,310,25\n"

pub fn with_tool(scene: fn()) {
  scenarios.run(main, autostart: false, files: [("checkout.csv", checkout)], scene)
}

// A whole report is compared, every line of it. In the one that's `expected`, an arrow marks each
// line that its test is about, and isn't part of the output.
pub fn printed(expected: Str, exit_code: Int = 0) -> CommandResult {
  CommandResult { exit_code, stdout: expected.replace("  <--\n", "\n") }
}

pub fn refused(message: Str) -> CommandResult {
  CommandResult { exit_code: 2, stderr: "readout: {message}\n" }
}

test "a file and standard input give the same readout" {
  stdout = """
    Traffic split: passed
    Whole split: chi-square p 0.7788

    Variant     Visitors  Purchases  Planned  Actual  Split test   Adjusted p
    control        20000        600   50.00%  50.00%  approximate      1.0000
    one-page       10050        420   25.00%  25.13%  approximate      1.0000
    big-button      9950        310   25.00%  24.88%  approximate      1.0000
    Total          40000       1330

    Effects are in percentage points, against the first row.
    Intervals: 95% confidence, corrected for 2 comparisons.
    Smallest gain worth having: 0.5.

    Variant      Rate  Effect    Low   High  Test               p  Adjusted p
    control     3.00%
    one-page    4.18%   +1.18  +0.67  +1.72  approximate  <0.0001     <0.0001
    big-button  3.12%   +0.12  -0.35  +0.60  approximate   0.5831      1.0000

    Variant     Verdict    Why
    one-page    better     it sells more, by enough to be worth having
    big-button  undecided  the counts allow both a loss and a worthwhile gain

    """
  with_tool(() => {
    expect run_command("--min-gain 0.5 checkout.csv") == CommandResult { stdout }
    expect run_command("--min-gain 0.5", input: checkout) == CommandResult { stdout }
    expect run_command("--min-gain 0.5 -", input: checkout) == CommandResult { stdout }
  })
}

test "rare purchases are shown with more decimals" {
  rows = """
    variant,visitors,purchases,split
    control,2000400,310,1
    new,1999700,424,1

    """
  stdout = """
    Traffic split: passed

    Variant  Visitors  Purchases  Planned  Actual  Split test   Adjusted p
    control   2000400        310   50.00%  50.01%  approximate      0.7263
    new       1999700        424   50.00%  49.99%  approximate      0.7263
    Total     4000100        734

    Effects are in percentage points, against the first row.
    Intervals: 95% confidence, corrected for 1 comparison.
    Smallest gain worth having: 0.

    Variant     Rate   Effect      Low     High  Test               p  Adjusted p
    control  0.0155%  <--
    new      0.0212%  +0.0057  +0.0031  +0.0084  approximate  <0.0001     <0.0001  <--

    Variant  Verdict  Why
    new      better   it sells more, by enough to be worth having

    """
  with_tool(() => {
    expect run_command("--min-gain 0", input: rows) == printed(stdout)
  })
}

test "input that can't be used exits with 2" {
  with_tool(() => {
    write_file("latin1.csv", concat([header, [0xe9]]))
    expect run_command("--min-gain 0.5 x") == refused("\"x\": no such file or folder")
    expect run_command("--min-gain 0.5 latin1.csv") == refused("the input isn't UTF-8 text")
    expect run_command("--min-gain 0.5", input: "{header}a,1,2,1")
      == refused("line 2: there are more purchases than visitors")
  })
}

test "a missing gain, or an option out of range, exits with 2" {
  with_tool(() => {
    expect run_command("checkout.csv") == refused("--min-gain is needed (see --help)")
    expect run_command("--min-gain -1 checkout.csv")
      == refused("--min-gain must be 0.0 to 100.0 (see --help)")
    expect run_command("--min-gain 1 --confidence 0.95 checkout.csv")
      == refused("--confidence must be 50.0 to 99.9999 (see --help)")
  })
}

test "output that's lost exits with 3" {
  with_tool(() => {
    process = start_command("--min-gain 0.5 checkout.csv")
    process.close_output()
    expect process.wait_for_exit(1m) == 3
  })
}
