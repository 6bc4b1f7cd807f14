// These tests run the real main on a simulated machine. Each feature has its own file of them in
// command/, and this one has what they share, with the options and the exit codes.
import server/scenarios { CommandResult, run_command, start_command, write_file }

pub const header = "variant,visitors,purchases,split\n"
const checkout = "{header}control,20000,600,50\none-page,10050,420,25\nbig-button,9950,310,25\n"

pub fn with_tool(scene: fn()) {
  scenarios.run(main, autostart: false, files: [("checkout.csv", checkout)], scene)
}

// A whole report is compared, every line of it. In the one that's `expected`, an arrow marks each
// line that its test is about, and isn't part of the output.
pub fn printed(expected: Str, exit_code: Int = 0) -> CommandResult {
  CommandResult { exit_code, stdout: expected.replace("  <--\n", "\n") }
}

pub fn refused(message: Str) -> CommandResult {
  CommandResult { exit_code: 2, stderr: "readout: {message}\n" }
}

test "a file and standard input give the same readout" with scenarios {
  stdout = """
    Traffic split: passed
    Whole split: chi-square p 0.7788

    Variant     Visitors  Purchases  Planned  Actual  Split test   Adjusted p
    control        20000        600   50.00%  50.00%  approximate      1.0000
    one-page       10050        420   25.00%  25.13%  approximate      1.0000
    big-button      9950        310   25.00%  24.88%  approximate      1.0000
    Total          40000       1330

    Effects are in percentage points, against the first row.
    Intervals: 95% confidence, corrected for 2 comparisons.
    Smallest gain worth having: 0.5.

    Variant      Rate  Effect    Low   High  Test               p  Adjusted p
    control     3.00%
    one-page    4.18%   +1.18  +0.67  +1.72  approximate  <0.0001     <0.0001
    big-button  3.12%   +0.12  -0.35  +0.60  approximate   0.5831      1.0000

    Variant     Verdict    Why
    one-page    better     it sells more, by enough to be worth having
    big-button  undecided  the counts allow both a loss and a worthwhile gain

    """
  with_tool(() => {
    expect run_command("--min-gain 0.5 checkout.csv") == CommandResult { stdout }
    expect run_command("--min-gain 0.5", input: checkout) == CommandResult { stdout }
    expect run_command("--min-gain 0.5 -", input: checkout) == CommandResult { stdout }
  })
}

test "input that can't be used exits with 2" with scenarios {
  with_tool(() => {
    write_file("latin1.csv", concat([header, [0xe9]]))
    expect run_command("--min-gain 0.5 x") == refused("\"x\": no such file or folder")
    expect run_command("--min-gain 0.5 latin1.csv") == refused("the input isn't UTF-8 text")
    expect run_command("--min-gain 0.5", input: "{header}a,1,2,1")
      == refused("line 2: there are more purchases than visitors")
  })
}

test "a missing gain, or an option out of range, exits with 2" with scenarios {
  with_tool(() => {
    expect run_command("checkout.csv") == refused("--min-gain is needed (see --help)")
    expect run_command("--min-gain -1 checkout.csv")
      == refused("--min-gain must be 0.0 to 100.0 (see --help)")
    expect run_command("--min-gain 1 --confidence 0.95 checkout.csv")
      == refused("--confidence must be 50.0 to 99.9999 (see --help)")
  })
}

test "output that's lost exits with 3" with scenarios {
  with_tool(() => {
    process = start_command("--min-gain 0.5 checkout.csv")
    process.close_output()
    expect process.wait_for_exit(1m) == 3
  })
}

test "a split that was ramped up is refused" with scenarios {
  rows = """
    date,variant,visitors,purchases,split
    2027-03-01,control,9000,270,90
    2027-03-01,new,1000,31,10
    2027-03-02,control,5000,200,50
    2027-03-02,new,5000,205,50

    """
  with_tool(() => {
    expect run_command("--min-gain 0 --looks 7", input: rows) == refused(
      "line 4: the split of control has changed since the earliest date, and pooling would mislead"
    )
  })
}

test "a variant that joined late is refused" with scenarios {
  rows = """
    date,variant,visitors,purchases,split
    2027-03-01,control,500,15,1
    2027-03-01,new,500,18,1
    2027-03-02,control,500,14,1
    2027-03-02,new,500,17,1
    2027-03-02,latecomer,500,20,1

    """
  with_tool(() => {
    expect run_command("--min-gain 0 --looks 7", input: rows)
      == refused("line 6: latecomer has no row on the earliest date")
  })
}

test "more dates than were planned are refused" with scenarios {
  rows = """
    date,variant,visitors,purchases,split
    2027-03-01,control,500,15,1
    2027-03-01,new,500,15,1
    2027-03-02,control,500,15,1
    2027-03-02,new,500,15,1
    2027-03-03,control,500,15,1
    2027-03-03,new,500,15,1

    """
  with_tool(() => {
    expect run_command("--min-gain 0 --looks 2", input: rows)
      == refused("there are 3 dates, but --looks planned only 2")
  })
}

test "running totals draw a warning, and are read as they are" with scenarios {
  rows = """
    date,variant,visitors,purchases,split
    2027-03-01,control,5000,150,1
    2027-03-01,new,5000,185,1
    2027-03-02,control,10000,300,1
    2027-03-02,new,10000,370,1
    2027-03-03,control,15000,450,1
    2027-03-03,new,15000,535,1

    """
  stdout = """
    Traffic split: passed
    Warning: these look like running totals. Give only each date's new visitors.

    Variant  Visitors  Purchases  Planned  Actual  Split test   Adjusted p
    control     30000        900   50.00%  50.00%  approximate      1.0000
    new         30000       1090   50.00%  50.00%  approximate      1.0000
    Total       60000       1990

    Effects are in percentage points, against the first row.
    Intervals: 95% confidence, corrected for 1 comparison.
    Look 3 of 14: corrected by a further factor of 26.
    Smallest gain worth having: 0.

    Variant   Rate  Effect    Low   High  Test               p  Adjusted p
    control  3.00%
    new      3.63%   +0.63  +0.18  +1.09  approximate  <0.0001      0.0004

    Variant  Verdict  Why
    new      better   it sells more, by enough to be worth having

    Date        Visitors  Split   Variant  Effect    Low   High  Adjusted p  Verdict
    2027-03-01     10000  passed  new       +0.70  -0.42  +1.84      1.0000  undecided
    2027-03-02     30000  passed  new       +0.70  +0.06  +1.35      0.0196  better
    2027-03-03     60000  passed  new       +0.63  +0.18  +1.09      0.0004  better

    """
  with_tool(() => {
    expect run_command("--min-gain 0 --looks 14", input: rows) == CommandResult { stdout }
  })
}

test "traffic that grows draws none if any count falls" with scenarios {
  rows = """
    date,variant,visitors,purchases,split
    2027-03-01,control,2000,61,1
    2027-03-01,new,2010,66,1
    2027-03-02,control,5020,152,1
    2027-03-02,new,4990,178,1
    2027-03-03,control,5230,149,1
    2027-03-03,new,5190,181,1

    """
  stdout = """
    Traffic split: passed

    Variant  Visitors  Purchases  Planned  Actual  Split test   Adjusted p
    control     12250        362   50.00%  50.12%  approximate      0.7011
    new         12190        425   50.00%  49.88%  approximate      0.7011
    Total       24440        787

    Effects are in percentage points, against the first row.
    Intervals: 95% confidence, corrected for 1 comparison.
    Look 3 of 14: corrected by a further factor of 26.
    Smallest gain worth having: 0.

    Variant   Rate  Effect    Low   High  Test              p  Adjusted p
    control  2.96%
    new      3.49%   +0.53  -0.17  +1.24  approximate  0.0186      0.4845

    Variant  Verdict    Why
    new      undecided  the counts allow both a loss and a worthwhile gain

    Date        Visitors  Split   Variant  Effect    Low   High  Adjusted p  Verdict
    2027-03-01      4010  passed  new       +0.23  -1.55  +2.03      1.0000  undecided
    2027-03-02     14020  passed  new       +0.45  -0.48  +1.39      1.0000  undecided
    2027-03-03     24440  passed  new       +0.53  -0.17  +1.24      0.4845  undecided

    """
  with_tool(() => {
    expect run_command("--min-gain 0 --looks 14", input: rows) == CommandResult { stdout }
  })
}

test "future dates filled with zeros are refused" with scenarios {
  rows = """
    date,variant,visitors,purchases,split
    2027-03-01,control,5010,150,50
    2027-03-01,new,4990,190,50
    2027-03-02,control,4980,152,50
    2027-03-02,new,5020,178,50
    2027-03-03,control,0,0,50
    2027-03-03,new,0,0,50
    2027-03-04,control,0,0,50
    2027-03-04,new,0,0,50
    2027-03-05,control,0,0,50
    2027-03-05,new,0,0,50
    2027-03-06,control,0,0,50
    2027-03-06,new,0,0,50
    2027-03-07,control,0,0,50
    2027-03-07,new,0,0,50
    2027-03-08,control,0,0,50
    2027-03-08,new,0,0,50
    2027-03-09,control,0,0,50
    2027-03-09,new,0,0,50
    2027-03-10,control,0,0,50
    2027-03-10,new,0,0,50
    2027-03-11,control,0,0,50
    2027-03-11,new,0,0,50
    2027-03-12,control,0,0,50
    2027-03-12,new,0,0,50
    2027-03-13,control,0,0,50
    2027-03-13,new,0,0,50
    2027-03-14,control,0,0,50
    2027-03-14,new,0,0,50

    """
  with_tool(() => {
    expect run_command("--min-gain 0 --looks 14", input: rows)
      == refused("there are no visitors from 2027-03-03 on, so leave those dates out")
  })
}

test "rare purchases are shown with more decimals" with scenarios {
  rows = """
    variant,visitors,purchases,split
    control,2000400,310,1
    new,1999700,424,1

    """
  stdout = """
    Traffic split: passed

    Variant  Visitors  Purchases  Planned  Actual  Split test   Adjusted p
    control   2000400        310   50.00%  50.01%  approximate      0.7263
    new       1999700        424   50.00%  49.99%  approximate      0.7263
    Total     4000100        734

    Effects are in percentage points, against the first row.
    Intervals: 95% confidence, corrected for 1 comparison.
    Smallest gain worth having: 0.

    Variant     Rate   Effect      Low     High  Test               p  Adjusted p
    control  0.0155%
    new      0.0212%  +0.0057  +0.0031  +0.0084  approximate  <0.0001     <0.0001

    Variant  Verdict  Why
    new      better   it sells more, by enough to be worth having

    """
  with_tool(() => {
    expect run_command("--min-gain 0", input: rows) == CommandResult { stdout }
  })
}

test "the warning follows all the lines about a failed split" with scenarios {
  rows = """
    date,variant,visitors,purchases,split
    2027-03-01,control,5010,151,300
    2027-03-01,a,4990,160,300
    2027-03-01,b,5003,149,300
    2027-03-01,staff,17,1,1
    2027-03-02,control,10030,303,300
    2027-03-02,a,9020,290,300
    2027-03-02,b,10011,301,300
    2027-03-02,staff,33,1,1
    2027-03-03,control,15020,452,300
    2027-03-03,a,13990,447,300
    2027-03-03,b,15040,455,300
    2027-03-03,staff,49,2,1

    """
  stdout = """
    Traffic split: FAILED, with an adjusted p below 0.001.
    Visitors weren't divided as planned, so don't rely on the effects below.
    Whole split: chi-square p <0.0001, leaving out 1 variant with small counts
    Warning: these look like running totals. Give only each date's new visitors.

    Variant  Visitors  Purchases  Planned  Actual  Split test   Adjusted p
    control     30060        906   33.30%  34.08%  approximate     <0.0001
    a           28000        897   33.30%  31.74%  approximate     <0.0001
    b           30054        905   33.30%  34.07%  approximate     <0.0001
    staff          99          4    0.11%   0.11%  exact            1.0000
    Total       88213       2712

    Effects are in percentage points, against the first row.
    Intervals: 95% confidence, corrected for 3 comparisons.
    Look 3 of 7: corrected by a further factor of 12.
    Smallest gain worth having: 0.

    Variant   Rate  Effect    Low    High  Test              p  Adjusted p
    control  3.01%
    a        3.20%   +0.19  -0.27   +0.65  approximate  0.1882      1.0000
    b        3.01%   -0.00  -0.45   +0.44  approximate  0.9844      1.0000
    staff    4.04%   +1.03  -2.65  +11.57  exact        0.6996      1.0000

    Variant  Verdict    Why
    a        undecided  the traffic split failed its check
    b        undecided  the traffic split failed its check
    staff    undecided  the traffic split failed its check

    Date        Visitors  Split   Variant  Effect    Low    High  Adjusted p  Verdict
    2027-03-01     15020  passed  a         +0.19  -0.93   +1.32      1.0000  undecided
    2027-03-01     15020  passed  b         -0.04  -1.14   +1.07      1.0000  undecided
    2027-03-01     15020  passed  staff     +2.87  -3.47  +41.29      1.0000  undecided
    2027-03-02     44114  FAILED  a         +0.19  -0.46   +0.85      1.0000  undecided
    2027-03-02     44114  FAILED  b         -0.02  -0.65   +0.61      1.0000  undecided
    2027-03-02     44114  FAILED  staff     +0.98  -3.07  +18.18      1.0000  undecided
    2027-03-03     88213  FAILED  a         +0.19  -0.27   +0.65      1.0000  undecided
    2027-03-03     88213  FAILED  b         -0.00  -0.45   +0.44      1.0000  undecided
    2027-03-03     88213  FAILED  staff     +1.03  -2.65  +11.57      1.0000  undecided

    """
  with_tool(() => {
    expect run_command("--min-gain 0 --looks 7", input: rows)
      == CommandResult { exit_code: 1, stdout }
  })
}

test "empty dates at the end are reported before a changed split or too many dates" with scenarios {
  rows = """
    date,variant,visitors,purchases,split
    2027-03-01,control,5010,150,50
    2027-03-01,new,4990,190,50
    2027-03-02,control,4980,152,60
    2027-03-02,new,5020,178,40
    2027-03-03,control,0,0,
    2027-03-03,new,0,0,

    """
  with_tool(() => {
    expect run_command("--min-gain 0 --looks 2", input: rows)
      == refused("there are no visitors from 2027-03-03 on, so leave those dates out")
  })
}
