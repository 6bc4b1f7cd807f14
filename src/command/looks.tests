// Reading an experiment day by day, with --looks.
import server/scenarios { run_command }
import ../main { header, printed, with_tool }

with scenarios

// This is examples/daily.csv.
pub const two_dates = """
  date,variant,visitors,purchases,split
  2027-03-01,control,5010,150,50
  2027-03-01,new,4990,190,50
  2027-03-02,control,4980,152,50
  2027-03-02,new,5020,178,50

  """

// The first five sections for its counts, if they're the latest of that many looks.
fn five_sections_at(look: Int) -> Text {
  """
    Traffic split: passed

    Variant  Visitors  Purchases  Planned  Actual  Split test   Adjusted p
    control      9990        302   50.00%  49.95%  approximate      0.8875
    new         10010        368   50.00%  50.05%  approximate      0.8875
    Total       20000        670

    Effects are in percentage points, against the first row.
    Intervals: 95% confidence, corrected for 1 comparison.
    Look {look} of 14: corrected by a further factor of 26.  <--
    Smallest gain worth having: 0.

    Variant   Rate  Effect    Low   High  Test              p  Adjusted p
    control  3.02%
    new      3.68%   +0.65  -0.14  +1.45  approximate  0.0102      0.2665  <--

    Variant  Verdict    Why
    new      undecided  the counts allow both a loss and a worthwhile gain

    """
}

pub fn two_date_report() -> Text {
  sixth = """
    Date        Visitors  Split   Variant  Effect    Low   High  Adjusted p  Verdict
    2027-03-01     10000  passed  new       +0.81  -0.31  +1.96      0.6445  undecided
    2027-03-02     20000  passed  new       +0.65  -0.14  +1.45      0.2665  undecided

    """
  "{five_sections_at(2)}\n{sixth}"
}

test "an early look is corrected for every look before the last" {
  with_tool(() => {
    expect run_command("--min-gain 0 --looks 14", input: two_dates) == printed(two_date_report())
  })
}

test "an empty date before one with visitors is still a look" {
  rows = """
    date,variant,visitors,purchases,split
    2027-03-01,control,5010,150,50
    2027-03-01,new,4990,190,50
    2027-03-02,control,0,0,50
    2027-03-02,new,0,0,50
    2027-03-03,control,4980,152,50
    2027-03-03,new,5020,178,50

    """
  sixth = """
    Date        Visitors  Split   Variant  Effect    Low   High  Adjusted p  Verdict
    2027-03-01     10000  passed  new       +0.81  -0.31  +1.96      0.6445  undecided
    2027-03-02     10000  passed  new       +0.81  -0.31  +1.96      0.6445  undecided  <--
    2027-03-03     20000  passed  new       +0.65  -0.14  +1.45      0.2665  undecided

    """
  with_tool(() => {
    expect run_command("--min-gain 0 --looks 14", input: rows)
      == printed("{five_sections_at(3)}\n{sixth}")
  })
}

test "the last look has a factor of 2, and rows may come in any order" {
  rows = """
    date,variant,visitors,purchases,split
    2027-03-15,big,10020,305,25
    2027-03-15,one-page,9990,371,25
    2027-03-15,original,19990,603,50.0
    2027-03-08,Big,9940,296,25
    2027-03-08,One-page,10030,392,25
    2027-03-08,Original,20030,596,50
    2027-03-01,Big,9950,310,25
    2027-03-01,One-page,10050,365,25
    2027-03-01,Original,20000,600,50

    """
  stdout = """
    Traffic split: passed
    Whole split: chi-square p 0.8025

    Variant   Visitors  Purchases  Planned  Actual  Split test   Adjusted p
    Original     60020       1799   50.00%  50.02%  approximate      1.0000
    Big          29910        911   25.00%  24.93%  approximate      1.0000
    One-page     30070       1128   25.00%  25.06%  approximate      1.0000
    Total       120000       3838

    Effects are in percentage points, against the first row.
    Intervals: 95% confidence, corrected for 2 comparisons.
    Look 3 of 3: corrected by a further factor of 2.  <--
    Smallest gain worth having: 0.25.

    Variant    Rate  Effect    Low   High  Test               p  Adjusted p
    Original  3.00%
    Big       3.05%   +0.05  -0.25  +0.36  approximate   0.6887      1.0000
    One-page  3.75%   +0.75  +0.43  +1.08  approximate  <0.0001     <0.0001

    Variant   Verdict    Why
    Big       undecided  the counts allow both a loss and a worthwhile gain
    One-page  better     it sells more, by enough to be worth having

    Date        Visitors  Split   Variant   Effect    Low   High  Adjusted p  Verdict
    2027-03-01     40000  passed  Big        +0.12  -0.45  +0.72      1.0000  undecided  <--
    2027-03-01     40000  passed  One-page   +0.63  +0.04  +1.26      0.0270  undecided
    2027-03-08     80000  passed  Big        +0.06  -0.34  +0.48      1.0000  undecided  <--
    2027-03-08     80000  passed  One-page   +0.78  +0.36  +1.23     <0.0001  better
    2027-03-15    120000  passed  Big        +0.05  -0.25  +0.36      1.0000  undecided  <--
    2027-03-15    120000  passed  One-page   +0.75  +0.43  +1.08     <0.0001  better

    """
  with_tool(() => {
    expect run_command("--min-gain 0.25 --looks 3 --control original", input: rows)
      == printed(stdout)
  })
}

test "a single planned look has a factor of 1, and its split can just fail" {
  rows = """
    date,variant,visitors,purchases,split
    2027-03-01,control,5165,151,1
    2027-03-01,new,4835,233,1

    """
  stdout = """
    Traffic split: FAILED, with an adjusted p below 0.001.
    Visitors weren't divided as planned, so don't rely on the effects below.

    Variant  Visitors  Purchases  Planned  Actual  Split test   Adjusted p
    control      5165        151   50.00%  51.65%  approximate     <0.0010  <--
    new          4835        233   50.00%  48.35%  approximate     <0.0010  <--
    Total       10000        384

    Effects are in percentage points, against the first row.
    Intervals: 95% confidence, corrected for 1 comparison.
    Look 1 of 1: corrected by a further factor of 1.  <--
    Smallest gain worth having: 0.

    Variant   Rate  Effect    Low   High  Test               p  Adjusted p
    control  2.92%
    new      4.82%   +1.90  +1.14  +2.67  approximate  <0.0001     <0.0001

    Variant  Verdict    Why
    new      undecided  the traffic split failed its check

    Date        Visitors  Split   Variant  Effect    Low   High  Adjusted p  Verdict
    2027-03-01     10000  FAILED  new       +1.90  +1.14  +2.67     <0.0001  undecided

    """
  with_tool(() => {
    expect run_command("--min-gain 0 --looks 1", input: rows) == printed(stdout, exit_code: 1)
  })
}

test "small counts so far get the exact test, and a missing row counts as zero" {
  rows = """
    date,variant,visitors,purchases,split
    2027-03-01,control,40,3,1
    2027-03-01,new,42,12,1
    2027-03-02,control,3,0,1
    2027-03-04,control,51,4,1
    2027-03-04,new,48,16,1

    """
  stdout = """
    Traffic split: passed

    Variant  Visitors  Purchases  Planned  Actual  Split test  Adjusted p
    control        94          7   50.00%  51.09%  exact           0.8250
    new            90         28   50.00%  48.91%  exact           0.8250
    Total         184         35

    Effects are in percentage points, against the first row.
    Intervals: 95% confidence, corrected for 1 comparison.
    Look 3 of 5: corrected by a further factor of 8.
    Smallest gain worth having: 1.

    Variant    Rate  Effect    Low    High  Test         p  Adjusted p
    control   7.45%
    new      31.11%  +23.66  +7.18  +39.87  exact  <0.0001      0.0005  <--

    Variant  Verdict  Why
    new      better   it sells more, by enough to be worth having

    Date        Visitors  Split   Variant  Effect    Low    High  Adjusted p  Verdict
    2027-03-01        82  passed  new      +21.07  -4.46  +45.24      0.2109  undecided
    2027-03-02        85  passed  new      +21.59  -3.08  +45.53      0.1440  undecided  <--
    2027-03-04       184  passed  new      +23.66  +7.18  +39.87      0.0005  better

    """
  with_tool(() => {
    expect run_command("--min-gain 1 --looks 5", input: rows) == printed(stdout)
  })
}

test "one bad date fails the split, and withholds the earlier verdicts too" {
  rows = """
    date,variant,visitors,purchases,split
    2027-03-01,control,20000,600,1
    2027-03-01,new,20050,800,1
    2027-03-02,control,1150,35,1
    2027-03-02,new,850,33,1
    2027-03-03,control,19980,590,1
    2027-03-03,new,20020,790,1

    """
  stdout = """
    Traffic split: FAILED, on 2027-03-02.  <--
    Visitors weren't divided as planned, so don't rely on the effects below.

    Variant  Visitors  Purchases  Planned  Actual  Split test   Adjusted p
    control     41130       1225   50.00%  50.13%  approximate      0.4635
    new         40920       1623   50.00%  49.87%  approximate      0.4635
    Total       82050       2848

    Effects are in percentage points, against the first row.
    Intervals: 95% confidence, corrected for 1 comparison.
    Look 3 of 7: corrected by a further factor of 12.
    Smallest gain worth having: 0.25.

    Variant   Rate  Effect    Low   High  Test               p  Adjusted p
    control  2.98%
    new      3.97%   +0.99  +0.62  +1.36  approximate  <0.0001     <0.0001

    Variant  Verdict    Why
    new      undecided  the traffic split failed its check

    Date        Visitors  Split   Variant  Effect    Low   High  Adjusted p  Verdict
    2027-03-01     40050  passed  new       +0.99  +0.47  +1.52     <0.0001  undecided  <--
    2027-03-02     42050  FAILED  new       +0.98  +0.47  +1.50     <0.0001  undecided  <--
    2027-03-03     82050  FAILED  new       +0.99  +0.62  +1.36     <0.0001  undecided  <--

    """
  with_tool(() => {
    expect run_command("--min-gain 0.25 --looks 7", input: rows) == printed(stdout, exit_code: 1)
  })
}

test "an early look whose counts so far failed doesn't fail a later one" {
  rows = """
    date,variant,visitors,purchases,split
    2027-03-01,control,5180,205,1
    2027-03-01,new,4820,120,1
    2027-03-02,control,9990,400,1
    2027-03-02,new,10010,305,1

    """
  stdout = """
    Traffic split: passed  <--

    Variant  Visitors  Purchases  Planned  Actual  Split test   Adjusted p
    control     15170        605   50.00%  50.57%  approximate      0.0496
    new         14830        425   50.00%  49.43%  approximate      0.0496
    Total       30000       1030

    Effects are in percentage points, against the first row.
    Intervals: 95% confidence, corrected for 1 comparison.
    Look 2 of 10: corrected by a further factor of 18.
    Smallest gain worth having: 0.25.

    Variant   Rate  Effect    Low   High  Test               p  Adjusted p
    control  3.99%
    new      2.87%   -1.12  -1.76  -0.50  approximate  <0.0001     <0.0001

    Variant  Verdict  Why
    new      worse    it sells less

    Date        Visitors  Split   Variant  Effect    Low   High  Adjusted p  Verdict
    2027-03-01     10000  FAILED  new       -1.47  -2.54  -0.41      0.0006  undecided  <--
    2027-03-02     30000  passed  new       -1.12  -1.76  -0.50     <0.0001  worse  <--

    """
  with_tool(() => {
    expect run_command("--min-gain 0.25 --looks 10", input: rows) == printed(stdout)
  })
}

test "--looks is a whole number from 1 to 366" {
  rows = "date,{header}2027-03-01,a,1000,300,1\n2027-03-01,b,1000,300,1\n"
  with_tool(() => {
    for looks in ["1", "366"] {
      expect run_command("--min-gain 0 --looks {looks}", input: rows).exit_code == 0
    }

    for looks in ["0", "367", "-1", "2.5", "many", "''"] {
      result = run_command("--min-gain 0 --looks {looks}", input: rows)
      expect result.exit_code == 2 and result.stdout == "" and result.stderr.contains("--looks")
    }
  })
}
