// Saying when each page got its first verdict, with --first.
import server/scenarios { CommandResult, run_command }
import ../main { header, printed, refused, with_tool }
import ./looks { two_date_report, two_dates }

with scenarios

test "a first verdict is still given once it has faded" {
  rows = """
    date,variant,visitors,purchases,split
    2027-03-05,control,5010,150,50
    2027-03-05,new,4990,190,50
    2027-03-06,control,4980,152,50
    2027-03-06,new,5020,205,50
    2027-03-07,control,5000,178,50
    2027-03-07,new,5000,150,50

    """
  stdout = """
    Traffic split: passed

    Variant  Visitors  Purchases  Planned  Actual  Split test   Adjusted p
    control     14990        480   50.00%  49.97%  approximate      0.9081
    new         15010        545   50.00%  50.03%  approximate      0.9081
    Total       30000       1025

    Effects are in percentage points, against the first row.
    Intervals: 95% confidence, corrected for 1 comparison.
    Look 3 of 14: corrected by a further factor of 26.
    Smallest gain worth having: 0.

    Variant   Rate  Effect    Low   High  Test              p  Adjusted p
    control  3.20%
    new      3.63%   +0.43  -0.22  +1.08  approximate  0.0409      1.0000

    Variant  Verdict    Why
    new      undecided  the counts allow both a loss and a worthwhile gain

    Date        Visitors  Split   Variant  Effect    Low   High  Adjusted p  Verdict
    2027-03-05     10000  passed  new       +0.81  -0.31  +1.96      0.6445  undecided
    2027-03-06     20000  passed  new       +0.92  +0.12  +1.74      0.0097  better  <--
    2027-03-07     30000  passed  new       +0.43  -0.22  +1.08      1.0000  undecided  <--

    Variant  First verdict  Date        Look  Visitors
    new      better         2027-03-06     2     20000  <--

    """
  with_tool(() => {
    expect run_command("--min-gain 0 --looks 14 --first", input: rows) == printed(stdout)
  })
}

test "each variant has its own first verdict, or none" {
  rows = """
    date,variant,visitors,purchases,split
    2027-03-01,control,5000,150,1
    2027-03-01,one-page,5020,190,1
    2027-03-01,bold,4990,155,1
    2027-03-01,pop-up,4990,84,1
    2027-03-02,control,5010,152,1
    2027-03-02,one-page,4980,235,1
    2027-03-02,bold,5000,148,1
    2027-03-02,pop-up,5010,101,1
    2027-03-03,control,4990,149,1
    2027-03-03,one-page,5000,221,1
    2027-03-03,bold,5010,160,1
    2027-03-03,pop-up,5000,98,1

    """
  stdout = """
    Traffic split: passed
    Whole split: chi-square p 1.0000

    Variant   Visitors  Purchases  Planned  Actual  Split test   Adjusted p
    control      15000        451   25.00%  25.00%  approximate      1.0000
    one-page     15000        646   25.00%  25.00%  approximate      1.0000
    bold         15000        463   25.00%  25.00%  approximate      1.0000
    pop-up       15000        283   25.00%  25.00%  approximate      1.0000
    Total        60000       1843

    Effects are in percentage points, against the first row.
    Intervals: 95% confidence, corrected for 3 comparisons.
    Look 3 of 7: corrected by a further factor of 12.
    Smallest gain worth having: 0.

    Variant    Rate  Effect    Low   High  Test               p  Adjusted p
    control   3.01%
    one-page  4.31%   +1.30  +0.61  +2.00  approximate  <0.0001     <0.0001
    bold      3.09%   +0.08  -0.56  +0.72  approximate   0.6869      1.0000
    pop-up    1.89%   -1.12  -1.70  -0.55  approximate  <0.0001     <0.0001

    Variant   Verdict    Why
    one-page  better     it sells more, by enough to be worth having
    bold      undecided  the counts allow both a loss and a worthwhile gain
    pop-up    worse      it sells less

    Date        Visitors  Split   Variant   Effect    Low   High  Adjusted p  Verdict
    2027-03-01     20000  passed  one-page   +0.78  -0.38  +1.96      1.0000  undecided
    2027-03-01     20000  passed  bold       +0.11  -1.01  +1.22      1.0000  undecided
    2027-03-01     20000  passed  pop-up     -1.32  -2.33  -0.34      0.0006  worse
    2027-03-02     40000  passed  one-page   +1.23  +0.39  +2.09      0.0001  better
    2027-03-02     40000  passed  bold       +0.02  -0.76  +0.80      1.0000  undecided
    2027-03-02     40000  passed  pop-up     -1.17  -1.88  -0.48     <0.0001  worse
    2027-03-03     60000  passed  one-page   +1.30  +0.61  +2.00     <0.0001  better
    2027-03-03     60000  passed  bold       +0.08  -0.56  +0.72      1.0000  undecided
    2027-03-03     60000  passed  pop-up     -1.12  -1.70  -0.55     <0.0001  worse

    Variant   First verdict  Date        Look  Visitors
    one-page  better         2027-03-02     2     40000  <--
    bold      none  <--
    pop-up    worse          2027-03-01     1     20000  <--

    """
  with_tool(() => {
    expect run_command("--min-gain 0 --looks 7 --first", input: rows) == printed(stdout)
  })
}

test "the seventh section is printed even if every row says none" {
  seventh = """
    Variant  First verdict  Date  Look  Visitors
    new      none  <--

    """
  with_tool(() => {
    expect run_command("--min-gain 0 --looks 14 --first", input: two_dates)
      == printed("{two_date_report()}\n{seventh}")
  })
}

test "a first verdict isn't replaced by its opposite" {
  rows = """
    date,variant,visitors,purchases,split
    2027-03-01,control,5000,200,50
    2027-03-01,new,5000,120,50
    2027-03-02,control,20000,600,50
    2027-03-02,new,20000,900,50

    """
  stdout = """
    Traffic split: passed

    Variant  Visitors  Purchases  Planned  Actual  Split test   Adjusted p
    control     25000        800   50.00%  50.00%  approximate      1.0000
    new         25000       1020   50.00%  50.00%  approximate      1.0000
    Total       50000       1820

    Effects are in percentage points, against the first row.
    Intervals: 95% confidence, corrected for 1 comparison.
    Look 2 of 5: corrected by a further factor of 8.
    Smallest gain worth having: 0.

    Variant   Rate  Effect    Low   High  Test               p  Adjusted p
    control  3.20%
    new      4.08%   +0.88  +0.42  +1.34  approximate  <0.0001     <0.0001

    Variant  Verdict  Why
    new      better   it sells more, by enough to be worth having  <--

    Date        Visitors  Split   Variant  Effect    Low   High  Adjusted p  Verdict
    2027-03-01     10000  passed  new       -1.60  -2.59  -0.64     <0.0001  worse
    2027-03-02     50000  passed  new       +0.88  +0.42  +1.34     <0.0001  better

    Variant  First verdict  Date        Look  Visitors
    new      worse          2027-03-01     1     10000  <--

    """
  with_tool(() => {
    expect run_command("--min-gain 0 --looks 5 --first", input: rows) == printed(stdout)
  })
}

test "the latest look can give the first verdict, against a chosen control" {
  rows = """
    date,variant,visitors,purchases,split
    2027-03-09,new,5000,170,1
    2027-03-09,old,5000,155,1
    2027-03-01,new,5000,175,1
    2027-03-01,old,5000,150,1
    2027-03-04,new,5000,185,1
    2027-03-04,old,5000,150,1

    """
  stdout = """
    Traffic split: passed

    Variant  Visitors  Purchases  Planned  Actual  Split test   Adjusted p
    old         15000        455   50.00%  50.00%  approximate      1.0000  <--
    new         15000        530   50.00%  50.00%  approximate      1.0000
    Total       30000        985

    Effects are in percentage points, against the first row.
    Intervals: 95% confidence, corrected for 1 comparison.
    Look 3 of 3: corrected by a further factor of 2.
    Smallest gain worth having: 0.

    Variant   Rate  Effect    Low   High  Test              p  Adjusted p
    old      3.03%
    new      3.53%   +0.50  +0.04  +0.96  approximate  0.0151      0.0302

    Variant  Verdict  Why
    new      better   it sells more, by enough to be worth having

    Date        Visitors  Split   Variant  Effect    Low   High  Adjusted p  Verdict
    2027-03-01     10000  passed  new       +0.50  -0.39  +1.40      0.6343  undecided
    2027-03-04     20000  passed  new       +0.60  -0.03  +1.24      0.0702  undecided
    2027-03-09     30000  passed  new       +0.50  +0.04  +0.96      0.0302  better

    Variant  First verdict  Date        Look  Visitors
    new      better         2027-03-09     3     30000  <--

    """
  with_tool(() => {
    expect run_command("--min-gain 0 --looks 3 --control old --first", input: rows)
      == printed(stdout)
  })
}

test "a first verdict has to clear the smallest gain" {
  rows = """
    date,variant,visitors,purchases,split
    2027-03-01,control,5000,150,50
    2027-03-01,new,5000,215,50
    2027-03-02,control,5000,150,50
    2027-03-02,new,5000,222,50

    """
  stdout = """
    Traffic split: passed

    Variant  Visitors  Purchases  Planned  Actual  Split test   Adjusted p
    control     10000        300   50.00%  50.00%  approximate      1.0000
    new         10000        437   50.00%  50.00%  approximate      1.0000
    Total       20000        737

    Effects are in percentage points, against the first row.
    Intervals: 95% confidence, corrected for 1 comparison.
    Look 2 of 4: corrected by a further factor of 6.
    Smallest gain worth having: 0.5.

    Variant   Rate  Effect    Low   High  Test               p  Adjusted p
    control  3.00%
    new      4.37%   +1.37  +0.67  +2.08  approximate  <0.0001     <0.0001

    Variant  Verdict  Why
    new      better   it sells more, by enough to be worth having

    Date        Visitors  Split   Variant  Effect    Low   High  Adjusted p  Verdict
    2027-03-01     10000  passed  new       +1.30  +0.31  +2.31      0.0032  undecided  <--
    2027-03-02     20000  passed  new       +1.37  +0.67  +2.08     <0.0001  better

    Variant  First verdict  Date        Look  Visitors
    new      better         2027-03-02     2     20000  <--

    """
  with_tool(() => {
    expect run_command("--min-gain 0.5 --looks 4 --first", input: rows) == printed(stdout)
  })
}

test "a look that failed between two that passed leaves the first verdict alone" {
  rows = """
    date,variant,visitors,purchases,split
    2027-03-01,control,5130,150,1
    2027-03-01,new,4870,300,1
    2027-03-02,control,5130,150,1
    2027-03-02,new,4870,150,1
    2027-03-03,control,4900,150,1
    2027-03-03,new,5100,150,1

    """
  stdout = """
    Traffic split: passed

    Variant  Visitors  Purchases  Planned  Actual  Split test   Adjusted p
    control     15160        450   50.00%  50.53%  approximate      0.0647
    new         14840        600   50.00%  49.47%  approximate      0.0647
    Total       30000       1050

    Effects are in percentage points, against the first row.
    Intervals: 95% confidence, corrected for 1 comparison.
    Look 3 of 10: corrected by a further factor of 18.
    Smallest gain worth having: 0.

    Variant   Rate  Effect    Low   High  Test               p  Adjusted p
    control  2.97%
    new      4.04%   +1.07  +0.44  +1.72  approximate  <0.0001     <0.0001

    Variant  Verdict  Why
    new      better   it sells more, by enough to be worth having

    Date        Visitors  Split   Variant  Effect    Low   High  Adjusted p  Verdict
    2027-03-01     10000  passed  new       +3.24  +2.01  +4.52     <0.0001  better
    2027-03-02     20000  FAILED  new       +1.70  +0.89  +2.52     <0.0001  undecided  <--
    2027-03-03     30000  passed  new       +1.07  +0.44  +1.72     <0.0001  better

    Variant  First verdict  Date        Look  Visitors
    new      better         2027-03-01     1     10000  <--

    """
  with_tool(() => {
    expect run_command("--min-gain 0 --looks 10 --first", input: rows) == printed(stdout)
  })
}

test "a look gives a first verdict even if a page was then the sum of the others" {
  first_day = """
    date,variant,visitors,purchases,split
    2027-03-01,control,5000,100,1
    2027-03-01,bold,5000,250,1
    2027-03-01,wide,10000,350,2

    """
  second_day = """
    2027-03-02,control,5000,100,1
    2027-03-02,bold,5000,100,1
    2027-03-02,wide,10010,200,2

    """
  seventh = """
    Variant  First verdict  Date        Look  Visitors
    bold     better         2027-03-01     1     20000
    wide     better         2027-03-01     1     20000

    """
  command = "--min-gain 0 --looks 5"
  with_tool(() => {
    expect run_command("{command} --first", input: first_day)
      == refused("line 4: wide is the sum of the others, so leave that row out")
    six_sections = run_command(command, input: first_day + second_day).stdout
    expect run_command("{command} --first", input: first_day + second_day)
      == CommandResult { stdout: "{six_sections}\n{seventh}" }
  })
}

test "with --first, a failed split still exits with 1 and names no winner" {
  rows = """
    date,variant,visitors,purchases,split
    2027-03-01,control,20000,600,1
    2027-03-01,new,20050,800,1
    2027-03-02,control,1150,35,1
    2027-03-02,new,850,33,1

    """
  seventh = "Variant  First verdict  Date  Look  Visitors\nnew      withheld\n"
  with_tool(() => {
    six_sections = run_command("--min-gain 0 --looks 7", input: rows).stdout
    expect run_command("--min-gain 0 --looks 7 --first", input: rows)
      == CommandResult { exit_code: 1, stdout: "{six_sections}\n{seventh}" }
  })
}

test "a failed split withholds every first verdict, and says so" {
  rows = """
    date,variant,visitors,purchases,split
    2027-03-01,control,5000,250,1
    2027-03-01,new,5000,120,1
    2027-03-01,bold,5000,255,1
    2027-03-02,control,5000,250,1
    2027-03-02,new,4000,96,1
    2027-03-02,bold,5000,248,1

    """
  stdout = """
    Traffic split: FAILED, with an adjusted p below 0.001.  <--
    Visitors weren't divided as planned, so don't rely on the effects below.
    Whole split: chi-square p <0.0001

    Variant  Visitors  Purchases  Planned  Actual  Split test   Adjusted p
    control     10000        500   33.33%  34.48%  approximate     <0.0001
    new          9000        216   33.33%  31.03%  approximate     <0.0001
    bold        10000        503   33.33%  34.48%  approximate     <0.0001
    Total       29000       1219

    Effects are in percentage points, against the first row.
    Intervals: 95% confidence, corrected for 2 comparisons.
    Look 2 of 14: corrected by a further factor of 26.
    Smallest gain worth having: 0.

    Variant   Rate  Effect    Low   High  Test               p  Adjusted p
    control  5.00%
    new      2.40%   -2.60  -3.51  -1.71  approximate  <0.0001     <0.0001
    bold     5.03%   +0.03  -0.99  +1.05  approximate   0.9226      1.0000

    Variant  Verdict    Why
    new      undecided  the traffic split failed its check
    bold     undecided  the traffic split failed its check

    Date        Visitors  Split   Variant  Effect    Low   High  Adjusted p  Verdict
    2027-03-01     15000  passed  new       -2.60  -3.89  -1.37     <0.0001  undecided
    2027-03-01     15000  passed  bold      +0.10  -1.36  +1.56      1.0000  undecided
    2027-03-02     29000  FAILED  new       -2.60  -3.51  -1.71     <0.0001  undecided
    2027-03-02     29000  FAILED  bold      +0.03  -0.99  +1.05      1.0000  undecided

    Variant  First verdict  Date  Look  Visitors
    new      withheld  <--
    bold     withheld  <--

    """
  with_tool(() => {
    expect run_command("--min-gain 0 --looks 14 --first", input: rows)
      == printed(stdout, exit_code: 1)
  })
}

test "--first needs --looks, takes no value, and is in the help" {
  rows = "{header}control,5000,150,50\nnew,5000,215,50\n"
  with_tool(() => {
    expect run_command("--min-gain 0 --first", input: rows)
      == refused("--first needs --looks (see --help)")
    expect run_command("--min-gain 0 --first missing.csv")
      == refused("--first needs --looks (see --help)")
    expect run_command("--min-gain 0 --looks 2 --first=1")
      == refused("--first doesn't take a value (see --help)")
    expect run_command("--help").stdout.contains("--first ")
  })
}
