// Checking that visitors were divided as planned.
import server/scenarios { run_command }
import ../main { header, printed, with_tool }

with scenarios

test "a failed split names no winner, and exits with 1" {
  with_tool(() => {
    result = run_command("--min-gain 0.5", input: "{header}old,10000,300,1\nnew,9000,900,1")
    expect result.exit_code == 1 and result.stdout.starts_with("Traffic split: FAILED")
    expect result.stdout.ends_with("new      undecided  the traffic split failed its check\n")
  })
}

test "a page that got no visitors fails the split, and has no rate or effect" {
  rows = """
    variant,visitors,purchases,split
    control,10040,301,1
    new,9970,392,1
    broken,0,0,1

    """
  stdout = """
    Traffic split: FAILED, with an adjusted p below 0.001.  <--
    Visitors weren't divided as planned, so don't rely on the effects below.
    Whole split: not tested, since some counts are small

    Variant  Visitors  Purchases  Planned  Actual  Split test   Adjusted p
    control     10040        301   33.33%  50.17%  approximate     <0.0001
    new          9970        392   33.33%  49.83%  approximate     <0.0001
    broken          0          0   33.33%   0.00%  exact           <0.0001  <--
    Total       20010        693

    Effects are in percentage points, against the first row.
    Intervals: 95% confidence, corrected for 2 comparisons.
    Smallest gain worth having: 0.2.

    Variant   Rate  Effect      Low     High  Test              p  Adjusted p
    control  3.00%
    new      3.93%   +0.93    +0.36    +1.52  approximate  0.0003      0.0006
    broken       -       -  -100.00  +100.00  exact        1.0000      1.0000  <--

    Variant  Verdict    Why
    new      undecided  the traffic split failed its check
    broken   undecided  the traffic split failed its check

    """
  with_tool(() => {
    expect run_command("--min-gain 0.2", input: rows) == printed(stdout, exit_code: 1)
  })
}

test "a split fails as a whole, though each of its shares passes" {
  rows = "control,10311,300,1\nb,9689,400,1\nc,10309,310,1\nd,9691,290,1\n"
  stdout = """
    Traffic split: FAILED, with a whole-split p below 0.001.  <--
    Visitors weren't divided as planned, so don't rely on the effects below.
    Whole split: chi-square p <0.0001  <--

    Variant  Visitors  Purchases  Planned  Actual  Split test   Adjusted p
    control     10311        300   25.00%  25.78%  approximate      0.0013
    b            9689        400   25.00%  24.22%  approximate      0.0013
    c           10309        310   25.00%  25.77%  approximate      0.0014
    d            9691        290   25.00%  24.23%  approximate      0.0014
    Total       40000       1300

    Effects are in percentage points, against the first row.
    Intervals: 95% confidence, corrected for 3 comparisons.
    Smallest gain worth having: 0.2.

    Variant   Rate  Effect    Low   High  Test               p  Adjusted p
    control  2.91%
    b        4.13%   +1.22  +0.60  +1.85  approximate  <0.0001     <0.0001
    c        3.01%   +0.10  -0.47  +0.67  approximate   0.6793      1.0000
    d        2.99%   +0.08  -0.49  +0.66  approximate   0.7289      1.0000

    Variant  Verdict    Why
    b        undecided  the traffic split failed its check
    c        undecided  the traffic split failed its check
    d        undecided  the traffic split failed its check

    """
  with_tool(() => {
    expect run_command("--min-gain 0.2", input: header + rows) == printed(stdout, exit_code: 1)
  })
}

test "the whole split's test doesn't count in the shares' correction" {
  rows = "control,10289,300,1\nb,9855,400,1\nc,9856,310,1\n"
  stdout = """
    Traffic split: passed  <--
    Whole split: chi-square p 0.0019

    Variant  Visitors  Purchases  Planned  Actual  Split test   Adjusted p
    control     10289        300   33.33%  34.30%  approximate      0.0012  <--
    b            9855        400   33.33%  32.85%  approximate      0.2273
    c            9856        310   33.33%  32.85%  approximate      0.2334
    Total       30000       1010

    Effects are in percentage points, against the first row.
    Intervals: 95% confidence, corrected for 2 comparisons.
    Smallest gain worth having: 0.2.

    Variant   Rate  Effect    Low   High  Test               p  Adjusted p
    control  2.92%
    b        4.06%   +1.14  +0.57  +1.73  approximate  <0.0001     <0.0001
    c        3.15%   +0.23  -0.31  +0.78  approximate   0.3419      0.6837

    Variant  Verdict    Why
    b        better     it sells more, by enough to be worth having
    c        undecided  the counts allow both a loss and a worthwhile gain

    """
  with_tool(() => {
    expect run_command("--min-gain 0.2", input: header + rows) == printed(stdout)
  })
}

test "when both checks fail, the first line is about the shares" {
  rows = "control,20600,600,50\nb,9700,400,25\nc,9700,310,25\n"
  stdout = """
    Traffic split: FAILED, with an adjusted p below 0.001.  <--
    Visitors weren't divided as planned, so don't rely on the effects below.
    Whole split: chi-square p <0.0001

    Variant  Visitors  Purchases  Planned  Actual  Split test   Adjusted p
    control     20600        600   50.00%  51.50%  approximate     <0.0001
    b            9700        400   25.00%  24.25%  approximate      0.0016
    c            9700        310   25.00%  24.25%  approximate      0.0016
    Total       40000       1310

    Effects are in percentage points, against the first row.
    Intervals: 95% confidence, corrected for 2 comparisons.
    Smallest gain worth having: 0.2.

    Variant   Rate  Effect    Low   High  Test               p  Adjusted p
    control  2.91%
    b        4.12%   +1.21  +0.70  +1.75  approximate  <0.0001     <0.0001
    c        3.20%   +0.28  -0.18  +0.78  approximate   0.1778      0.3555

    Variant  Verdict    Why
    b        undecided  the traffic split failed its check
    c        undecided  the traffic split failed its check

    """
  with_tool(() => {
    expect run_command("--min-gain 0.2", input: header + rows) == printed(stdout, exit_code: 1)
  })
}

test "one small share of three leaves the whole split untested" {
  rows = "control,9980,300,499\nb,9982,410,499\ncanary,38,1,2\n"
  stdout = """
    Traffic split: passed
    Whole split: not tested, since some counts are small  <--

    Variant  Visitors  Purchases  Planned  Actual  Split test   Adjusted p
    control      9980        300   49.90%  49.90%  approximate      1.0000
    b            9982        410   49.90%  49.91%  approximate      1.0000
    canary         38          1    0.20%   0.19%  exact            1.0000  <--
    Total       20000        711

    Effects are in percentage points, against the first row.
    Intervals: 95% confidence, corrected for 2 comparisons.
    Smallest gain worth having: 0.2.

    Variant   Rate  Effect    Low    High  Test               p  Adjusted p
    control  3.01%
    b        4.11%   +1.10  +0.52   +1.69  approximate  <0.0001     <0.0001
    canary   2.63%   -0.37  -3.10  +12.65  exact         1.0000      1.0000

    Variant  Verdict    Why
    b        better     it sells more, by enough to be worth having
    canary   undecided  the counts allow both a loss and a worthwhile gain

    """
  with_tool(() => {
    expect run_command("--min-gain 0.2", input: header + rows) == printed(stdout)
  })
}

test "a tiny variant doesn't hide a skewed split" {
  rows = """
    variant,visitors,purchases,split
    control,10311,300,1000
    a,9689,420,1000
    b,10309,300,1000
    c,9691,300,1000
    d,50,1,5

    """
  stdout = """
    Traffic split: FAILED, with a whole-split p below 0.001.  <--
    Visitors weren't divided as planned, so don't rely on the effects below.
    Whole split: chi-square p <0.0001, leaving out 1 variant with small counts  <--

    Variant  Visitors  Purchases  Planned  Actual  Split test   Adjusted p
    control     10311        300   24.97%  25.75%  approximate      0.0017
    a            9689        420   24.97%  24.19%  approximate      0.0017
    b           10309        300   24.97%  25.74%  approximate      0.0018
    c            9691        300   24.97%  24.20%  approximate      0.0018
    d              50          1    0.12%   0.12%  exact            1.0000
    Total       40050       1321

    Effects are in percentage points, against the first row.
    Intervals: 95% confidence, corrected for 4 comparisons.
    Smallest gain worth having: 0.

    Variant   Rate  Effect    Low    High  Test               p  Adjusted p
    control  2.91%
    a        4.33%   +1.43  +0.77   +2.10  approximate  <0.0001     <0.0001
    b        2.91%   +0.00  -0.59   +0.59  approximate   0.9981      1.0000
    c        3.10%   +0.19  -0.42   +0.79  approximate   0.4405      1.0000
    d        2.00%   -0.91  -3.09  +10.60  exact         1.0000      1.0000

    Variant  Verdict    Why
    a        undecided  the traffic split failed its check
    b        undecided  the traffic split failed its check
    c        undecided  the traffic split failed its check
    d        undecided  the traffic split failed its check

    """
  with_tool(() => {
    expect run_command("--min-gain 0", input: rows) == printed(stdout, exit_code: 1)
  })
}
