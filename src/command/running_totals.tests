// Warning of running totals that were given as daily counts.
import server/scenarios { run_command }
import ../main { printed, with_tool }

with scenarios

test "running totals draw a warning, and are read as they are" {
  rows = """
    date,variant,visitors,purchases,split
    2027-03-01,control,5000,150,1
    2027-03-01,new,5000,185,1
    2027-03-02,control,10000,300,1
    2027-03-02,new,10000,370,1
    2027-03-03,control,15000,450,1
    2027-03-03,new,15000,535,1

    """
  stdout = """
    Traffic split: passed
    Warning: these look like running totals. Give only each date's new visitors.  <--

    Variant  Visitors  Purchases  Planned  Actual  Split test   Adjusted p
    control     30000        900   50.00%  50.00%  approximate      1.0000
    new         30000       1090   50.00%  50.00%  approximate      1.0000
    Total       60000       1990  <--

    Effects are in percentage points, against the first row.
    Intervals: 95% confidence, corrected for 1 comparison.
    Look 3 of 14: corrected by a further factor of 26.
    Smallest gain worth having: 0.

    Variant   Rate  Effect    Low   High  Test               p  Adjusted p
    control  3.00%
    new      3.63%   +0.63  +0.18  +1.09  approximate  <0.0001      0.0004

    Variant  Verdict  Why
    new      better   it sells more, by enough to be worth having

    Date        Visitors  Split   Variant  Effect    Low   High  Adjusted p  Verdict
    2027-03-01     10000  passed  new       +0.70  -0.42  +1.84      1.0000  undecided
    2027-03-02     30000  passed  new       +0.70  +0.06  +1.35      0.0196  better
    2027-03-03     60000  passed  new       +0.63  +0.18  +1.09      0.0004  better

    """
  with_tool(() => {
    expect run_command("--min-gain 0 --looks 14", input: rows) == printed(stdout)
  })
}

test "traffic that grows draws no warning if any count falls" {
  rows = """
    date,variant,visitors,purchases,split
    2027-03-01,control,2000,61,1
    2027-03-01,new,2010,66,1
    2027-03-02,control,5020,152,1
    2027-03-02,new,4990,178,1
    2027-03-03,control,5230,149,1
    2027-03-03,new,5190,181,1

    """
  stdout = """
    Traffic split: passed  <--

    Variant  Visitors  Purchases  Planned  Actual  Split test   Adjusted p
    control     12250        362   50.00%  50.12%  approximate      0.7011
    new         12190        425   50.00%  49.88%  approximate      0.7011
    Total       24440        787

    Effects are in percentage points, against the first row.
    Intervals: 95% confidence, corrected for 1 comparison.
    Look 3 of 14: corrected by a further factor of 26.
    Smallest gain worth having: 0.

    Variant   Rate  Effect    Low   High  Test              p  Adjusted p
    control  2.96%
    new      3.49%   +0.53  -0.17  +1.24  approximate  0.0186      0.4845

    Variant  Verdict    Why
    new      undecided  the counts allow both a loss and a worthwhile gain

    Date        Visitors  Split   Variant  Effect    Low   High  Adjusted p  Verdict
    2027-03-01      4010  passed  new       +0.23  -1.55  +2.03      1.0000  undecided
    2027-03-02     14020  passed  new       +0.45  -0.48  +1.39      1.0000  undecided
    2027-03-03     24440  passed  new       +0.53  -0.17  +1.24      0.4845  undecided

    """
  with_tool(() => {
    expect run_command("--min-gain 0 --looks 14", input: rows) == printed(stdout)
  })
}

test "the warning follows all the lines about a failed split" {
  rows = """
    date,variant,visitors,purchases,split
    2027-03-01,control,5010,151,300
    2027-03-01,a,4990,160,300
    2027-03-01,b,5003,149,300
    2027-03-01,staff,17,1,1
    2027-03-02,control,10030,303,300
    2027-03-02,a,9020,290,300
    2027-03-02,b,10011,301,300
    2027-03-02,staff,33,1,1
    2027-03-03,control,15020,452,300
    2027-03-03,a,13990,447,300
    2027-03-03,b,15040,455,300
    2027-03-03,staff,49,2,1

    """
  stdout = """
    Traffic split: FAILED, with an adjusted p below 0.001.
    Visitors weren't divided as planned, so don't rely on the effects below.
    Whole split: chi-square p <0.0001, leaving out 1 variant with small counts
    Warning: these look like running totals. Give only each date's new visitors.  <--

    Variant  Visitors  Purchases  Planned  Actual  Split test   Adjusted p
    control     30060        906   33.30%  34.08%  approximate     <0.0001
    a           28000        897   33.30%  31.74%  approximate     <0.0001
    b           30054        905   33.30%  34.07%  approximate     <0.0001
    staff          99          4    0.11%   0.11%  exact            1.0000
    Total       88213       2712

    Effects are in percentage points, against the first row.
    Intervals: 95% confidence, corrected for 3 comparisons.
    Look 3 of 7: corrected by a further factor of 12.
    Smallest gain worth having: 0.

    Variant   Rate  Effect    Low    High  Test              p  Adjusted p
    control  3.01%
    a        3.20%   +0.19  -0.27   +0.65  approximate  0.1882      1.0000
    b        3.01%   -0.00  -0.45   +0.44  approximate  0.9844      1.0000
    staff    4.04%   +1.03  -2.65  +11.57  exact        0.6996      1.0000

    Variant  Verdict    Why
    a        undecided  the traffic split failed its check
    b        undecided  the traffic split failed its check
    staff    undecided  the traffic split failed its check

    Date        Visitors  Split   Variant  Effect    Low    High  Adjusted p  Verdict
    2027-03-01     15020  passed  a         +0.19  -0.93   +1.32      1.0000  undecided
    2027-03-01     15020  passed  b         -0.04  -1.14   +1.07      1.0000  undecided
    2027-03-01     15020  passed  staff     +2.87  -3.47  +41.29      1.0000  undecided
    2027-03-02     44114  FAILED  a         +0.19  -0.46   +0.85      1.0000  undecided
    2027-03-02     44114  FAILED  b         -0.02  -0.65   +0.61      1.0000  undecided
    2027-03-02     44114  FAILED  staff     +0.98  -3.07  +18.18      1.0000  undecided
    2027-03-03     88213  FAILED  a         +0.19  -0.27   +0.65      1.0000  undecided
    2027-03-03     88213  FAILED  b         -0.00  -0.45   +0.44      1.0000  undecided
    2027-03-03     88213  FAILED  staff     +1.03  -2.65  +11.57      1.0000  undecided

    """
  with_tool(() => {
    expect run_command("--min-gain 0 --looks 7", input: rows) == printed(stdout, exit_code: 1)
  })
}
