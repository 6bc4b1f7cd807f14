// Reading a file with one row for each variant.
import server/scenarios { run_command, write_file }
import ../main { header, printed, refused, with_tool }

with scenarios

test "a spreadsheet's export is read from a file, at a chosen confidence" with scenarios {
  rows = [
    "\u{feff}Split,Variant,Notes,Purchases,Visitors\r\n",
    "1,Free shipping,new,1110, 30040\r\n",
    "1,Control,,905,29950\r\n",
    "1,\"Big button, red\",,921,30010\r\n",
  ]

  stdout = """
    Traffic split: passed
    Whole split: chi-square p 0.9324

    Variant          Visitors  Purchases  Planned  Actual  Split test   Adjusted p
    Control             29950        905   33.33%  33.28%  approximate      1.0000  <--
    Free shipping       30040       1110   33.33%  33.38%  approximate      1.0000  <--
    Big button, red     30010        921   33.33%  33.34%  approximate      1.0000  <--
    Total               90000       2936

    Effects are in percentage points, against the first row.
    Intervals: 99% confidence, corrected for 2 comparisons.  <--
    Smallest gain worth having: 0.5.

    Variant           Rate  Effect    Low   High  Test               p  Adjusted p
    Control          3.02%
    Free shipping    3.70%   +0.67  +0.26  +1.09  approximate  <0.0001     <0.0001
    Big button, red  3.07%   +0.05  -0.35  +0.44  approximate   0.7362      1.0000

    Variant          Verdict    Why
    Free shipping    undecided  it sells more, but perhaps not by enough
    Big button, red  undecided  any gain is too small to be worth having

    """
  with_tool(() => {
    write_file("export.csv", rows.join(""))
    expect run_command("--min-gain 0.5 --confidence 99 export.csv") == printed(stdout)
  })
}

test "a total under another name is refused" {
  rows = "All,40000,1400,100\nA,20050,600,50\nB,19950,800,50\n"
  with_tool(() => {
    expect run_command("--min-gain 0.2", input: header + rows)
      == refused("line 2: All is the sum of the others, so leave that row out")
  })
}

test "ditto marks that would swallow a row are refused" {
  rows = """
    variant,visitors,purchases,split,notes
    control,20000,600,1,spring
    a,20000,700,1,"
    b,15000,400,1,"

    """
  with_tool(() => {
    expect run_command("--min-gain 0", input: rows) == refused(
      "line 3: a cell has a line break and three or more commas, so look for a stray quote"
    )
  })
}

test "other quoted cells are read, and two small variants are left out" {
  rows = """
    variant,visitors,purchases,split,notes
    control,20060,600,400,"Spring sale, week 1
    kept, as before"
    staff,47,2,1,"red, green, blue, grey"
    a,9950,372,200,
    b,9990,305,200,x
    canary,97,3,2,

    """
  stdout = """
    Traffic split: passed
    Whole split: chi-square p 0.8025, leaving out 2 variants with small counts  <--

    Variant  Visitors  Purchases  Planned  Actual  Split test   Adjusted p
    control     20060        600   49.81%  49.97%  approximate      1.0000
    staff          47          2    0.12%   0.12%  exact            1.0000
    a            9950        372   24.91%  24.79%  approximate      1.0000
    b            9990        305   24.91%  24.89%  approximate      1.0000
    canary         97          3    0.25%   0.24%  exact            1.0000
    Total       40144       1282  <--

    Effects are in percentage points, against the first row.
    Intervals: 95% confidence, corrected for 4 comparisons.
    Smallest gain worth having: 0.

    Variant   Rate  Effect    Low    High  Test              p  Adjusted p
    control  2.99%
    staff    4.26%   +1.26  -2.77  +14.78  exact        0.8258      1.0000
    a        3.74%   +0.75  +0.20   +1.33  approximate  0.0006      0.0023
    b        3.05%   +0.06  -0.45   +0.60  approximate  0.7669      1.0000
    canary   3.09%   +0.10  -2.65   +7.60  exact        1.0000      1.0000

    Variant  Verdict    Why
    staff    undecided  the counts allow both a loss and a worthwhile gain
    a        better     it sells more, by enough to be worth having
    b        undecided  the counts allow both a loss and a worthwhile gain
    canary   undecided  the counts allow both a loss and a worthwhile gain

    """
  with_tool(() => {
    expect run_command("--min-gain 0", input: rows) == printed(stdout)
  })
}

test "daily rows without --looks are refused, and it's suggested" {
  rows = """
    date,variant,visitors,purchases,split
    2027-03-01,control,5010,150,50
    2027-03-01,new,4990,190,50
    2027-03-02,control,4980,152,50
    2027-03-02,new,5020,178,50

    """
  with_tool(() => {
    expect run_command("--min-gain 0", input: rows)
      == refused("line 4: control is listed twice; to read one row for each date, use --looks")
  })
}
