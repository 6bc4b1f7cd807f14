// Choosing the control, with --control.
import server/scenarios { CommandResult, run_command }
import ../main { header, printed, refused, with_tool }

with scenarios

test "--control picks the baseline of an export that's sorted by name" {
  rows = "New,19950,800,50\nOriginal,20050,600,50\n"
  with_tool(() => {
    result = run_command("--min-gain 0.2 --control Original", input: header + rows)
    expect result.stderr == "" and result.exit_code == 0
    expect result.stdout.ends_with(
      "New      better   it sells more, by enough to be worth having\n"
    )
  })
}

test "the chosen control goes first, and may be the sum of the others" {
  rows = "New,10040,400,25\nOriginal,20000,700,50\nShort,9960,300,25\n"
  stdout = """
    Traffic split: passed
    Whole split: chi-square p 0.8521

    Variant   Visitors  Purchases  Planned  Actual  Split test   Adjusted p
    Original     20000        700   50.00%  50.00%  approximate      1.0000  <--
    New          10040        400   25.00%  25.10%  approximate      1.0000
    Short         9960        300   25.00%  24.90%  approximate      1.0000
    Total        40000       1400

    Effects are in percentage points, against the first row.
    Intervals: 95% confidence, corrected for 2 comparisons.
    Smallest gain worth having: 0.2.

    Variant    Rate  Effect    Low   High  Test              p  Adjusted p
    Original  3.50%  <--
    New       3.98%   +0.48  -0.03  +1.02  approximate  0.0351      0.0702
    Short     3.01%   -0.49  -0.96  +0.01  approximate  0.0268      0.0535

    Variant  Verdict    Why
    New      undecided  the counts allow both a loss and a worthwhile gain
    Short    undecided  any gain is too small to be worth having

    """
  with_tool(() => {
    expect run_command("--min-gain 0.2 --control original", input: header + rows) == printed(stdout)
  })
}

test "another row named control is an ordinary variant" {
  rows = "control,19960,800,50\nControl group,20040,600,50\n"
  stdout = """
    Traffic split: passed

    Variant        Visitors  Purchases  Planned  Actual  Split test   Adjusted p
    Control group     20040        600   50.00%  50.10%  approximate      0.6892  <--
    control           19960        800   50.00%  49.90%  approximate      0.6892
    Total             40000       1400

    Effects are in percentage points, against the first row.
    Intervals: 95% confidence, corrected for 1 comparison.
    Smallest gain worth having: 0.2.

    Variant         Rate  Effect    Low   High  Test               p  Adjusted p
    Control group  2.99%  <--
    control        4.01%   +1.01  +0.65  +1.38  approximate  <0.0001     <0.0001

    Variant  Verdict  Why
    control  better   it sells more, by enough to be worth having  <--

    """
  with_tool(() => {
    expect run_command("--min-gain 0.2 --control 'Control group'", input: header + rows)
      == printed(stdout)
  })
}

test "a control that matches no row exits with 2" {
  rows = "New,19950,800,50\nOriginal,20050,600,50\n"
  name = each("Orignal", "Orig", "")
  with_tool(() => {
    expect run_command("--min-gain 0.2 --control '{name}'", input: header + rows)
      == refused("--control is \"{name}\", but no variant has that name")
  })
}

// The opening section and the Total row.
fn split_and_total_row(result: CommandResult) -> (Str, Str?) {
  (
    result.stdout.cut_text("\n\n").0,
    result.stdout.split('\n').first_where(line => line.starts_with("Total")),
  )
}

test "choosing any row is like listing it first, and keeps the split and the Total row" {
  // This split passes, fails only as a whole, or fails by its shares.
  (skew, chosen) = (each(50, 300, 900), each(0..4))
  rows = List.filled_by(4, at => {
    "v{at},{if at % 2 == 0 { 10_000 + skew } else { 10_000 - skew }},{300 + 60 * at},1\n"
  })

  moved = rows[chosen] + rows[..chosen].join("") + rows[chosen + 1..].join("")
  with_tool(() => {
    result = run_command("--min-gain 0 --control v{chosen}", input: header + rows.join(""))
    expect result == run_command("--min-gain 0", input: header + moved)

    plain = run_command("--min-gain 0", input: header + rows.join(""))
    expect result.exit_code == plain.exit_code
    expect split_and_total_row(result) == split_and_total_row(plain)
  })
}
