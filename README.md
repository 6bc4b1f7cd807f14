# Split Test Readout
Says whether a new page really sells more. It checks that visitors were divided as planned, and then
calls each variant better, worse or undecided, with an interval for its effect.

## Running it
Build it with `stet build`, which needs a C compiler and glibc. Keep the folder main.foreign beside
the program.

    $ cat examples/checkout.csv
    variant,visitors,purchases,split
    control,20000,600,50
    one-page,10050,420,25
    big-button,9950,310,25
    $ tmp/main --min-gain 0.5 examples/checkout.csv
    Traffic split: passed

    Variant     Visitors  Purchases  Planned  Actual  Split test   Adjusted p
    control        20000        600   50.00%  50.00%  approximate      1.0000
    one-page       10050        420   25.00%  25.13%  approximate      1.0000
    big-button      9950        310   25.00%  24.88%  approximate      1.0000
    Total          40000       1330

    Effects are in percentage points, against the first row.
    Intervals: 95% confidence, corrected for 2 comparisons.
    Smallest gain worth having: 0.5.

    Variant      Rate  Effect    Low   High  Test               p  Adjusted p
    control     3.00%
    one-page    4.18%   +1.18  +0.67  +1.72  approximate  <0.0001     <0.0001
    big-button  3.12%   +0.12  -0.35  +0.60  approximate   0.5831      1.0000

    Variant     Verdict    Why
    one-page    better     it sells more, by enough to be worth having
    big-button  undecided  the counts allow both a loss and a worthwhile gain

- The input is CSV, from a file or standard input. The control is the row named `control`, or else
  the first. `purchases` counts visitors who bought. `split` is the planned traffic in any unit, so
  50,25,25 and 2,1,1 are the same.
- `--min-gain` is the smallest gain worth having, in **percentage points**: 0.5 is from 3% to 3.5%.
- `--confidence` is 95 unless you give another percentage.
- It exits with 0 for a readout, 1 for a readout whose split failed, 2 for input or options that
  can't be used, and 3 if output was lost.

A variant is **better** if its whole interval is above the smallest gain, **worse** if it's all below
zero, and otherwise **undecided**. The tests assume that you chose when to stop before you looked.

## The statistics
Counts are *small* if fewer than 100 visitors did, or were expected to do, any of these: buy or not
buy on either page of a comparison, or, for the split, get or not get a variant.

| | Small counts | Otherwise |
|-|-|-|
| A variant's share of the traffic | exact binomial test | z test |
| Its purchase rate against the control's | Fisher's exact test | pooled z test |
| The interval for the difference | melded interval, which matches Fisher's test | Mee's score interval, which matches the z test |

Each p is twice the smaller tail, and is worked out with glibc's `lgamma` or `erfc`. Bonferroni's
correction applies to the p-values and the intervals. The split fails if any variant's share has an
adjusted p below 0.001.

## What's proved, and what's tested
Proved for every input, whatever the C library answers:
- If the split fails, every verdict is undecided. If it passes, a verdict is better or worse just
  when its interval says so.
- Small counts get the exact test, for both the split and the purchase rates, and never the normal
  curve.
- A comparison's adjusted p is never below its plain p. That correcting never narrows an interval is
  only tested.
- The cells of the Visitors column are the counts that were read, and their exact sum. Reading the
  CSV and laying the cells out as text are only tested.
- A page is only called better if it sold at a higher rate than the control, and worse if at a lower
  one. This rests on a check, on every call, that an interval's margins aren't negative.

The values of the p-values and intervals are only tested: against plain enumeration, published
intervals, and independent formulas in test/reference.py, with special cases up to 2^63 - 1 visitors.
The exact interval is integrated numerically, and is within a thousandth of its width in those tests.
The rest of the printed report and the exit codes are only tested too.

The C code runs in a sandbox, and the range of each of its answers is checked at run time.
