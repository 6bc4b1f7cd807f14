# Split Test Readout
Says whether a new page really sells more. It checks that visitors were divided as planned, and then
calls each variant better, worse or undecided, with an interval for its effect.

## Running it
Build it with `stet build`, which needs a C compiler and glibc. Keep the folder main.foreign beside
the program.

    $ cat examples/checkout.csv
    variant,visitors,purchases,split
    control,20000,600,50
    one-page,10050,420,25
    big-button,9950,310,25
    $ tmp/main --min-gain 0.5 examples/checkout.csv
    Traffic split: passed
    Whole split: chi-square p 0.7788

    Variant     Visitors  Purchases  Planned  Actual  Split test   Adjusted p
    control        20000        600   50.00%  50.00%  approximate      1.0000
    one-page       10050        420   25.00%  25.13%  approximate      1.0000
    big-button      9950        310   25.00%  24.88%  approximate      1.0000
    Total          40000       1330

    Effects are in percentage points, against the first row.
    Intervals: 95% confidence, corrected for 2 comparisons.
    Smallest gain worth having: 0.5.

    Variant      Rate  Effect    Low   High  Test               p  Adjusted p
    control     3.00%
    one-page    4.18%   +1.18  +0.67  +1.72  approximate  <0.0001     <0.0001
    big-button  3.12%   +0.12  -0.35  +0.60  approximate   0.5831      1.0000

    Variant     Verdict    Why
    one-page    better     it sells more, by enough to be worth having
    big-button  undecided  the counts allow both a loss and a worthwhile gain

- The input is CSV, from a file or standard input. `purchases` counts visitors who bought. `split`
  is the planned traffic in any unit, so 50,25,25 and 2,1,1 are the same.
- `--control NAME` picks the row that the others are compared with, whatever its case, and a name
  that no row has is refused. Without it, the control is the row named `control`, or else the first.
- Leave out any total row. A row is refused if it's named Total, Totals or Grand Total. It's also
  refused if its visitors and purchases both equal the sums of all the other rows', and at least two
  of those have visitors, unless it's named `control` or chosen by `--control`. So a real page can,
  rarely, be refused, and a total whose counts don't add up is only caught by its name.
- `--min-gain` is the smallest gain worth having, in **percentage points**: 0.5 is from 3% to 3.5%.
- `--confidence` is 95 unless you give another percentage.
- It exits with 0 for a readout, 1 for a readout whose split failed, 2 for input or options that
  can't be used, and 3 if output was lost.

A variant is **better** if its whole interval is above the smallest gain, **worse** if it's all below
zero, and otherwise **undecided**. The tests assume that you chose when to stop before you looked.

## The statistics
Counts are *small* if fewer than 100 visitors did, or were expected to do, any of these: buy or not
buy on either page of a comparison, or, for the split, get or not get a variant.

| | Small counts | Otherwise |
|-|-|-|
| A variant's share of the traffic | exact binomial test | z test |
| Its purchase rate against the control's | Fisher's exact test | pooled z test |
| The interval for the difference | melded interval, which matches Fisher's test | Mee's score interval, which matches the z test |

Each of these p-values is twice the smaller tail, and is worked out with glibc's `lgamma` or `erfc`.
Bonferroni's correction applies to them and to the intervals.

With three or more variants, the whole split is also tested, by Pearson's chi-square of the visitors
against the plan, with one degree of freedom fewer than there are variants. That test isn't
corrected, and doesn't count in the shares' correction. The split fails if its p is below 0.001, or
if any variant's share has an adjusted p below 0.001. This has two limits:

- Either check can raise a false alarm, so up to about 0.002 of sound splits fail.
- If any share gets the exact test, the whole split isn't tested, and the shares alone decide. Then
  several shares that are each a little off can still pass.

## What's proved, and what's tested
These are proved for every input on which the program finishes, whatever the C library answers.

| Proved | Where the proof stops |
|-|-|
| If a share or the whole split fails, the report says so, every verdict in it is undecided, and the exit code isn't 0. The split that's checked is this experiment's own visitors and plan. | It takes each share's plain p, and the whole split's p, as given. |
| The whole split is tested just when there are three or more variants and no share's counts are small. Its p isn't corrected. | Working out that p, and the line that shows it, are only tested. |
| If the split passes, a verdict is better or worse just when its interval says so, and the reason beside it is true of that interval. The same interval is the one that's shown. | It's about the interval before it's rounded. That enough decimals are printed to show it is only tested. |
| A page is only called better if it sold at a higher rate than the control, and worse if at a lower one. | It rests on checks, on every call, that an effect is within 100 points of zero and that a margin isn't negative. |
| A page is only called better or worse if its adjusted p is below what the confidence allows, which is 0.05 at 95%. Otherwise its interval is stretched to reach zero, if it stopped short. | It takes the plain p as given. |
| Small counts get the exact test, for both the split and the purchase rates, and the exact interval. None of those uses the normal curve. | That the exact formulas are right is only tested. |
| Each adjusted p is its plain p times the real number of tests, or 1 if that's less, so it's never below the plain p. That holds for the split and for the comparisons. | It's about the p before it's rounded for printing. |
| Each interval is worked out at the confidence that was asked for, corrected for the real number of comparisons. The report names that confidence, that number and the gain that was used. | Turning the corrected confidence into the interval's ends is only tested. |
| Correcting never narrows an interval. An exact one can only grow, and an approximate one is joined with the uncorrected interval on every call. | The uncorrected interval is the one that this program's own formulas give. |
| Every row that the CSV reader gives is counted once, with the name, visitors and purchases in its own cells. The Visitors column has those counts and their exact sum. | Reading the file, cutting it into cells and reading the planned split are only tested. |
| Every effect is against the row that `--control` names, and the other rows keep their order. | How names are compared, the control without the option, and that the choice doesn't change whether the split passes are only tested. |
| A row that's the sum of the others is refused by the rule above, and that check refuses no other row. | How names are compared, and which row the message names, are only tested. |
| The report is its five sections and nothing else. It's about the input and the options that were given, and no other readout is printed. | Rounding numbers and lining cells up are only tested. |

The values of the p-values and intervals are only tested: against plain enumeration, published
intervals, and independent formulas in test/reference.py for 2 to 12 variants, with special cases up
to 2^63 - 1 visitors. The exact interval is integrated numerically, and is within a thousandth of its
width in those tests. That error can leave a page undecided although its adjusted p is low enough:
by about 0.2% of the p at 95% with four comparisons, and by far more at 99.9999%.

Also only tested are the Purchases, Planned, Actual, Rate and Effect columns, that valid input gets
a readout, the error messages, and which exit code each failure gets.

The C code runs in a sandbox, and the range of each of its answers is checked at run time.
