# Split Test Readout
Says whether a new page really sells more. It checks that visitors were divided as planned, and then
calls each variant better, worse or undecided, with an interval for its effect.

## Running it
Build it with `stet build`, which needs a C compiler and glibc. Keep the folder main.foreign beside
the program.

    $ cat examples/checkout.csv
    variant,visitors,purchases,split
    control,20000,600,50
    one-page,10050,420,25
    big-button,9950,310,25
    $ tmp/main --min-gain 0.5 examples/checkout.csv
    Traffic split: passed
    Whole split: chi-square p 0.7788

    Variant     Visitors  Purchases  Planned  Actual  Split test   Adjusted p
    control        20000        600   50.00%  50.00%  approximate      1.0000
    one-page       10050        420   25.00%  25.13%  approximate      1.0000
    big-button      9950        310   25.00%  24.88%  approximate      1.0000
    Total          40000       1330

    Effects are in percentage points, against the first row.
    Intervals: 95% confidence, corrected for 2 comparisons.
    Smallest gain worth having: 0.5.

    Variant      Rate  Effect    Low   High  Test               p  Adjusted p
    control     3.00%
    one-page    4.18%   +1.18  +0.67  +1.72  approximate  <0.0001     <0.0001
    big-button  3.12%   +0.12  -0.35  +0.60  approximate   0.5831      1.0000

    Variant     Verdict    Why
    one-page    better     it sells more, by enough to be worth having
    big-button  undecided  the counts allow both a loss and a worthwhile gain

- The input is CSV, from a file or standard input. `purchases` counts visitors who bought. `split`
  is the planned traffic in any unit, so 50,25,25 and 2,1,1 are the same.
- `--control NAME` picks the row that the others are compared with, whatever its case, and a name
  that no row has is refused. Without it, the control is the row named `control`, or else the first.
- Leave out any total row. A row is refused if it's named Total, Totals or Grand Total. It's also
  refused if its visitors and purchases both equal the sums of all the other rows', and at least two
  of those have visitors, unless it's named `control` or chosen by `--control`. So a real page can,
  rarely, be refused, and a total whose counts don't add up is only caught by its name.
- Two stray quotes, such as ditto marks, make one cell of the rows between them. So a file is refused
  if any cell or heading, used or not, holds both a line break and three or more commas. A real note
  can be refused too: take out its line breaks or its commas.
- `--min-gain` is the smallest gain worth having, in **percentage points**: 0.5 is from 3% to 3.5%.
- `--confidence` is 95 unless you give another percentage.
- It exits with 0 for a readout, 1 for a readout whose split failed, 2 for input or options that
  can't be used, and 3 if output was lost.

A variant is **better** if its whole interval is above the smallest gain, **worse** if it's all below
zero, and otherwise **undecided**. Without `--looks`, the tests assume that you chose when to stop
before you looked.

## Reading it day by day
`--looks N` lets you read a running experiment after each of N planned dates, from 1 to 366, and stop
at the first verdict.

    $ cat examples/daily.csv
    date,variant,visitors,purchases,split
    2027-03-01,control,5010,150,50
    2027-03-01,new,4990,190,50
    2027-03-02,control,4980,152,50
    2027-03-02,new,5020,178,50
    $ tmp/main --min-gain 0 --looks 14 examples/daily.csv
    Traffic split: passed

    Variant  Visitors  Purchases  Planned  Actual  Split test   Adjusted p
    control      9990        302   50.00%  49.95%  approximate      0.8875
    new         10010        368   50.00%  50.05%  approximate      0.8875
    Total       20000        670

    Effects are in percentage points, against the first row.
    Intervals: 95% confidence, corrected for 1 comparison.
    Look 2 of 14: corrected by a further factor of 26.
    Smallest gain worth having: 0.

    Variant   Rate  Effect    Low   High  Test              p  Adjusted p
    control  3.02%
    new      3.68%   +0.65  -0.14  +1.45  approximate  0.0102      0.2665

    Variant  Verdict    Why
    new      undecided  the counts allow both a loss and a worthwhile gain

    Date        Visitors  Split   Variant  Effect    Low   High  Adjusted p  Verdict
    2027-03-01     10000  passed  new       +0.81  -0.31  +1.96      0.6445  undecided
    2027-03-02     20000  passed  new       +0.65  -0.14  +1.45      0.2665  undecided

- Each row has one variant's **new** visitors and purchases on its `date`, written YYYY-MM-DD. Rows
  may come in any order. The earliest date's rows set the variants, their spelling, order and splits,
  and the control. A missing later row counts as zero.
- These are refused: a bad date, a variant twice on one date, a variant that the earliest date lacks,
  a split that changes, and more than N dates. The rule on sums applies to each variant's totals over
  the whole file.
- A file whose latest date has no visitors on any page is refused, and the message names the earliest
  of the empty dates at the end. Leave those out, even if your sheet has rows ready for them. An
  empty date before one with visitors is still a look.
- Running totals would be added up again, so the opening section ends with a warning if the counts
  look like them: there are at least three dates, no variant's visitors or purchases ever fall from
  one date to the next, and the latest date has at least twice the earliest's visitors, on all pages
  together. It changes no number, verdict or exit code.
- Each date is one look at the totals so far, which choose its tests. Half the allowed error is saved
  for look N, and the earlier looks share the rest. So p-values and intervals are corrected by a
  further factor of 2 at look N, 2 × (N − 1) before it, and 1 if N is 1.
- A look's split fails if its totals fail the checks below, or if any date so far fails them alone,
  with 0.001 / N in place of 0.001. If only a date fails, the first line names the earliest.
- The first five sections and the exit code are about the latest look. The sixth shows what each
  look's own report would, except that every verdict is undecided if the latest split fails.

It has these limits:

- **Fix N beforehand.** Changing it once you've seen results spends the same error twice.
- **Give only finished days.** Reading a day again as it fills is a look that wasn't planned.
- **Count each visitor once,** on one date, even if they come back.
- **The warning about running totals is a guess.** Growing traffic can draw it. Running totals can
  escape it, as they do with two dates, a busy first date, or a count that was corrected downward.
- **Expect wider intervals** than from a single reading, most of all before look N.
- **Expect more false alarms from the split.** Up to about 0.004 of sound splits fail at any one look,
  and more than that fail at some look, since the totals are checked at each.
- Every run works out every look, at about 3 ms for each exact comparison. So 366 dates of 100
  variants with small counts take about two minutes.

## When each page got its first verdict
Saturday's verdict can be gone by Monday. `--first` adds a seventh section, which says when each
variant but the control was first called better or worse. It's refused without `--looks`.

    $ tmp/main --min-gain 0 --looks 14 --first examples/faded.csv | tail -n 7
    Date        Visitors  Split   Variant  Effect    Low   High  Adjusted p  Verdict
    2027-03-05     10000  passed  new       +0.81  -0.31  +1.96      0.6445  undecided
    2027-03-06     20000  passed  new       +0.92  +0.12  +1.74      0.0097  better
    2027-03-07     30000  passed  new       +0.43  -0.22  +1.08      1.0000  undecided

    Variant  First verdict  Date        Look  Visitors
    new      better         2027-03-06     2     20000

- A first verdict comes from the earliest look whose own report gave one, which may be the latest.
  Later purchases that weaken or reverse it don't replace it.
- Date and Look are that look's, counting from 1. Visitors is everyone up to it, on all pages.
- `none` means that no look gave that variant a verdict.
- **If the latest look's split fails, every row says `withheld`** and ends there, whether or not that
  page had a verdict, since such a report calls no page better or worse anywhere.
- The first six sections and the exit code are the same as without `--first`.

## The statistics
Counts are *small* if fewer than 100 visitors did, or were expected to do, any of these: buy or not
buy on either page of a comparison, or, for the split, get or not get a variant.

| | Small counts | Otherwise |
|-|-|-|
| A variant's share of the traffic | exact binomial test | z test |
| Its purchase rate against the control's | Fisher's exact test | pooled z test |
| The interval for the difference | melded interval, which matches Fisher's test | Mee's score interval, which matches the z test |

Each of these p-values is twice the smaller tail, and is worked out with glibc's `lgamma` or `erfc`.
Bonferroni's correction applies to them and to the intervals.

With three or more variants, the whole split is also tested, by Pearson's chi-square of the visitors
against the plan, with one degree of freedom fewer than there are variants. That test isn't
corrected, and doesn't count in the shares' correction. The split fails if its p is below 0.001, or
if any variant's share has an adjusted p below 0.001.

Variants whose shares get the exact test are set aside first, and the rest are tested as if the file
held only their rows. The line then ends as in `p 0.8025, leaving out 2 variants with small counts`.
The same goes for each look's totals, and for each date alone. This has three limits:

- Either check can raise a false alarm, so up to about 0.002 of sound splits fail.
- If fewer than three variants are left, or a count is small among them, the whole split isn't
  tested, and the shares alone decide. Then several shares that are each a little off can still pass.
- The variants that are set aside are only checked by their own shares, so several of those can each
  be a little off too.

## What's proved, and what's tested
The rules below are proved for every input on which the program finishes, whatever the C library
answers. They share three gaps, which are only tested:

- **Reading:** the options, the file, its cells and the planned split, refusing stray quotes, and
  telling whether two names are the same.
- **The statistics:** the values of the uncorrected p-values and of the intervals' ends. So it isn't
  proved that false verdicts are as rare as the confidence says.
- **Printing:** turning effects and p-values into text, with enough decimals, and lining cells up.
  The rules are about the numbers before they're rounded.

| Proved | Where the proof stops |
|-|-|
| If a variant's share of the traffic or the whole split fails its check, the report says so, calls no page better or worse, and doesn't exit with 0. The check is of this experiment's own visitors and plan. | |
| The whole split is tested just when three or more variants are left after those with small counts are set aside, and no count is small among them. The test is given just those variants, and its p isn't corrected. | The line that shows that p, and how many were left out, is only tested. |
| If the split passes, a page is better or worse just when the interval shown for it says so. The reason beside the verdict is true of that interval. | |
| A page is only called better if it sold at a higher rate than the control, and worse if at a lower one. | It rests on checks, on every call, that an effect is within 100 points of zero and lies inside its interval. |
| A page is only called better or worse if its adjusted p is below what the confidence allows, which is 0.05 at 95%. Otherwise its interval includes zero. | An exact interval can include zero even when the p is low enough, as explained below. |
| Small counts get the exact test, for both the split and the purchase rates, and the exact interval. None of those uses the normal curve. | |
| Each adjusted p is the uncorrected p times the real number of tests, up to 1, so it's never lower. With `--looks`, a comparison's p is also multiplied by the look's factor. | |
| Each interval is worked out at the confidence that was asked for, corrected for the real number of comparisons and any look's factor. The report names that confidence, that number and the gain that was used. | The line that names the look is only tested. |
| Correcting never narrows an interval. | For an approximate interval, that's because it's widened on every call to cover the uncorrected one. |
| Without `--looks`, every row is counted once, with its own name, visitors and purchases. The Visitors column has those counts and their exact sum. | |
| Every page is compared with the row that `--control` names, and without `--looks` the other rows keep their order. | Only tested: the order with `--looks`, which row is the control without the option, and that the choice doesn't change whether the split passes. |
| A row that's the sum of all the others is refused, as [Running it](#running-it) says, and that check refuses no other row. | It doesn't catch a subtotal, or a total that's there twice. Which row the message names is only tested. |
| The report is its five sections, a sixth with `--looks` and a seventh with `--first`, and nothing else. It's about the input and the options that were read, and it's printed at most once. | |

With `--looks` and `--first`:

| Proved | Where the proof stops |
|-|-|
| There's a look for each date, oldest first. It counts every row up to that date once, for the variant that the row names, and no later row. | Only tested: that the earliest date sets the variants and splits, and that earlier looks are printed the same once more dates are added. |
| The latest look has new visitors, so empty dates at a file's end never bring a verdict. | Which date the refusal names, and that other empty dates are accepted, are only tested. |
| The error allowed to each of the N looks adds up to what the confidence allows, and each date gets its own look's part. | The sum is of exact fractions, before they're rounded. |
| A look's adjusted p is never lower, and its interval never narrower, than if it were corrected for the comparisons alone. | That a run without `--looks` gives those figures for the same totals is only tested. |
| A look's split fails just when its totals fail, or a date so far fails alone at 0.001 / N. | The date that the report's first line names is only tested. |
| Each row of the sixth section has its own look's Visitors, Split, interval, adjusted p and verdict. But if the latest look's split fails, every verdict there is undecided. | Its Date column is only tested. |
| Each first verdict has the verdict, date, number and visitors of the earliest look that called that page better or worse. Every row says `withheld` just when the latest look's split fails. Otherwise it's `none` just when no look gave one. | That a separate run on that date gave the same verdict is only tested. Rarely, that run was refused instead, since one page's totals then happened to be the sum of the others'. |
| The warning about running totals only adds to the end of the opening section. | Its words, and when it's given, are only tested. |
| `--first` leaves the first six sections as they are. | That it leaves the exit code alone is only tested, except that a failed split never exits with 0. |

Also only tested are the Purchases, Planned, Actual, Rate and Effect columns, that valid input gets
a readout, the error messages, and which exit code each failure gets.

The p-values and intervals are tested against plain enumeration, published intervals, and independent
formulas in test/reference.py for 2 to 12 variants, with special cases up to 2^63 - 1 visitors.

The exact interval is worked out numerically, and is within a thousandth of its width in those tests.
That error can leave a page undecided although its adjusted p is low enough. At 95% with four
comparisons and no `--looks`, that was seen for a p about 0.2% under the limit. It matters far more
at 99.9999%, or with many looks and a very uneven split: with `--looks 366` and a split of 800 to 1,
a page with an adjusted p of 0.023 was undecided at 95%.

The C code runs in a sandbox, and the range of each of its answers is checked at run time.
