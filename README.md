# Split Test Readout
This command tells a product team whether a new page really sells more. You give it the visitors and
purchases of each page in an experiment, the traffic split that you planned, and the smallest gain
worth having. It checks that visitors were divided as planned, and compares each page, or *variant*,
with the existing one, the *control*. Each comes back as better, worse or undecided, with an interval
for its effect.

## Running it
Run `stet build` in this folder, which needs a C compiler and glibc. That writes the program to
tmp/main. If you move it, keep the folder main.foreign beside it.

    $ cat examples/checkout.csv
    variant,visitors,purchases,split
    control,20000,600,50
    one-page,10050,420,25
    big-button,9950,310,25
    $ tmp/main --min-gain 0.5 examples/checkout.csv
    Traffic split: passed
    Whole split: chi-square p 0.7788

    Variant     Visitors  Purchases  Planned  Actual  Split test   Adjusted p
    control        20000        600   50.00%  50.00%  approximate      1.0000
    one-page       10050        420   25.00%  25.13%  approximate      1.0000
    big-button      9950        310   25.00%  24.88%  approximate      1.0000
    Total          40000       1330

    Effects are in percentage points, against the first row.
    Intervals: 95% confidence, corrected for 2 comparisons.
    Smallest gain worth having: 0.5.

    Variant      Rate  Effect    Low   High  Test               p  Adjusted p
    control     3.00%
    one-page    4.18%   +1.18  +0.67  +1.72  approximate  <0.0001     <0.0001
    big-button  3.12%   +0.12  -0.35  +0.60  approximate   0.5831      1.0000

    Variant     Verdict    Why
    one-page    better     it sells more, by enough to be worth having
    big-button  undecided  the counts allow both a loss and a worthwhile gain

The report has five sections. The first two check the traffic split, the third says what was asked
for, the fourth gives each effect with its interval from Low to High, and the fifth gives the
verdicts. Here one-page sells between 0.67 and 1.72 points more than the control, which clears 0.5.

A variant is **better** if its whole interval is above the smallest gain, **worse** if it's all below
zero, and otherwise **undecided**. If the split fails its check, every variant is undecided, and the
effects are still printed, under a warning.

- The input is CSV, from a file or standard input. `purchases` counts visitors who bought. `split`
  is the planned traffic in any unit, so 50,25,25 and 2,1,1 are the same.
- `--min-gain` is the smallest gain worth having, in **percentage points**: 0.5 is from 3% to 3.5%.
- `--confidence` is 95 unless you give another percentage.
- `--control NAME` picks the control, whatever its case, and a name that no row has is refused.
  Without it, the control is the row named `control`, or else the first. The control is printed
  first, and the rest keep their order.
- It exits with 0 for a readout, 1 for a readout whose split failed, 2 for input or options that
  can't be used, and 3 if output was lost.

Look out for these limits:

- **The order of the rows picks the control,** unless a row is named exactly `control`, in any case,
  or you give `--control`. A name such as `Control (A)` doesn't count. With `--looks`, it's the order
  of the earliest date's rows.
- **Choose when to stop before you look.** The tests assume that you did, unless you give `--looks`.
- **Leave out any total row.** A row is refused if it's named Total, Totals or Grand Total. It's also
  refused if its visitors and purchases both equal the sums of all the other rows', and at least two
  of those have visitors, unless it's named `control` or chosen by `--control`. So a real page can,
  rarely, be refused. A subtotal, a total that's there twice, or one whose counts don't add up is
  only caught by its name.
- **A real note can be taken for a stray quote.** Two stray quotes, such as ditto marks, make one
  cell of the rows between them. So a file is refused if any cell or heading, used or not, holds both
  a line break and three or more commas. If that's a note, take out its line breaks or its commas.

## Reading it day by day
`--looks N` lets you read a running experiment after each of N planned dates, from 1 to 366, and stop
at the first verdict. Each date is one *look* at the counts so far.

    $ cat examples/daily.csv
    date,variant,visitors,purchases,split
    2027-03-01,control,5010,150,50
    2027-03-01,new,4990,190,50
    2027-03-02,control,4980,152,50
    2027-03-02,new,5020,178,50
    $ tmp/main --min-gain 0 --looks 14 examples/daily.csv
    Traffic split: passed

    Variant  Visitors  Purchases  Planned  Actual  Split test   Adjusted p
    control      9990        302   50.00%  49.95%  approximate      0.8875
    new         10010        368   50.00%  50.05%  approximate      0.8875
    Total       20000        670

    Effects are in percentage points, against the first row.
    Intervals: 95% confidence, corrected for 1 comparison.
    Look 2 of 14: corrected by a further factor of 26.
    Smallest gain worth having: 0.

    Variant   Rate  Effect    Low   High  Test              p  Adjusted p
    control  3.02%
    new      3.68%   +0.65  -0.14  +1.45  approximate  0.0102      0.2665

    Variant  Verdict    Why
    new      undecided  the counts allow both a loss and a worthwhile gain

    Date        Visitors  Split   Variant  Effect    Low   High  Adjusted p  Verdict
    2027-03-01     10000  passed  new       +0.81  -0.31  +1.96      0.6445  undecided
    2027-03-02     20000  passed  new       +0.65  -0.14  +1.45      0.2665  undecided

The first five sections and the exit code are about the latest look. The sixth shows what each look's
own report would, except that every verdict is undecided if the latest split fails.

- Each row has one variant's **new** visitors and purchases on its `date`, written YYYY-MM-DD. Rows
  may come in any order. The earliest date's rows set the variants, their spelling, order and splits,
  and the control. A missing later row counts as zero.
- A file is refused if it has a bad date, a variant twice on one date, a variant that the earliest
  date lacks, a split that changes, or more than N dates. A variant is only refused as the sum of the
  others if its counts over the whole file are that sum.
- A file whose latest date has no visitors on any page is refused, and the message names the earliest
  of the empty dates at the end. Leave those out, even if your sheet has rows ready for them. An
  empty date before one with visitors is still a look.
- Running totals would be added up again, so the opening section ends with a warning if the counts
  resemble them: there are at least three dates, no variant's visitors or purchases ever fall from
  one date to the next, and the latest date has at least twice the earliest's visitors, on all pages
  added together. It changes no number, verdict or exit code.
- The counts so far choose each look's tests. Half the allowed error is saved for look N, and the
  earlier looks share the rest. So p-values and intervals are corrected by a further factor of 2 at
  look N, 2 × (N − 1) before it, and 1 if N is 1.
- A look's split fails if the counts so far fail the checks below, or if any date so far fails them
  alone, with 0.001 / N in place of 0.001. If only a date fails, the first line names the earliest.

It has these limits:

- **Fix N beforehand.** Changing it once you've seen results spends the same error twice.
- **Give only finished days.** Reading a day again as it fills is a look that wasn't planned.
- **Count each visitor once,** on one date, even if they come back.
- **The warning about running totals is a guess.** Growing traffic can draw it. Running totals can
  escape it, as they do with two dates, a busy first date, or a count that was corrected downward.
- **Expect wider intervals** than from a single reading, most of all before look N.
- **Expect more false alarms from the split.** Up to about 0.004 of sound splits fail at any one look,
  and more than that fail at some look, since the counts so far are checked at each.
- **A long experiment can be slow.** Every run works out every look, at about 3 ms for each exact
  comparison. So 366 dates of 100 variants with small counts take about two minutes.

## When each page got its first verdict
Saturday's verdict can be gone by Monday. `--first` adds a seventh section, which says when each
variant but the control was first called better or worse. It's refused without `--looks`.

    $ tmp/main --min-gain 0 --looks 14 --first examples/faded.csv | tail -n 7
    Date        Visitors  Split   Variant  Effect    Low   High  Adjusted p  Verdict
    2027-03-05     10000  passed  new       +0.81  -0.31  +1.96      0.6445  undecided
    2027-03-06     20000  passed  new       +0.92  +0.12  +1.74      0.0097  better
    2027-03-07     30000  passed  new       +0.43  -0.22  +1.08      1.0000  undecided

    Variant  First verdict  Date        Look  Visitors
    new      better         2027-03-06     2     20000

- A first verdict comes from the earliest look whose own report gave one, which may be the latest.
  Later purchases that weaken or reverse it don't replace it.
- Date and Look are that look's, counting from 1. Visitors is everyone up to it, on all pages.
- `none` means that no look gave that variant a verdict.
- **If the latest look's split fails, every row says `withheld`** and ends there, whether or not that
  page had a verdict, since such a report calls no page better or worse anywhere.
- The first six sections and the exit code are the same as without `--first`.
- Rarely, a first verdict comes from a date on which a run was refused, since one page's counts then
  happened to be the sum of the others'. The sixth section shows the same verdict.

## The statistics
Counts are *small* if fewer than 100 visitors did, or were expected to do, any of these: buy or not
buy on either page of a comparison, or, for the split, get or not get a variant.

| | Small counts | Otherwise |
|-|-|-|
| A variant's share of the traffic | exact binomial test | z test |
| Its purchase rate against the control's | Fisher's exact test | pooled z test |
| The interval for the difference | melded interval, which matches Fisher's test | Mee's score interval, which matches the z test |

Each of these p-values is twice the smaller tail, and is worked out with glibc's `lgamma` or `erfc`.
Bonferroni's correction applies to them and to the intervals.

With three or more variants, the whole split is also tested, by Pearson's chi-square of the visitors
against the plan, with one degree of freedom fewer than there are variants. That test isn't
corrected, and doesn't count in the shares' correction. The split fails if its p is below 0.001, or
if any variant's share has an adjusted p below 0.001.

Variants whose shares get the exact test are set aside first, and the rest are tested as if the file
held only their rows. The line then ends as in `p 0.8025, leaving out 2 variants with small counts`.
The same goes for each look's counts so far, and for each date alone.

The statistics have these limits:

- Either check of the split can raise a false alarm, so up to about 0.002 of sound splits fail.
- If fewer than three variants are left, or a count is small among them, the whole split isn't
  tested, and the shares alone decide. Then several shares that are each a little off can still pass.
- The variants that are set aside are only checked by their own shares, so several of those can each
  be a little off too.
- With a very uneven split and a high confidence, the z test says better more often than the
  confidence allows. At 99 to 1, that was seen 1.8 times as often as is allowed at 99.9%, and 4.2
  times at 99.9999%. At 95% it was at most 1.2 times.
- A winner's adjusted p can be printed as the limit itself, such as 0.0500 at 95%. Verdicts go by the
  values before they're rounded, and that one is just below the limit.
- The exact interval is worked out numerically, and its error can leave a page undecided although its
  adjusted p is low enough. At 95% with four comparisons and no `--looks`, that was seen for a p
  about 0.2% under the limit. It matters far more at 99.9999%, or with many looks and a very uneven
  split: with `--looks 366` and a split of 800 to 1, a page with an adjusted p of 0.023 was undecided
  at 95%.

## What's proved, and what's only tested
A rule that's *proved* has been checked by the compiler for every input on which the program
finishes, whatever the C library answers. One that's *only tested* has been tried on examples.
`stet prove` checks the proofs, and `stet test --scripts` runs the tests.

The program makes four promises, and each is proved:

1. **No winner is named when the traffic split fails its check.** The report then says that it
   failed, calls no page better or worse in any section, and doesn't exit with 0.
2. **Small counts always get the exact test.** That goes for a variant's share of the traffic, its
   purchase rate and its interval, and the chi-square test is never given a small count.
3. **Correcting for several comparisons never makes a result look stronger.** An adjusted p is the
   plain p times the real number of tests and any look's factor, up to 1, so it's never lower. A
   corrected interval is never narrower. For an approximate interval, that's because it's widened on
   every call to cover the uncorrected one.
4. **Reported visitor totals equal the input exactly.** Every row is counted once, for the variant
   that it names, and the Visitors column has those counts and their exact sum.

Three jobs are only tested, so no proof here rules out a mistake in them:

- **Reading the input is only tested.** That covers the options, the file, its cells and the planned
  split, refusing stray quotes, and telling whether two names are the same.
- **The values of the plain p-values and of the intervals' ends are only tested.** So it isn't proved
  that false verdicts are as rare as the confidence says. They're compared with plain enumeration,
  published intervals and independent formulas, for 2 to 12 variants, and with special cases up to
  2^63 - 1 visitors. The exact interval is within a thousandth of its width in those tests.
- **Rounding the numbers and lining them up is only tested.** The proofs are about the numbers before
  they're rounded.

### What else is proved
**A verdict agrees with its evidence.** If the split passes, a page is better or worse just when its
interval says so, and the reason beside the verdict is true of that interval. It only gets either
verdict if its adjusted p is below what the confidence allows, which is 0.05 at 95%. It's only called
better if it sold at a higher rate than the control, and worse if at a lower one. That last rule
rests on a check, on every call, that the effect is within 100 points of zero and inside its interval.

**The report answers the question that you asked.** It's printed at most once, and holds its sections
and nothing else. Its intervals use the confidence that it names, its verdicts use the gain that it
names, and every page is compared with the row that `--control` names. A row that's the sum of all
the others is refused, as [Running it](#running-it) says, and that check refuses no other row.

**The split is checked as described above,** on this experiment's own visitors and plan. That covers
when the whole split is tested, and on which variants.

**Each date is one look, with its own part of the error.** A look counts every row up to its date and
no later one, and the latest look has new visitors. The N parts, as exact fractions, add up to what
the confidence allows, and a look's factor never lowers an adjusted p or narrows an interval. A look's
split fails just when the counts so far fail, or a date so far fails alone. The sixth section has each
look's own visitors, split, interval, adjusted p and verdict, unless a failed split withholds the
verdict. The warning about running totals only adds a line to the opening section.

**A first verdict is that of the earliest look that gave one,** with that look's date, number and
visitors. A row says `withheld` just when the latest split fails, and otherwise `none` just when no
look gave a verdict. `--first` leaves the first six sections as they are.

### What else is only tested
- It's only tested that valid input gets a readout, what each refusal says, which fault is reported
  first, and which exit code each failure gets.
- It's only tested which row is the control without `--control`, and that the choice doesn't change
  whether the split passes.
- The Purchases, Planned, Actual, Rate and Effect columns are only tested. So are the sixth section's
  dates, the date that a failed split names, the line about the whole split and the line that names
  the look.
- It's only tested that the earliest date sets the variants, their order and their splits, and that
  an empty date before one with visitors is accepted.
- How two separate runs compare is only tested. That includes that more dates leave the earlier
  looks as they were, that no look is stronger than a run without `--looks`, and that `--first`
  leaves the exit code alone.
- The words of the warning about running totals, and when it's given, are only tested.

The C code runs in a sandbox, and the range of each of its answers is checked at run time.

## Finding your way in the code
src/main.stet is the command. src/input.stet reads the file with the modules in src/input/,
src/readout.stet decides the verdicts, and src/history.stet does that for each look. src/report.stet
puts together the sections in src/report/. A module's tests are beside it, src/command/ has the tests
of the whole command by feature, and the scripts in test/ try the built program. NOTES.md has the
rules that a change has to keep.
