# Notes

## Open questions about the spec
- The warning about running totals needs twice the earliest date's visitors "on all pages". That's
  taken to mean all pages added together, as it does for a first verdict's Visitors, and not each
  page. Is that what was meant?

## Rules that must always hold
1. No page is called better or worse when either check of the split fails. A share that fails always
   fails the split, whatever the whole split's p.
2. Small counts always get the exact test, and never an approximate one, the chi-square included.
3. Correcting for several comparisons never makes a result look stronger.
4. Reported visitor totals equal the input exactly.
5. A page that didn't sell at a higher rate is never called better, and one that didn't sell at a
   lower rate is never called worse.
6. A verdict never says more than the interval beside it does, and the reason beside it is true.
7. The correction is for the real number of comparisons, times the look's factor with `--looks`, or
   for the real number of the split's tests.
8. The report names the confidence, the gain, the number of comparisons and any look's factor that
   were used.
9. A page is never called better or worse unless its adjusted p is below what the confidence allows.
10. Every effect is against the control that was asked for, and choosing it never changes the totals
    or whether the split passes.
11. The error allowed to all N looks and all comparisons adds up to no more than the confidence
    allows, and no look is stronger than the same totals read without `--looks`.
12. Later dates never change an earlier look's numbers or its Split.
13. Every row is counted exactly once.
14. A report whose split fails, by its totals or by one date, calls no page better or worse anywhere,
    even at an earlier look or as a first verdict.
15. A first verdict is never one that its look's own report wouldn't give. Rules 5, 6 and 9 hold of
    it at that look, whatever later purchases show.
16. `--first` changes neither the first six sections nor the exit code.
17. The warning about running totals changes no number, verdict or exit code.
18. Dates with no visitors at a file's end never bring a verdict.
19. Setting small variants aside never passes a split that would otherwise fail. The shares' own
    tests are of every variant, and of all the visitors.
20. A first verdict of `none` means that no look gave that page a verdict.

## Other rules
- The smallest gain is in percentage points of the purchase rate: 0.5 means from 3.0% to 3.5%.
- A variant is better only if its whole interval is above that gain.
- A count is small if it's under 100, whether it was observed or expected.
- Columns may be in any order and any case, other columns are ignored, and cells are trimmed. Two
  columns with the same heading are refused, even if neither is used.
- A line break in a cell is an LF or a CR, even one that trimming would drop. A cell with one and
  three commas is reported before any other fault, except CSV that can't be read up to its row's end.
- Two names that differ only in case, or in invisible characters, are the same variant, and a
  repeated variant is refused, not added up. With `--looks` that goes for each date. Without it, the
  refusal suggests `--looks` if there's a date column, whose cells are never read.
- The control is printed first, and the rest keep their order.
- `--control`'s name is trimmed and compared in the same way. Another row named control is then an
  ordinary variant, except that it's never refused as the sum of the others.
- A row named Total, Totals or Grand Total, in any case, is refused, even if `--control` names it.
- A row that's the sum of the others is refused as that even if its split is blank or can't be read.
  So a bad split is only reported once every row's name and counts have been accepted.
- Counts are whole numbers with no separators, and visitors have to add up to at most 2^63 - 1.
- A split is above zero, with at most 9 decimals and no % sign, and the splits have to add up to at
  most 9,223,372,036. They're taken literally, so for equal thirds write 1,1,1 and not 33,33,34.
- A variant with no visitors is accepted, since that's what the split check is for. It has no rate
  or effect, and its interval is -100 to +100.
- A failed split withholds worse as well as better. The effects and intervals are still printed,
  under a warning.
- With two variants the split is one test, and isn't corrected. With more, the shares are corrected
  for one test for each variant, so 10289, 9855 and 9856 visitors on an equal plan pass, though they
  would fail uncorrected. `--confidence` changes neither check of the split.
- Small variants are set aside once. A count that's only small among those that are left isn't set
  aside in turn, and leaves the whole split untested.
- `--confidence` is from 50 to 99.9999, so that 0.95 is refused and not misread.
- Rates and effects have 2 decimals, or up to 13 if the narrowest interval needs them, or if rounding
  would make an interval seem to give another verdict or reason. Verdicts use the unrounded values.
- A share's adjusted p, or the whole split's p, that's just under 0.001 is printed as <0.0010.
- With `--looks`, a split is compared by its own value: 50 and 50.0 are the same, but going from 1,1
  to 50,50 is a change, and is refused.
- A date with no rows isn't a look. One whose rows have no visitors is, if a later date has some. It
  passes alone, and has its rows in the sixth section, though a file that ended on it is refused.
- Empty dates at the end are reported before a bad or changed split, and before too many dates.
- A date that fails alone fails every later look. Totals that fail only fail their own look.
- With `--looks`, the limit on visitors is for the whole file. A variant whose totals are the sum of
  the others' is refused by its line on the earliest date, before any bad or changed split.
- First verdicts that failed totals withheld come back once a later look's split passes. A look whose
  own split failed never gives one.
- A look can give a first verdict even if a file that ended on its date would be refused by the rule
  on sums, since that rule only goes by the whole file. The sixth section shows the same verdict.
- `--first` without `--looks` is refused before any input is read.
