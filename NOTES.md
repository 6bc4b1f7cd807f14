# Notes

## Rules that must always hold
1. A report whose split fails calls no page better or worse anywhere, even at an earlier look or as a
   first verdict. That goes for either check, and for a split that only fails on one date.
2. A share that fails always fails the split, whatever the whole split's p. The shares' own tests are
   of every variant and all the visitors, so setting small variants aside never passes a split that
   would otherwise fail.
3. Small counts always get the exact test, and never an approximate one, the chi-square included.
4. Correcting never makes a result look stronger, so no look is stronger than the same counts read
   without `--looks`. The correction is for the real number of the split's tests, or for the real
   number of comparisons times any look's factor. The error allowed to all N looks and all
   comparisons adds up to no more than the confidence allows.
5. Every row is counted exactly once, and reported visitor totals equal the input exactly.
6. A page is only called better if it sold at a higher rate, and worse if at a lower one, and only if
   its adjusted p is below what the confidence allows. A verdict never says more than the interval
   beside it does, and the reason beside it is true.
7. The report names the confidence, the gain, the number of comparisons and any look's factor that
   were used.
8. Every effect is against the control that was asked for, and choosing it never changes the Total
   row or whether the split passes.
9. Later dates never change an earlier look's numbers or its Split, and dates with no visitors at a
   file's end never bring a verdict.
10. A first verdict is never one that its look's own report wouldn't give, so rule 6 holds of it at
    that look, whatever later purchases show. `none` means that no look gave that page a verdict.

## Other rules
### Reading the input
- Columns may be in any order and any case, other columns are ignored, and cells are trimmed. Two
  columns with the same heading are refused, even if neither is used.
- A line break in a cell is an LF or a CR, even one that trimming would drop. A cell with one and
  three commas is reported before any other fault, except CSV that can't be read up to its row's end.
- Two names that differ only in case, or in invisible characters, are the same variant, and a
  repeated variant is refused, not added up. Without `--looks`, the refusal suggests it if there's a
  date column, whose cells are never read.
- `--control`'s name is trimmed and compared in the same way. Another row named control is then an
  ordinary variant, except that it's never refused as the sum of the others.
- A row named Total, Totals or Grand Total is refused in any case, and even if `--control` names it.
- A row that's the sum of the others is refused as that even if its split is blank or can't be read.
  So a bad split is only reported once every row's name and counts have been accepted.
- Counts are whole numbers with no separators, and the whole file's visitors have to add up to at
  most 2^63 - 1.
- A split is above zero, with at most 9 decimals and no % sign, and the splits have to add up to at
  most 9,223,372,036. They're taken literally, so for equal thirds write 1,1,1 and not 33,33,34.
- `--confidence` is from 50 to 99.9999, so that 0.95 is refused and not misread.

### The report
- A variant with no visitors is accepted, since that's what the split check is for. It has no rate
  or effect, and its interval is -100 to +100.
- With two variants the split is one test, and isn't corrected. With more, the shares are corrected
  for one test for each variant, so 10289, 9855 and 9856 visitors on an equal plan pass, though they
  would fail uncorrected. `--confidence` changes neither check of the split.
- Rates and effects have 2 decimals, or up to 13 if the narrowest interval needs them, or if rounding
  would make an interval seem to give another verdict or reason.
- A share's adjusted p, or the whole split's p, that's just under 0.001 is printed as <0.0010.

### With `--looks`
- A split is compared by its own value: 50 and 50.0 are the same, but going from 1,1 to 50,50 is a
  change, and is refused.
- A date with no rows isn't a look. An empty date that is one passes the split's checks alone, and
  has its rows in the sixth section.
- A variant that's the sum of the others is refused by its line on the earliest date. That, and empty
  dates at the end, are reported before a bad or changed split, and before too many dates.
- First verdicts that were withheld come back if a later look's split passes. A look whose own split
  failed never gives one.
- `--first` without `--looks` is refused before any input is read.
