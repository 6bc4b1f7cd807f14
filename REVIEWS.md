# Reviews

## 2027-01-07, after `--first` (74f3472)
**No bug found.**

### What I tried
- 2,000 random daily files, with 2 to 5 variants, shuffled and missing rows, skewed dates and
  `--control`. Each look's split and adjusted p matched independent formulas. The sixth and seventh
  sections matched a separate run on each date, and `--first` changed nothing else. Twelve tiny files
  met the rule on sums, at the end or at an earlier date (see 2 below), and weren't compared further.
- 6,000 files with counts from 0 to about 10^18, at the ends of each option's range. None panicked,
  took over 2 s, or gave an interval that left out its effect or went past 100 points.
- The counts at which an exact verdict turns, for up to 366 looks and 99.9999% (see 5 below).
- Byte order marks, CRLF, quotes, odd names, dates and numbers, misused options, a file given twice
  or cut short, a full disk, and the report piped back in.
- 366 dates of 1,000 variants took 11 s, and of 20 variants with small counts 20 s.

### For the owner to decide
These follow from what README.md or NOTES.md says, so they aren't counted as bugs, but each could
hurt a user. Rows are `variant,visitors,purchases,split`. All runs have `--min-gain 0`, and 1 and 2
have `--looks 14 --first`.

1. **A withheld first verdict reads the same as never having had one.** On 2027-03-01,
   `control,5000,250,1` and `new,5000,120,1` give `new  worse  2027-03-01`. Add `control,5000,250,1`
   and `new,4000,96,1` on 2027-03-02, and the row is `new  none`. The report's first line and exit
   code 1 do warn, but the seventh section alone hides that a page was losing sales. This is the open
   question in NOTES.md. Should that row say that it's withheld?
2. **A first verdict can come from a day whose own run was refused.** On 2027-03-01,
   `old,10000,300,2`, `a,5000,210,1` and `b,5000,90,1` exit with 2: "old is the sum of the others, so
   leave that row out", though old is the real control. Add `old,10010,300,2`, `a,5000,150,1` and
   `b,4990,150,1` on 2027-03-02, and a is better and b worse, both on 2027-03-01. The verdicts are
   right for those counts, and the rule on sums is for the whole file only. Does that meet "never one
   that its look's own report wouldn't give"? `--control old` avoids the refusal.
3. **Some totals are still read as pages, with a split that passes and exit code 0.**
   - Two totals hide each other. `A,20050,600,50`, `B,19950,800,50`, `Subtotal,40000,1400,100` and
     `All,40000,1400,100` count 120000 visitors, and call Subtotal and All better.
   - A subtotal: `control,20000,600,50`, `A,10000,400,25`, `B,10000,390,25` and
     `All new pages,20000,790,50` count 60000 visitors, not 40000.
   - A total of unique visitors: `All,39990,1400,100` above the first A and B becomes the control, so
     A is called worse.
4. **One tiny variant turns off the whole split's test.** `control,10311,300,1000`,
   `a,9689,420,1000`, `b,10309,300,1000` and `c,9691,300,1000` is the skewed split that the test was
   added for. With `d,50,1,5` as well, it passes, and a is better.
5. **`--looks` makes the exact interval's error matter at 95%.** With `--looks 366`, one date of
   `control,3980000,3,3980000` and `new,5000,2,5000` has an adjusted p of 0.0229, but a Low of -0.00,
   so it's undecided and has no first verdict. That takes a very uneven split and a few purchases.
   Up to 99 to 1, the lowest p that I saw left undecided was 0.048.
6. **Running totals given as daily rows are added up again,** with no warning. Three dates of 5000,
   10000 and 15000 visitors a page count 60000, not 30000. With 150, 300 and 450 purchases against
   185, 370 and 535, and `--looks 14`, the page is called better on the second date.
