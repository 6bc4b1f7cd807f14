# Reviews

## 2027-01-07, after `--first` (74f3472)
**No bug found.**

### What I tried
- 2,000 random daily files, with 2 to 5 variants, shuffled and missing rows, skewed dates and
  `--control`. Each look's split and adjusted p matched independent formulas. The sixth and seventh
  sections matched a separate run on each date, and `--first` changed nothing else. Twelve tiny files
  met the rule on sums, at the end or at an earlier date (see 2 below), and weren't compared further.
- 6,000 files with counts from 0 to about 10^18, at the ends of each option's range. None panicked,
  took over 2 s, or gave an interval that left out its effect or went past 100 points.
- The counts at which an exact verdict turns, for up to 366 looks and 99.9999% (see 5 below).
- Byte order marks, CRLF, quotes, odd names, dates and numbers, misused options, a file given twice
  or cut short, a full disk, and the report piped back in.
- 366 dates of 1,000 variants took 11 s, and of 20 variants with small counts 20 s.

### For the owner to decide
These follow from what README.md or NOTES.md says, so they aren't counted as bugs, but each could
hurt a user. Rows are `variant,visitors,purchases,split`. All runs have `--min-gain 0`, and 1 and 2
have `--looks 14 --first`.

1. **A withheld first verdict reads the same as never having had one.** On 2027-03-01,
   `control,5000,250,1` and `new,5000,120,1` give `new  worse  2027-03-01`. Add `control,5000,250,1`
   and `new,4000,96,1` on 2027-03-02, and the row is `new  none`. The report's first line and exit
   code 1 do warn, but the seventh section alone hides that a page was losing sales. This is the open
   question in NOTES.md. Should that row say that it's withheld?
2. **A first verdict can come from a day whose own run was refused.** On 2027-03-01,
   `old,10000,300,2`, `a,5000,210,1` and `b,5000,90,1` exit with 2: "old is the sum of the others, so
   leave that row out", though old is the real control. Add `old,10010,300,2`, `a,5000,150,1` and
   `b,4990,150,1` on 2027-03-02, and a is better and b worse, both on 2027-03-01. The verdicts are
   right for those counts, and the rule on sums is for the whole file only. Does that meet "never one
   that its look's own report wouldn't give"? `--control old` avoids the refusal.
3. **Some totals are still read as pages, with a split that passes and exit code 0.**
   - Two totals hide each other. `A,20050,600,50`, `B,19950,800,50`, `Subtotal,40000,1400,100` and
     `All,40000,1400,100` count 120000 visitors, and call Subtotal and All better.
   - A subtotal: `control,20000,600,50`, `A,10000,400,25`, `B,10000,390,25` and
     `All new pages,20000,790,50` count 60000 visitors, not 40000.
   - A total of unique visitors: `All,39990,1400,100` above the first A and B becomes the control, so
     A is called worse.
4. **One tiny variant turns off the whole split's test.** `control,10311,300,1000`,
   `a,9689,420,1000`, `b,10309,300,1000` and `c,9691,300,1000` is the skewed split that the test was
   added for. With `d,50,1,5` as well, it passes, and a is better.
5. **`--looks` makes the exact interval's error matter at 95%.** With `--looks 366`, one date of
   `control,3980000,3,3980000` and `new,5000,2,5000` has an adjusted p of 0.0229, but a Low of -0.00,
   so it's undecided and has no first verdict. That takes a very uneven split and a few purchases.
   Up to 99 to 1, the lowest p that I saw left undecided was 0.048.
6. **Running totals given as daily rows are added up again,** with no warning. Three dates of 5000,
   10000 and 15000 visitors a page count 60000, not 30000. With 150, 300 and 450 purchases against
   185, 370 and 535, and `--looks 14`, the page is called better on the second date.

## 2027-01-07, second review (1dd8ef7)
**No bug found.** This one looked where the review above didn't, whose six questions are still open.

### What I tried
- Both ends of 4,000 intervals, 2,987 of them exact, against independent formulas: 1 to 10^8
  visitors, splits up to 1,000 to 1, 50% to 99.9999%, and up to 366 looks. Beyond the printed
  rounding, the worst error was under 0.0001 of the width. Every verdict, Rate and Effect matched.
- How often equal pages get a verdict. Of 2,000 experiments read on each of 14 dates, 3.1% did at
  95%, which is within the 5% allowed. But see 1 and 4 below.
- Rows too short or too long, stray quotes, lone CRs, blank and repeated headings, 19 pairs of
  similar or unprintable names, 13 ways to write a split, UTF-16 and semicolons. Only 2 below
  lost a row.
- The input and the program reached through links, a folder, a slow pipe, closed standard streams,
  no environment, and a missing main.foreign.
- 100,000 variants took 1.3 s, and 5,000 with small counts 8 s. A million daily rows, a 50 MB cell
  and 16,000 columns each took under a second. No run used over 220 MB.

### For the owner to decide
These follow from README.md, NOTES.md or the rules of CSV, so they aren't counted as bugs, but each
could hurt a user. Rows are `variant,visitors,purchases,split`, and all runs have `--min-gain 0`.

1. **Future dates filled with zeros spend the last look's error every day.** With `--looks 14`,
   examples/daily.csv is undecided, with an adjusted p of 0.2665. Add `control,0,0,50` and
   `new,0,0,50` for each of 2027-03-03 to 2027-03-14, as a prepared sheet would have. With no new
   visitor, it's look 14 of 14, new is better at 0.0205, and `--first` dates that 2027-03-14. Read
   daily in that way, 11.6% of the 2,000 experiments above got a false verdict, not 3.1%. README.md
   says to give only finished days, but nothing warns. Should empty dates at the end be refused?
2. **Ditto marks in an ignored column swallow a row.** Add a `notes` column, with the rows
   `control,20000,600,1,spring`, `a,20000,700,1,"` and `b,15000,400,1,"`. CSV reads the two marks as
   one quoted cell, so b vanishes: the Total is 40000, the split passes, a is better, and it exits
   with 0. With `x` for each mark, the Total is 55000 and the split fails. It takes a file typed by
   hand. Should a cell with a line break draw a warning?
3. **A control that's nearly named `control` isn't used.** `Big button,20000,750,1` above
   `Control (A),20000,600,1` makes Big button the baseline, so the only verdict is that Control (A)
   is worse. Likewise, daily rows "may come in any order", but swapping the earliest date's
   `old,20000,600,1` and `new,20000,750,1` turns "new better" into "old worse". `--control` avoids
   both.
4. **With an uneven split, the z test says better more often than a high confidence allows.** With
   `--confidence 99.9`, `control,495000,10856,99` and `b,5000,144,1` is better, though Fisher's p is
   0.0018. For equal pages of that size, better comes 1.8 times as often as is allowed, and 4.2 times
   at 99.9999%, or 1.4 and 2.4 times counting worse too. At 95% and splits from 1 to 1 up to 99 to 1,
   it was at most 1.2 times. Should the count of 100 rise with the confidence and the corrections?
5. **A winner's adjusted p can be printed as the limit itself.** `control,20000,600,1` and
   `b,20009,669,1` is better beside an adjusted p of 0.0500, which has to be below 0.05. The verdict
   is right before rounding. The split's p is printed as <0.0010 in such a case. Should this one be
   <0.0500?
