#!/bin/sh
# Runs every date of a leap year, newest first, for 10 variants that all need the slow exact test.
set -eu
awk 'BEGIN {
  split("31 29 31 30 31 30 31 31 30 31 30 31", days)
  print "date,variant,visitors,purchases,split"
  for (month = 12; month >= 1; month--)
    for (day = days[month]; day >= 1; day--)
      for (i = 0; i < 10; i++) printf "2028-%02d-%02d,v%d,2500000000000001,%d,1\n", month, day, i, i
}' > year.csv
"$PROGRAM" --min-gain 0 --looks 366 year.csv > out
grep -qE '^Total +9150000000000003660 +16470$' out
grep -qx 'Look 366 of 366: corrected by a further factor of 2.' out
test "$(grep -cE '^2028-[0-9-]+ +[0-9]+ +passed ' out)" = $((366 * 9))
test "$(grep -cE '^2028-12-31 .* better$' out)" = 9

"$PROGRAM" --min-gain 0 --looks 366 --first year.csv > first
head -n "$(wc -l < out)" first | cmp - out
test "$(grep -cE '^v[1-9] +better +2028-01-[0-9]+ +[0-9]+ +[0-9]+$' first)" = 9

# One row that's missing on the last date has to silence the whole year.
code=0
grep -v '^2028-12-31,v9,' year.csv | "$PROGRAM" --min-gain 0 --looks 366 > out || code=$?
test "$code" = 1
test "$(grep -cE '^2028-.* undecided$' out)" = $((366 * 9))
test "$(grep -cE '^2028-.* FAILED ' out)" = 9
