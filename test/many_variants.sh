#!/bin/sh
# Runs 2,000 variants that all need the exact test, which is the slow one.
set -eu
awk 'BEGIN {
  print "variant,visitors,purchases,split"
  for (i = 0; i < 2000; i++) print "v" i ",1000000000000," i % 100 ",1"
}' > many.csv
"$PROGRAM" --min-gain 0 many.csv > out
grep -qE '^Total +2000000000000000 +99000$' out
test "$(grep -cE '^v[0-9]+ +(better|undecided) ' out)" = 1999
grep -q 'corrected for 1,999 comparisons' out
grep -qx 'Whole split: chi-square p 1.0000' out

# One more variant, which got no traffic, has to silence all of the others.
echo starved,0,0,1 >> many.csv
code=0
"$PROGRAM" --min-gain 0 many.csv > out || code=$?
test "$code" = 1
grep -qx 'Whole split: chi-square p 1.0000, leaving out 1 variant with small counts' out
test "$(grep -cE '^[a-z0-9]+ +undecided +the traffic split failed its check$' out)" = 2000
